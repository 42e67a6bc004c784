import ./examples { elementary_outline, grades, odd_side_to_elm, range_to, street_to, timeline_of }
import ./houses { House }

// 2 Fern Ct has joined the one plan, with the neighbor 3 Main St. That moves to Elm in 2028.
fn with_fern_ct(take ranges: List<Range>) -> Timeline {
  var timeline =
    timeline_of([(elementary_outline(2026), Street { name: "Fern Ct", numbers: [], ranges })])
  timeline.layers[0].added = Added {
    number: 2,
    house: House { neighbor_key: "main st", neighbor: 3, plans_before: 1 },
    neighbor_street: street_to("oak", [odd_side_to_elm(2028)]),
  }

  timeline
}

test "an added house with no range goes where its neighbor does, and for the same reason" {
  timeline = with_fern_ct([])
  home = Home { timeline, number: 2 }
  expect home.default_school(0, 2027) == "oak" and home.default_school(0, 2028) == "elm"
  expect home.default_range(0, 2028)?.explanation == "Oak is crowded."
  expect Home { timeline, number: 3 }.default_school(0, 2027) is none
}

test "an added house follows its own range, for just that range's grades and years" {
  timeline = with_fern_ct([range_to("ash", grades(0, 0), 2027)])
  home = Home { timeline, number: 2 }
  expect home.default_school(0, 2027) == "ash" and home.default_school(0, 2028) == "ash"
  expect home.default_school(0, 2026) == "oak" and home.default_school(1, 2027) == "oak"
}

test "an added house has no school in a draft's overlap" {
  timeline =
    with_fern_ct([range_to("ash", grades(0, 5), 2026), range_to("elm", grades(0, 5), 2026)])
  expect Home { timeline, number: 2 }.default_school(0, 2026) is none
}
