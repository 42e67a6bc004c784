import ./examples { child, elementary_outline, enrolled, grades, state_of, street_to, timeline_of }
import ./forecasts { forecast }
import ./outlines { Outline, SiblingRule, StayRule }
import ./previews { Preview }
import ./projections { project }
import ./pupils { Child }
import ./samples { Household, Sample }
import ./streets { Street }

// The street goes to Ash. From 2027, Oak's and Elm's pupils may stay and bring their siblings.
fn two_open_schools() -> (Outline, Street) {
  var outline = elementary_outline(2026)
  for school in [SchoolId("oak"), "elm"] {
    outline.stay_rules.push(StayRule { school, grades: grades(0, 5), start_year: 2027 })
    outline.sibling_rules.push(SiblingRule { school, grades: grades(0, 5), start_year: 2027 })
  }

  (outline, street_to("ash"))
}

test "a child joins the sibling who stays longest, or on a tie the school whose id is first" {
  (older, younger, joined) = each(
    (enrolled(4, "oak", 2022), enrolled(1, "elm", 2025), "elm"),
    (enrolled(4, "elm", 2022), enrolled(1, "oak", 2025), "oak"),
    (enrolled(1, "oak", 2025), enrolled(1, "elm", 2025), "elm"),
  )

  // These are the six orders.
  var children: List<Child> = [older]
  children.insert(each(0..2), younger)
  youngest = each(0..3)
  children.insert(youngest, child(-1))

  timeline = timeline_of([two_open_schools()])
  pupils = children.map(one => one.pupil(2026))
  years = forecast(Home { timeline, number: 1 }, pupils, 2026)[youngest].years
  expect years.map(shown => shown.year) == [2027, 2028, 2029, 2030, 2031, 2032]
  for shown in years[..4] { expect shown.school == joined and shown.basis == :sibling }
  for shown in years[4..] { expect shown.school == "ash" }

  sample = Sample { year: 2026, households: [Household { street: "Main St", number: 1, children }] }
  for roll in project(state_of([two_open_schools()]), Preview.of_official(), sample, 2)[1].schools {
    expect roll.siblings == if roll.school == joined { 1 } else { 0 }
  }
}

test "a child who may stay with one sibling doesn't leave for another who stays longer" {
  var (outline, street) = two_open_schools()
  outline.stay_rules[0].grades = grades(4, 5)
  timeline = timeline_of([(outline, street)])
  children = [enrolled(0, "oak", 2026), enrolled(4, "oak", 2022), enrolled(1, "elm", 2025)]
  found = forecast(Home { timeline, number: 1 }, children.map(one => one.pupil(2026)), 2026)
  expect found[0].years.map(shown => shown.school else "-").join(" ") == "oak oak elm elm elm ash"
}
