import ./examples {
  child, elementary_outline, enrolled, grades, main_street, odd_side_to_elm, outline_for,
  outline_with_promise, range_to, street_to, timeline_of, without_top_grades,
}
import ./outlines { Outline, SiblingRule, StayRule }
import ./pupils { Child, Enrollment }
import ./streets { Street }
import ./terms { Grade, Year }

// The plan of 2026 that most of these start from.
fn today() -> (Outline, Street) { (outline_for(2026), main_street()) }

// Follows the children of 1 Main St from 2026.
fn forecasts_under(plans: [(Outline, Street)], children: [Child]) -> List<Forecast> {
  timeline = timeline_of(plans)
  forecast(Home { timeline, number: 1 }, children.map(each => each.pupil(2026)), 2026)
}

// A line for each child, with a word for each year.
fn story(plans: [(Outline, Street)], children: [Child]) -> List<Text> {
  forecasts_under(plans, children).map(one => one.years.map(year => year.word()).join(" "))
}

fn SchoolYear.word(self) -> Text {
  var word: Text = @school else "-"
  if @basis is some(basis) and basis is not :area { word.add("[{basis}]") }
  if @move is some(move) { word.add("({move.reason})") }
  word
}

test "each child is followed from kindergarten to the district's last grade" {
  expect story([today()], [child(4), child(-2), child(9)]) == [
    "oak oak hill(finished_school) hill hill",
    "oak oak oak oak oak oak hill(finished_school) hill hill",
    "",
  ]
  expect forecasts_under([today()], [child(-2)])[0].years[0].year == 2028
}

test "a boundary change moves a child in its own year, with the planners' explanation" {
  plan = (outline_for(2027), main_street([odd_side_to_elm(2028)]))
  expect story([today(), plan], [child(3)])
    == ["oak oak elm(boundary_changed) hill(finished_school) hill hill"]
  move = forecasts_under([today(), plan], [child(3)])[0].years[2].move else panic("the child moves")
  expect move.from == "oak" and move.explanation == "Oak is crowded."
}

test "a school that closes or loses a grade says so" {
  street = Street {
    ..main_street(),
    ranges: [range_to("elm", grades(0, 5), 2020), range_to("hill", grades(6, 8), 2020)],
  }

  var closed = outline_for(2027), shrunk = outline_for(2027)
  _ = closed.schools.remove(0)
  shrunk.schools[0].grades = grades(0, 2)
  expect story([today(), (closed, street)], [child(4), child(5)]) == [
    "oak elm(school_closed) hill(finished_school) hill hill",
    "oak hill(finished_school) hill hill",
  ]
  expect story([today(), (shrunk, street)], [child(4)])
    == ["oak elm(grades_changed) hill(finished_school) hill hill"]
}

test "a move between two grades' areas isn't called a boundary change" {
  plan = (outline_for(2026), main_street([range_to("elm", grades(5, 5), 2021)]))
  expect story([today(), plan], [child(4)])
    == ["oak elm(grade_goes_elsewhere) hill(finished_school) hill hill"]
}

test "a redraw that's phased by grade is a boundary change" {
  phases = [range_to("elm", grades(4, 5), 2027), range_to("elm", grades(0, 3), 2028)]
  plan = (elementary_outline(2026), street_to("oak", phases))
  expect story([plan], [enrolled(2, "oak", 2024)]) == ["oak oak elm(boundary_changed) elm"]
}

test "a grade is said to go elsewhere only if it does in the year of the move" {
  to_ash = range_to("ash", grades(5, 5), 2026)
  split = (elementary_outline(2026), street_to("oak", [to_ash]))
  pupil = enrolled(4, "oak", 2022)
  expect story([split], [pupil]) == ["oak ash(grade_goes_elsewhere)"]
  expect story([split, (elementary_outline(2027), street_to("elm"))], [pupil])
    == ["oak elm(boundary_changed)"]
  expect story([split, (elementary_outline(2027), street_to("elm", [to_ash]))], [pupil])
    == ["oak ash(grade_goes_elsewhere)"]

  // The grade below goes to no school at all.
  top_only = Street { ..main_street(), ranges: [to_ash] }
  expect story([split, (elementary_outline(2027), top_only)], [pupil])
    == ["oak ash(boundary_changed)"]
}

test "a child whose grade is retired is told that they lose their school" {
  var plans: List<(Outline, Street)> = [
    (elementary_outline(2026), street_to("oak")),
    without_top_grades(),
  ]

  pupil = enrolled(3, "oak", 2023)
  expect story(plans, [pupil]) == ["oak -(grades_changed)"]
  expect story(plans, [enrolled(1, "oak", 2025)]) == ["oak oak oak"]

  lost = forecasts_under(plans, [pupil])[0].years[1]
  expect lost.year == 2027 and lost.grade == 4 and lost.move?.from == "oak"

  plans.push((elementary_outline(2028), street_to("oak")))
  expect story(plans, [pupil]) == ["oak -(grades_changed) oak"]
}

test "a child at another area's school is there this year, and then moves" {
  expect story([today()], [enrolled(4, "elm", 2022)])
    == ["elm[outside_area] oak(outside_area) hill(finished_school) hill hill"]
}

test "there's no school in a year for which the address isn't listed, and the parent is told why" {
  retired = (outline_for(2028), Street { ..main_street(), numbers: [2], retired: [1] })
  expect story([today(), retired], [child(5), child(4)])
    == ["oak hill(finished_school) -(not_listed) -", "oak oak -(finished_school) - -"]
}

test "until their address is listed, a child stays at their school through its last grade" {
  // By the time that its plan starts, Oak has given up its youngest grades.
  var outline = outline_with_promise(2029, grades(3, 3))
  outline.schools[0].grades = grades(3, 5)
  street = Street {
    ..main_street(),
    ranges: [range_to("elm", grades(0, 5), 2020), range_to("hill", grades(6, 8), 2020)],
  }

  timeline = timeline_of([(outline, street)])
  pupils = [enrolled(0, "oak", 2026), enrolled(1, "oak", 2026), enrolled(4, "oak", 2026)].map(
    one => one.pupil(2026)
  )
  lines = forecast(Home { timeline, number: 1 }, pupils, 2026)
    .map(one => one.years.first_items(4).map(year => year.word()).join(" "))
  expect lines == [
    "oak[right_to_stay] oak[right_to_stay] oak[right_to_stay] oak[right_to_stay]",
    "oak[not_yet_listed] oak[not_yet_listed] oak[not_yet_listed] elm(outside_area)",
    "oak[not_yet_listed] oak[not_yet_listed] -(finished_school) hill",
  ]
}

test "a child who joins a sibling as their address is retired isn't told of a boundary change" {
  var outline = outline_with_promise(2027, grades(3, 5))
  outline.sibling_rules = [SiblingRule { school: "oak", grades: grades(0, 5), start_year: 2027 }]
  plans: List<(Outline, Street)> = [
    today(),
    (outline_for(2026), main_street([range_to("elm", grades(0, 1), 2021)])),
    (outline, Street { ..main_street(), numbers: [2], retired: [1] }),
  ]

  expect story(plans, [child(0), child(3)])[0].starts_with("elm oak[sibling](not_listed) ")
}

// The odd side moves to Elm in 2027, but Oak's pupils who then enter grades 3 to 5 may stay.
fn redraw() -> (Outline, Street) {
  (outline_with_promise(2027, grades(3, 5)), main_street([odd_side_to_elm(2027)]))
}

test "a promised pupil stays through the school's last grade, and a younger one moves" {
  expect story([today(), redraw()], [enrolled(2, "oak", 2024), enrolled(1, "oak", 2025)]) == [
    "oak oak[right_to_stay] oak[right_to_stay] oak[right_to_stay] hill(finished_school) hill hill",
    "oak elm(boundary_changed) elm elm elm hill(finished_school) hill hill",
  ]

  year = forecasts_under([today(), redraw()], [child(2)])[0].years[1]
  expect year.may_stay_through_grade == 5 and year.default_school == "elm"
}

test "a later plan that says nothing of a promise doesn't end it" {
  for first_year in [Year(2026), 2027, 2028] {
    later = (outline_for(first_year), main_street([range_to("elm", grades(0, 5), 2027)]))
    expect story([today(), redraw(), later], [enrolled(3, "oak", 2023)])
      == ["oak oak[right_to_stay] oak[right_to_stay] hill(finished_school) hill hill"]
  }
}

test "a promise is only for those who were at the school the year before it starts" {
  timeline = timeline_of([redraw()])
  for (since, school) in [(Year(2026), "oak"), (2027, "elm")] {
    found = forecast(Home { timeline, number: 1 }, [enrolled(3, "oak", since).pupil(2027)], 2027)
    expect found[0].years[1].school == school
  }
}

// The plan of 2027 moves the odd side in `moves_in`, and makes its promise for 2029.
fn late_promise(moves_in: Year) -> (Outline, Street) {
  (
    Outline { ..outline_with_promise(2029, grades(3, 5)), first_year: 2027 },
    main_street([odd_side_to_elm(moves_in)]),
  )
}

test "a later plan can't void a promise by moving the pupil before it starts" {
  sooner = (outline_for(2027), main_street([odd_side_to_elm(2027)]))
  expect story([today(), late_promise(2029), sooner], [enrolled(2, "oak", 2024)]) == [
    "oak oak[right_to_stay] oak[right_to_stay] oak[right_to_stay] hill(finished_school) hill hill",
  ]
}

test "a promise for a later phase doesn't hold up its own plan's earlier one" {
  expect story([today(), late_promise(2028)], [enrolled(2, "oak", 2024)])
    == ["oak oak elm(boundary_changed) elm hill(finished_school) hill hill"]
  told = forecasts_under([today(), late_promise(2028)], [child(2)])[0]
  expect told.years[0].may_stay_through_grade is none
}

fn redraw_with_siblings() -> (Outline, Street) {
  var (outline, street) = redraw()
  outline.sibling_rules = [SiblingRule { school: "oak", grades: grades(0, 5), start_year: 2027 }]
  (outline, street)
}

test "younger children join a sibling who stays, until that sibling leaves" {
  expect story(
    [today(), redraw_with_siblings()],
    [child(-2), enrolled(3, "oak", 2023), enrolled(0, "oak", 2026)],
  )
    == [
      "oak[sibling] elm(sibling_place_ended) elm elm elm elm hill(finished_school) hill hill",
      "oak oak[right_to_stay] oak[right_to_stay] hill(finished_school) hill hill",
      "oak oak[sibling] oak[sibling] elm(sibling_place_ended) elm elm hill(finished_school) hill hill",
    ]
}

test "there's no sibling's place without a rule, or without a promise" {
  moved = "oak elm(boundary_changed) elm elm elm elm hill(finished_school) hill hill"
  expect story([today(), redraw()], [child(0), child(3)])[0] == moved
  expect story([today(), redraw_with_siblings()], [child(0), child(1)])[0] == moved
}

test "a sibling rule doesn't pull a child out of their own area's school" {
  expect story([today(), redraw_with_siblings()], [enrolled(4, "elm", 2022), child(3)])[0]
    == "elm[outside_area] elm hill(finished_school) hill hill"
}

test "a sibling rule is just for its own school, grades and years" {
  var (outline, street) = redraw()
  rule = SiblingRule { school: "oak", grades: grades(1, 1), start_year: 2027 }
  for tried in [
    rule,
    SiblingRule { ..rule, school: "elm" },
    SiblingRule { ..rule, grades: grades(0, 0) },
    SiblingRule { ..rule, grades: grades(2, 5) },
    SiblingRule { ..rule, start_year: 2028 },
  ] {
    outline.sibling_rules = [tried]
    younger = forecasts_under([today(), (outline, street)], [child(0), child(3)])[0]
    expect younger.years[1].school == if tried == rule { "oak" } else { "elm" }
  }
}

test "a pupil who is only arriving at a school brings a sibling in from the next year" {
  var outline = outline_for(2027)
  outline.stay_rules = [StayRule { school: "elm", grades: grades(4, 5), start_year: 2028 }]
  outline.sibling_rules = [SiblingRule { school: "elm", grades: grades(0, 5), start_year: 2027 }]
  found = forecasts_under(
    [today(), (outline, main_street([range_to("elm", grades(3, 5), 2027)]))],
    [child(2), child(-1), child(-2)],
  )
  expect found[0].years[1].school == "elm" and found[0].years[1].may_stay_through_grade == 5
  expect found[1].years[0].school == "oak" and found[2].years[0].school == "elm"
}

test "a pupil who is given as enrolled brings a sibling in at once, even in their first year" {
  var outline = elementary_outline(2026)
  outline.stay_rules = [StayRule { school: "oak", grades: grades(3, 5), start_year: 2028 }]
  outline.sibling_rules = [SiblingRule { school: "oak", grades: grades(0, 5), start_year: 2027 }]
  timeline = timeline_of([(outline, street_to("oak", [range_to("elm", grades(0, 0), 2027)]))])
  for (older, school) in [(enrolled(3, "oak", 2027), "oak"), (child(3), "elm")] {
    found = forecast(Home { timeline, number: 1 }, [older.pupil(2027), child(0).pupil(2027)], 2027)
    expect found[1].years[0].school == school
  }
}

test "a sibling rule ends with its plan" {
  later = (outline_for(2028), redraw().1)
  expect story([today(), redraw_with_siblings(), later], [child(0), child(2)])[0]
    == "oak oak[sibling] elm(sibling_place_ended) elm elm elm hill(finished_school) hill hill"
}

test "a promised pupil who repeats a grade still stays through the last one" {
  timeline = timeline_of([redraw()])

  // The pupil entered grade 3 in 2027, and is in it again in 2028.
  repeater = Child {
    grade: 3,
    enrolled: Enrollment { school: "oak", since: 2024, repeated: [2028] },
  }

  years = forecast(Home { timeline, number: 1 }, [repeater.pupil(2028)], 2028)[0].years
  expect years.map(year => year.school else "") == ["oak", "oak", "oak", "hill", "hill", "hill"]

  repeater.check(2028)
  expect repeater.check(2027) fails _
}

// The schools of a child at Oak who is in `grade` in `year`, under a plan of 2020 and then `plan`.
fn after_repeating(
  plan: (Outline, Street),
  grade: Grade,
  year: Int,
  since: Int,
  take repeated: List<Int>,
) -> Text {
  timeline = timeline_of([(outline_for(2020), main_street()), plan])
  pupil = Child { grade, enrolled: Enrollment { school: "oak", since, repeated } }.pupil(year)
  years = forecast(Home { timeline, number: 1 }, [pupil], year)[0].years
  years.filter(one => one.grade <= 5).map(one => one.school else "-").join(" ")
}

test "a pupil keeps the promise however often they repeat, before or after it starts" {
  // Each was in grade 0 in 2026, and so was to enter grade 3 as the rule starts.
  plan = late_promise(2029)
  expect after_repeating(plan, 0, 2027, 2026, [2027]) == "oak oak oak oak oak oak"
  expect after_repeating(plan, 1, 2029, 2026, [2029, 2027]) == "oak oak oak oak oak"
  expect after_repeating(plan, 2, 2031, 2026, [2028, 2029, 2031]) == "oak oak oak oak"
}

test "repeating a grade gives no promise to a pupil who never had one" {
  // This one was too young anyway.
  expect after_repeating(redraw(), 1, 2027, 2025, [2027]) == "oak elm elm elm elm"

  // This one had fallen behind before the plan was announced.
  expect after_repeating(redraw(), 2, 2027, 2024, [2026]) == "oak elm elm elm"

  // This one had fallen behind before coming to Oak.
  expect after_repeating(late_promise(2029), 2, 2029, 2028, [2028]) == "oak elm elm elm"
}

test "a pupil who repeats their way into a rule's grades is covered by it" {
  expect after_repeating(late_promise(2029), 4, 2028, 2023, [2028]) == "oak oak"
}

test "a pupil who holds two promises is told of the longer one" {
  // The first would have run out after 2029, had the pupil not repeated a grade.
  var longer = outline_with_promise(2030, grades(5, 6))
  longer.schools[0].grades = grades(0, 6)
  timeline = timeline_of([redraw(), (longer, redraw().1)])
  repeater = Child {
    grade: 5,
    enrolled: Enrollment { school: "oak", since: 2024, repeated: [2028] },
  }

  years = forecast(Home { timeline, number: 1 }, [repeater.pupil(2030)], 2030)[0].years
  expect years.map(year => year.may_stay_through_grade) == [6, 6, none, none]
}

type Low = Int where 0 <= it <= 5

// For each year from 2026, the grades of Oak and of the district, if a plan starts then.
type Spans = [(Low, Low)?; 6]

test "a year whose plan lacks the grade is shown just if the child loses a school early" (
  spans: Spans,
  starts_at: Low,
) {
  var plans = List<(Outline, Street)>()
  for at, span in spans {
    (a, b) = span else continue
    var (outline, street) = without_top_grades()
    taught = grades(min(a, b), max(a, b))
    outline = Outline { ..outline, first_year: Year(2026 + at), grades: taught, retired_grades: [] }
    outline.schools[0].grades = taught
    street.ranges = [range_to("oak", taught, 2020)]
    plans.push((outline, street))
  }

  if plans.is_empty() { return }
  has_grade = List.filled_by(14, at => List.filled_by(20, grade => {
    plans.last_where(plan => plan.0.first_year <= 2026 + at)?.0.grades.has(grade) == true
  }))

  timeline = timeline_of(plans)
  pupil = enrolled(starts_at, "oak", 2020).pupil(2026)
  years = forecast(Home { timeline, number: 1 }, [pupil], 2026)[0].years
  at_school = years.filter(shown => shown.school is not none).map(shown => shown.year)
  for at in 1..=12 - starts_at {
    (year, grade) = (2026 + at, starts_at + at)
    if year < plans[0].0.first_year or has_grade[at][grade] or at_school.has(year) { continue }
    is_told =
      at_school.has(year - 1) and (has_grade[at - 1][grade] or at_school.any(later => later > year))
    shown = years.first_where(it => it.year == year)
    expect (shown is not none) == is_told and (shown?.move?.from == "oak") == is_told
  }
}
