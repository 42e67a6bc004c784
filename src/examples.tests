// A small made-up district, for the tests to share.
import time
import ./houses { Addition, Neighbor, NewNumbers, Withdrawal }
import ./official { Edition }
import ./outlines { Outline, School, StayRule }
import ./pupils { Child, Enrollment, GradeOrYounger }
import ./state { State }
import ./streets { Range, Street, street_key }
import ./terms { Grade, Grades, HouseNumber, Name, SchoolId, Year }
import ./timelines { Layer, Timeline }

pub fn grades(first: Grade, last: Grade) -> Grades { Grades { first, last } }

// Oak and Elm teach up to grade 5, and Hill teaches the rest.
pub fn outline_for(first_year: Year) -> Outline {
  Outline {
    title: "Plan for {first_year}",
    first_year,
    grades: grades(0, 8),
    schools: [
      School { id: "oak", name: "Oak Elementary", grades: grades(0, 5), capacity: 3 },
      School { id: "elm", name: "Elm Elementary", grades: grades(0, 5), capacity: 300 },
      School { id: "hill", name: "Hill Middle", grades: grades(6, 8), capacity: 500 },
    ],
  }
}

// Both sides of the numbers 1 to 99.
pub fn range_to(school: SchoolId, grades: Grades, start_year: Year) -> Range {
  Range { from: 1, to: 99, side: :both, grades, start_year, school }
}

// The whole street goes to Oak and then Hill. `changes` are added to those two ranges.
pub fn main_street(take changes: List<Range> = []) -> Street {
  var ranges: List<Range> = [
    range_to("oak", grades(0, 5), 2020),
    range_to("hill", grades(6, 8), 2020),
  ]
  ranges.append(changes)
  Street { name: "Main St", numbers: [1, 2, 3, 4], ranges }
}

pub fn odd_side_to_elm(start_year: Year) -> Range {
  Range { ..range_to("elm", grades(0, 5), start_year), side: :odd, explanation: "Oak is crowded." }
}

// The plans are adopted in 2026.
pub fn timeline_of(plans: [(Outline, Street)]) -> Timeline {
  layers = plans.map(((outline, street)) => Layer {
    plan_id: outline.title,
    outline: Frozen.of(outline),
    announced_in: min(2026, Int(outline.first_year)),
    street,
  })

  Timeline { layers }
}

// The same plans as saved data, whatever their faults.
pub fn state_of(plans: [(Outline, Street)]) -> State {
  var state = State {}
  for (outline, street) in plans {
    state.official.adopt(Edition(outline.title, outline, september(2026)), [
      (street_key(street.name), street),
    ])
  }

  state
}

pub fn child(grade: GradeOrYounger) -> Child { Child { grade } }

pub fn enrolled(grade: GradeOrYounger, school: SchoolId, since: Year) -> Child {
  Child { grade, enrolled: Enrollment { school, since } }
}

// In 2026, this child is on course for the stay rule in `promising_outline`.
pub fn first_grader() -> Child { enrolled(1, "oak", 2025) }

// The plan lets those who are at Oak, and about to enter `entering`, stay there.
pub fn outline_with_promise(first_year: Year, entering: Grades) -> Outline {
  Outline {
    ..outline_for(first_year),
    stay_rules: [StayRule { school: "oak", grades: entering, start_year: first_year }],
  }
}

// A smaller district, whose three schools all teach just the grades 0 to 5.
pub fn elementary_outline(first_year: Year) -> Outline {
  ids: List<SchoolId> = ["oak", "elm", "ash"]
  schools = ids.map(id => School { id, name: id, grades: grades(0, 5), capacity: 300 })
  Outline { ..outline_for(first_year), grades: grades(0, 5), schools }
}

// In that district, Oak's pupils who enter grades 3 to 5 in 2029 may stay.
pub fn promising_outline(first_year: Year) -> Outline {
  rule = StayRule { school: "oak", grades: grades(3, 5), start_year: 2029 }
  Outline { ..elementary_outline(first_year), stay_rules: [rule] }
}

// In that district, the whole street goes to `school`. `changes` are added to that range.
pub fn street_to(school: SchoolId, changes: [Range] = []) -> Street {
  Street { ..main_street(), ranges: [range_to(school, grades(0, 5), 2020)] + changes }
}

// Another street, whose only address is number 1.
pub fn named(name: Str, school: SchoolId) -> Street {
  Street { ..street_to(school), name, numbers: [1] }
}

// It goes to Oak, and number 3 is gone.
pub fn street_without_3() -> Street {
  Street { ..street_to("oak"), numbers: [1, 2, 4], retired: [3] }
}

// From 2027 there's only Oak, and the grades 4 and 5 are retired.
pub fn without_top_grades() -> (Outline, Street) {
  oak = School { id: "oak", name: "oak", grades: grades(0, 3), capacity: 300 }
  (
    Outline { ..outline_for(2027), grades: oak.grades, retired_grades: [4, 5], schools: [oak] },
    Street { ..main_street(), ranges: [range_to("oak", oak.grades, 2027)] },
  )
}

// The first of September, early in the school year `year`.
pub fn september(year: Int) -> Moment {
  time.parse("{year}-09-01T00:00:00Z") else panic("it's a time")
}

pub fn pats_addition(
  street: Name,
  numbers: NewNumbers,
  added_at: Moment,
  neighbor: HouseNumber = 1,
  neighbor_street: Name = "Main St",
) -> Addition {
  Addition {
    street,
    numbers,
    neighbor: Neighbor { street: neighbor_street, number: neighbor },
    added_at,
    added_by: "pat",
  }
}

pub fn pams_withdrawal(at: Moment) -> Withdrawal { Withdrawal { at, by: "pam" } }
