import ./examples { grades, main_street, outline_for, outline_with_promise, timeline_of }
import ./terms { Grades, Year }

// Oak's pupils who enter grades 3 to 5 in 2027 may stay, so the last of them leave after 2029.
// `oak` is what the next plan has Oak teach, or none if it closes.
fn is_allowed(first_year: Year, oak: Grades?) -> Bool {
  var next = outline_for(first_year)
  match oak {
    some(taught) => next.schools[0].grades = taught
    none => _ = next.schools.remove(0)
  }

  promiser = (outline_with_promise(2027, grades(3, 5)), main_street())
  broken_by(next, timeline_of([promiser]).layers).is_empty()
}

test "a school can close once its last promised pupil has left" {
  expect not is_allowed(2029, none) and is_allowed(2030, none)
}

test "a school keeps its last grade while a promise lasts" {
  expect is_allowed(2029, grades(0, 5))
  expect not is_allowed(2029, grades(0, 4)) and not is_allowed(2029, grades(0, 6))
  expect is_allowed(2030, grades(0, 4))
}

test "a school can give up the grades that its promised pupils have finished" {
  expect is_allowed(2028, grades(4, 5)) and not is_allowed(2028, grades(5, 5))
  expect is_allowed(2026, grades(2, 5)) and not is_allowed(2026, grades(3, 5))
}

test "a school keeps the grades that promised pupils are in before their plan starts" {
  // Oak teaches grades 3 to 5 from 2029. Those who then enter grade 3 are in its grade 2 in 2028.
  var promiser = outline_with_promise(2029, grades(3, 3))
  promiser.schools[0].grades = grades(3, 5)
  plans = timeline_of([(outline_for(2026), main_street()), (promiser, main_street())])
  for (first_year, youngest) in [(Year(2027), Grade(1)), (2028, 2), (2029, 3)] {
    for first in [youngest, Grade(youngest + 1)] {
      var next = outline_for(first_year)
      next.schools[0].grades = grades(first, 5)
      expect broken_by(next, plans.layers).is_empty() == (first == youngest)
    }
  }
}
