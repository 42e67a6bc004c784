import ./examples { grades, outline_for, outline_with_promise }
import ./terms { Grades, Year }

// Oak's pupils who enter grades 3 to 5 in 2027 may stay, so the last of them leave after 2029.
// `oak` is what the next plan has Oak teach, or none if it closes.
fn is_allowed(first_year: Year, oak: Grades?) -> Bool {
  var next = outline_for(first_year)
  match oak {
    some(taught) => next.schools[0].grades = taught
    none => _ = next.schools.remove(0)
  }

  broken_by(next, "p", outline_with_promise(2027, grades(3, 5))).is_empty()
}

test "a school can close once its last promised pupil has left" {
  expect not is_allowed(2029, none) and is_allowed(2030, none)
}

test "a school keeps its last grade while a promise lasts" {
  expect is_allowed(2029, grades(0, 5))
  expect not is_allowed(2029, grades(0, 4)) and not is_allowed(2029, grades(0, 6))
  expect is_allowed(2030, grades(0, 4))
}

test "a school can give up the grades that its promised pupils have finished" {
  expect is_allowed(2028, grades(4, 5)) and not is_allowed(2028, grades(5, 5))
  expect is_allowed(2026, grades(2, 5)) and not is_allowed(2026, grades(3, 5))
}
