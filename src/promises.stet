// The right to stay. A promise comes from the plan that made it, and no later plan has a say in it.
import ./outlines { Outline, StayRule }
import ./pupils { Pupil }
import ./terms { Grade }
import ./timelines { Timeline }

// Some plan has promised the pupil their present school, from the year `first` or earlier, and in
// the year `last` they still won't be past that school's last grade.
pub spec fn is_promised(timeline: Timeline, pupil: Pupil, first: Int, last: Int) -> Bool {
  any layer in timeline.layers {
    any rule in layer.outline.stay_rules {
      pupil.enrolled is some(enrolled)
        and enrolled.school == rule.school
        and enrolled.since < rule.start_year <= first
        and rule.grades.first <= rule.start_year - pupil.kindergarten_year <= rule.grades.last
        and layer.outline.school(rule.school) is some(school)
        and last - pupil.kindergarten_year <= school.grades.last
    }
  }
}

// Returns the grade through which the pupil may stay where they are, if they hold that right in
// `year`.
pub fn promised_through(timeline: Timeline, pupil: Pupil, year: Int) -> Grade? {
  claim (result is not none) == is_promised(timeline, pupil, year, year)

  for layer in timeline.layers {
    for rule in layer.outline.stay_rules {
      if rule.start_year > year or not is_about(rule, pupil) { continue }
      school = layer.outline.school(rule.school) else panic("an outline has its rules' schools")
      if pupil.grade(year) <= school.grades.last { return school.grades.last }
    }
  }

  none
}

fn is_about(rule: StayRule, pupil: Pupil) -> Bool {
  enrolled = pupil.enrolled else return false
  enrolled.since < rule.start_year
    and rule.grades.has(pupil.grade(rule.start_year))
    and enrolled.school == rule.school
}
