// The right to stay. A promise comes from the plan that made it, and no later plan has a say in it.
//
// A rule may start years after its plan is adopted. A pupil whom that plan would have left at the
// school until then holds the promise already, or a later plan could void it by moving them first.
import ./outlines { StayRule }
import ./pupils { Pupil }
import ./terms { Grade }
import ./timelines { default_range, Home }

// Some plan has promised the pupil their present school as of the year `first`, and in the year
// `last` they still won't be past that school's last grade.
pub spec fn is_promised(home: Home, pupil: Pupil, first: Int, last: Int) -> Bool {
  any at in 0..home.timeline.layers.size {
    any rule in home.timeline.layers[at].outline.stay_rules {
      pupil.enrolled is some(enrolled)
        and enrolled.school == rule.school
        and enrolled.since < rule.start_year
        and rule.grades.first <= rule.start_year - pupil.kindergarten_year <= rule.grades.last
        and every year in first..rule.start_year { was_default(home, at, rule.school, pupil, year) }
        and home.timeline.layers[at].outline.school(rule.school) is some(school)
        and last - pupil.kindergarten_year <= school.grades.last
    }
  }
}

// Returns the grade through which the pupil may stay where they are, if they hold that right in
// `year`.
pub fn promised_through(home: Home, pupil: Pupil, year: Int) -> Grade? {
  claim (result is not none) == is_promised(home, pupil, year, year)

  for at, layer in home.timeline.layers {
    for rule in layer.outline.stay_rules {
      if not (is_about(rule, pupil) and would_last_until_start(home, at, rule, pupil, year)) {
        continue
      }

      school = layer.outline.school(rule.school) else panic("an outline has its rules' schools")
      if pupil.grade(year) <= school.grades.last { return school.grades.last }
    }
  }

  none
}

fn is_about(rule: StayRule, pupil: Pupil) -> Bool {
  enrolled = pupil.enrolled else return false
  enrolled.since < rule.start_year
    and rule.grades.has(pupil.grade(rule.start_year))
    and enrolled.school == rule.school
}

fn would_last_until_start(home: Home, at: Size, rule: StayRule, pupil: Pupil, first: Int) -> Bool {
  claim result
    == every year in first..rule.start_year { was_default(home, at, rule.school, pupil, year) }

  for year in first..rule.start_year {
    if not was_default(home, at, rule.school, pupil, year) { return false }
  }

  true
}

// Whether `school` was to be the pupil's default in `year`, just after the plan at `at` was
// adopted.
fn was_default(home: Home, at: Size, school: Str, pupil: Pupil, year: Int) -> Bool {
  default_range(home.timeline.layers.first_items(at + 1), home.number, pupil.grade(year), year)
      is some(range)
    and range.school == school
}
