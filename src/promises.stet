// The right to stay. A promise comes from the plan that made it, and no later plan has a say in it.
//
// A rule may start years after its plan is adopted. A pupil whom that plan would have left at the
// school until then holds the promise already, or a later plan could void it by moving them first.
import json { Json }
import ./outlines { Outline, School, StayRule }
import ./pupils { Pupil }
import ./terms { Grade, SchoolId }
import ./timelines { default_range, Home }

// Some plan has promised the pupil their present school as of the year `first`, and in the year
// `last` they still won't be past that school's last grade.
pub spec fn is_promised(home: Home, pupil: Pupil, first: Int, last: Int) -> Bool {
  any at in 0..home.timeline.layers.size {
    any rule in home.timeline.layers[at].outline.stay_rules {
      pupil.enrolled is some(enrolled)
        and enrolled.school == rule.school
        and enrolled.since < rule.start_year
        and rule.grades.first
          <= rule.start_year
            - pupil.kindergarten_year
            + enrolled.repeated.count(year => year > rule.start_year)
          <= rule.grades.last
        and every year in first..rule.start_year { was_default(home, at, rule.school, pupil, year) }
        and home.timeline.layers[at].outline.school(rule.school) is some(school)
        and last - pupil.kindergarten_year <= school.grades.last
    }
  }
}

// Adopting another plan takes no promise away.
pub proof fn later_plans_keep_promises(
  before: Home,
  after: Home,
  pupil: Pupil,
  first: Int,
  last: Int,
) {
  require after.number == before.number
  require after.timeline.layers.size >= before.timeline.layers.size
  require after.timeline.layers[..before.timeline.layers.size] == before.timeline.layers

  claim if is_promised(before, pupil, first, last) { is_promised(after, pupil, first, last) }
}

// Returns the grade through which the pupil may stay where they are, if they hold that right in
// `year`.
pub fn promised_through(home: Home, pupil: Pupil, year: Int) -> Grade? {
  claim (result is not none) == is_promised(home, pupil, year, year)

  for at, layer in home.timeline.layers {
    for rule in layer.outline.stay_rules {
      if not (is_about(rule, pupil) and would_last_until_start(home, at, rule, pupil, year)) {
        continue
      }

      school = layer.outline.school(rule.school) else panic("an outline has its rules' schools")
      if pupil.grade(year) <= school.grades.last { return school.grades.last }
    }
  }

  none
}

fn is_about(rule: StayRule, pupil: Pupil) -> Bool {
  enrolled = pupil.enrolled else return false
  if enrolled.since >= rule.start_year or enrolled.school != rule.school { return false }

  // A pupil who has been held back since was that much further on when the rule started.
  held_back = enrolled.repeated.count(year => year > rule.start_year)
  rule.grades.has(pupil.grade(rule.start_year) + held_back)
}

fn would_last_until_start(home: Home, at: Size, rule: StayRule, pupil: Pupil, first: Int) -> Bool {
  claim result
    == every year in first..rule.start_year { was_default(home, at, rule.school, pupil, year) }

  for year in first..rule.start_year {
    if not was_default(home, at, rule.school, pupil, year) { return false }
  }

  true
}

// Whether `school` was to be the pupil's default in `year`, just after the plan at `at` was
// adopted.
fn was_default(home: Home, at: Size, school: Str, pupil: Pupil, year: Int) -> Bool {
  default_range(home.timeline.layers.first_items(at + 1), home.number, pupil.grade(year), year)
      is some(range)
    and range.school == school
}

// A promise that a new plan couldn't keep. It binds the district through the year `last_year`.
pub data BrokenPromise is Json { plan: Text, school: SchoolId, last_year: Int }

// Lists the promises of the plan `plan_id` that `next` has no room for.
pub fn broken_by(next: Outline, plan_id: Str, promiser: Outline) -> List<BrokenPromise> {
  claim if result.is_empty() {
    every rule in promiser.stay_rules {
      promiser.school(rule.school) is some(school) and has_room(next, rule, school)
    }
  }

  var broken = List<BrokenPromise>()
  for rule in promiser.stay_rules {
    school = promiser.school(rule.school) else panic("an outline has its rules' schools")
    if has_room(next, rule, school) { continue }
    broken.push(BrokenPromise {
      plan: plan_id,
      school: school.id,
      last_year: last_year(rule, school),
    })
  }

  broken
}

// The year in which the youngest of a rule's pupils are in the school's last grade.
fn last_year(rule: StayRule, school: School) -> Int {
  rule.start_year + school.grades.last - rule.grades.first
}

// While a promise lasts, its school keeps its last grade. Raising that would also leave the pupils
// with less than "through the last grade".
fn has_room(next: Outline, rule: StayRule, school: School) -> Bool {
  // In every year of the new plan, the school teaches each grade that the rule's pupils are in.
  claim if result {
    every entering in rule.grades.first..=rule.grades.last {
      every grade in school.grades.first..=school.grades.last {
        if rule.start_year + grade - entering >= next.first_year {
          next.school(school.id) is some(kept)
            and kept.grades.first <= grade
            and kept.grades.last == school.grades.last
        }
      }
    }
  }

  if last_year(rule, school) < next.first_year { return true }
  kept = next.school(school.id) else return false
  youngest = max(rule.grades.first + next.first_year - rule.start_year, Int(school.grades.first))
  kept.grades.first <= youngest and kept.grades.last == school.grades.last
}
