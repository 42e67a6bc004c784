// Who holds the right to stay. A promise comes from the plan that made it, and no later plan has a
// say in it.
//
// A rule may start years after its plan is adopted. A pupil whom that plan wouldn't have moved
// before then holds the promise already, or a later plan could void it by moving them first.
// Nor does repeating or skipping a grade void it, whether that's before the rule starts or after.
part proofs/promises

import ./houses { Added }
import ./outlines { StayRule }
import ./pupils { Enrollment, Pupil }
import ./terms { Grade, HouseNumber, SchoolId }
import ./timelines {
  default_range, Home, in_force, is_default, is_plan_in_force, is_taught_in_year, Layer,
  sends_house, teaches_in_year,
}

// Some plan has promised the pupil their present school as of the year `first`, and in the year
// `last` they still won't be past that school's last grade.
pub spec fn is_promised(home: Home, pupil: Pupil, first: Int, last: Int) -> Bool {
  opaque
  any at in 0..home.timeline.layers.size {
    any grade: Grade {
      promises(home, at, pupil, first, grade) and last - pupil.kindergarten_year <= grade
    }
  }
}

// `through` is the highest grade that the pupil is promised as of `year`, or none if there's none.
pub spec fn is_promised_through(home: Home, pupil: Pupil, year: Int, through: Grade?) -> Bool {
  grade = through else return not is_promised(home, pupil, year, year)
  last = pupil.kindergarten_year + grade
  year <= last
    and is_promised(home, pupil, year, last)
    and not is_promised(home, pupil, year, last + 1)
}

// The plan at `at` has a rule that covers the pupil, for a school that ends with `last_grade`.
spec fn promises(home: Home, at: Size, pupil: Pupil, first: Int, last_grade: Grade) -> Bool {
  layer = home.timeline.layers.get(at) else return false
  any rule in layer.outline.stay_rules {
    is_covered_by(home, at, rule, pupil, first)
      and layer.outline.school(rule.school) is some(school)
      and school.grades.last == last_grade
  }
}

// A rule of the plan at `at` covers the pupil as of the year `first`. It's enough that they were on
// course for it in any one year until its start, once they were at the school and the plan had been
// announced.
spec fn is_covered_by(home: Home, at: Size, rule: StayRule, pupil: Pupil, first: Int) -> Bool {
  enrolled = pupil.enrolled else return false
  layer = home.timeline.layers.get(at) else return false
  enrolled.school == rule.school
    and enrolled.since < rule.start_year
    and any year in max(enrolled.since, layer.announced_in)..=rule.start_year {
      is_on_course(home, at, rule, pupil.kindergarten_year - lost_after(enrolled, year), first)
    }
}

// How many grades the pupil has fallen behind since `year`. It's negative if they've got ahead.
spec fn lost_after(enrolled: Enrollment, year: Int) -> Int {
  enrolled.repeated.count(repeated => repeated > year)
    - enrolled.skipped.count(skipped => skipped > year)
}

// A child who moved up every year would enter one of the rule's grades as it starts, and no year
// from `first` until then counts against them, as things stood when its plan was adopted.
spec fn is_on_course(
  home: Home,
  at: Size,
  rule: StayRule,
  kindergarten_year: Int,
  first: Int,
) -> Bool {
  at < home.timeline.layers.size
    and rule.grades.first <= rule.start_year - kindergarten_year <= rule.grades.last
    and every year in first..rule.start_year {
      not counts_against(
        home.timeline.layers[..at + 1],
        home.number,
        year - kindergarten_year,
        year,
        rule.school,
        ignores_address: at < home.plans_ignoring_address,
      )
    }
}

// The school doesn't teach the grade, or the address went to another one and isn't ignored.
spec fn counts_against(
  plans: [Layer],
  number: HouseNumber,
  grade: Int,
  year: Int,
  school: SchoolId,
  ignores_address: Bool,
) -> Bool {
  opaque
  not is_taught_in_year(plans, school, grade, year) or any other: SchoolId {
    other != school and not ignores_address and went_to(plans, number, grade, year, other)
  }
}

// The address went to `school`, as things stood when the last of `plans` was adopted. So a house
// that was added since doesn't count, and a former one counts as it did before its withdrawal.
spec fn went_to(plans: [Layer], number: HouseNumber, grade: Int, year: Int, school: Str) -> Bool {
  any at, plan in plans {
    is_plan_in_force(plans, at, year)
      and plan.outline.grades.first <= grade <= plan.outline.grades.last
      and ((plan.added?.number != number and plan.sends(number, grade, year, school))
        or any added: Added {
          added.number == number
            and had_house(plan, added, plans.size)
            and sends_house(plan.street, added, grade, year, school)
        })
  }
}

// The house stood under `plan` when `plan_count` plans had just been adopted, and still counts.
spec fn had_house(plan: Layer, added: Added, plan_count: Int) -> Bool {
  added.house.plans_before < plan_count
    and (plan.added == added
      or any former in plan.former { former.added == added and plan_count <= former.plans_until })
}

// Returns the highest grade through which the pupil may stay where they are, if they hold that
// right in `year`.
pub fn promised_through(home: Home, pupil: Pupil, year: Int) -> Grade? {
  claim (result is not none) == is_promised(home, pupil, year, year)
  claim is_promised_through(home, pupil, year, result)

  var through: Grade? = none
  for at in 0..home.timeline.layers.size {
    last_grade = promised_by(home, at, pupil, year) else continue
    if pupil.grade(year) <= last_grade { through = max(last_grade, through else last_grade) }
  }

  through
}

// The last grade of the pupil's school in the plan at `at`, if one of its rules covers them.
fn promised_by(home: Home, at: Size, pupil: Pupil, year: Int) -> Grade? {
  claim every grade: Grade { (result == grade) == promises(home, at, pupil, year, grade) }

  outline = home.timeline.layers[at].outline
  Enrollment { school: present, since, .. } = try pupil.enrolled
  for rule in outline.stay_rules {
    // Most rules fail here, and a projection spends most of its time on them.
    if since >= rule.start_year or present != rule.school { continue }
    if not covers(home, at, rule, pupil, year) { continue }
    school = outline.school(rule.school) else panic("an outline has its rules' schools")
    return school.grades.last
  }

  none
}

fn covers(home: Home, at: Size, rule: StayRule, pupil: Pupil, first: Int) -> Bool {
  proved require pupil.enrolled is some(it)
    and it.since < rule.start_year
    and it.school == rule.school
  claim result == is_covered_by(home, at, rule, pupil, first)

  enrolled = pupil.enrolled else return false
  told_from = max(enrolled.since, home.timeline.layers[at].announced_in)
  for year in told_from..rule.start_year + 1 {
    invariant every earlier in told_from..year {
      not is_on_course(
        home,
        at,
        rule,
        pupil.kindergarten_year - lost_after(enrolled, earlier),
        first,
      )
    }

    // A pupil's course only changes when they repeat or skip a grade.
    if year > told_from and not (enrolled.repeated.has(year) or enrolled.skipped.has(year)) {
      prove lost_after(enrolled, year) == lost_after(enrolled, year - 1)
      continue
    }

    lost = enrolled.repeated.count(it => it > year) - enrolled.skipped.count(it => it > year)
    if would_reach_start(home, at, rule, pupil.kindergarten_year - lost, first) { return true }
  }

  false
}

fn would_reach_start(
  home: Home,
  at: Size,
  rule: StayRule,
  kindergarten_year: Int,
  first: Int,
) -> Bool {
  claim result == is_on_course(home, at, rule, kindergarten_year, first)

  if not rule.grades.has(rule.start_year - kindergarten_year) { return false }
  layers = home.timeline.layers[..at + 1]
  for year in first..rule.start_year {
    grade = year - kindergarten_year
    if at >= home.plans_ignoring_address
        and went_elsewhere(layers, home.number, grade, year, rule.school) {
      return false
    }

    if not teaches_in_year(layers, rule.school, grade, year) { return false }
  }

  true
}

// The address went to another school than `school`, as things stood when the last of `plans` was
// adopted.
fn went_elsewhere(
  plans: [Layer],
  number: HouseNumber,
  grade: Int,
  year: Int,
  school: SchoolId,
) -> Bool {
  require not plans.is_empty()
  claim result == any other: SchoolId {
    other != school and went_to(plans, number, grade, year, other)
  }

  plan = in_force(plans, year) else return false
  if default_range(plans, number, grade, year) is some(range)
      and range.school != school
      and not plan.gained_after(number, plans.size - 1) {
    return true
  }

  plan.outline.grades.has(grade) and plan.former.any(former => {
    former.added.number == number
      and former.added.house.plans_before < plans.size <= former.plans_until
      and plan.house_range(former.added, grade, year) is some(range)
      and range.school != school
  })
}
