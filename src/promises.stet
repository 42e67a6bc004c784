// The right to stay. A promise comes from the plan that made it, and no later plan has a say in it.
//
// A rule may start years after its plan is adopted. A pupil whom that plan wouldn't have moved
// before then holds the promise already, or a later plan could void it by moving them first.
// Nor does repeating or skipping a grade void it, whether that's before the rule starts or after.
import json { Json }
import ./houses { Added }
import ./outlines { Outline, School, StayRule }
import ./pupils { Enrollment, Pupil }
import ./terms { Grade, HouseNumber, SchoolId }
import ./timelines {
  default_range, Home, in_force, is_default, is_plan_in_force, is_taught_in, Layer, sends_house,
  teaches,
}

// Some plan has promised the pupil their present school as of the year `first`, and in the year
// `last` they still won't be past that school's last grade.
pub spec fn is_promised(home: Home, pupil: Pupil, first: Int, last: Int) -> Bool {
  opaque
  any at in 0..home.timeline.layers.size {
    any grade: Grade {
      promises(home, at, pupil, first, grade) and last - pupil.kindergarten_year <= grade
    }
  }
}

// `through` is the highest grade that the pupil is promised as of `year`, or none if there's none.
pub spec fn is_promised_through(home: Home, pupil: Pupil, year: Int, through: Grade?) -> Bool {
  grade = through else return not is_promised(home, pupil, year, year)
  last = pupil.kindergarten_year + grade
  year <= last
    and is_promised(home, pupil, year, last)
    and not is_promised(home, pupil, year, last + 1)
}

// The plan at `at` has a rule that covers the pupil, for a school that ends with `last_grade`.
spec fn promises(home: Home, at: Size, pupil: Pupil, first: Int, last_grade: Grade) -> Bool {
  layer = home.timeline.layers.get(at) else return false
  any rule in layer.outline.stay_rules {
    is_covered_by(home, at, rule, pupil, first)
      and layer.outline.school(rule.school) is some(school)
      and school.grades.last == last_grade
  }
}

// A rule of the plan at `at` covers the pupil as of the year `first`. It's enough that they were on
// course for it in any one year until its start, once they were at the school and the plan had been
// announced.
spec fn is_covered_by(home: Home, at: Size, rule: StayRule, pupil: Pupil, first: Int) -> Bool {
  enrolled = pupil.enrolled else return false
  layer = home.timeline.layers.get(at) else return false
  enrolled.school == rule.school
    and enrolled.since < rule.start_year
    and any year in max(enrolled.since, layer.announced_in)..=rule.start_year {
      is_on_course(home, at, rule, pupil.kindergarten_year - lost_after(enrolled, year), first)
    }
}

// How many grades the pupil has fallen behind since `year`. It's negative if they've got ahead.
spec fn lost_after(enrolled: Enrollment, year: Int) -> Int {
  enrolled.repeated.count(repeated => repeated > year)
    - enrolled.skipped.count(skipped => skipped > year)
}

// A child who moved up every year would enter one of the rule's grades as it starts, and no year
// from `first` until then counts against them, as things stood when its plan was adopted.
spec fn is_on_course(
  home: Home,
  at: Size,
  rule: StayRule,
  kindergarten_year: Int,
  first: Int,
) -> Bool {
  at < home.timeline.layers.size
    and rule.grades.first <= rule.start_year - kindergarten_year <= rule.grades.last
    and every year in first..rule.start_year {
      not counts_against(
        home.timeline.layers[..at + 1],
        home.number,
        year - kindergarten_year,
        year,
        rule.school,
        ignores_address: at < home.plans_ignoring_address,
      )
    }
}

// The school doesn't teach the grade, or the address went to another one and isn't ignored.
spec fn counts_against(
  plans: [Layer],
  number: HouseNumber,
  grade: Int,
  year: Int,
  school: SchoolId,
  ignores_address: Bool,
) -> Bool {
  opaque
  not is_taught_in(plans, school, grade, year) or any other: SchoolId {
    other != school and not ignores_address and went_to(plans, number, grade, year, other)
  }
}

// The address went to `school`, as things stood when the last of `plans` was adopted. So a house
// that was added since doesn't count, and a former one counts as it did before its withdrawal.
spec fn went_to(plans: [Layer], number: HouseNumber, grade: Int, year: Int, school: Str) -> Bool {
  any at, plan in plans {
    is_plan_in_force(plans, at, year)
      and plan.outline.grades.first <= grade <= plan.outline.grades.last
      and ((plan.added?.number != number and plan.sends(number, grade, year, school))
        or any added: Added {
          added.number == number
            and had_house(plan, added, plans.size)
            and sends_house(plan.street, added, grade, year, school)
        })
  }
}

// A promise that's held in one year is held in each later one, until the pupil finishes the school.
pub proof fn promise_lasts(home: Home, pupil: Pupil, first: Int, last: Int, year: Int, until: Int) {
  about is_promised(home, pupil, first, last), is_promised(home, pupil, year, until)
  claim if is_promised(home, pupil, first, last) and first <= year and until <= last {
    is_promised(home, pupil, year, until)
  }
}

// `after` is under the plans of `before`, and perhaps later ones. Either all of those of `before`
// ignore its address, or whatever listed it when one of them was adopted listed `before` too.
pub spec fn is_later_home(before: Home, after: Home) -> Bool {
  after.timeline.layers.size >= before.timeline.layers.size
    and every at, layer in before.timeline.layers {
      is_later_layer(layer, after.timeline.layers[at], before, after)
    }
}

pub spec fn is_later_layer(was: Layer, now: Layer, before: Home, after: Home) -> Bool {
  is_same = now.street == was.street
    and after.number == before.number
    and after.plans_ignoring_address >= before.plans_ignoring_address
  now.outline == was.outline
    and now.announced_in == was.announced_in
    and (after.plans_ignoring_address >= before.timeline.layers.size
      or ((now.added?.number == after.number
          or not now.lists(after.number)
          or (is_same and was.added?.number != before.number))
        and every added: Added, plan_count: Int {
          if plan_count <= before.timeline.layers.size
              and added.number == after.number
              and had_house(now, added, plan_count) {
            is_same and had_house(was, added, plan_count)
          }
        }))
}

// The house stood under `plan` when `plan_count` plans had just been adopted, and still counts.
spec fn had_house(plan: Layer, added: Added, plan_count: Int) -> Bool {
  added.house.plans_before < plan_count
    and (plan.added == added
      or any former in plan.former { former.added == added and plan_count <= former.plans_until })
}

// Adopting another plan takes no promise away. Nor does adding or withdrawing a house, or having an
// address that's new since then.
pub proof fn later_home_keeps_promises(
  before: Home,
  after: Home,
  pupil: Pupil,
  first: Int,
  last: Int,
) {
  require is_later_home(before, after)

  claim if is_promised(before, pupil, first, last) { is_promised(after, pupil, first, last) }

  prove every at: Size, rule: StayRule {
    if is_covered_by(before, at, rule, pupil, first) {
      is_covered_by(after, at, rule, pupil, first)
    }
  } by {
    (was, now) = (before.timeline.layers[..at + 1], after.timeline.layers[..at + 1])
    prove every grade: Int, year: Int {
      if not counts_against(
        was,
        before.number,
        grade,
        year,
        rule.school,
        at < before.plans_ignoring_address,
      ) {
        not counts_against(
          now,
          after.number,
          grade,
          year,
          rule.school,
          at < after.plans_ignoring_address,
        )
      }
    } by {
      later_year_is_no_worse(before, after, at, was, now, grade, year, rule.school)
    }
  }
}

// `was` and `now` are the plans up to the one at `at`.
proof fn later_year_is_no_worse(
  before: Home,
  after: Home,
  at: Size,
  was: [Layer],
  now: [Layer],
  grade: Int,
  year: Int,
  school: SchoolId,
) {
  require now.size == was.size, was.size == at + 1, at < before.timeline.layers.size
  require every i, layer in now { is_later_layer(was[i], layer, before, after) }

  claim if counts_against(
    now,
    after.number,
    grade,
    year,
    school,
    at < after.plans_ignoring_address,
  ) {
    counts_against(was, before.number, grade, year, school, at < before.plans_ignoring_address)
  }

  // Unless it's ignored, the address went to no school that it didn't before.
  prove every other: SchoolId {
    if at >= after.plans_ignoring_address and went_to(now, after.number, grade, year, other) {
      at >= before.plans_ignoring_address and went_to(was, before.number, grade, year, other)
    }
  }

  // What a school teaches doesn't depend on the address.
  prove if is_taught_in(was, school, grade, year) { is_taught_in(now, school, grade, year) }
}

// Nor does repeating a grade in each of the years `repeats`, or skipping one in each of `skips`,
// after a year `asked` by which the plans had been announced.
pub proof fn changing_pace_keeps_promises(
  home: Home,
  pupil: Pupil,
  later: Pupil,
  repeats: [Int],
  skips: [Int],
  asked: Int,
  first: Int,
  last: Int,
) {
  require pupil.enrolled is some(was)
    and later.enrolled is some(now)
    and now.continues(was, repeats, skips)
    and was.since <= asked
    and (every year in was.repeated { year <= asked })
    and every year in was.skipped { year <= asked }
  require every year in repeats { year > asked }, every year in skips { year > asked }
  require every layer in home.timeline.layers { layer.announced_in <= asked }
  require later.kindergarten_year == pupil.kindergarten_year + repeats.size - skips.size

  claim if is_promised(home, pupil, first, last) {
    is_promised(home, later, first, last + repeats.size - skips.size)
  }

  prove every at: Size, rule: StayRule {
    if is_covered_by(home, at, rule, pupil, first) { is_covered_by(home, at, rule, later, first) }
  } by {
    if pupil.enrolled is some(was) and later.enrolled is some(now) {
      // Whichever year put them on course before, that or the year `asked` still does.
      prove every year: Int {
        lost_after(now, min(year, asked)) == lost_after(was, year) + repeats.size - skips.size
      } by {
        // The prover only needs one of these, but the argument is the same for both lists.
        added_years_count(was.repeated, repeats, now.repeated, asked, year)
        added_years_count(was.skipped, skips, now.skipped, asked, year)
      }
    }
  }
}

proof fn added_years_count(known: [Int], added: [Int], all: [Int], asked: Int, year: Int) {
  require is_permutation(all, known + added)
  require every one in known { one <= asked }
  require every one in added { one > asked }

  claim all.count(one => one > min(year, asked)) == known.count(one => one > year) + added.size
}

// Returns the highest grade through which the pupil may stay where they are, if they hold that
// right in `year`.
pub fn promised_through(home: Home, pupil: Pupil, year: Int) -> Grade? {
  claim (result is not none) == is_promised(home, pupil, year, year)
  claim is_promised_through(home, pupil, year, result)

  var through: Grade? = none
  for at in 0..home.timeline.layers.size {
    last_grade = promised_by(home, at, pupil, year) else continue
    if pupil.grade(year) <= last_grade { through = max(last_grade, through else last_grade) }
  }

  through
}

// The last grade of the pupil's school in the plan at `at`, if one of its rules covers them.
fn promised_by(home: Home, at: Size, pupil: Pupil, year: Int) -> Grade? {
  claim every grade: Grade { (result == grade) == promises(home, at, pupil, year, grade) }

  outline = home.timeline.layers[at].outline
  Enrollment { school: present, since, .. } = try pupil.enrolled
  for rule in outline.stay_rules {
    // Most rules fail here, and a projection spends most of its time on them.
    if since >= rule.start_year or present != rule.school { continue }
    if not covers(home, at, rule, pupil, year) { continue }
    school = outline.school(rule.school) else panic("an outline has its rules' schools")
    return school.grades.last
  }

  none
}

fn covers(home: Home, at: Size, rule: StayRule, pupil: Pupil, first: Int) -> Bool {
  proved require pupil.enrolled is some(it)
    and it.since < rule.start_year
    and it.school == rule.school
  claim result == is_covered_by(home, at, rule, pupil, first)

  enrolled = pupil.enrolled else return false
  told_from = max(enrolled.since, home.timeline.layers[at].announced_in)
  for year in told_from..rule.start_year + 1 {
    invariant every earlier in told_from..year {
      not is_on_course(
        home,
        at,
        rule,
        pupil.kindergarten_year - lost_after(enrolled, earlier),
        first,
      )
    }

    // A pupil's course only changes when they repeat or skip a grade.
    if year > told_from and not (enrolled.repeated.has(year) or enrolled.skipped.has(year)) {
      prove lost_after(enrolled, year) == lost_after(enrolled, year - 1)
      continue
    }

    lost = enrolled.repeated.count(it => it > year) - enrolled.skipped.count(it => it > year)
    if would_reach_start(home, at, rule, pupil.kindergarten_year - lost, first) { return true }
  }

  false
}

fn would_reach_start(
  home: Home,
  at: Size,
  rule: StayRule,
  kindergarten_year: Int,
  first: Int,
) -> Bool {
  claim result == is_on_course(home, at, rule, kindergarten_year, first)

  if not rule.grades.has(rule.start_year - kindergarten_year) { return false }
  layers = home.timeline.layers[..at + 1]
  for year in first..rule.start_year {
    grade = year - kindergarten_year
    if at >= home.plans_ignoring_address
        and went_elsewhere(layers, home.number, grade, year, rule.school) {
      return false
    }

    if not teaches(layers, rule.school, grade, year) { return false }
  }

  true
}

// The address went to another school than `school`, as things stood when the last of `plans` was
// adopted.
fn went_elsewhere(
  plans: [Layer],
  number: HouseNumber,
  grade: Int,
  year: Int,
  school: SchoolId,
) -> Bool {
  require not plans.is_empty()
  claim result == any other: SchoolId {
    other != school and went_to(plans, number, grade, year, other)
  }

  plan = in_force(plans, year) else return false
  if default_range(plans, number, grade, year) is some(range)
      and range.school != school
      and not plan.gained_after(number, plans.size - 1) {
    return true
  }

  plan.outline.grades.has(grade) and plan.former.any(former => {
    former.added.number == number
      and former.added.house.plans_before < plans.size <= former.plans_until
      and plan.house_range(former.added, grade, year) is some(range)
      and range.school != school
  })
}

// A promise that a new plan couldn't keep. It binds the district through the year `last_year`.
pub data BrokenPromise is Json { plan: Text, school: SchoolId, last_year: Int }

// In each of its years, `next` has a class for the rule's pupils wherever `plans` had one. A pupil
// who repeats a grade falls out of step with these classes.
pub spec fn keeps_classes(next: Outline, plans: [Layer], rule: StayRule) -> Bool {
  opaque
  every at: Size, year: Int, grade: Grade {
    if year >= next.first_year
        and rule.grades.first <= grade + rule.start_year - year <= rule.grades.last
        and is_plan_in_force(plans, at, year)
        and has_class(plans[at].outline.value, rule.school, grade) {
      has_class(next, rule.school, grade)
    }
  }
}

spec fn has_class(outline: Outline, id: Str, grade: Grade) -> Bool {
  outline.school(id) is some(school) and school.grades.first <= grade <= school.grades.last
}

// Lists the promises of `plans` that `next` has no room for.
pub fn broken_by(next: Outline, plans: [Layer]) -> List<BrokenPromise> {
  claim if result.is_empty() {
    every at, plan in plans {
      every rule in plan.outline.stay_rules { keeps_classes(next, plans[..at + 1], rule) }
    }
  }

  claim if result.is_empty() {
    every plan in plans {
      every rule in plan.outline.stay_rules {
        plan.outline.school(rule.school) is some(school) and has_room(next, rule, school)
      }
    }
  }

  var broken = List<BrokenPromise>()
  for at, promiser in plans {
    for rule in promiser.outline.stay_rules {
      school = promiser.outline.school(rule.school) else panic("an outline has its rules' schools")
      if has_room(next, rule, school) and has_early_room(next, rule, plans[..at + 1]) {
        prove keeps_classes(next, plans[..at + 1], rule)
        continue
      }

      broken.push(BrokenPromise {
        plan: promiser.plan_id,
        school: school.id,
        last_year: last_year(rule, school),
      })
    }
  }

  broken
}

// Until the last of `plans` starts, its rule's pupils are at the school as an earlier plan has it,
// which may teach younger grades.
fn has_early_room(next: Outline, rule: StayRule, plans: [Layer]) -> Bool {
  require not plans.is_empty()
  claim if result {
    every at: Size, year: Int, grade: Grade {
      if next.first_year <= year < plans[plans.size - 1].outline.first_year
          and rule.grades.first <= grade + rule.start_year - year <= rule.grades.last
          and is_plan_in_force(plans, at, year)
          and has_class(plans[at].outline.value, rule.school, grade) {
        has_class(next, rule.school, grade)
      }
    }
  }

  first = max(Int(next.first_year), rule.start_year - rule.grades.last)
  for year in first..plans[plans.size - 1].outline.first_year {
    plan = in_force(plans, year) else continue
    school = plan.outline.school(rule.school) else continue
    youngest = max(rule.grades.first + year - rule.start_year, Int(school.grades.first))
    oldest = min(rule.grades.last + year - rule.start_year, Int(school.grades.last))
    if youngest > oldest { continue }
    kept = next.school(rule.school) else return false
    if not (kept.grades.has(youngest) and kept.grades.has(oldest)) { return false }
  }

  true
}

// The year in which the youngest of a rule's pupils are in the school's last grade.
fn last_year(rule: StayRule, school: School) -> Int {
  rule.start_year + school.grades.last - rule.grades.first
}

// While a promise lasts, its school keeps its last grade. Raising that would also leave the pupils
// with less than "through the last grade".
pub fn has_room(next: Outline, rule: StayRule, school: School) -> Bool {
  // In every year of the new plan, the school teaches each grade that the rule's pupils are in.
  claim if result {
    every entering in rule.grades.first..=rule.grades.last {
      every grade in school.grades.first..=school.grades.last {
        if rule.start_year + grade - entering >= next.first_year {
          next.school(school.id) is some(kept)
            and kept.grades.first <= grade
            and kept.grades.last == school.grades.last
        }
      }
    }
  }

  if last_year(rule, school) < next.first_year { return true }
  kept = next.school(school.id) else return false
  youngest = max(rule.grades.first + next.first_year - rule.start_year, Int(school.grades.first))
  kept.grades.first <= youngest and kept.grades.last == school.grades.last
}
