// A promise outlasts the passing years, later changes to the official record, and repeated or
// skipped grades.
part of promises

// A promise that's held in one year is held in each later one, until the pupil finishes the school.
pub proof fn promise_lasts(home: Home, pupil: Pupil, first: Int, last: Int, year: Int, until: Int) {
  about is_promised(home, pupil, first, last), is_promised(home, pupil, year, until)
  claim if is_promised(home, pupil, first, last) and first <= year and until <= last {
    is_promised(home, pupil, year, until)
  }
}

// `after` is under the plans of `before`, and perhaps later ones. Either all of those of `before`
// ignore its address, or whatever listed it when one of them was adopted listed `before` too.
pub spec fn is_later_home(before: Home, after: Home) -> Bool {
  after.timeline.layers.size >= before.timeline.layers.size
    and every at, layer in before.timeline.layers {
      is_later_layer(layer, after.timeline.layers[at], before, after)
    }
}

pub spec fn is_later_layer(was: Layer, now: Layer, before: Home, after: Home) -> Bool {
  is_same = now.street == was.street
    and after.number == before.number
    and after.plans_ignoring_address >= before.plans_ignoring_address
  now.outline == was.outline
    and now.announced_in == was.announced_in
    and (after.plans_ignoring_address >= before.timeline.layers.size
      or ((now.added?.number == after.number
          or not now.lists(after.number)
          or (is_same and was.added?.number != before.number))
        and every added: Added, plan_count: Int {
          if plan_count <= before.timeline.layers.size
              and added.number == after.number
              and had_house(now, added, plan_count) {
            is_same and had_house(was, added, plan_count)
          }
        }))
}

// Adopting another plan takes no promise away. Nor does adding or withdrawing a house, or having an
// address that's new since then.
pub proof fn later_home_keeps_promises(
  before: Home,
  after: Home,
  pupil: Pupil,
  first: Int,
  last: Int,
) {
  require is_later_home(before, after)

  claim if is_promised(before, pupil, first, last) { is_promised(after, pupil, first, last) }

  prove every at: Size, rule: StayRule {
    if is_covered_by(before, at, rule, pupil, first) {
      is_covered_by(after, at, rule, pupil, first)
    }
  } by {
    (was, now) = (before.timeline.layers[..at + 1], after.timeline.layers[..at + 1])
    prove every grade: Int, year: Int {
      if not counts_against(
        was,
        before.number,
        grade,
        year,
        rule.school,
        at < before.plans_ignoring_address,
      ) {
        not counts_against(
          now,
          after.number,
          grade,
          year,
          rule.school,
          at < after.plans_ignoring_address,
        )
      }
    } by {
      later_year_is_no_worse(before, after, at, was, now, grade, year, rule.school)
    }
  }
}

// `was` and `now` are the plans up to the one at `at`.
proof fn later_year_is_no_worse(
  before: Home,
  after: Home,
  at: Size,
  was: [Layer],
  now: [Layer],
  grade: Int,
  year: Int,
  school: SchoolId,
) {
  require now.size == was.size, was.size == at + 1, at < before.timeline.layers.size
  require every i, layer in now { is_later_layer(was[i], layer, before, after) }

  claim if counts_against(
    now,
    after.number,
    grade,
    year,
    school,
    at < after.plans_ignoring_address,
  ) {
    counts_against(was, before.number, grade, year, school, at < before.plans_ignoring_address)
  }

  // Unless it's ignored, the address went to no school that it didn't before.
  prove every other: SchoolId {
    if at >= after.plans_ignoring_address and went_to(now, after.number, grade, year, other) {
      at >= before.plans_ignoring_address and went_to(was, before.number, grade, year, other)
    }
  }

  // What a school teaches doesn't depend on the address.
  prove if is_taught_in_year(was, school, grade, year) {
    is_taught_in_year(now, school, grade, year)
  }
}

// Nor does repeating a grade in each of the years `repeats`, or skipping one in each of `skips`,
// after a year `asked` by which the plans had been announced.
pub proof fn changing_pace_keeps_promises(
  home: Home,
  pupil: Pupil,
  later: Pupil,
  repeats: [Int],
  skips: [Int],
  asked: Int,
  first: Int,
  last: Int,
) {
  require pupil.enrolled is some(was)
    and later.enrolled is some(now)
    and now.continues(was, repeats, skips)
    and was.since <= asked
    and (every year in was.repeated { year <= asked })
    and every year in was.skipped { year <= asked }
  require every year in repeats { year > asked }, every year in skips { year > asked }
  require every layer in home.timeline.layers { layer.announced_in <= asked }
  require later.kindergarten_year == pupil.kindergarten_year + repeats.size - skips.size

  claim if is_promised(home, pupil, first, last) {
    is_promised(home, later, first, last + repeats.size - skips.size)
  }

  prove every at: Size, rule: StayRule {
    if is_covered_by(home, at, rule, pupil, first) { is_covered_by(home, at, rule, later, first) }
  } by {
    if pupil.enrolled is some(was) and later.enrolled is some(now) {
      // Whichever year put them on course before, that or the year `asked` still does.
      prove every year: Int {
        lost_after(now, min(year, asked)) == lost_after(was, year) + repeats.size - skips.size
      } by {
        // The prover only needs one of these, but the argument is the same for both lists.
        added_years_count(was.repeated, repeats, now.repeated, asked, year)
        added_years_count(was.skipped, skips, now.skipped, asked, year)
      }
    }
  }
}

proof fn added_years_count(known: [Int], added: [Int], all: [Int], asked: Int, year: Int) {
  require is_permutation(all, known + added)
  require every one in known { one <= asked }
  require every one in added { one > asked }

  claim all.count(one => one > min(year, asked)) == known.count(one => one > year) + added.size
}
