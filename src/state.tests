// These break the rules in rules.stet on purpose. The routes never do, so nothing else would
// notice if a rule were weakened.
import ./examples {
  elementary_outline, grades, main_street, odd_side_to_elm, outline_for, outline_with_promise,
  pats_addition, without_top_grades,
}
import ./houses { Withdrawal }
import ./saving { broken_rule }
import ./terms { Year }

// Makes an edit to a State whose one plan, "p", has this status. Returns the rule that it breaks.
fn broken_by_edit(role: Int, status: Status, make_edit: fn(edit State)) -> Text? {
  var before = State {}
  before.plans.put("p", Plan { outline: outline_for(2027), status })
  before.streets.put(("p", "main st"), main_street())
  var after = copy before
  make_edit(edit after)
  broken_rule(before, after, role)
}

fn State.edit_plan(edit self, change: fn(edit Plan)) { expect @plans.update("p", change) }

test "only staff change a plan" {
  expect broken_by_edit(1, :draft, state => state.edit_plan(plan => plan.revision += 1)) is none
  expect broken_by_edit(0, :draft, state => state.edit_plan(plan => plan.revision += 1))
    == "only staff change a plan"
}

test "only the board changes a plan's status, and never back" {
  rule = "only the board changes a plan's status, and never back"
  expect broken_by_edit(2, :draft, state => state.edit_plan(plan => plan.status = :proposal))
    is none
  expect broken_by_edit(1, :draft, state => state.edit_plan(plan => plan.status = :proposal))
    == rule
  expect broken_by_edit(2, :proposal, state => state.edit_plan(plan => plan.status = :draft))
    == rule
  expect broken_by_edit(2, :proposal, state => state.plans.remove("p")) == rule
}

test "a released plan is never edited" {
  rule = "a released plan is never edited or deleted"
  expect broken_by_edit(2, :proposal, state => state.edit_plan(plan => plan.outline.title = "New"))
    == rule
  expect broken_by_edit(2, :proposal, state => state.edit_plan(plan => plan.revision += 1)) == rule
  expect broken_by_edit(2, :proposal, state => state.streets.remove(("p", "main st")))
    == "a change to a street is a change to its plan"
}

test "a released plan has no gaps or overlaps" {
  broken = broken_by_edit(2, :draft, state => {
    state.streets.put(("p", "main st"), main_street([odd_side_to_elm(2020)]))
    state.edit_plan(plan => plan = Plan { ..plan, revision: 2, status: :proposal })
  })

  expect broken == "a released plan has no gaps or overlaps"
}

test "the quotas hold" {
  expect broken_by_edit(1, :draft, state => state.edit_plan(plan => plan.address_count = 250_000))
    is none
  expect broken_by_edit(1, :draft, state => state.edit_plan(plan => plan.address_count = 250_001))
    is not none
  expect broken_by_edit(1, :draft, state => state.edit_plan(plan => plan.range_count = 50_001))
    is not none
  for added in [499, 500] {
    broken = broken_by_edit(
      1,
      :draft,
      state => for i in 0..added { state.plans.put("{i}", Plan { outline: outline_for(2027) }) },
    )
    expect (broken is none) == (added == 499)
  }
}

test "only adopting a plan changes the official plans" {
  edition = official.Edition { plan_id: "p", outline: Frozen.of(outline_for(2027)) }
  for (was, becomes) in [(Status.draft, Status.final), (:draft, :proposal), (:final, :final)] {
    broken = broken_by_edit(2, was, state => {
      state.edit_plan(plan => plan.status = becomes)
      state.official.copy_plan(edition, [("main st", main_street())])
    })

    expect (broken is none) == (was is :draft and becomes is :final)
  }
}

test "an adopted plan has room for every pupil who may stay" {
  var before = State {}, closing = outline_for(2028)
  _ = closing.schools.remove(0)
  promiser = Frozen.of(outline_with_promise(2027, grades(3, 5)))
  before.official.copy_plan(official.Edition { plan_id: "a", outline: promiser }, [])

  var after = copy before
  after.plans.put("b", Plan { outline: closing, status: :final })
  after.official.copy_plan(official.Edition { plan_id: "b", outline: Frozen.of(closing) }, [])
  expect broken_rule(before, after, role: 2)
    == "an adopted plan has room for every pupil who may stay"
}

test "an adopted plan drops no grade without retiring it" {
  var before = State {}, shorter = Outline { ..outline_for(2028), grades: grades(0, 5) }
  _ = shorter.schools.remove(2)
  before.official.copy_plan(
    official.Edition { plan_id: "a", outline: Frozen.of(outline_for(2027)) },
    [],
  )

  var after = copy before
  after.plans.put("b", Plan { outline: shorter, status: :final })
  after.official.copy_plan(official.Edition { plan_id: "b", outline: Frozen.of(shorter) }, [])
  expect broken_rule(before, after, role: 2) == "an adopted plan drops no grade without retiring it"
}

test "nor does it drop one by cancelling the plan that retired it" {
  var before = State {}
  (retiring, _) = without_top_grades()
  before.official.copy_plan(official.Edition("a", elementary_outline(2026), Moment.epoch()), [])
  before.official.copy_plan(official.Edition("b", retiring, Moment.epoch()), [])

  outline = Outline { ..retiring, retired_grades: [], cancels: ["b"] }
  var after = copy before
  after.plans.put("c", Plan { outline, status: :final })
  after.official.copy_plan(official.Edition("c", outline, Moment.epoch()), [])
  expect broken_rule(before, after, role: 2) == "an adopted plan drops no grade without retiring it"
}

test "an adopted plan names each plan that it cancels" {
  var before = State {}
  before.official.copy_plan(
    official.Edition { plan_id: "a", outline: Frozen.of(outline_for(2028)) },
    [],
  )

  named = each("a", "another")
  outline = Outline { ..outline_for(2027), cancels: [named] }
  var after = copy before
  after.plans.put("b", Plan { outline, status: :final })
  after.official.copy_plan(official.Edition { plan_id: "b", outline: Frozen.of(outline) }, [])
  broken = broken_rule(before, after, role: 2)
  if named == "a" {
    expect broken is none
  } else {
    expect broken == "an adopted plan names each plan that it cancels"
  }
}

test "no outline contradicts itself" {
  broken =
    broken_by_edit(1, :draft, state => state.edit_plan(plan => plan.outline.schools[1].id = "oak"))
  expect broken == "no outline contradicts itself"
}

test "what's official is just what the board adopted" {
  for (year, street) in [
    (Year(2028), some(main_street())),
    (2027, main_street([odd_side_to_elm(2028)])),
    (2027, none),
  ] {
    broken = broken_by_edit(2, :draft, state => {
      state.edit_plan(plan => plan.status = :final)
      edition = official.Edition { plan_id: "p", outline: Frozen.of(outline_for(year)) }
      state.official.copy_plan(
        edition,
        if street is some(copied) { [("main st", copied)] } else { [] },
      )
    })

    expect broken == "what's official is just what the board adopted"
  }
}

// A State with one plan, and an addition of each of these sizes. If `is_joined`, the first house of
// each has joined the plan.
fn with_additions(sizes: [Size], is_joined: Bool = true) -> State {
  var state = State {}
  state.official.copy_plan(
    official.Edition { plan_id: "a", outline: Frozen.of(outline_for(2027)) },
    [],
  )
  joins: List<(Int, HouseNumber)> = if is_joined { [(0, 0)] } else { [] }
  for at, size in sizes {
    numbers = List.filled_by(size, i => HouseNumber(i))
    state.official.record_addition("{at}", pats_addition("{at} Ct", numbers, Moment.epoch()), joins)
  }

  state
}

// Withdraws the first addition in the name of `by`, and takes its first house out of the plan.
fn with_withdrawal(take state: State, by: Str = "pam") -> State {
  var addition = state.official.additions.get("0") else panic("there's an addition")
  addition.withdrawal = Withdrawal { at: Moment.epoch(), by }
  state.official.record_withdrawal("0", addition, [(0, 0)])
  state
}

test "only staff make an addition or withdraw it, and nothing else changes it" {
  rule = "only staff make an addition or withdraw it, and nothing else changes it"
  expect broken_rule(with_additions([]), with_additions([1])) is none
  expect broken_rule(with_additions([]), with_additions([1]), role: 0) == rule
  expect broken_rule(with_additions([1]), with_additions([2])) == rule
  expect broken_rule(with_additions([1]), with_additions([])) == rule

  withdrawn = with_withdrawal(with_additions([1]))
  expect broken_rule(with_additions([1]), withdrawn) is none
  expect broken_rule(with_additions([1]), withdrawn, role: 0) == rule
  expect broken_rule(with_additions([2]), withdrawn) == rule
  expect broken_rule(withdrawn, with_additions([1])) == rule
  expect broken_rule(withdrawn, with_withdrawal(with_additions([1]), by: "pia")) == rule
}

test "a house joins a plan only by an addition or an adoption, and is never edited" {
  expect broken_rule(with_additions([1], is_joined: false), with_additions([1]))
    == "a house joins a plan only by an addition or an adoption, and is never edited"
}

test "a house leaves a plan only if its addition is withdrawn" {
  rule = "a house leaves a plan only if its addition is withdrawn"
  (joined, emptied) = (with_additions([1, 1]), with_additions([1, 1], is_joined: false))
  expect broken_rule(joined, emptied) == rule
  expect broken_rule(joined, with_withdrawal(emptied)) == rule
}

test "there are at most 50,000 added addresses" {
  full = List.filled(100, Size(500))
  expect broken_rule(with_additions([]), with_additions(full)) is none
  expect broken_rule(with_additions(full), with_additions(full + [1]))
    == "The district can have 50,000 added addresses."
  expect broken_rule(
    with_withdrawal(with_additions(full)),
    with_withdrawal(with_additions(full + [1])),
  ) == "The district can have 50,000 added addresses."
}
