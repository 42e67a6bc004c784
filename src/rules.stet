// The rules that every change to the stored data has to pass, by what they're about. `State.rules`
// runs them all. Those with a `proved require` are also proved of every route.
part of state

// Who may change a plan, and what a released one has to be.
inline fn plan_rules(before: State, after: State, edit tx: Tx) {
  State { plans, streets, .. } = after

  by_staff = plans.all_changes(before.plans, (_, _, _) => tx.role >= Role.planner.rank)
  tx.guard_rule("only staff change a plan", by_staff)

  by_board = plans.all_changes(before.plans, (_, old_plan, new_plan) => {
    (from, to) = (old_plan?.status else :draft, new_plan?.status else :draft)
    from == to or (from.can_become(to) and tx.role >= Role.board.rank)
  })

  kept_by_board = tx.keeps_rule("only the board changes a plan's status, and never back", by_board)
  proved require kept_by_board

  // With the next rule, this keeps a released plan's streets as they are too.
  is_fixed = plans.all_changes(before.plans, (_, old_plan, new_plan) => {
    was = old_plan else return true
    was.status is :draft
      or (new_plan is some(plan) and plan.outline == was.outline and plan.revision == was.revision)
  })

  kept_is_fixed = tx.keeps_rule("a released plan is never edited or deleted", is_fixed)
  proved require kept_is_fixed

  is_revised = streets.all_changes(
    before.streets,
    ((id, _), _, _) => plans.get(id)?.revision != before.plans.get(id)?.revision,
  )
  tx.guard_rule("a change to a street is a change to its plan", is_revised)

  is_covered = plans.all_changes(before.plans, (id, _, new_plan) => {
    plan = new_plan else return true
    plan.status is :draft | :withdrawn or after.covers_every_street(id, plan.outline)
  })

  tx.guard_rule("a released plan has no gaps or overlaps", is_covered)

  is_consistent =
    plans.all_changes(before.plans, (_, _, new_plan) => new_plan?.outline.mistake() is none)
  tx.guard_rule("no outline contradicts itself", is_consistent)
}

// What an adoption may do to the official plans.
inline fn adoption_rules(before: State, after: State, edit tx: Tx) {
  State { plans, official, .. } = after

  only_adopted = official.editions.all_changes(
    before.official.editions,
    (_, old_edition, new_edition) => {
      old_edition is none
        and new_edition is some(edition)
        and tx.role >= Role.board.rank
        and plans.get(edition.plan_id)?.status == :final
        and before.plans.get(edition.plan_id)?.status != :final
    },
  )
    and official.streets.all_changes(before.official.streets, ((position, _), old_street, _) => {
      old_street is none
        and official.editions.has(position)
        and not before.official.editions.has(position)
    })

  kept_only_adopted = tx.keeps_rule("only adopting a plan changes the official plans", only_adopted)
  proved require kept_only_adopted

  is_true_copy = official.editions.all_changes(
    before.official.editions,
    (position, _, _) => after.is_true_copy(position),
  )
  tx.guard_rule("what's official is just what the board adopted", is_true_copy)

  keeps_promises = official.editions.all_changes(before.official.editions, (_, _, new_edition) => {
    edition = new_edition else return false
    before.official.promises_broken_by(edition.outline.value).is_empty()
  })

  kept_promises =
    tx.keeps_rule("an adopted plan has room for every pupil who may stay", keeps_promises)
  proved require kept_promises

  keeps_grades = official.editions.all_changes(before.official.editions, (_, _, new_edition) => {
    edition = new_edition else return false
    before.official.grades_dropped_by(edition).is_empty()
  })

  kept_grades = tx.keeps_rule("an adopted plan drops no grade without retiring it", keeps_grades)
  proved require kept_grades

  names_all = official.editions.all_changes(before.official.editions, (_, _, new_edition) => {
    edition = new_edition else return false
    before.official.unnamed_cancellations(edition.outline.value, tx.now).is_empty()
  })

  kept_names_all = tx.keeps_rule("an adopted plan names each plan that it cancels", names_all)
  proved require kept_names_all
}

// How additions, and the houses that they bring, may change.
inline fn house_rules(before: State, after: State, edit tx: Tx) {
  State { official, .. } = after

  only_added = official.additions.all_changes(
    before.official.additions,
    (_, old_addition, new_addition) => {
      addition = new_addition else return false
      tx.role >= Role.planner.rank
        and (old_addition is none or old_addition == Addition { ..addition, withdrawal: none })
    },
  )

  tx.guard_rule(
    "only staff make an addition or withdraw it, and nothing else changes it",
    only_added,
  )

  only_joined = official.houses.all_changes(before.official.houses, (id, old_house, new_house) => {
    new_house is none
      or (old_house is none
        and (not before.official.editions.has(id.0)
          or official.additions.size() > before.official.additions.size()))
  })

  tx.guard_rule(
    "a house joins a plan only by an addition or an adoption, and is never edited",
    only_joined,
  )

  is_withdrawing = not official.additions.all_old_rows(before.official.additions, _ => false)
  only_withdrawn = official.houses.all_old_rows(before.official.houses, house => {
    id = house.addition_id else return is_withdrawing
    official.additions.read(id, addition => addition.withdrawal is not none) == true
  })

  tx.guard_rule("a house leaves a plan only if its addition is withdrawn", only_withdrawn)

  is_counted = official.additions.total_change(before.official.additions, it => it.numbers.size)
    == i128(official.added_count) - i128(before.official.added_count)
  kept_count = tx.keeps_rule("the added addresses are counted", is_counted)
  proved require kept_count
}

// A change that breaks one of these gets 409 with its message, so no route tests them.
inline fn quota_rules(before: State, after: State, edit tx: Tx) {
  State { plans, streets, official, samples } = after

  tx.guard_rule(
    "there are at most 50,000 added addresses",
    official.added_count <= 50_000,
    message: "The district can have 50,000 added addresses.",
  )

  is_small_enough = plans.all_changes(before.plans, (id, _, new) => {
    plan = new else return true
    plan.address_count + plan.retired_count <= 250_000
      and plan.range_count <= 50_000
      and streets.count_under(id) <= 10_000
  })

  tx.guard_rule(
    "a plan isn't too large",
    is_small_enough,
    message: "A plan can have 10,000 streets, 250,000 addresses and 50,000 ranges.",
  )

  tx.guard_rule(
    "there are at most 20 samples",
    samples.size() <= 20,
    message: "There are too many samples. Delete one.",
  )

  within_quota = plans.size() <= 500 or plans.size() <= before.plans.size()
  tx.guard_rule(
    "there are at most 500 plans",
    within_quota,
    message: "There are too many plans. Delete a draft.",
  )
}

fn State.covers_every_street(self, id: Str, outline: Outline) -> Bool {
  for row in @streets.all().under(id) {
    if not coverage.faults(row.value(), outline).is_empty() { return false }
  }

  true
}

fn State.is_true_copy(self, position: Int) -> Bool {
  edition = @official.editions.get(position) else return false
  for row in @official.streets.all().under(position) {
    if @streets.get((edition.plan_id, row.key().1)) != row.value() { return false }
  }

  @plans.get(edition.plan_id)?.outline == edition.outline.value
    and @streets.count_under(edition.plan_id) == @official.streets.count_under(position)
}

// The rest is only for the proofs at the end of `State.rules`.

// Each edition that's new since `before` has its plan's outline, and just its plan's streets.
spec fn State.has_true_copies(self, before: State) -> Bool {
  every position: Int {
    if @official.editions.row(position) is some(edition)
        and before.official.editions.row(position) is none {
      @plans.row(edition.plan_id)?.outline == edition.outline.value and every key: Text {
        @official.streets.row((position, key)) == @streets.row((edition.plan_id, key))
      }
    }
  }
}

// Unless a plan is adopted, the official record changes only by an addition or a withdrawal, which
// changes no plan.
spec fn State.keeps_official_from_plans(self, before: State) -> Bool {
  identical(@official, before.official)
    or @official.editions.size() > before.official.editions.size()
    or ((@official.additions.size() > before.official.additions.size()
        or @has_withdrawal_since(before))
      and identical(@plans, before.plans)
      and identical(@streets, before.streets))
}

spec fn State.has_withdrawal_since(self, before: State) -> Bool {
  any id: Text {
    before.official.additions.row(id) is some(was)
      and was.withdrawal is none
      and @official.additions.row(id)?.withdrawal is not none
  }
}

spec fn State.keeps_released_streets(self, before: State) -> Bool {
  every id: Text, key: Text {
    if before.plans.row(id) is some(plan) and plan.status is not :draft {
      @streets.row((id, key)) == before.streets.row((id, key))
    }
  }
}

// A plan that has become final since `before` is the newest edition.
spec fn State.publishes_what_is_adopted(self, before: State) -> Bool {
  every id: Text {
    if @plans.row(id)?.status == :final and before.plans.row(id)?.status != :final {
      @official.editions.row(before.official.editions.size())?.plan_id == id
    }
  }
}
