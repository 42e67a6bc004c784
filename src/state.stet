// The stored data, and the rules that every change to it has to pass.
import server/saved_state { Tx }
import server/store
import ./access { Role }
import ./outlines { Outline }
import ./streets { Street }

pub data Plan {
  outline: Outline,
  revision: Int = 1,  // Counts the edits to the outline and to the streets.
  address_count: Int = 0,
  range_count: Int = 0,
}

pub type State {
  pub plans: store.Table<Text, Plan> = store.Table(),
  pub streets: store.Table<(Text, Text), Street> = store.Table(),  // by plan and `street_key`
}

pub State is store.Tables

pub const database = saved_state.Database<State>.new()

pub State is saved_state.Stored {
  keeps_members = true

  fn rules(before: State, after: State, edit tx: Tx) {
    // A new table won't compile until it's listed here.
    State { plans, streets } = after

    by_staff = plans.all_changes(before.plans, (_, _, _) => tx.role >= Role.planner.rank)
    tx.guard_rule("only staff change a plan", by_staff)

    is_revised = streets.all_changes(
      before.streets,
      ((id, _), _, _) => plans.get(id)?.revision != before.plans.get(id)?.revision,
    )
    tx.guard_rule("a change to a street is a change to its plan", is_revised)

    is_small_enough = plans.all_changes(before.plans, (id, _, new) => {
      plan = new else return true
      plan.address_count <= 250_000
        and plan.range_count <= 50_000
        and streets.count_under(id) <= 10_000
    })

    tx.guard_rule(
      "a plan isn't too large",
      is_small_enough,
      message: "A plan can have 10,000 streets, 250,000 addresses and 50,000 ranges.",
    )

    within_quota = plans.size() <= 500 or plans.size() <= before.plans.size()
    tx.guard_rule(
      "there are at most 500 plans",
      within_quota,
      message: "There are too many plans. Delete a draft.",
    )
  }
}
