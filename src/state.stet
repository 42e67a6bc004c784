// The stored data, and the rules that every change to it has to pass.
import server/saved_state { Tx }
import server/store
import ./access { Role }
import ./outlines { Outline }

// `revision` counts the edits to a plan.
pub data Plan { outline: Outline, revision: Int = 1 }

pub type State { pub plans: store.Table<Text, Plan> = store.Table() }
pub State is store.Tables

pub const database = saved_state.Database<State>.new()

pub State is saved_state.Stored {
  keeps_members = true

  fn rules(before: State, after: State, edit tx: Tx) {
    // A new table won't compile until it's listed here.
    State { plans } = after

    by_staff = plans.all_changes(before.plans, (_, _, _) => tx.role >= Role.planner.rank)
    tx.guard_rule("only staff change a plan", by_staff)

    within_quota = plans.size() <= 500 or plans.size() <= before.plans.size()
    tx.guard_rule(
      "there are at most 500 plans",
      within_quota,
      message: "There are too many plans. Delete a draft.",
    )
  }
}
