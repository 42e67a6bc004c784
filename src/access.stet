// Who may do what. Parents need no account, so everyone who signs in works for the district.
import error
import server/http
import server/saved_state { Tx }
import server/verbs
import ./state { Plan, State }

// Each role can do all that the ones above it can. The ranks are saved with the accounts.
pub table Role | rank: Int {
  planner      | 1
  board        | 2
  admin        | 3
}

// A handler's first parameter says who may call it. `http.Staff` is a planner.
pub type Board = verbs.HasRole<Text, 2>
pub type Admin = verbs.HasRole<Text, 3>

// A route that takes `Board` has tested this already. Testing it in the change lets the store's
// rules be proved.
pub fn require_board(tx: Tx) {
  if tx.role < Role.board.rank { fail error.forbidden() }
}

pub type Viewer = public | staff

pub fn viewer_for(visitor: http.IfSignedIn<Text>) -> Viewer {
  claim if visitor.caller is none { result is :public }

  if visitor.caller is some(caller) and caller.role >= Role.planner.rank { :staff } else { :public }
}

pub fn Viewer.may_see(self, plan: Plan) -> Bool { self is :staff or plan.status is not :draft }

// Every public route finds its plan here. To the public, a draft is as if it didn't exist.
pub fn plan(state: State, viewer: Viewer, id: Str) -> Plan {
  claim if succeeds and viewer is :public { result.status is not :draft }

  found = error.found(state.plans.get(id))
  error.found(if viewer.may_see(found) { some(found) } else { none })
}
