// The routes with which the board releases plans.
import error
import json { Json }
import server/http { Request, Response }
import server/verbs { Verbs }
import ./access { Board }
import ./official { Edition }
import ./review
import ./state { database, Plan, State, Status }

pub fn add_routes(edit router: http.Router<Text>) {
  router.write("POST /plans/:id/withdraw", withdraw)

  // Checking the largest plan takes about a second.
  router.with(http.Options { cpu: 10s }, group => {
    group.write("POST /plans/:id/propose", propose)
    group.write("POST /plans/:id/adopt", adopt)
  })
}

// The board names the revision that it read, so that it can't release a later edit unseen.
data Decision is Json { revision: Int }
data Decided is Json { id: Text, status: Status }

fn propose(board: Board, request: Request, id: Str, decision: Decision) -> Response {
  database.write(request, board.caller, (state, tx) => {
    access.require_board(tx)
    _ = release(edit state, id, decision.revision, :proposal, tx.now)
    http.json_of(200, Decided { id, status: :proposal })
  })
}

// A proposal is reviewed again, since what's official may have changed since it was released.
fn adopt(board: Board, request: Request, id: Str, decision: Decision) -> Response {
  database.write(request, board.caller, (state, tx) => {
    access.require_board(tx)
    plan = release(edit state, id, decision.revision, :final, tx.now)
    streets = state.streets_of(id)
    state.official.adopt(Edition(id, plan.outline, tx.now), streets)
    http.json_of(200, Decided { id, status: :final })
  })
}

fn withdraw(board: Board, request: Request, id: Str) -> Response {
  database.write(request, board.caller, (state, tx) => {
    access.require_board(tx)
    var plan = error.found(state.plans.get(id))
    if not plan.status.can_become(:withdrawn) {
      fail error.conflict("Only a proposal can be withdrawn.", code: "wrong_status")
    }

    plan.status = :withdrawn
    state.plans.put(id, plan)
    http.json_of(200, Decided { id, status: :withdrawn })
  })
}

fn release(edit state: State, id: Str, revision: Int, status: Status, now: Moment) -> Plan {
  var plan = error.found(state.plans.get(id))
  if not plan.status.can_become(status) {
    fail error.conflict("This plan's status is already {plan.status}.", code: "wrong_status")
  }

  if plan.revision != revision {
    fail error.conflict("The plan is now at revision {plan.revision}.", code: "stale_revision")
  }

  if not review.review(state, id, plan, now).is_ready {
    fail error.conflict("The plan has faults, which its review lists.", code: "not_ready")
  }

  plan.status = status
  plan.released_at = now
  state.plans.put(id, plan)
  plan
}
