// The routes with which planners write drafts.
import json { Json }
import server/http { Created, Reply, Request, Response, Staff }
import server/verbs { Verbs }
import ./outlines { Outline }
import ./state { database, Plan }

pub fn add_routes(edit router: http.Router<Text>) { router.write("POST /plans", create) }

data Saved is Json { id: Text, revision: Int }

fn create(planner: Staff<Text>, request: Request, outline: Outline) -> Response {
  database.write(request, planner, (state, tx) => {
    id = tx.new_id()
    plan = Plan { outline }
    state.plans.insert(id, plan)
    Created(Saved { id, revision: plan.revision }).respond()
  })
}
