// The routes with which planners write drafts.
import error
import json { Json }
import server/http { Created, Reply, Request, Response, Staff }
import server/verbs { Verbs }
import ./outlines { Outline }
import ./state { database, Plan, State }

pub fn add_routes(edit router: http.Router<Text>) {
  router.write("DELETE /plans/:id", delete)
  router.with(http.Options { max_body: 1 << 20 }, group => {
    group.write("POST /plans", create)
    group.write("PUT /plans/:id", replace_outline)
  })
}

data Saved is Json { id: Text, revision: Int }

// Every edit to a draft starts here, so that each one is a new revision.
fn revise(edit state: State, id: Str) -> Saved {
  var plan = error.found(state.plans.get(id))
  plan.revision += 1
  state.plans.put(id, plan)
  Saved { id, revision: plan.revision }
}

fn refuse_mistake(outline: Outline) {
  if outline.mistake() is some(mistake) {
    fail error.bad_request(mistake.message, code: "{mistake}")
  }
}

fn create(planner: Staff<Text>, request: Request, outline: Outline) -> Response {
  refuse_mistake(outline)
  database.write(request, planner, (state, tx) => {
    id = tx.new_id()
    plan = Plan { outline }
    state.plans.insert(id, plan)
    Created(Saved { id, revision: plan.revision }).respond()
  })
}

fn replace_outline(planner: Staff<Text>, request: Request, id: Str, outline: Outline) -> Response {
  refuse_mistake(outline)
  database.write(request, planner, (state, _) => {
    saved = revise(edit state, id)
    _ = state.plans.update(id, plan => plan.outline = outline)
    http.json_of(200, saved)
  })
}

fn delete(planner: Staff<Text>, request: Request, id: Str) -> Response {
  database.write(request, planner, (state, _) => {
    _ = revise(edit state, id)
    state.plans.remove(id)
    http.empty(204)
  })
}
