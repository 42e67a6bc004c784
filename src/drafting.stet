// The routes with which planners write drafts.
import error
import json { Json }
import server/http { Created, Reply, Request, Response, Staff, Rest }
import server/verbs { Verbs }
import ./outlines { Outline }
import ./review { Review }
import ./state { database, Plan, State }
import ./streets { Numbers, Ranges, Street, street_key }
import ./terms { name_in_path }

pub fn add_routes(edit router: http.Router<Text>) {
  router.write("DELETE /plans/:id/streets/*", delete_street)

  // Copying, deleting or reviewing the largest plan takes about half a second.
  router.with(http.Options { max_body: 1 << 20, cpu: 5s }, group => {
    group.read("GET /plans/:id/review", show_review)
    group.write("DELETE /plans/:id", delete)
    group.write("POST /plans", create)
    group.write("PUT /plans/:id", replace_outline)
    group.write("PUT /plans/:id/streets/*", put_street)
  })
}

data Saved is Json { id: Text, revision: Int }

// Every edit to a draft starts here, so that each one is a new revision.
fn revise(edit state: State, id: Str) -> Saved {
  var plan = error.found(state.plans.get(id))
  if plan.status is not :draft {
    fail error.conflict("A released plan can't be changed. Start a new draft.", code: "released")
  }

  plan.revision += 1
  state.plans.put(id, plan)
  Saved { id, revision: plan.revision }
}

// Adds, replaces or removes a street, and keeps its plan's counts up to date.
fn set_street(edit state: State, id: Str, key: Str, take street: Street?) {
  replaced = state.streets.get((id, key))
  _ = state.plans.update(id, plan => {
    plan.address_count += (street?.numbers.size else 0) - (replaced?.numbers.size else 0)
    plan.retired_count += (street?.retired.size else 0) - (replaced?.retired.size else 0)
    plan.range_count += (street?.ranges.size else 0) - (replaced?.ranges.size else 0)
  })

  match take street {
    some(new) => state.streets.put((id, key), new)
    none => state.streets.remove((id, key))
  }
}

fn refuse_mistake(outline: Outline) {
  if outline.mistake() is some(mistake) {
    fail error.bad_request(mistake.message, code: "{mistake}")
  }
}

fn check_cancels(state: State, outline: Outline) {
  adopted = Set.of(state.official.editions.all().map(row => row.value().plan_id))
  error.check(
    outline.cancels.all(id => adopted.has(id)),
    "Only an adopted plan can be cancelled.",
    code: "not_adopted",
  )
}

data Source is http.Query { streets_from: Text? }

fn create(planner: Staff<Text>, request: Request, source: Source, outline: Outline) -> Response {
  refuse_mistake(outline)
  database.write(request, planner, (state, tx) => {
    spec was_valid = state.is_valid()
    check_cancels(state, outline)
    id = tx.new_id()
    plan = Plan { outline }
    state.plans.insert(id, plan)
    if source.streets_from is some(original) {
      if not state.plans.has(original) { fail error.not_found("There's no such plan to copy.") }
      for (key, street) in state.streets_of(original) {
        invariant state.plans.row(id)?.status == :draft and if was_valid { state.is_valid() }

        set_street(edit state, id, key, street)
      }
    }

    Created(Saved { id, revision: plan.revision }).respond()
  })
}

fn replace_outline(planner: Staff<Text>, request: Request, id: Str, outline: Outline) -> Response {
  refuse_mistake(outline)
  database.write(request, planner, (state, _) => {
    saved = revise(edit state, id)
    check_cancels(state, outline)
    _ = state.plans.update(id, plan => plan.outline = outline)
    http.json_of(200, saved)
  })
}

fn delete(planner: Staff<Text>, request: Request, id: Str) -> Response {
  database.write(request, planner, (state, _) => {
    _ = revise(edit state, id)
    state.plans.remove(id)
    _ = state.streets.remove_range(:under(id))
    http.empty(204)
  })
}

data StreetBody is Json { numbers: Numbers, retired: Numbers = [], ranges: Ranges }

// A draft's street is saved whatever its gaps and overlaps, so that planners can work in any order.
fn put_street(
  planner: Staff<Text>,
  request: Request,
  id: Str,
  street: Rest,
  body: StreetBody,
) -> Response {
  name = name_in_path(street.text)
  key = street_key(name)
  error.check(not key.is_empty(), "A street needs a name.")
  error.check(not key.ends_with("/"), "A street's path can't end with a slash.")
  (listed, retired) = (Set.of(body.numbers), Set.of(body.retired))
  error.check(not listed.has_any(retired), "An address can't be both listed and retired.")
  new = Street {
    name,
    numbers: listed.keys().sorted(),
    retired: retired.keys().sorted(),
    ranges: body.ranges,
  }

  database.write(request, planner, (state, _) => {
    saved = revise(edit state, id)
    set_street(edit state, id, key, new)
    http.json_of(200, saved)
  })
}

fn delete_street(planner: Staff<Text>, request: Request, id: Str, street: Rest) -> Response {
  key = street_key(name_in_path(street.text))
  database.write(request, planner, (state, _) => {
    saved = revise(edit state, id)
    if not state.streets.has((id, key)) { fail error.not_found() }
    set_street(edit state, id, key, none)
    http.json_of(200, saved)
  })
}

fn show_review(_: Staff<Text>, request: Request, id: Str) -> Review {
  now = Clock.now()
  database.read(request, state => review.review(state, id, error.found(state.plans.get(id)), now))
}
