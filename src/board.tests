import tasks
import server/scenarios { anonymous, day, move_clock }
import ./examples { grades, main_street, odd_side_to_elm, outline_for, outline_with_promise }
import ./scenes { decide, draft, hire, make_official, save_street, signed_in, with_server }

with scenarios

test "the public sees a plan only once the board has proposed it" {
  with_server(() => {
    (pat, bea) = (hire("pat", "planner"), hire("bea", "board"))
    id = draft(pat, outline_for(2027), main_street())
    paths = ["/plans/{id}", "/plans/{id}/streets", "/plans/{id}/streets/main%20st"]
    expect decide(pat, "propose", id).status() == 403
    expect paths.all(path => anonymous().get(path).status() == 404)
    expect anonymous().get("/plans").int_at("plans.size") == 0

    expect decide(bea, "propose", id).status() == 200
    expect paths.all(path => anonymous().get(path).status() == 200)
    expect anonymous().get("/plans").text_at("plans.0.status") == "proposal"
  })
}

test "a plan with a fault isn't released" {
  with_server(() => {
    bea = hire("bea", "board")
    id = draft(bea, outline_for(2027), main_street([odd_side_to_elm(2020)]))
    expect decide(bea, "propose", id).text_at("error") == "not_ready"
  })
}

test "a proposal can't be edited, even after it's withdrawn" {
  with_server(() => {
    bea = hire("bea", "board")
    id = draft(bea, outline_for(2027), main_street())
    expect bea.post("/plans/{id}/withdraw", "").text_at("error") == "wrong_status"
    expect decide(bea, "propose", id).status() == 200
    for withdrawal in [200, 409] {
      expect save_street(bea, id, main_street()).text_at("error") == "released"
      expect bea.put("/plans/{id}", json.encode(outline_for(2028))).text_at("error") == "released"
      expect bea.delete("/plans/{id}/streets/main%20st").text_at("error") == "released"
      expect bea.delete("/plans/{id}").text_at("error") == "released"
      expect decide(bea, "propose", id).text_at("error") == "wrong_status"
      expect bea.post("/plans/{id}/withdraw", "").status() == withdrawal
    }

    expect anonymous().get("/plans/{id}").text_at("status") == "withdrawn"
  })
}

test "an edit that races with a release is never released unseen" {
  with_server(() => {
    (pat, bea) = (hire("pat", "planner"), hire("bea", "board"))
    id = draft(pat, outline_for(2027), main_street())
    statuses = simulate(
      only: [],
      () => tasks.all(
        () => save_street(pat, id, main_street([odd_side_to_elm(2028)])).status(),
        () => bea.post("/plans/{id}/propose", `{"revision":2}`).status(),
      ),
    )

    expect statuses == (200, 409) or statuses == (409, 200)
  })
}

test "only the first official plan may start in a year that has ended" {
  with_server(() => {
    bea = hire("bea", "board")
    _ = make_official(bea, outline_for(2020), main_street())
    expect decide(bea, "adopt", draft(bea, outline_for(2025), main_street())).status() == 409

    // This proposal was in time when it was released.
    id = draft(bea, outline_for(2026), main_street())
    expect decide(bea, "propose", id).status() == 200
    move_clock(day * 130)
    expect decide(signed_in("bea"), "adopt", id).text_at("error") == "not_ready"
  })
}

test "a proposal can't be adopted once it would break a promise that was made since" {
  with_server(() => {
    bea = hire("bea", "board")
    var closing = outline_for(2028), street = main_street()
    _ = closing.schools.remove(0)
    street.ranges[0].school = "elm"
    id = draft(bea, closing, street)
    expect decide(bea, "propose", id).status() == 200

    promiser = make_official(bea, outline_with_promise(2027, grades(3, 5)), main_street())
    expect decide(bea, "adopt", id).text_at("error") == "not_ready"
    broken = bea.get("/plans/{id}/review")
    expect broken.text_at("broken_promises.0.plan") == promiser
    expect broken.int_at("broken_promises.0.last_year") == 2029
  })
}
