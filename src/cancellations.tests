import json
import tasks
import server/scenarios { anonymous, day, kill, move_clock, start }
import ./examples { elementary_outline, first_grader, odd_side_to_elm, street_to }
import ./scenes {
  adopt_first_plan, ask, decide, draft, hire, in_brief, make_official, save_ten, school_of,
  signed_in, with_server, years_in,
}
import ./streets { Street }

fn redrawn() -> Street { street_to("oak", [odd_side_to_elm(2028)]) }

fn with_new_house() -> Street { Street { ..street_to("oak"), numbers: [1, 2, 3, 4, 5] } }

test "adding a house can't cancel a redraw unnoticed" with scenarios {
  with_server(() => {
    bea = hire("bea", "board")
    _ = make_official(bea, elementary_outline(2026), street_to("oak"))
    redraw = make_official(bea, elementary_outline(2028), redrawn())
    for outline in [elementary_outline(2026), elementary_outline(2028)] {
      id = draft(bea, outline, with_new_house())
      for verb in ["propose", "adopt"] {
        refusal = decide(bea, verb, id)
        expect refusal.status() == 409 and refusal.text_at("error") == "not_ready"
      }

      found = bea.get("/plans/{id}/review")
      expect found.json_at("unnamed_cancellations") == "[\"{redraw}\"]"
      expect found.json_at("is_ready") == "false" and school_of("Main St", 1, 2028) == "elm"
    }

    later = bea.get("/plans/{draft(bea, elementary_outline(2029), with_new_house())}/review")
    expect later.json_at("unnamed_cancellations") == "[]" and later.json_at("is_ready") == "true"
  })
}

test "a proposal can't cancel a plan that was adopted since" with scenarios {
  with_server(() => {
    bea = hire("bea", "board")
    _ = make_official(bea, elementary_outline(2026), street_to("oak"))
    id = draft(bea, elementary_outline(2027), street_to("oak"))
    expect decide(bea, "propose", id).status() == 200

    redraw = make_official(bea, elementary_outline(2028), redrawn())
    refusal = decide(bea, "adopt", id)
    expect refusal.status() == 409 and refusal.text_at("error") == "not_ready"
    expect bea.get("/plans/{id}/review").json_at("unnamed_cancellations") == "[\"{redraw}\"]"
  })
}

test "of two plans that are adopted at once for the same year, neither cancels the other"
    with scenarios {
  with_server(() => {
    bea = hire("bea", "board")
    ids = [redrawn(), street_to("oak")].map(street => draft(bea, elementary_outline(2028), street))
    statuses =
      simulate(only: [], () => tasks.map_index(2, i => decide(bea, "adopt", ids[i]).status()))
    expect statuses.sorted() == [200, 409]
    expect school_of("Main St", 1, 2028) == if statuses[0] == 200 { "elm" } else { "oak" }
  })
}

test "an outline can only name adopted plans" with scenarios {
  with_server(() => {
    bea = hire("bea", "board")
    adopted = make_official(bea, elementary_outline(2026), street_to("oak"))
    drafted = draft(bea, elementary_outline(2028), redrawn())
    proposed = draft(bea, elementary_outline(2028), redrawn())
    expect decide(bea, "propose", proposed).status() == 200
    for id in [drafted, proposed, "nothing"] {
      outline = json.encode(Outline { ..elementary_outline(2026), cancels: [adopted, id] })
      for refusal in [bea.post("/plans", outline), bea.put("/plans/{drafted}", outline)] {
        expect refusal.status() == 400 and refusal.text_at("error") == "not_adopted"
      }
    }
  })
}

// What anyone is shown of the plan's `cancelled_by`, both alone and in the list.
fn shown_canceller(id: Str) -> Text? {
  alone = json.parse(anonymous().get("/plans/{id}").body).at("cancelled_by").opt_text()
  list = json.parse(anonymous().get("/plans").body)
  for plan in list.at("plans").items() {
    if plan.at("id").text() != id { continue }
    expect plan.at("cancelled_by").opt_text() == alone
    return alone
  }

  panic("a released plan is listed")
}

test "a cancelled plan stays final, and shows which plan cancelled it" with scenarios {
  with_server(() => {
    bea = hire("bea", "board")
    first = make_official(bea, elementary_outline(2026), street_to("oak"))
    redraw = make_official(bea, elementary_outline(2028), redrawn())
    id = draft(bea, Outline { ..elementary_outline(2026), cancels: [redraw] }, with_new_house())
    expect decide(bea, "propose", id).status() == 200 and shown_canceller(redraw) is none
    expect decide(bea, "adopt", id).status() == 200 and school_of("Main St", 1, 2028) == "oak"
    expect shown_canceller(redraw) == id and shown_canceller(first) is none

    // A plan that has started or is cancelled needn't be named, and naming it does nothing.
    _ = make_official(bea, elementary_outline(2026), with_new_house())
    naming = Outline { ..elementary_outline(2026), cancels: [first, redraw] }
    _ = make_official(bea, naming, with_new_house())

    kill()
    start([])
    move_clock(day * 1_000)
    expect anonymous().get("/plans/{redraw}").text_at("status") == "final"
    expect shown_canceller(redraw) == id and shown_canceller(first) is none
  })
}

test "a plan isn't cancelled by one that starts later, or that's adopted once it has started"
    with scenarios {
  with_server(() => {
    bea = hire("bea", "board")
    redraw = make_official(bea, elementary_outline(2027), redrawn())
    later = make_official(bea, Outline { ..elementary_outline(2028), cancels: [redraw] }, redrawn())
    id = draft(bea, Outline { ..elementary_outline(2027), cancels: [redraw, later] }, redrawn())
    expect decide(bea, "propose", id).status() == 200

    move_clock(day * 130)
    expect decide(signed_in("bea"), "adopt", id).status() == 200
    expect shown_canceller(redraw) is none and shown_canceller(later) == id
  })
}

test "a cancelled plan's forecasts and projections are the official ones" with scenarios {
  with_server(() => {
    bea = hire("bea", "board")
    _ = adopt_first_plan(bea)
    id = make_official(bea, elementary_outline(2027), street_to("elm"))
    _ = make_official(bea, Outline { ..elementary_outline(2027), cancels: [id] }, street_to("ash"))

    told = ask([first_grader()], source: "/plans/{id}")
    expect told.json_at("is_official") == "true" and in_brief(told) == "oak ash ash ash ash"
    expect years_in(told)[1].move?.reason == :boundary_changed

    save_ten(bea, first_grader())
    projected = bea.get("/samples/ten/projection?plan={id}")
    for at, (school, pupils) in [("ash", 10), ("elm", 0)] {
      expect projected.text_at("years.1.schools.{at}.school") == school
      expect projected.int_at("years.1.schools.{at}.pupils") == pupils
    }
  })
}
