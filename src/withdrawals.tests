import json
import tasks
import server/scenarios { anonymous, kill, start, TestClient }
import ./examples {
  child, elementary_outline, enrolled, first_grader, grades, named, odd_side_to_elm,
  promising_outline, range_to, street_to, street_without_3,
}
import ./pupils { Children }
import ./samples { Household, Sample }
import ./scenes {
  add_houses, adopt_first_plan, adopt_redraw, ask, decide, draft, hire, in_brief, make_official,
  refusal, save_street, save_ten, school_of, signed_in, stays_at_oak, take_back, with_server,
}
import ./streets { Range, Street }
import ./terms { Name, Year }

with scenarios

test "a withdrawal unlists just its own houses, and the list shows who made it" {
  with_server(() => {
    (bea, pat, pam) = (hire("bea", "board"), hire("pat", "planner"), hire("pam", "planner"))
    _ = (adopt_first_plan(bea), adopt_redraw(bea))
    first = add_houses(pat, "Fern Ct", [1, 2], neighbor: 2)
    second = add_houses(pat, "Fern Ct", [3], neighbor: 2)
    withdrawn = take_back(pam, first)
    expect withdrawn.status() == 200 and withdrawn.text_at("withdrawn_by") == "pam"
    expect withdrawn.text_at("withdrawn_at").starts_with("2027-03-01T09:")
    expect withdrawn.body.starts_with(first.body.trim_suffix("}"))
    expect first.text_at("added_by") == "pat" and not second.contains("withdrawn")

    for _ in 0..2 {
      for year in [2026, 2028] {
        expect [1, 2, 3].map(it => school_of("Fern Ct", it, year))
          == ["not_listed", "not_listed", "oak"]
      }

      expect bea.get("/additions").json_at("additions") == "[{second.body},{withdrawn.body}]"
      kill()
      start([])
    }
  })
}

test "a withdrawn house can be added again, and no second withdrawal undoes that" {
  with_server(() => {
    bea = hire("bea", "board")
    _ = (adopt_first_plan(bea), adopt_redraw(bea))
    first = add_houses(bea, "Fern Ct", [1], neighbor: 2)
    expect take_back(anonymous(), first).status() == 401
    expect take_back(bea, first).status() == 200
    expect add_houses(bea, "Fern Ct", [1], neighbor: 3).status() == 201
    expect [2027, 2028].map(it => school_of("Fern Ct", 1, it)) == ["oak", "elm"]
    expect refusal(take_back(bea, first)) == "409 already_withdrawn"
    expect [2027, 2028].map(it => school_of("Fern Ct", 1, it)) == ["oak", "elm"]
    expect bea.post("/additions/nothing/withdraw", "").status() == 404
  })
}

test "a house leaves a plan that inherited it, but not one that lists it itself" {
  with_server(() => {
    bea = hire("bea", "board")
    _ = adopt_first_plan(bea)
    added = add_houses(bea, "Fern Ct", [1, 2], neighbor: 3)
    id = draft(bea, elementary_outline(2028), street_to("oak", [odd_side_to_elm(2028)]))
    ranges: List<Range> = [Range { ..range_to("ash", grades(0, 5), 2028), to: 1 }]
    _ = save_street(bea, id, Street { name: "Fern Ct", numbers: [1], ranges })
    expect decide(bea, "adopt", id).status() == 200
    expect school_of("Fern Ct", 2, 2028) == "elm"

    expect take_back(bea, added).status() == 200
    expect [1, 2].map(it => school_of("Fern Ct", it, 2027)) == ["not_listed", "not_listed"]
    expect [1, 2].map(it => school_of("Fern Ct", it, 2028)) == ["ash", "not_listed"]
  })
}

test "drafts and projections forget a withdrawn house" {
  with_server(() => {
    bea = hire("bea", "board")
    _ = adopt_first_plan(bea)
    added = add_houses(bea, "Fern Ct", [1], neighbor: 3)
    id = draft(bea, elementary_outline(2028), street_without_3())
    before = bea.get("/plans/{id}/review")
    expect before.json_at("dropped") == `[{"street":"Fern Ct","numbers":[1]}]`
    home = Household { street: "Fern Ct", number: 1, children: [child(0)], count: 10 }
    _ = bea.put("/samples/new", json.encode(Sample { year: 2026, households: [home] }))
    projected = bea.get("/samples/new/projection")
    expect projected.text_at("years.0.schools.2.school") == "oak"
    expect projected.int_at("years.0.schools.2.pupils") == 10

    expect take_back(bea, added).status() == 200
    after = bea.get("/plans/{id}/review")
    expect after.json_at("is_ready") == "true"
    expect after.int_at("revision") == before.int_at("revision")
    expect bea.get("/samples/new/projection").int_at("years.0.unplaced") == 10
  })
}

test "the list names both planners after their accounts are gone" {
  with_server(() => {
    _ = adopt_first_plan(hire("bea", "board"))
    added = add_houses(hire("pat", "planner"), "Fern Ct", [1], neighbor: 3)
    expect take_back(hire("pam", "planner"), added).status() == 200
    root = signed_in("root")
    for account in json.parse(root.get("/staff").body).at("staff").items() {
      if account.at("name").text() is "pat" | "pam" {
        expect root.delete("/staff/{account.at("id").text()}").status() == 204
      }
    }

    expect root.get("/staff").int_at("staff.size") == 2
    listed = root.get("/additions")
    expect listed.text_at("additions.0.added_by") == "pat"
    expect listed.text_at("additions.0.withdrawn_by") == "pam"
  })
}

test "a street that only withdrawn additions name is no longer official" {
  with_server(() => {
    bea = hire("bea", "board")
    _ = adopt_first_plan(bea)
    for mistake in [1, 2].map(it => add_houses(bea, "BayRd", [it], neighbor: 1)) {
      expect refusal(add_houses(bea, "Bay Rd", [1], neighbor: 1)) == "409 similar_street"
      expect take_back(bea, mistake).status() == 200
    }

    expect add_houses(bea, "Bay Rd", [1], neighbor: 1).status() == 201
    expect school_of("Bay Rd", 1, 2026) == "oak" and school_of("BayRd", 1, 2026) == "oak"
  })
}

test "a street that a plan names stays official" {
  with_server(() => {
    bea = hire("bea", "board")
    _ = adopt_first_plan(bea)
    expect take_back(bea, add_houses(bea, "Main St", [5], neighbor: 1)).status() == 200
    expect refusal(add_houses(bea, "MainSt", [5], neighbor: 1)) == "409 similar_street"
    expect school_of("MainSt", 1, 2026) == "oak"
  })
}

test "a review doesn't spell a street as a withdrawn addition did" {
  with_server(() => {
    bea = hire("bea", "board")
    _ = adopt_first_plan(bea)
    mistake = add_houses(bea, "fERN cT", [1], neighbor: 3)
    _ = (add_houses(bea, "Fern Ct", [2], neighbor: 3), add_houses(bea, "FERN CT", [3], neighbor: 3))
    expect take_back(bea, mistake).status() == 200
    id = draft(bea, elementary_outline(2028), street_without_3())
    expect bea.get("/plans/{id}/review").json_at("dropped")
      == `[{"street":"Fern Ct","numbers":[2,3]}]`
  })
}

test "a withdrawn house has a forecast only for a family with a right to stay" {
  with_server(() => {
    bea = hire("bea", "board")
    id = make_official(bea, promising_outline(2026), street_to("oak", [odd_side_to_elm(2029)]))
    added = add_houses(bea, "Fern Ct", [1], neighbor: 3)
    (promised, too_old) = (enrolled(2, "oak", 2025), enrolled(4, "oak", 2023))
    expect in_brief(ask([promised], "Fern Ct", 1, 2027)) == "oak+5 oak+5 {stays_at_oak(2)}"
    expect in_brief(ask([too_old], "Fern Ct", 1, 2027)) == "oak oak"

    expect take_back(bea, added).status() == 200
    for source in ["/official", "/plans/{id}"] {
      for spelling in ["Fern Ct", "FernCt"] {
        expect in_brief(ask([promised], spelling, 1, 2027, source)) == stays_at_oak(4)
        expect in_brief(ask([too_old], spelling, 1, 2027, source)) == "404 not_listed"
        expect in_brief(ask([child(0)], spelling, 1, 2027, source)) == "404 not_listed"
        expect in_brief(ask([promised], spelling, 2, 2027, source)) == "404 not_listed"
      }
    }
  })
}

test "a spelling that comes to match another street keeps the promises made until then" {
  is_withdrawn_first = each(false, true)
  with_server(() => {
    bea = hire("bea", "board")
    _ = adopt_first_plan(bea)
    mistake = add_houses(bea, "BayRd", [1], neighbor: 1)
    if is_withdrawn_first { expect take_back(bea, mistake).status() == 200 }

    id = draft(bea, promising_outline(2027), street_to("oak"))
    _ = save_street(bea, id, Street { ..street_to("elm"), name: "Bay Rd" })
    expect decide(bea, "adopt", id).status() == 200
    pupil = enrolled(2, "oak", 2025)
    if not is_withdrawn_first {
      expect in_brief(ask([pupil], "BayRd", 1, 2027)) == "oak+5 oak+5 oak+5 oak+5"
      expect take_back(bea, mistake).status() == 200
    }

    moved = "oak[outside_area] elm elm elm"
    for source in ["/official", "/plans/{id}"] {
      expect in_brief(ask([pupil], "BayRd", 1, 2027, source))
        == if is_withdrawn_first { moved } else { stays_at_oak(4) }
      expect in_brief(ask([pupil], "Bay Rd", 1, 2027, source)) == moved
      expect in_brief(ask([pupil], "BayRd", 2, 2027, source)) == moved
      expect school_of("BayRd", 1, 2027, source) == "elm"
      expect in_brief(ask([child(2)], "BayRd", 1, 2027, source)) == "elm elm elm elm"
    }
  })
}

const moves_to_ash = "oak[outside_area] ash ash ash ash"

fn ash_with_5() -> Street { Street { ..street_to("ash"), numbers: [1, 2, 3, 4, 5] } }

test "a withdrawal makes no promise at an address that a plan lists itself" {
  with_server(() => {
    bea = hire("bea", "board")
    _ = make_official(bea, elementary_outline(2026), street_to("ash"))
    added = add_houses(bea, "Main St", [5, 6], neighbor: 1)
    _ = make_official(bea, promising_outline(2026), street_to("ash"))
    _ = make_official(bea, elementary_outline(2026), ash_with_5())
    id = draft(bea, elementary_outline(2026), ash_with_5())
    expect decide(bea, "propose", id).status() == 200
    save_ten(bea, first_grader(), number: 5)
    expect in_brief(ask([first_grader()], "Main St", 5)) == moves_to_ash

    expect take_back(bea, added).status() == 200
    for _ in 0..2 {
      for source in ["/official", "/plans/{id}"] {
        expect in_brief(ask([first_grader()], "Main St", 5, source: source)) == moves_to_ash
        expect in_brief(ask([first_grader()], "Main St", 6, source: source)) == stays_at_oak(5)
      }

      for query in ["", "?plan={id}"] {
        projected = bea.get("/samples/ten/projection{query}")
        expect projected.text_at("years.1.schools.0.school") == "ash"
        expect projected.int_at("years.1.schools.0.pupils") == 10
      }

      kill()
      start([])
    }
  })
}

test "a withdrawal ends no promise at an address that a plan lists itself" {
  with_server(() => {
    bea = hire("bea", "board")
    _ = adopt_first_plan(bea)
    added = add_houses(bea, "Main St", [5], neighbor: 1)
    _ = make_official(bea, promising_outline(2026), street_to("oak"))
    _ = make_official(bea, elementary_outline(2026), ash_with_5())
    expect in_brief(ask([first_grader()], "Main St", 5)) == stays_at_oak(5)
    expect take_back(bea, added).status() == 200
    expect in_brief(ask([first_grader()], "Main St", 5)) == stays_at_oak(5)
  })
}

test "a plan that lists a house after its withdrawal ends no promise there" {
  with_server(() => {
    bea = hire("bea", "board")
    _ = make_official(bea, elementary_outline(2026), street_to("ash"))
    added = add_houses(bea, "Main St", [5], neighbor: 1)
    _ = make_official(bea, promising_outline(2026), street_to("ash"))
    expect take_back(bea, added).status() == 200
    expect in_brief(ask([first_grader()], "Main St", 5)) == stays_at_oak(5)
    _ = make_official(bea, elementary_outline(2026), ash_with_5())
    expect in_brief(ask([first_grader()], "Main St", 5)) == stays_at_oak(5)
  })
}

test "a child stays put from a withdrawal until a coming plan lists their address" {
  first_year = each(Year(2028), 2029)
  with_server(() => {
    bea = hire("bea", "board")
    _ = make_official(bea, elementary_outline(2026), street_to("ash"))
    added = add_houses(bea, "Main St", [5], neighbor: 1)
    _ = make_official(bea, promising_outline(first_year), ash_with_5())
    expect in_brief(ask([first_grader()], "Main St", 5)) == moves_to_ash

    // They hold no promise now, but one who is still at Oak as its rule starts is covered.
    expect take_back(bea, added).status() == 200
    waiting = "oak[not_yet_listed] ".repeat(first_year - 2026)
    expect in_brief(ask([first_grader()], "Main St", 5))
      == waiting + if first_year == 2028 { "ash ash ash" } else { stays_at_oak(2) }
  })
}

// Adopts a plan with the promise, which sends Main St and number 1 of each of these streets to Ash.
fn adopt_promise_with(board: TestClient, streets: [Str]) -> Text {
  id = draft(board, promising_outline(2026), street_to("ash"))
  for name in streets {
    expect save_street(board, id, named(name, "ash")).status() == 200
  }

  expect decide(board, "adopt", id).status() == 200
  id
}

test "the kind of apostrophe decides no child's school, before or after a withdrawal" {
  with_server(() => {
    bea = hire("bea", "board")
    _ = make_official(bea, elementary_outline(2026), street_to("ash"))
    added = add_houses(bea, "OBrien St", [1], neighbor: 1)
    id = adopt_promise_with(bea, ["O'Brien St"])
    spellings: List<Name> = ["O'Brien St", "O’Brien St"]
    for spelling in spellings {
      expect in_brief(ask([first_grader()], spelling, 1)) == moves_to_ash
    }

    expect take_back(bea, added).status() == 200
    for source in ["/official", "/plans/{id}"] {
      for spelling in spellings {
        expect in_brief(ask([first_grader()], spelling, 1, source: source)) == moves_to_ash
      }

      expect in_brief(ask([first_grader()], "OBrien St", 1, source: source)) == stays_at_oak(5)
    }
  })
}

test "a looser spelling keeps a withdrawn street's promises" {
  with_server(() => {
    bea = hire("bea", "board")
    _ = make_official(bea, elementary_outline(2026), street_to("ash"))
    added = add_houses(bea, "OBrien St", [1], neighbor: 1)
    _ = adopt_promise_with(bea, ["O'Brien St"])
    expect in_brief(ask([first_grader()], "O Brien St", 1)) == "404 not_listed"
    expect take_back(bea, added).status() == 200
    expect in_brief(ask([first_grader()], "O Brien St", 1)) == stays_at_oak(5)
  })
}

test "a third kind of apostrophe that fits two streets finds no withdrawn house" {
  with_server(() => {
    bea = hire("bea", "board")
    _ = adopt_promise_with(bea, ["O'Brien St", "O’Brien St"])
    expect take_back(bea, add_houses(bea, "O'Brien St", [2], neighbor: 1)).status() == 200
    expect in_brief(ask([first_grader()], "O'Brien St", 2)) == stays_at_oak(5)
    expect in_brief(ask([first_grader()], "O‘Brien St", 2)) == "404 not_listed"
  })
}

// README.md gives this and the next as limits.
test "if one of those streets is only proposed, the preview finds the house until it's adopted" {
  with_server(() => {
    bea = hire("bea", "board")
    _ = adopt_promise_with(bea, ["O'Brien St"])
    expect take_back(bea, add_houses(bea, "O'Brien St", [2], neighbor: 1)).status() == 200
    id = draft(bea, elementary_outline(2026), street_to("ash"))
    for name in ["O'Brien St", "O’Brien St"] { _ = save_street(bea, id, named(name, "ash")) }
    for (verb, told) in [("propose", stays_at_oak(5)), ("adopt", "404 not_listed")] {
      expect decide(bea, verb, id).status() == 200
      expect in_brief(ask([first_grader()], "O‘Brien St", 2, source: "/plans/{id}")) == told
    }
  })
}

test "a withdrawn house's number shows a right to stay on a street that's spelled alike" {
  with_server(() => {
    bea = hire("bea", "board")
    _ = adopt_promise_with(bea, ["Park Way", "Parkway"])
    added = add_houses(bea, "Parkway", [7], neighbor: 1)
    expect in_brief(ask([first_grader()], "Park Way", 7)) == "404 not_listed"
    expect take_back(bea, added).status() == 200
    expect in_brief(ask([first_grader()], "Park Way", 7)) == stays_at_oak(5)
  })
}

test "an unknown school is refused at a withdrawn house, but an unknown address comes first" {
  with_server(() => {
    bea = hire("bea", "board")
    _ = adopt_promise_with(bea, [])
    expect take_back(bea, add_houses(bea, "Main St", [5], neighbor: 1)).status() == 200
    twins: Children = [first_grader(), enrolled(1, "pine", 2025)]
    expect refusal(ask(twins, number: 5)) == "400 unknown_school"
    expect refusal(ask(twins, number: 6)) == "404 not_listed"
  })
}

test "a plan that's adopted during a withdrawal doesn't keep the house" {
  with_server(() => {
    bea = hire("bea", "board")
    _ = adopt_first_plan(bea)
    added = add_houses(bea, "Fern Ct", [1], neighbor: 3)
    id = draft(bea, elementary_outline(2028), street_to("elm"))
    statuses = simulate(only: [], () => tasks.map_index(2, i => if i == 0 {
      take_back(bea, added).status()
    } else {
      bea.post("/plans/{id}/adopt", `{"revision":2}`).status()
    }))

    expect statuses == [200, 200] and school_of("Fern Ct", 1, 2028) == "not_listed"
  })
}

// This runs with a crash, a power loss, a full disk or a failed sync at each step in turn.
test "whatever fails, an addition is withdrawn wholly or not at all, and by one planner" {
  set_time_limit(5m)
  with_server(() => {
    names = ["bea", "pam"]
    staff = names.map(name => hire(name, "board"))
    _ = (adopt_first_plan(staff[0]), adopt_redraw(staff[0]))
    added = add_houses(staff[0], "Fern Ct", [1], neighbor: 3)
    replies = simulate(() => tasks.map_index(2, i => take_back(staff[i], added)))

    listed = staff[0].get("/additions")
    for i, reply in replies {
      if reply.end is :status(200) {
        expect listed.text_at("additions.0.withdrawn_by") == names[i]
      }
    }

    expect [2026, 2028].map(it => school_of("Fern Ct", 1, it))
      == if listed.contains("withdrawn_by") { ["not_listed", "not_listed"] } else { ["oak", "elm"] }
  })
}
