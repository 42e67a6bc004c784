import tasks
import server/scenarios { anonymous, kill, start, stored_rows }
import ./examples {
  elementary_outline, grades, main_street, odd_side_to_elm, outline_for, outline_with_promise,
}
import ./outlines { SiblingRule }
import ./scenes { draft, hire, make_official, refusal, save_street, with_server }

with scenarios

test "a draft is saved once for each idempotency key, and survives a crash" {
  with_server(() => {
    pat = hire("pat", "planner").with_header("idempotency-key", "k")
    for _ in 0..2 {
      expect pat.post("/plans", json.encode(outline_for(2027))).status() == 201
    }

    kill()
    start([])
    expect pat.get("/plans").int_at("plans.size") == 1
  })
}

test "a stranger can't start a draft" {
  with_server(() => {
    expect anonymous().post("/plans", json.encode(outline_for(2027))).status() == 401
  })
}

test "a draft can be edited and deleted" {
  with_server(() => {
    pat = hire("pat", "planner")
    id = pat.post("/plans", json.encode(outline_for(2027))).text_at("id")
    expect pat.put("/plans/{id}", json.encode(outline_for(2028))).int_at("revision") == 2
    expect pat.get("/plans/{id}").json_at("outline") == json.encode(outline_for(2028))

    expect pat.delete("/plans/{id}").status() == 204
    expect pat.get("/plans/{id}").status() == 404
    expect pat.put("/plans/{id}", json.encode(outline_for(2028))).status() == 404
  })
}

test "an outline that contradicts itself is refused" {
  with_server(() => {
    pat = hire("pat", "planner")
    var twice = outline_for(2027)
    twice.schools[1].id = "oak"
    expect pat.post("/plans", json.encode(twice)).text_at("error") == "repeated_school"

    narrow = Outline { ..outline_for(2027), grades: grades(0, 7) }
    expect pat.post("/plans", json.encode(narrow)).text_at("error") == "school_outside_grades"

    too_old = outline_with_promise(2027, grades(5, 6))
    expect pat.post("/plans", json.encode(too_old)).text_at("error") == "rule_outside_school"

    var stranger = elementary_outline(2026)
    stranger.sibling_rules = [
      SiblingRule { school: "pine", grades: grades(0, 5), start_year: 2026 },
    ]
    expect refusal(pat.post("/plans", json.encode(stranger))) == "400 rule_outside_school"

    too_early = Outline { ..outline_with_promise(2027, grades(5, 5)), first_year: 2028 }
    expect pat.post("/plans", json.encode(too_early)).text_at("error") == "promise_before_plan"

    backward = json.encode(outline_for(2027)).replace(`"first":6`, `"first":9`)
    expect pat.post("/plans", backward).text_at("field") == "schools[2].grades"
  })
}

test "a street is replaced under any spelling, and lists each address once" {
  with_server(() => {
    pat = hire("pat", "planner")
    id = draft(pat, outline_for(2027), main_street())
    again = Street { ..main_street(), name: "MAIN  st.", numbers: [9, 7, 9] }
    expect save_street(pat, id, again).int_at("revision") == 3
    expect pat.get("/plans/{id}/streets").int_at("streets.size") == 1
    expect pat.get("/plans/{id}/streets/main%20st").json_at("numbers") == "[7,9]"
    expect pat.get("/plans/{id}").int_at("address_count") == 2

    expect pat.delete("/plans/{id}/streets/Main%20St").status() == 200
    expect pat.delete("/plans/{id}/streets/Main%20St").status() == 404
    expect pat.get("/plans/{id}").int_at("address_count") == 0
    expect save_street(pat, id, Street { ..again, name: ". ." }).status() == 400
  })
}

test "a street's name may have a slash" {
  with_server(() => {
    bea = hire("bea", "board")
    id = draft(bea, outline_for(2026), Street { ..main_street(), name: "24 1/2 Rd" })
    path = "/plans/{id}/streets/24%201/2%20Rd"
    expect bea.get(path).text_at("name") == "24 1/2 Rd"
    expect save_street(bea, id, Street { ..main_street(), name: "24 1/2 Rd/" }).status() == 400
    expect bea.delete(path).status() == 200 and bea.get(path).status() == 404

    _ = make_official(bea, outline_for(2026), Street { ..main_street(), name: "24 1/2 Rd" })
    expect anonymous().get("/official/schools?street=24+1/2+Rd&number=1").status() == 200
  })
}

test "a copy has its own streets, which go when it's deleted" {
  with_server(() => {
    pat = hire("pat", "planner")
    original = draft(pat, outline_for(2027), main_street())
    outline = json.encode(outline_for(2028))
    expect pat.post("/plans?streets_from=nothing", outline).status() == 404
    id = pat.post("/plans?streets_from={original}", outline).text_at("id")
    expect pat.get("/plans/{id}").int_at("address_count") == 4

    expect save_street(pat, id, main_street([odd_side_to_elm(2028)])).status() == 200
    expect pat.get("/plans/{original}/streets").int_at("streets.0.ranges.size") == 2
    expect pat.delete("/plans/{id}").status() == 204
    expect stored_rows("streets").size == 1
  })
}

test "planners who save different streets at once lose none of them" {
  with_server(() => {
    pat = hire("pat", "planner")
    id = draft(pat, outline_for(2027), main_street())
    revisions = simulate(only: [], () => tasks.map_index(3, i => {
      save_street(pat, id, Street { ..main_street(), name: "Street {i}" }).int_at("revision")
    }))

    expect revisions.sorted() == [3, 4, 5]
    expect pat.get("/plans/{id}").int_at("address_count") == 16
  })
}
