import server/scenarios { anonymous, kill, start }
import ./examples { grades, outline_for }
import ./scenes { hire, with_server }

with scenarios

test "a draft is saved once for each idempotency key, and survives a crash" {
  with_server(() => {
    pat = hire("pat", "planner").with_header("idempotency-key", "k")
    for _ in 0..2 {
      expect pat.post("/plans", json.encode(outline_for(2027))).status() == 201
    }

    kill()
    start([])
    expect pat.get("/plans").int_at("plans.size") == 1
  })
}

test "a stranger can't start a draft" {
  with_server(() => {
    expect anonymous().post("/plans", json.encode(outline_for(2027))).status() == 401
  })
}

test "a draft can be edited and deleted" {
  with_server(() => {
    pat = hire("pat", "planner")
    id = pat.post("/plans", json.encode(outline_for(2027))).text_at("id")
    expect pat.put("/plans/{id}", json.encode(outline_for(2028))).int_at("revision") == 2
    expect pat.get("/plans/{id}").json_at("outline") == json.encode(outline_for(2028))

    expect pat.delete("/plans/{id}").status() == 204
    expect pat.get("/plans/{id}").status() == 404
    expect pat.put("/plans/{id}", json.encode(outline_for(2028))).status() == 404
  })
}

test "an outline that contradicts itself is refused" {
  with_server(() => {
    pat = hire("pat", "planner")
    var twice = outline_for(2027)
    twice.schools[1].id = "oak"
    expect pat.post("/plans", json.encode(twice)).text_at("error") == "repeated_school"

    narrow = Outline { ..outline_for(2027), grades: grades(0, 7) }
    expect pat.post("/plans", json.encode(narrow)).text_at("error") == "school_outside_grades"

    backward = json.encode(outline_for(2027)).replace(`"first":6`, `"first":9`)
    expect pat.post("/plans", backward).text_at("field") == "schools[2].grades"
  })
}
