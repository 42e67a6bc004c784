// Tests of the whole server, most of which find each route by themselves.
import json
import tasks
import server/access_test { Customer }
import server/request_search
import server/scenarios { anonymous, Reply, TestClient }
import server/two_worlds
import ./examples {
  child, enrolled, grades, main_street, odd_side_to_elm, outline_for, outline_with_promise,
  range_to,
}
import ./outlines { Outline, School }
import ./samples { Household, Sample }
import ./scenes {
  add_houses, decide, draft, hire, make_official, save_street, signed_in, with_server,
}
import ./pupils
import ./streets { Range, Street }
import ./terms { SchoolId }

with scenarios

// There's one district, and all of its staff share everything. This leaves a plan in each state.
fn set_up_staff(name: Str) -> Customer {
  (board, planner, spare) =
    (hire("{name}board", "board"), hire(name, "planner"), hire("{name}spare", "board"))
  admin = signed_in("root")
  change =
    json.object().put("old_password", "{name}temp password").put("password", "{name}temp changed")
  expect hire("{name}temp", "planner").post("/password", change.finish()).status() == 200
  _ = make_official(board, outline_with_promise(2026, grades(3, 5)), main_street())
  for is_withdrawn in [true, false] {
    id = draft(planner, outline_for(2027), main_street([odd_side_to_elm(2027)]))
    expect decide(board, "propose", id).status() == 200
    if is_withdrawn {
      expect board.post("/plans/{id}/withdraw", "").status() == 200
    }
  }

  id = draft(planner, outline_for(2028), main_street())
  expect save_street(planner, id, Street { ..main_street(), name: "Bay" }).status() == 200
  expect planner.delete("/plans/{id}/streets/Bay").status() == 200
  expect planner.put("/plans/{id}", json.encode(outline_for(2028))).status() == 200
  children: List<pupils.Child> = [enrolled(3, "oak", 2023), child(-1)]
  sample = Sample { year: 2026, households: [Household { street: "Main St", number: 1, children }] }
  expect planner.put("/samples/{name}", json.encode(sample)).status() == 204

  family =
    json.object().put("street", "Main St").put("number", 1).put("children", children).finish()
  for source in ["/official", "/plans/{id}"] {
    expect planner.post("{source}/forecast", family).status() == 200
    expect planner.get("{source}/schools?street=Main+St&number=1").status() == 200
  }

  // The request search takes about twice as long if this comes before the later plans.
  expect add_houses(planner, "{name} Ct", [1, 2], neighbor: 3).status() == 201
  mistake = add_houses(planner, "{name} Ct", [3], neighbor: 3).text_at("id")
  expect planner.post("/additions/{mistake}/withdraw", "").status() == 200
  Customer {
    people: [admin, board, planner],
    refused: [
      (planner, "POST /plans/:id/propose /plans/:id/adopt /plans/:id/withdraw"),
      (planner, "/staff/*"),
      (board, "/staff/*"),
    ],
    leavers: [(spare, spare.new_request("POST", "/logout", ""))],
  }
}

test "each route keeps to its role" {
  set_time_limit(5m)
  access_test.run(with_server, set_up_staff, [:shared("/*")])
}

// This sends thousands of generated requests, and fails if one breaks a rule in state.stet, causes
// a panic or gets a 500.
test "no sequence of requests breaks a rule" (seed: request_search.Seed) {
  set_time_limit(5m)
  request_search.run(with_server, seed, set_up_staff)
}

// A plan of one school, one grade and one address. `two_worlds` tries every word and number that it
// sees in every input, so it can't finish with the district that the other tests use. The plan
// starts in the first possible year, since a forecast shows all 13 grades in the years before any
// plan.
fn tiny_draft(planner: TestClient, school: SchoolId) -> Reply {
  only = grades(1, 1)
  outline = Outline {
    title: school,
    first_year: 1900,
    grades: only,
    schools: [School { id: school, name: school, grades: only, capacity: 1 }],
  }

  street = Street {
    name: "oak",
    numbers: [1],
    ranges: [Range { ..range_to(school, only, 1900), to: 1 }],
  }

  made = planner.post("/plans", json.encode(outline))
  expect save_street(planner, made.text_at("id"), street).status() == 200
  made
}

test "no route tells the public that there's a draft" {
  set_time_limit(10m)
  two_worlds.run(with_server, worlds => {
    root = signed_in("root")
    expect decide(root, "adopt", tiny_draft(root, "oak").text_at("id")).status() == 200
    _ = worlds.secretly(owner: root, outsiders: [anonymous()], () => tiny_draft(root, "elm"))
  })
}

// What a parent is sent who asks about the plan `id`, in a fuller district than that.
fn public_replies(id: Str) -> List<Text> {
  parent = anonymous()
  family = `{"street":"Main St","number":1,"children":[{"grade":0}]}`
  var replies: List<Reply> = [parent.get("/plans?limit=1")]
  for part in ["", "/streets", "/streets/main%20st", "/review"] {
    replies.push(parent.get("/plans/{id}{part}"))
  }

  for source in ["/official", "/plans/{id}"] {
    replies.push(parent.get("{source}/schools?street=Main+St&number=1&year=2027"))
    replies.push(parent.post("{source}/forecast", family))
  }

  replies.map(reply => "{reply.status()} {reply.body}")
}

test "the public can't tell that there's a draft" {
  with_server(() => {
    bea = hire("bea", "board")
    _ = draft(bea, outline_for(2026), main_street())
    _ = make_official(bea, outline_for(2026), main_street())
    before = public_replies("nothing")
    id = draft(bea, outline_for(2027), main_street([odd_side_to_elm(2027)]))
    expect public_replies(id) == before
    expect anonymous().get("/plans?limit=1").json_at("plans.0.status") == `"final"`
    expect not anonymous().get("/plans?limit=1").contains("next")
  })
}

// This runs with a crash, a power loss, a full disk or a failed sync at each step in turn.
test "whatever fails, a plan is adopted wholly or not at all, and once" {
  set_time_limit(5m)
  with_server(() => {
    bea = hire("bea", "board")
    _ = make_official(bea, outline_for(2026), main_street())
    id = draft(bea, outline_for(2027), main_street([odd_side_to_elm(2027)]))
    replies =
      simulate(() => tasks.map_index(2, _ => bea.post("/plans/{id}/adopt", `{"revision":2}`)))

    is_final = bea.get("/plans/{id}").text_at("status") == "final"
    expect replies.count(reply => reply.end is :status(200)) <= if is_final { 1 } else { 0 }
    answer = anonymous().get("/official/schools?street=Main+St&number=1&year=2027")
    expect answer.text_at("grades.0.school") == if is_final { "elm" } else { "oak" }
  })
}
