// Helpers for the tests that run the real server on a simulated network, disk and clock. A scene
// starts on 2027-03-01, in the school year 2026.
import json
import server/scenarios { Reply, TestClient, anonymous, as_user }
import ./examples { elementary_outline, odd_side_to_elm, street_to }
import ./houses { Neighbor }
import ./main
import ./outlines { Outline }
import ./streets { Street }
import ./terms { HouseNumber }

pub fn with_server(scene: fn()) {
  scenarios.run(main.main, settings: ["ADMIN_NAME=root", "ADMIN_PASSWORD=root password"], scene)
}

pub fn signed_in(name: Str) -> TestClient {
  as_user(name)
    .with_login(anonymous().post("/login", "name={name}&password={name}+password", :form))
}

// Has the admin add an account, and logs it in.
pub fn hire(name: Str, role: Str) -> TestClient {
  body = json.object().put("name", name).put("password", "{name} password").put("role", role)
  expect signed_in("root").post("/staff", body.finish()).status() == 201
  signed_in(name)
}

pub fn save_street(planner: TestClient, id: Str, street: Street) -> Reply {
  body = json.object()
    .put("numbers", street.numbers)
    .put("retired", street.retired)
    .put("ranges", street.ranges)
  name = street.name.percent_encode().replace("%2F", "/")
  planner.put("/plans/{id}/streets/{name}", body.finish())
}

// Returns the new plan's id.
pub fn draft(planner: TestClient, outline: Outline, street: Street) -> Text {
  id = planner.post("/plans", json.encode(outline)).text_at("id")
  expect save_street(planner, id, street).status() == 200
  id
}

// `verb` is "propose" or "adopt".
pub fn decide(board: TestClient, verb: Str, id: Str) -> Reply {
  revision = board.get("/plans/{id}").int_at("revision")
  board.post("/plans/{id}/{verb}", json.object().put("revision", revision).finish())
}

// Drafts a plan and adopts it. Returns its id.
pub fn make_official(board: TestClient, outline: Outline, street: Street) -> Text {
  id = draft(board, outline, street)
  expect decide(board, "adopt", id).status() == 200
  id
}

pub fn adopt_first_plan(board: TestClient) -> Text {
  make_official(board, elementary_outline(2026), street_to("oak"))
}

pub fn adopt_redraw(board: TestClient) -> Text {
  make_official(board, elementary_outline(2028), street_to("oak", [odd_side_to_elm(2028)]))
}

pub fn refusal(reply: Reply) -> Text { "{reply.status()} {reply.text_at("error")}" }

// The neighbor is on Main St.
pub fn add_houses(
  planner: TestClient,
  street: Str,
  numbers: [Int],
  neighbor: HouseNumber,
) -> Reply {
  body = json.object()
    .put("street", street)
    .put("numbers", numbers)
    .put("neighbor", Neighbor { street: "Main St", number: neighbor })
  planner.post("/additions", body.finish())
}

// An address's school for kindergarten, or the refusal's code.
pub fn school_of(
  street: Str,
  number: Int,
  year: Int,
  source: Str = "/official",
  client: TestClient = anonymous(),
) -> Text {
  found =
    client.get("{source}/schools?street={street.percent_encode()}&number={number}&year={year}")
  found.text_at(if found.status() == 404 { "error" } else { "grades.0.school" })
}
