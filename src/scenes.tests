// Helpers for the tests that run the real server on a simulated network, disk and clock. A scene
// starts on 2027-03-01, in the school year 2026.
import json
import server/scenarios { Reply, TestClient, anonymous, as_user }
import ./answers { Family, Forecasts }
import ./examples { elementary_outline, odd_side_to_elm, street_to }
import ./forecasts { SchoolYear }
import ./houses { Neighbor }
import ./main
import ./outlines { Outline }
import ./pupils { Child, Children }
import ./samples { Household, Households, Sample }
import ./streets { Street }
import ./terms { HouseNumber, Name, Year }

pub fn with_server(scene: fn()) {
  scenarios.run(main.main, settings: ["ADMIN_NAME=root", "ADMIN_PASSWORD=root password"], scene)
}

pub fn signed_in(name: Str) -> TestClient {
  as_user(name)
    .with_login(anonymous().post("/login", "name={name}&password={name}+password", :form))
}

// Has the admin add an account, and logs it in.
pub fn hire(name: Str, role: Str) -> TestClient {
  body = json.object().put("name", name).put("password", "{name} password").put("role", role)
  expect signed_in("root").post("/staff", body.finish()).status() == 201
  signed_in(name)
}

pub fn save_street(planner: TestClient, id: Str, street: Street) -> Reply {
  body = json.object()
    .put("numbers", street.numbers)
    .put("retired", street.retired)
    .put("ranges", street.ranges)
  name = street.name.percent_encode().replace("%2F", "/")
  planner.put("/plans/{id}/streets/{name}", body.finish())
}

// Returns the new plan's id.
pub fn draft(planner: TestClient, outline: Outline, street: Street) -> Text {
  id = planner.post("/plans", json.encode(outline)).text_at("id")
  expect save_street(planner, id, street).status() == 200
  id
}

// `verb` is "propose" or "adopt".
pub fn decide(board: TestClient, verb: Str, id: Str) -> Reply {
  revision = board.get("/plans/{id}").int_at("revision")
  board.post("/plans/{id}/{verb}", json.object().put("revision", revision).finish())
}

// Drafts a plan and adopts it. Returns its id.
pub fn make_official(board: TestClient, outline: Outline, street: Street) -> Text {
  id = draft(board, outline, street)
  expect decide(board, "adopt", id).status() == 200
  id
}

pub fn adopt_first_plan(board: TestClient) -> Text {
  make_official(board, elementary_outline(2026), street_to("oak"))
}

pub fn adopt_redraw(board: TestClient) -> Text {
  make_official(board, elementary_outline(2028), street_to("oak", [odd_side_to_elm(2028)]))
}

pub fn refusal(reply: Reply) -> Text { "{reply.status()} {reply.text_at("error")}" }

// The neighbor is on Main St.
pub fn add_houses(
  planner: TestClient,
  street: Str,
  numbers: [Int],
  neighbor: HouseNumber,
) -> Reply {
  body = json.object()
    .put("street", street)
    .put("numbers", numbers)
    .put("neighbor", Neighbor { street: "Main St", number: neighbor })
  planner.post("/additions", body.finish())
}

// `added` is the reply that made the addition.
pub fn take_back(planner: TestClient, added: Reply) -> Reply {
  planner.post("/additions/{added.text_at("id")}/withdraw", "")
}

// An address's school for kindergarten, or the refusal's code. `source` is "/official" or a plan's
// path.
pub fn school_of(
  street: Str,
  number: Int,
  year: Int,
  source: Str = "/official",
  client: TestClient = anonymous(),
) -> Text {
  found =
    client.get("{source}/schools?street={street.percent_encode()}&number={number}&year={year}")
  found.text_at(if found.status() == 404 { "error" } else { "grades.0.school" })
}

// Asks for a family's forecast.
pub fn ask(
  take children: Children,
  street: Name = "Main St",
  number: HouseNumber = 1,
  year: Year? = none,
  source: Str = "/official",
  client: TestClient = anonymous(),
) -> Reply {
  client.post("{source}/forecast", json.encode(Family { street, number, year, children }))
}

// The years of a forecast's first child.
pub fn years_in(forecast: Reply) -> List<SchoolYear> {
  json.decode<Forecasts>(forecast.body).children[0].years
}

// Those years in a line, or else the refusal. Each has its school, then +5 if the child may stay
// through grade 5, and then its basis unless that's `area`.
pub fn in_brief(forecast: Reply) -> Text {
  if forecast.status() != 200 { return refusal(forecast) }
  years_in(forecast)
    .map(it => {
      promise = if it.may_stay_through_grade is some(grade) { "+{grade}" } else { "" }
      basis = if it.basis is some(why) and why is not :area { "[{why}]" } else { "" }
      "{it.school else "none"}{promise}{basis}"
    })
    .join(" ")
}

// What `in_brief` gives for a child who is at Oak for this many years by their right to stay.
pub fn stays_at_oak(years: Size) -> Text { List.filled(years, "oak+5[right_to_stay]").join(" ") }

// Saves the sample "ten", which has ten households at one number on Main St, with this child each.
pub fn save_ten(planner: TestClient, one: Child, year: Year = 2026, number: HouseNumber = 1) {
  households: Households = [Household { street: "Main St", number, children: [one], count: 10 }]
  expect planner.put("/samples/ten", json.encode(Sample { year, households })).status() == 204
}
