import server/scenarios { anonymous }
import ./examples {
  child, elementary_outline, enrolled, first_grader, grades, main_street, odd_side_to_elm,
  outline_for, range_to, street_to,
}
import ./outlines { StayRule }
import ./pupils { Child, Enrollment }
import ./samples { Household }
import ./scenes {
  adopt_first_plan, ask, decide, draft, hire, make_official, refusal, save_ten, with_server,
}

with scenarios

fn two_households() -> Sample {
  Sample {
    year: 2026,
    households: [
      Household {
        street: "Main St",
        number: 1,
        children: [enrolled(2, "oak", 2024), child(-1)],
        count: 2,
      },
      Household { street: "main st", number: 2, children: [child(0)] },
    ],
  }
}

test "staff keep samples of made-up households" {
  with_server(() => {
    pat = hire("pat", "planner")
    expect pat.put("/samples/spring", json.encode(two_households())).status() == 204
    expect pat.get("/samples").json_at("samples") == `["spring"]`
    expect pat.get("/samples/spring").body == json.encode(two_households())
    expect anonymous().get("/samples/spring").status() == 401

    expect pat.delete("/samples/spring").status() == 204
    expect pat.delete("/samples/spring").status() == 404
  })
}

test "a sample's name may have a slash" {
  with_server(() => {
    pat = hire("pat", "planner")
    expect pat.put("/samples/2026%2F27", json.encode(two_households())).status() == 204
    expect pat.get("/samples").json_at("samples") == `["2026/27"]`
    expect pat.get("/samples/2026%2F27").body == json.encode(two_households())
    expect pat.get("/samples/2026%2F27/projection").status() == 200
    expect pat.delete("/samples/2026%2F27").status() == 204
  })
}

test "a sample with an impossible child is refused, and there are at most 20" {
  with_server(() => {
    pat = hire("pat", "planner")
    impossible = Sample { ..two_households(), year: 2023 }
    expect pat.put("/samples/spring", json.encode(impossible)).text_at("field") == "households[0]"

    for i in 0..=20 {
      expect pat.put("/samples/{i}", json.encode(two_households())).status()
        == if i < 20 { 204 } else { 409 }
    }
  })
}

test "a sample is projected under what's official, or under a draft" {
  with_server(() => {
    bea = hire("bea", "board")
    _ = make_official(bea, outline_for(2026), main_street())
    id = draft(bea, outline_for(2027), main_street([odd_side_to_elm(2027)]))
    expect bea.put("/samples/spring", json.encode(two_households())).status() == 204

    official = bea.get("/samples/spring/projection")
    expect official.int_at("years.size") == 6
    expect official.text_at("years.1.schools.2.school") == "oak"
      and official.int_at("years.1.schools.2.pupils") == 5

    drafted = bea.get("/samples/spring/projection?plan={id}&years=2")
    expect drafted.text_at("years.1.plan") == id
    expect drafted.int_at("years.1.schools.0.pupils") == 4
      and drafted.int_at("years.1.schools.2.pupils") == 1
    expect bea.get("/samples/spring/projection?plan=nothing").status() == 404
  })
}

test "a proposal has no projection or forecast once it's withdrawn" {
  with_server(() => {
    bea = hire("bea", "board")
    _ = adopt_first_plan(bea)
    id = draft(bea, elementary_outline(2027), street_to("elm"))
    expect decide(bea, "propose", id).status() == 200
    save_ten(bea, first_grader())
    projected = bea.get("/samples/ten/projection?plan={id}")
    expect projected.text_at("years.1.schools.1.school") == "elm"
    expect projected.int_at("years.1.schools.1.pupils") == 10

    expect bea.post("/plans/{id}/withdraw", "").status() == 200
    expect refusal(bea.get("/samples/ten/projection?plan={id}")) == "410 withdrawn"
    expect refusal(ask([first_grader()], source: "/plans/{id}")) == "410 withdrawn"
  })
}

test "pupils who may stay at a school that has closed are counted there, with no capacity" {
  with_server(() => {
    bea = hire("bea", "board")
    var promising = elementary_outline(2026), closing = elementary_outline(2028)
    promising.stay_rules = [StayRule { school: "oak", grades: grades(5, 5), start_year: 2027 }]
    closing.schools.retain(school => school.id == "elm")
    _ = make_official(bea, promising, street_to("oak", [range_to("elm", grades(0, 5), 2027)]))
    _ = make_official(bea, closing, street_to("elm"))
    enrollment = Enrollment { school: "oak", since: 2022, repeated: [2027] }
    save_ten(bea, Child { grade: 4, enrolled: enrollment }, year: 2027)

    counted = json.decode<Projection>(bea.get("/samples/ten/projection").body).years[1]
    oak = counted.schools[1]
    expect counted.year == 2028 and counted.unplaced == 0
    expect oak.school == "oak" and oak.pupils == 10 and oak.staying == 10
    expect oak.capacity is none and not oak.is_over_capacity
  })
}
