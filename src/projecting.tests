import server/scenarios { anonymous }
import ./examples { child, enrolled, main_street, odd_side_to_elm, outline_for }
import ./samples { Household }
import ./scenes { draft, hire, make_official, with_server }

with scenarios

fn two_households() -> Sample {
  Sample {
    year: 2026,
    households: [
      Household {
        street: "Main St",
        number: 1,
        children: [enrolled(2, "oak", 2024), child(-1)],
        count: 2,
      },
      Household { street: "main st", number: 2, children: [child(0)] },
    ],
  }
}

test "staff keep samples of made-up households" {
  with_server(() => {
    pat = hire("pat", "planner")
    expect pat.put("/samples/spring", json.encode(two_households())).status() == 204
    expect pat.get("/samples").json_at("samples") == `["spring"]`
    expect pat.get("/samples/spring").body == json.encode(two_households())
    expect anonymous().get("/samples/spring").status() == 401

    expect pat.delete("/samples/spring").status() == 204
    expect pat.delete("/samples/spring").status() == 404
  })
}

test "a sample's name may have a slash" {
  with_server(() => {
    pat = hire("pat", "planner")
    expect pat.put("/samples/2026%2F27", json.encode(two_households())).status() == 204
    expect pat.get("/samples").json_at("samples") == `["2026/27"]`
    expect pat.get("/samples/2026%2F27").body == json.encode(two_households())
    expect pat.get("/samples/2026%2F27/projection").status() == 200
    expect pat.delete("/samples/2026%2F27").status() == 204
  })
}

test "a sample with an impossible child is refused, and there are at most 20" {
  with_server(() => {
    pat = hire("pat", "planner")
    impossible = Sample { ..two_households(), year: 2023 }
    expect pat.put("/samples/spring", json.encode(impossible)).text_at("field") == "households[0]"

    for i in 0..=20 {
      expect pat.put("/samples/{i}", json.encode(two_households())).status()
        == if i < 20 { 204 } else { 409 }
    }
  })
}

test "a sample is projected under what's official, or under a draft" {
  with_server(() => {
    bea = hire("bea", "board")
    _ = make_official(bea, outline_for(2026), main_street())
    id = draft(bea, outline_for(2027), main_street([odd_side_to_elm(2027)]))
    expect bea.put("/samples/spring", json.encode(two_households())).status() == 204

    official = bea.get("/samples/spring/projection")
    expect official.int_at("years.size") == 6
    expect official.text_at("years.1.schools.2.school") == "oak"
      and official.int_at("years.1.schools.2.pupils") == 5

    drafted = bea.get("/samples/spring/projection?plan={id}&years=2")
    expect drafted.text_at("years.1.plan") == id
    expect drafted.int_at("years.1.schools.0.pupils") == 4
      and drafted.int_at("years.1.schools.2.pupils") == 1
    expect bea.get("/samples/spring/projection?plan=nothing").status() == 404
  })
}
