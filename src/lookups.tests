import server/scenarios { anonymous, Reply }
import ./examples {
  child, elementary_outline, enrolled, grades, main_street, odd_side_to_elm, outline_for,
  outline_with_promise, range_to, street_to,
}
import ./forecasts { Reason }
import ./outlines { Outline }
import ./pupils { Child, Enrollment }
import ./scenes { ask, decide, draft, hire, make_official, school_of, with_server, years_in }
import ./streets { Range, Street }
import ./terms { HouseNumber, Year }

with scenarios

test "a proposal changes the official answer only once it's adopted" {
  with_server(() => {
    bea = hire("bea", "board")
    _ = make_official(bea, outline_for(2026), main_street())
    id = draft(bea, outline_for(2027), main_street([odd_side_to_elm(2027)]))
    preview = "/plans/{id}/schools?street=Main+St&number=1"
    expect anonymous().get(preview).status() == 404 and bea.get(preview).status() == 200

    expect decide(bea, "propose", id).status() == 200
    expect school_of("main st.", 1, 2027) == "oak"
    expect school_of("main st.", 1, 2026, "/plans/{id}") == "oak"
      and school_of("main st.", 1, 2027, "/plans/{id}") == "elm"
    expect anonymous().get(preview).json_at("is_official") == "false"

    expect decide(bea, "adopt", id).status() == 200
    expect school_of("main st.", 1, 2026) == "oak" and school_of("main st.", 1, 2027) == "elm"
    expect anonymous().get(preview).json_at("is_official") == "true"
    expect bea.post("/plans/{id}/withdraw", "").status() == 409
  })
}

test "a newer plan replaces one that hasn't started" {
  with_server(() => {
    bea = hire("bea", "board")
    id = make_official(bea, outline_for(2029), main_street([odd_side_to_elm(2029)]))
    _ = make_official(bea, Outline { ..outline_for(2028), cancels: [id] }, main_street())
    expect school_of("main st.", 1, 2029) == "oak"
  })
}

test "there's no answer for an unlisted address, or from a withdrawn proposal" {
  with_server(() => {
    bea = hire("bea", "board")
    id = draft(bea, outline_for(2026), main_street())
    expect decide(bea, "propose", id).status() == 200
    expect anonymous().get("/official/schools?street=Main+St&number=1").text_at("error")
      == "not_listed"
    expect anonymous().get("/plans/{id}/schools?street=Main+St&number=1").int_at("grades.size") == 9
    expect anonymous().get("/plans/{id}/schools?street=Main+St&number=5").text_at("error")
      == "not_listed"

    expect bea.post("/plans/{id}/withdraw", "").status() == 200
    expect anonymous().get("/plans/{id}/schools?street=Main+St&number=1").status() == 410
  })
}

test "parents see each coming year, officially and under a proposal" {
  with_server(() => {
    bea = hire("bea", "board")
    _ = make_official(bea, outline_for(2026), main_street())
    before = ask([child(4)])
    id = draft(bea, outline_for(2027), main_street([odd_side_to_elm(2027)]))
    expect ask([child(4)], source: "/plans/{id}").status() == 404

    expect decide(bea, "propose", id).status() == 200
    expect ask([child(4)]).body == before.body
    expect before.text_at("children.0.years.1.school_name") == "Oak Elementary"

    proposed = ask([child(4)], source: "/plans/{id}")
    expect proposed.json_at("is_official") == "false"
    expect proposed.int_at("children.0.years.size") == 5
    expect proposed.int_at("children.0.years.1.year") == 2027
    expect proposed.text_at("children.0.years.1.plan") == id
    expect proposed.text_at("children.0.years.1.school_name") == "Elm Elementary"
    expect proposed.text_at("children.0.years.1.move.reason") == "boundary_changed"
  })
}

test "a family that can't be placed is told what's wrong" {
  with_server(() => {
    _ = make_official(hire("bea", "board"), outline_for(2026), main_street())
    expect ask([child(4)], number: 5).text_at("error") == "not_listed"
    expect ask([enrolled(4, "oka", 2022)]).text_at("error") == "unknown_school"
    expect ask([enrolled(4, "oak", 2027)]).text_at("error") == "bad_child"
    expect ask([enrolled(-1, "oak", 2026)]).text_at("error") == "bad_child"
    for skipped in [2025, 2027] {
      enrollment = Enrollment { school: "oak", since: 2022, repeated: [2025], skipped: [skipped] }
      expect ask([Child { grade: 4, enrolled: enrollment }]).text_at("error") == "bad_child"
    }

    nobody = `{"street":"Main St","number":1,"children":[]}`
    expect anonymous().post("/official/forecast", nobody).status() == 400
  })
}

test "a forecast can start in any year" {
  with_server(() => {
    _ = make_official(hire("bea", "board"), outline_for(2026), main_street())
    for (year, school) in [(Year(2200), true), (1900, false)] {
      reply = ask([child(-5)], year: year)
      expect reply.status() == 200 and reply.contains("Hill Middle") == school
    }
  })
}

test "staff can preview a draft whose range names a school that it doesn't have" {
  with_server(() => {
    pat = hire("pat", "planner")
    id = draft(
      pat,
      outline_for(2026),
      main_street([Range { ..odd_side_to_elm(2027), school: "ash" }]),
    )
    expect ask([child(0)], source: "/plans/{id}", client: pat).text_at("children.0.years.1.school")
      == "ash"
  })
}

// Every official reply about the numbers 1 and 5, including the refusals.
fn official_replies() -> List<Text> {
  var replies = List<Reply>()
  for number in [HouseNumber(1), 5] {
    for year in 2025..=2028 {
      replies.push(anonymous().get("/official/schools?street=Main+St&number={number}&year={year}"))
    }

    replies.push(ask([enrolled(3, "oak", 2023), child(-1)], number: number))
    replies.push(ask([enrolled(3, "ash", 2023)], number: number))
  }

  replies.map(reply => "{reply.status()} {reply.body}")
}

test "no official reply or refusal changes as a plan is drafted, proposed and withdrawn" {
  with_server(() => {
    bea = hire("bea", "board")
    _ = make_official(bea, outline_for(2026), main_street())
    before = official_replies()

    // It makes a promise, opens a school, moves the street there, and trades number 1 for 5.
    var outline = outline_with_promise(2027, grades(3, 5))
    outline.schools[1].id = "ash"
    street = Street {
      ..main_street([range_to("ash", grades(0, 5), 2027)]),
      numbers: [2, 3, 4, 5],
      retired: [1],
    }

    id = draft(bea, outline, street)
    expect official_replies() == before
    expect decide(bea, "propose", id).status() == 200
    expect official_replies() == before
    expect bea.post("/plans/{id}/withdraw", "").status() == 200
    expect official_replies() == before

    _ = make_official(bea, outline, street)
    expect official_replies() != before
  })
}

test "when the top grades are retired, each child who loses a school early is told why" {
  with_server(() => {
    bea = hire("bea", "board")
    var first = outline_for(2026), only_oak = elementary_outline(2027)
    first.schools.retain(school => school.id != "elm")
    only_oak.schools.retain(school => school.id == "oak")
    only_oak.retired_grades = [6, 7, 8]
    _ = (make_official(bea, first, main_street()), make_official(bea, only_oak, street_to("oak")))

    for (one, reason) in [
      (enrolled(5, "oak", 2021), Reason.finished_school),
      (enrolled(6, "hill", 2026), Reason.school_closed),
    ] {
      years = years_in(ask([one]))
      expect years.map(shown => shown.year) == [2026, 2027]
      expect years[1].school is none and years[1].move?.reason == reason
    }

    expect years_in(ask([enrolled(8, "hill", 2024)])).map(shown => shown.year) == [2026]
  })
}
