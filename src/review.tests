import server/scenarios { day, move_clock }
import ./examples {
  elementary_outline, grades, main_street, odd_side_to_elm, outline_for, range_to, street_to,
  street_without_3, without_top_grades,
}
import ./outlines { Outline }
import ./scenes {
  adopt_first_plan, decide, draft, hire, make_official, save_street, signed_in, with_server,
}
import ./streets { Street }
import ./terms { HouseNumber, Year }

with scenarios

test "a review names each street's faults until they're mended" {
  with_server(() => {
    pat = hire("pat", "planner")
    id = draft(pat, outline_for(2027), main_street([odd_side_to_elm(2020)]))
    _ = save_street(pat, id, Street { ..main_street(), name: "Bay Rd", numbers: [99, 100] })

    found = pat.get("/plans/{id}/review")
    expect found.json_at("is_ready") == "false" and found.int_at("streets.size") == 2
    expect found.text_at("streets.0.street") == "Bay Rd"
    expect found.json_at("streets.0.gaps") == `[{"number":100,"grades":[0,1,2,3,4,5,6,7,8]}]`
    expect found.json_at("streets.1.overlaps.0.ranges") == "[0,2]"

    _ = save_street(pat, id, main_street())
    _ = pat.delete("/plans/{id}/streets/Bay%20Rd")
    expect pat.get("/plans/{id}/review").json_at("is_ready") == "true"
  })
}

test "a plan with no addresses isn't ready" {
  with_server(() => {
    pat = hire("pat", "planner")
    id = draft(pat, outline_for(2027), Street { ..main_street(), numbers: [] })
    expect pat.get("/plans/{id}/review").json_at("is_ready") == "false"
  })
}

test "a review says when it has stopped early" {
  with_server(() => {
    pat = hire("pat", "planner")
    id = draft(pat, outline_for(2027), main_street([odd_side_to_elm(2020)]))
    bare = Street {
      name: "Bay Rd",
      numbers: List.filled_by(1_000, i => HouseNumber(i)),
      ranges: [],
    }

    _ = save_street(pat, id, bare)
    found = pat.get("/plans/{id}/review")
    expect found.json_at("is_cut_short") == "true" and found.json_at("is_ready") == "false"
  })
}

test "an official address can't be left out unless it's retired" {
  with_server(() => {
    bea = hire("bea", "board")
    _ = make_official(bea, outline_for(2026), main_street())
    id = draft(bea, outline_for(2027), Street { ..main_street(), name: "Bay Rd" })
    expect bea.get("/plans/{id}/review").json_at("dropped")
      == `[{"street":"Main St","numbers":[1,2,3,4]}]`

    _ = save_street(bea, id, Street { ..main_street(), numbers: [1, 2], retired: [3] })
    expect bea.get("/plans/{id}/review").json_at("dropped.0.numbers") == "[4]"
    expect bea.get("/plans/{id}/review").json_at("is_ready") == "false"

    expect save_street(bea, id, Street { ..main_street(), retired: [3] }).status() == 400
    _ = save_street(bea, id, Street { ..main_street(), numbers: [1, 2], retired: [3, 4] })
    expect bea.get("/plans/{id}/review").json_at("is_ready") == "true"
  })
}

test "a plan answers for the addresses of every plan from the year before its own, and no others" {
  with_server(() => {
    bea = hire("bea", "board")
    _ = make_official(bea, outline_for(2026), main_street())
    _ = make_official(bea, outline_for(2030), Street {
      ..main_street(),
      numbers: [1, 2, 3, 5],
      retired: [4],
    })

    for (year, missing) in [(Year(2029), "[3,5,4]"), (2030, "[3,5,4]"), (2031, "[3,5]")] {
      id = draft(bea, outline_for(year), Street { ..main_street(), numbers: [1, 2] })
      expect bea.get("/plans/{id}/review").json_at("dropped.0.numbers") == missing
    }
  })
}

test "a plan for the younger grades alone can't leave the older ones with no school" {
  with_server(() => {
    bea = hire("bea", "board")
    _ = make_official(bea, outline_for(2026), main_street())
    var outline = Outline { ..outline_for(2027), grades: grades(0, 5) }, street = main_street()
    _ = outline.schools.remove(2)
    _ = street.ranges.remove(1)
    id = draft(bea, outline, street)
    expect decide(bea, "adopt", id).status() == 409
    expect bea.get("/plans/{id}/review").json_at("dropped_grades") == "[6,7,8]"

    outline.retired_grades = [5, 6, 7, 8]
    expect bea.put("/plans/{id}", json.encode(outline)).text_at("error") == "retired_grade_taught"
    outline.retired_grades = [6, 7, 8]
    expect bea.put("/plans/{id}", json.encode(outline)).status() == 200
    expect decide(bea, "adopt", id).status() == 200
  })
}

test "a plan for the current year doesn't answer for last year's addresses" {
  with_server(() => {
    _ = make_official(hire("bea", "board"), elementary_outline(2026), street_to("oak"))
    _ = make_official(signed_in("bea"), elementary_outline(2027), street_without_3())
    id = draft(signed_in("bea"), elementary_outline(2027), Street {
      ..street_without_3(),
      retired: [],
    })

    expect signed_in("bea").get("/plans/{id}/review").json_at("dropped.0.numbers") == "[3]"

    move_clock(day * 130)
    expect signed_in("bea").get("/plans/{id}/review").json_at("is_ready") == "true"
  })
}

test "a plan that cancels the one that retired a grade has to keep or retire that grade too" {
  with_server(() => {
    bea = hire("bea", "board")
    _ = make_official(bea, elementary_outline(2026), street_to("oak"))
    (retiring, street) = without_top_grades()
    cancelling = Outline { ..retiring, cancels: [make_official(bea, retiring, street)] }
    id = draft(bea, Outline { ..cancelling, retired_grades: [] }, street)
    found = bea.get("/plans/{id}/review")
    expect found.json_at("is_ready") == "false" and found.json_at("dropped_grades") == "[4,5]"
    expect decide(bea, "adopt", id).status() == 409

    expect bea.put("/plans/{id}", json.encode(cancelling)).status() == 200
    expect bea.get("/plans/{id}/review").json_at("is_ready") == "true"

    later = draft(bea, Outline { ..retiring, first_year: 2028, retired_grades: [] }, street)
    expect bea.get("/plans/{later}/review").json_at("is_ready") == "true"

    // Once the retiring plan has started, those grades are no longer taught.
    same_year = draft(bea, Outline { ..retiring, retired_grades: [] }, street)
    move_clock(day * 130)
    expect signed_in("bea").get("/plans/{same_year}/review").json_at("is_ready") == "true"
  })
}

test "a plan that starts in a year that has ended isn't ready, though it has no other fault" {
  with_server(() => {
    bea = hire("bea", "board")
    _ = adopt_first_plan(bea)
    street = Street { ..main_street(), ranges: [range_to("oak", grades(0, 5), 2025)] }
    id = draft(bea, elementary_outline(2025), street)
    expect json.decode<Review>(bea.get("/plans/{id}/review").body) == Review {
      revision: 2,
      is_ready: false,
      address_count: 4,
      rewrites_past: true,
      streets: [],
      dropped: [],
      dropped_grades: [],
      broken_promises: [],
      unnamed_cancellations: [],
      is_cut_short: false,
    }
  })
}
