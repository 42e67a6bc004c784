import tasks
import server/scenarios { anonymous, day, kill, move_clock, start }
import ./examples {
  child, elementary_outline, enrolled, grades, odd_side_to_elm, promising_outline, range_to,
  street_to, street_without_3,
}
import ./outlines { Outline }
import ./samples { Household, Sample }
import ./scenes {
  add_houses, adopt_first_plan, adopt_redraw, ask, decide, draft, hire, make_official, refusal,
  save_street, school_of, signed_in, with_server, years_in,
}
import ./streets { Range, Street }

with scenarios

test "an added house follows each plan's ranges, and the plans read as they did" {
  with_server(() => {
    (bea, pat) = (hire("bea", "board"), hire("pat", "planner"))
    var paths: List<Text> = ["/plans"]
    for id in [adopt_first_plan(bea), adopt_redraw(bea)] {
      paths += ["/plans/{id}", "/plans/{id}/streets", "/plans/{id}/streets/Main%20St"]
    }

    before = paths.map(path => pat.get(path).body)
    added = add_houses(pat, "Main St", [5, 6], neighbor: 2)
    expect added.status() == 201 and added.text_at("added_by") == "pat"
    expect added.text_at("street") == "Main St" and added.json_at("numbers") == "[5,6]"
    expect added.json_at("neighbor") == `{"street":"Main St","number":2}`
    expect added.text_at("added_at").starts_with("2027-03-01T09:")

    kill()
    start([])
    expect school_of("Main St", 5, 2027) == "oak" and school_of("Main St", 5, 2028) == "elm"
    expect school_of("Main St", 6, 2027) == "oak" and school_of("Main St", 6, 2028) == "oak"
    expect paths.map(path => pat.get(path).body) == before
    expect pat.get("/additions").json_at("additions") == "[{added.body}]"
    expect anonymous().get("/additions").status() == 401
    expect add_houses(anonymous(), "Main St", [7], neighbor: 2).status() == 401
  })
}

test "a refused addition adds nothing" {
  with_server(() => {
    bea = hire("bea", "board")
    expect refusal(add_houses(bea, "Main St", [5], neighbor: 1)) == "400 unknown_neighbor"
    _ = adopt_first_plan(bea)
    expect add_houses(bea, "Main St", [5], neighbor: 1).status() == 201
    expect refusal(add_houses(bea, "Main St", [7, 5], neighbor: 1)) == "409 already_listed"
    expect refusal(add_houses(bea, "Main St", [7, 4], neighbor: 1)) == "409 already_listed"
    expect refusal(add_houses(bea, "Main St", [7], neighbor: 5)) == "400 unknown_neighbor"
    expect refusal(add_houses(bea, "MainSt", [7], neighbor: 5)) == "400 unknown_neighbor"
    expect refusal(add_houses(bea, "MainSt", [7], neighbor: 1)) == "409 similar_street"
    expect add_houses(bea, "Main St", [], neighbor: 1).status() == 400
    expect add_houses(bea, "Main St", [7, 7], neighbor: 1).status() == 400
    expect add_houses(bea, "Main St", List.filled_by(501, i => i + 7), neighbor: 1).status() == 400
    expect school_of("Main St", 7, 2026) == "not_listed"

    retiring = make_official(bea, elementary_outline(2028), street_without_3())
    uncovered = add_houses(bea, "Fern Ct", [1], neighbor: 3)
    expect refusal(uncovered) == "409 not_covered"
    expect uncovered.text_at("message").contains(retiring)
    expect school_of("Fern Ct", 1, 2026) == "not_listed"
    expect add_houses(bea, "main st.", [7], neighbor: 3).status() == 201

    listed = bea.get("/additions")
    expect listed.int_at("additions.size") == 2 and listed.json_at("additions.0.numbers") == "[7]"
  })
}

test "a house can only be added on a street that a plan could name" {
  with_server(() => {
    bea = hire("bea", "board")
    _ = adopt_first_plan(bea)
    for name in [" ", "..", "Fern Ct/ ", "/Fern Ct", "Fern//Ct", "Fern\u{1}Ct", "Fern\u{7f}Ct"] {
      expect add_houses(bea, name, [1], neighbor: 1).status() == 400
    }

    expect add_houses(bea, "24 1/2 Rd", [1], neighbor: 1).status() == 201
  })
}

test "additions are listed newest first, in pages" {
  with_server(() => {
    bea = hire("bea", "board")
    _ = adopt_first_plan(bea)
    added =
      ["Bay Rd", "Fern Ct", "Ash Ln"].map(name => add_houses(bea, name, [1], neighbor: 1).body)
    first = bea.get("/additions?limit=2")
    expect first.json_at("additions") == "[{added[2]},{added[1]}]"
    second = bea.get("/additions?limit=2&from={first.text_at("next")}")
    expect second.json_at("additions") == "[{added[0]}]" and not second.contains("next")
  })
}

test "a house joins the coming plans until one lists or retires it" {
  with_server(() => {
    bea = hire("bea", "board")
    _ = adopt_first_plan(bea)
    id = draft(bea, elementary_outline(2028), street_to("oak"))
    ranges: List<Range> = [Range { ..range_to("ash", grades(0, 5), 2028), to: 9 }]
    _ = save_street(bea, id, Street { name: "Fern Ct", numbers: [1], retired: [3], ranges })
    expect decide(bea, "adopt", id).status() == 200
    last = draft(bea, elementary_outline(2030), street_to("elm"))
    _ = save_street(bea, last, Street { name: "Fern Ct", numbers: [1], ranges })
    expect decide(bea, "adopt", last).status() == 200

    numbers = [1, 2, 3, 11]
    expect add_houses(bea, "Fern Ct", numbers, neighbor: 3).status() == 201
    expect numbers.all(it => school_of("Fern Ct", it, 2027) == "oak")
    expect numbers.map(it => school_of("Fern Ct", it, 2028)) == ["ash", "ash", "not_listed", "oak"]
    expect numbers.map(it => school_of("Fern Ct", it, 2030)) == ["ash", "ash", "not_listed", "elm"]

    move_clock(day * 500)
    expect refusal(add_houses(signed_in("bea"), "Fern Ct", [3], neighbor: 3))
      == "409 already_listed"
  })
}

test "a house follows its neighbor for just the grades and years that have no range" {
  with_server(() => {
    bea = hire("bea", "board")
    youngest = Range { ..range_to("ash", grades(0, 0), 2027), from: 101, to: 199 }
    _ = make_official(bea, elementary_outline(2026), street_to("oak", [youngest]))
    expect add_houses(bea, "Main St", [101], neighbor: 1).status() == 201
    for year in [2026, 2027] {
      found = anonymous().get("/official/schools?street=Main+St&number=101&year={year}")
      for grade in 0..=5 {
        expect found.text_at("grades.{grade}.school")
          == if year == 2027 and grade == 0 { "ash" } else { "oak" }
      }
    }
  })
}

test "before any plan starts, a house joins the first to come, and no cancelled one has a say" {
  with_server(() => {
    bea = hire("bea", "board")
    cancelled = make_official(bea, elementary_outline(2028), street_without_3())
    outline = Outline { ..elementary_outline(2028), cancels: [cancelled] }
    _ = make_official(bea, outline, street_to("elm"))
    expect add_houses(bea, "Fern Ct", [1], neighbor: 3).status() == 201
    expect school_of("Fern Ct", 1, 2027) == "not_listed" and school_of("Fern Ct", 1, 2028) == "elm"
  })
}

test "a proposal or a draft inherits the added houses, whenever it was written" {
  with_server(() => {
    bea = hire("bea", "board")
    _ = adopt_first_plan(bea)
    id = draft(bea, elementary_outline(2028), street_to("oak", [odd_side_to_elm(2028)]))
    expect decide(bea, "propose", id).status() == 200
    before = bea.get("/plans/{id}/review")
    expect add_houses(bea, "Fern Ct", [1, 2], neighbor: 3).status() == 201
    expect school_of("Fern Ct", 1, 2028) == "oak"
    expect school_of("Fern Ct", 1, 2028, "/plans/{id}") == "elm"
    expect before.json_at("is_ready") == "true"
      and bea.get("/plans/{id}/review").body == before.body
    expect decide(bea, "adopt", id).status() == 200
    expect school_of("Fern Ct", 1, 2028) == "elm"
    expect school_of("Fern Ct", 1, 2028, "/plans/{id}") == "elm"

    later =
      bea.post("/plans?streets_from={id}", json.encode(elementary_outline(2030))).text_at("id")
    _ = save_street(bea, later, street_to("ash"))
    expect bea.get("/plans/{later}/streets").int_at("streets.size") == 1
    expect bea.get("/plans/{later}/review").json_at("is_ready") == "true"
    expect school_of("Fern Ct", 1, 2030, "/plans/{later}", bea) == "ash"
  })
}

test "a proposal that can't place a house doesn't keep it from being added" {
  with_server(() => {
    bea = hire("bea", "board")
    _ = adopt_first_plan(bea)
    id = draft(bea, elementary_outline(2028), street_without_3())
    expect decide(bea, "propose", id).status() == 200
    expect add_houses(bea, "Fern Ct", [1], neighbor: 3).status() == 201
    expect school_of("Fern Ct", 1, 2028, "/plans/{id}") == "not_listed"
    expect refusal(decide(bea, "adopt", id)) == "409 not_ready"
  })
}

test "of an addition and a plan that can't place it, the one that comes second is refused" {
  with_server(() => {
    bea = hire("bea", "board")
    _ = adopt_first_plan(bea)
    id = draft(bea, elementary_outline(2028), street_without_3())
    statuses = simulate(only: [], () => tasks.map_index(2, i => if i == 0 {
      add_houses(bea, "Fern Ct", [1], neighbor: 3).status()
    } else {
      bea.post("/plans/{id}/adopt", `{"revision":2}`).status()
    }))

    expect statuses == [201, 409] or statuses == [409, 200]
    expect school_of("Fern Ct", 1, 2028) == if statuses[0] == 201 { "oak" } else { "not_listed" }
  })
}

test "a plan that retires a house's neighbor has to list or retire the house" {
  with_server(() => {
    bea = hire("bea", "board")
    _ = (adopt_first_plan(bea), adopt_redraw(bea))
    expect add_houses(bea, "Fern Ct", [1, 2], neighbor: 3).status() == 201
    var main_st = street_without_3()
    main_st.ranges.push(odd_side_to_elm(2028))
    id = draft(bea, elementary_outline(2029), main_st)
    expect bea.get("/plans/{id}/review").json_at("dropped")
      == `[{"street":"Fern Ct","numbers":[1,2]}]`

    fern_ct = Street { ..street_to("ash"), name: "Fern Ct", numbers: [1], retired: [2] }
    _ = save_street(bea, id, fern_ct)
    expect decide(bea, "adopt", id).status() == 200
    expect [1, 2].map(it => school_of("Fern Ct", it, 2028)) == ["elm", "elm"]
    expect [1, 2].map(it => school_of("Fern Ct", it, 2029)) == ["ash", "not_listed"]

    later = draft(bea, elementary_outline(2030), street_to("oak"))
    expect bea.get("/plans/{later}/review").json_at("dropped")
      == `[{"street":"Fern Ct","numbers":[1]}]`
    expect school_of("Fern Ct", 2, 2030, "/plans/{later}", bea) == "not_listed"
  })
}

test "a house comes back if the plan that retired it is cancelled" {
  with_server(() => {
    bea = hire("bea", "board")
    _ = adopt_first_plan(bea)
    expect add_houses(bea, "Main St", [5], neighbor: 1).status() == 201
    shorter = Street { ..street_to("oak"), numbers: [1, 2, 3] }
    retiring = make_official(bea, elementary_outline(2028), Street { ..shorter, retired: [4, 5] })
    id = draft(bea, Outline { ..elementary_outline(2028), cancels: [retiring] }, shorter)
    expect bea.get("/plans/{id}/review").json_at("dropped")
      == `[{"street":"Main St","numbers":[4]}]`

    _ = save_street(bea, id, street_to("oak"))
    expect bea.get("/plans/{id}/review").json_at("is_ready") == "true"
    expect school_of("Main St", 5, 2028, "/plans/{id}", bea) == "oak"
    expect school_of("Main St", 5, 2028) == "not_listed"
    expect decide(bea, "adopt", id).status() == 200
    expect school_of("Main St", 5, 2028) == "oak"
  })
}

test "forecasts, spellings and projections treat a new street as listed" {
  with_server(() => {
    bea = hire("bea", "board")
    _ = (adopt_first_plan(bea), adopt_redraw(bea))
    home = Household { street: "Fern Ct", number: 2, children: [child(0)], count: 10 }
    _ = bea.put("/samples/new", json.encode(Sample { year: 2026, households: [home] }))
    expect bea.get("/samples/new/projection").int_at("years.0.unplaced") == 10
    expect add_houses(bea, "Fern Ct", [1, 2], neighbor: 3).status() == 201

    years = years_in(ask([child(0)], "Fern Ct", 2, 2026))
    expect years.filter_map(shown => shown.school) == ["oak", "oak", "elm", "elm", "elm", "elm"]
    expect years[2].move?.reason == :boundary_changed
    expect years[2].move?.explanation == "Oak is crowded."
    expect years_in(ask([child(0)], "FernCt", 2, 2026)) == years
    expect refusal(add_houses(bea, "FernCt", [3], neighbor: 3)) == "409 similar_street"
    expect ask([child(0)], "Fern Ct", 3).status() == 404

    // The schools are listed as Ash, Elm and Oak.
    projected = bea.get("/samples/new/projection")
    expect projected.int_at("years.0.unplaced") == 0
    expect projected.int_at("years.0.schools.2.pupils") == 10
    expect projected.int_at("years.2.schools.1.pupils") == 10

    beside = Household { ..home, number: 3, count: 1 }
    _ = bea.put("/samples/new", json.encode(Sample { year: 2026, households: [home, beside] }))
    id = draft(bea, elementary_outline(2029), street_to("ash"))
    previewed = bea.get("/samples/new/projection?plan={id}")
    expect previewed.int_at("years.2.schools.1.pupils") == 10
    expect previewed.int_at("years.3.schools.0.pupils") == 10
    expect previewed.int_at("years.3.unplaced") == 1
  })
}

test "a house counts against a promise only if it was added before the promising plan" {
  is_added_first = each(false, true)
  with_server(() => {
    bea = hire("bea", "board")
    even_side = Range { ..range_to("ash", grades(0, 5), 2026), side: :even }
    street = street_to("oak", [even_side, odd_side_to_elm(2029)])
    first = if is_added_first { elementary_outline(2026) } else { promising_outline(2026) }
    _ = make_official(bea, first, street)
    expect add_houses(bea, "Main St", [6], neighbor: 2).status() == 201
    if is_added_first { _ = make_official(bea, promising_outline(2029), street) }

    years = years_in(ask([enrolled(2, "oak", 2025)], "Main St", 6, 2027))
    expect years.map(shown => shown.year) == [2027, 2028, 2029, 2030]
    for shown in years {
      expect shown.default_school == "ash"
      if not is_added_first {
        expect shown.school == "oak" and shown.basis == :right_to_stay
      } else if shown.year == 2027 {
        expect shown.school == "oak" and shown.basis == :outside_area
        expect shown.may_stay_through_grade is none
      } else {
        expect shown.school == "ash"
      }
    }
  })
}

// This runs with a crash, a power loss, a full disk or a failed sync at each step in turn.
test "whatever fails, at most one of two additions that share a house is made, and wholly" {
  set_time_limit(5m)
  with_server(() => {
    bea = hire("bea", "board")
    _ = (adopt_first_plan(bea), adopt_redraw(bea))
    replies =
      simulate(() => tasks.map_index(2, i => add_houses(bea, "Fern Ct", [i, 9], neighbor: 3)))

    listed = bea.get("/additions")
    expect listed.int_at("additions.size") <= 1
    for i, reply in replies {
      is_made = listed.contains("[{i},9]")
      expect is_made or reply.end is not :status(201)
      expect school_of("Fern Ct", i, 2026) == if is_made { "oak" } else { "not_listed" }
      expect school_of("Fern Ct", i, 2028) == if is_made { "elm" } else { "not_listed" }
    }
  })
}
