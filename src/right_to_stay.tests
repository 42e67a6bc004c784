// What the server tells parents of a right to stay, as plans, years and addresses change.
import server/scenarios { anonymous, day, move_clock }
import ./examples {
  elementary_outline, enrolled, grades, main_street, odd_side_to_elm, outline_for,
  outline_with_promise, promising_outline, range_to, street_to,
}
import ./outlines { Outline }
import ./pupils { Child, Enrollment }
import ./scenes { ask, decide, draft, hire, make_official, save_street, with_server }
import ./streets { Range, Street }
import ./terms { Year }

with scenarios

test "a pupil who repeats a grade before reaching the rule's grades keeps the promise" {
  with_server(() => {
    outline = Outline { ..outline_with_promise(2027, grades(4, 5)), first_year: 2026 }
    _ = make_official(hire("bea", "board"), outline, main_street([odd_side_to_elm(2027)]))
    told = ask([enrolled(3, "oak", 2023)], number: 3)
    expect told.int_at("children.0.years.0.may_stay_through_grade") == 5

    move_clock(day * 365)
    repeater = Child {
      grade: 3,
      enrolled: Enrollment { school: "oak", since: 2023, repeated: [2027] },
    }

    again = ask([repeater], number: 3)
    for at in 0..3 {
      expect again.int_at("children.0.years.{at}.year") == 2027 + at
      expect again.text_at("children.0.years.{at}.school") == "oak"
      expect again.text_at("children.0.years.{at}.basis") == "right_to_stay"
      expect again.int_at("children.0.years.{at}.may_stay_through_grade") == 5
    }

    expect again.text_at("children.0.years.3.move.reason") == "finished_school"
  })
}

test "a promised pupil who skips a grade keeps the promise" {
  with_server(() => {
    outline = Outline { ..outline_with_promise(2027, grades(1, 2)), first_year: 2026 }
    _ = make_official(hire("bea", "board"), outline, main_street([odd_side_to_elm(2027)]))
    told = ask([enrolled(1, "oak", 2025)])
    expect told.int_at("children.0.years.0.may_stay_through_grade") == 5

    // The pupil was in grade 2 in 2027.
    skipper = `{"grade":4,"enrolled":{"school":"oak","since":2025,"skipped":[2028]}}`
    again = anonymous().post(
      "/official/forecast",
      `{"street":"Main St","number":1,"year":2028,"children":[` + skipper + "]}",
    )

    expect again.status() == 200
    expect again.int_at("children.0.years.0.may_stay_through_grade") == 5
    expect again.text_at("children.0.years.1.school") == "oak"
  })
}

test "a plan's promises date from its adoption, however much later it starts" {
  with_server(() => {
    bea = hire("bea", "board")
    _ = make_official(bea, outline_for(2020), main_street())
    id = draft(bea, outline_with_promise(2029, grades(4, 5)), main_street([odd_side_to_elm(2029)]))
    for (verb, source) in [("propose", "/plans/{id}"), ("adopt", "/official")] {
      expect decide(bea, verb, id).status() == 200
      for (year, school) in [(2026, "elm"), (2027, "oak")] {
        repeater = Child {
          grade: 1,
          enrolled: Enrollment { school: "oak", since: 2025, repeated: [year] },
        }

        reply = ask([repeater], year: 2027, source: source)
        expect reply.text_at("children.0.years.2.school") == school
      }
    }
  })
}

test "a first plan that starts in the past has kept its promises since then" {
  with_server(() => {
    outline = Outline { ..outline_with_promise(2026, grades(4, 5)), first_year: 2025 }
    _ = make_official(hire("bea", "board"), outline, main_street([odd_side_to_elm(2026)]))
    repeater = Child {
      grade: 3,
      enrolled: Enrollment { school: "oak", since: 2022, repeated: [2026] },
    }

    expect ask([repeater]).text_at("children.0.years.2.school") == "oak"
  })
}

test "a district's first plan keeps its promises, though it starts two years ahead" {
  with_server(() => {
    bea = hire("bea", "board")
    id = draft(bea, outline_with_promise(2028, grades(3, 5)), main_street([odd_side_to_elm(2028)]))
    for (verb, source) in [("propose", "/plans/{id}"), ("adopt", "/official")] {
      expect decide(bea, verb, id).status() == 200
      told = ask([enrolled(2, "oak", 2024), enrolled(0, "oak", 2026)], source: source)
      expect told.text_at("children.0.years.2.school") == "oak"
      expect told.int_at("children.0.years.2.may_stay_through_grade") == 5
      expect told.text_at("children.1.years.2.school") == "elm"
      expect told.text_at("children.1.years.2.move.from") == "oak"
    }
  })
}

test "a repeater whose promised school closes before they finish is warned" {
  with_server(() => {
    bea = hire("bea", "board")
    outline = Outline { ..outline_with_promise(2027, grades(4, 5)), first_year: 2026 }
    _ = make_official(bea, outline, main_street([odd_side_to_elm(2027)]))
    var closing = outline_for(2029), street = main_street()
    _ = closing.schools.remove(0)
    street.ranges[0].school = "elm"
    _ = make_official(bea, closing, street)

    move_clock(day * 365)
    repeater = Child {
      grade: 3,
      enrolled: Enrollment { school: "oak", since: 2023, repeated: [2027] },
    }

    told = ask([repeater])
    expect not told.json_at("children.0.years.1").contains("warning")
    expect told.int_at("children.0.years.2.year") == 2029
    expect told.text_at("children.0.years.2.school") == "oak"
    expect told.text_at("children.0.years.2.default_school") == "elm"
    expect told.text_at("children.0.years.2.warning").contains("no class")
  })
}

test "renaming a street before a rule starts doesn't take its promise away" {
  with_server(() => {
    bea = hire("bea", "board")
    _ = make_official(bea, promising_outline(2026), street_to("oak", [odd_side_to_elm(2029)]))
    told = ask([enrolled(1, "oak", 2025)])
    expect told.int_at("children.0.years.0.may_stay_through_grade") == 5

    king = Street { ..street_to("oak", [odd_side_to_elm(2027)]), name: "King St" }
    id = draft(bea, elementary_outline(2027), king)
    retired = Street { name: "Main St", numbers: [], retired: [1, 2, 3, 4], ranges: [] }
    expect save_street(bea, id, retired).status() == 200
      and decide(bea, "adopt", id).status() == 200

    for (first, one) in [(Year(2027), enrolled(2, "oak", 2025)), (2026, enrolled(1, "oak", 2025))] {
      again = ask([one], "King St", year: first)
      expect again.int_at("children.0.years.size") == 2031 - first
      for at in 0..2031 - first {
        expect again.text_at("children.0.years.{at}.school") == "oak"
        expect again.text_at("children.0.years.{at}.basis") == "right_to_stay"
        expect again.int_at("children.0.years.{at}.may_stay_through_grade") == 5
      }

      expect not again.contains(`"move"`)
    }
  })
}

test "a family that moves into another school's area before a rule starts gives its promise up" {
  with_server(() => {
    even_side = Range { ..range_to("ash", grades(0, 5), 2026), side: :even }
    street = street_to("oak", [even_side, odd_side_to_elm(2029)])
    _ = make_official(hire("bea", "board"), promising_outline(2026), street)
    moved = ask([enrolled(2, "oak", 2025)], number: 2, year: 2027)
    expect moved.text_at("children.0.years.0.school") == "oak"
    expect moved.text_at("children.0.years.0.basis") == "outside_area"
    expect not moved.contains("may_stay_through_grade")
    for at in 1..4 {
      expect moved.text_at("children.0.years.{at}.school") == "ash"
    }
  })
}
