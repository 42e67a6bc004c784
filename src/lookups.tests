import server/scenarios { anonymous }
import ./examples { main_street, odd_side_to_elm, outline_for }
import ./scenes { decide, draft, hire, make_official, with_server }

with scenarios

// The school for kindergarten at 1 Main St. `source` is "/official" or a plan's path.
fn school_in(year: Int, source: Str) -> Text {
  anonymous()
    .get("{source}/schools?street=main+st.&number=1&year={year}")
    .text_at("grades.0.school")
}

test "a proposal changes the official answer only once it's adopted" {
  with_server(() => {
    bea = hire("bea", "board")
    _ = make_official(bea, outline_for(2026), main_street())
    id = draft(bea, outline_for(2027), main_street([odd_side_to_elm(2027)]))
    preview = "/plans/{id}/schools?street=Main+St&number=1"
    expect anonymous().get(preview).status() == 404 and bea.get(preview).status() == 200

    expect decide(bea, "propose", id).status() == 200
    expect school_in(2027, "/official") == "oak"
    expect school_in(2026, "/plans/{id}") == "oak" and school_in(2027, "/plans/{id}") == "elm"
    expect anonymous().get(preview).json_at("is_official") == "false"

    expect decide(bea, "adopt", id).status() == 200
    expect school_in(2026, "/official") == "oak" and school_in(2027, "/official") == "elm"
    expect anonymous().get(preview).json_at("is_official") == "true"
    expect bea.post("/plans/{id}/withdraw", "").status() == 409
  })
}

test "a newer plan replaces one that hasn't started" {
  with_server(() => {
    bea = hire("bea", "board")
    _ = make_official(bea, outline_for(2029), main_street([odd_side_to_elm(2029)]))
    _ = make_official(bea, outline_for(2028), main_street())
    expect school_in(2029, "/official") == "oak"
  })
}

test "there's no answer for an unlisted address, or from a withdrawn proposal" {
  with_server(() => {
    bea = hire("bea", "board")
    id = draft(bea, outline_for(2026), main_street())
    expect decide(bea, "propose", id).status() == 200
    expect anonymous().get("/official/schools?street=Main+St&number=1").text_at("error")
      == "not_listed"
    expect anonymous().get("/plans/{id}/schools?street=Main+St&number=1").int_at("grades.size") == 9
    expect anonymous().get("/plans/{id}/schools?street=Main+St&number=5").text_at("error")
      == "not_listed"

    expect bea.post("/plans/{id}/withdraw", "").status() == 200
    expect anonymous().get("/plans/{id}/schools?street=Main+St&number=1").status() == 410
  })
}
