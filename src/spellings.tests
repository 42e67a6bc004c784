// How a parent's spelling of a street is matched with the planners'.
import error
import json
import server/scenarios { anonymous, TestClient }
import ./answers { Family, Forecasts, official_forecast, preview_forecast }
import ./examples {
  child, elementary_outline, enrolled, named, pams_withdrawal, pats_addition, promising_outline,
  street_to,
}
import ./official { Edition, Official }
import ./samples { Household, Sample }
import ./scenes { ask, decide, draft, hire, make_official, save_street, with_server }
import ./state { Plan, State, Status }
import ./streets { Street, street_key }
import ./terms { HouseNumber, Name }

// The school of number 1, or why it's refused. The lookup and the forecast have to agree.
fn school_at(client: TestClient, source: Str, street: Name) -> Text {
  found = client.get("{source}/schools?street={street.percent_encode()}&number=1")
  told = ask([child(0)], street, source: source, client: client)
  if found.status() == 404 {
    expect told.status() == 404 and told.body == found.body
    return found.text_at("error")
  }

  expect told.text_at("children.0.years.0.school") == found.text_at("grades.0.school")
  found.text_at("grades.0.school")
}

test "a parent finds their street whatever its spaces, periods and apostrophes" with scenarios {
  with_server(() => {
    bea = hire("bea", "board")
    id = draft(bea, elementary_outline(2026), named("O'Brien St", "oak"))
    _ = save_street(bea, id, named("N.W. 5th St", "elm"))
    _ = save_street(bea, id, named("McKinley Ave", "ash"))
    expect decide(bea, "adopt", id).status() == 200
    for (typed, school) in [
      ("O’Brien St", "oak"),
      ("O‘Brien St", "oak"),
      ("obrien st", "oak"),
      ("NW 5th St", "elm"),
      ("Mc Kinley Ave", "ash"),
      ("O'Brien Street", "not_listed"),
    ] {
      expect school_at(anonymous(), "/official", Name(typed)) == school
    }
  })
}

test "a spelling that fits several streets finds none, unless it's one's own" with scenarios {
  with_server(() => {
    (bea, parent) = (hire("bea", "board"), anonymous())
    _ = make_official(bea, elementary_outline(2026), named("Park Way", "oak"))
    id = draft(bea, elementary_outline(2026), named("Park Way", "oak"))
    _ = save_street(bea, id, named("Parkway", "elm"))
    expect decide(bea, "propose", id).status() == 200

    typed: List<Name> = ["Park Way", "Parkway", "Par Kway"]
    expect typed.map(name => school_at(parent, "/official", name)) == ["oak", "oak", "oak"]
    expect typed.map(name => school_at(parent, "/plans/{id}", name)) == ["oak", "elm", "not_listed"]

    expect decide(bea, "adopt", id).status() == 200
    expect typed.map(name => school_at(parent, "/official", name)) == ["oak", "elm", "not_listed"]
  })
}

test "any apostrophe finds a street whose name has been corrected" with scenarios {
  with_server(() => {
    (bea, parent) = (hire("bea", "board"), anonymous())
    _ = make_official(bea, elementary_outline(2026), named("OBrien St", "oak"))
    expect school_at(parent, "/official", "O’Brien St") == "oak"

    id = draft(bea, elementary_outline(2026), named("O'Brien St", "elm"))
    _ = save_street(bea, id, Street { ..named("OBrien St", "oak"), numbers: [], retired: [1] })
    typed: List<Name> = ["O’Brien St", "o‘brien st.", "O Brien St"]
    for (verb, source) in [("propose", "/plans/{id}"), ("adopt", "/official")] {
      expect decide(bea, verb, id).status() == 200
      expect typed.map(name => school_at(parent, source, name)) == ["elm", "elm", "not_listed"]
    }
  })
}

test "a path or a sample needs the planners' spelling" with scenarios {
  with_server(() => {
    bea = hire("bea", "board")
    id = make_official(bea, elementary_outline(2026), named("Park Way", "oak"))
    expect anonymous().get("/plans/{id}/streets/Parkway").status() == 404

    home = Household { street: "Parkway", number: 1, children: [child(0)] }
    _ = bea.put("/samples/one", json.encode(Sample { year: 2026, households: [home] }))
    expect bea.get("/samples/one/projection").int_at("years.0.unplaced") == 1
  })
}

// Spellings of the same street share a `number`, which is that street's only address. Those that
// differ only in their kinds of apostrophe share a `shape`, and those that differ only in what a
// lookup ignores share their `letters`.
table Spelling | written: Str    | number: HouseNumber | shape: Int | letters: Str {
  joined       | "OBrien"        | 1                   | 1          | "obrien"
  lower        | "obrien."       | 1                   | 1          | "obrien"
  spaced       | "O Brien"       | 2                   | 2          | "obrien"
  dotted       | "O.Brien"       | 2                   | 2          | "obrien"
  no_break     | "O.\u{a0}Brien" | 2                   | 2          | "obrien"
  straight     | "O'Brien"       | 3                   | 3          | "obrien"
  opening      | "O‘Brien"       | 4                   | 3          | "obrien"
  closing      | "O’Brien"       | 5                   | 3          | "obrien"
  littered     | "'O ’B.r i‘en"  | 6                   | 4          | "obrien"
  dashed       | "O-Brien"       | 7                   | 5          | "o-brien"
  wide_dash    | "O - Brien"     | 8                   | 6          | "o-brien"
  accented     | "Ó'Brien"       | 9                   | 7          | "óbrien"
}

fn only_number(streets: [Spelling]) -> HouseNumber? {
  numbers = Set.of(streets.map(street => street.number))
  if numbers.size == 1 { numbers.keys()[0] } else { none }
}

fn meant_number(typed: Spelling, streets: [Spelling]) -> HouseNumber? {
  only_number(streets.filter(street => street.number == typed.number))
    else only_number(streets.filter(street => street.shape == typed.shape))
    else only_number(streets.filter(street => street.letters == typed.letters))
}

fn is_found(forecast: fn() -> Forecasts fails error.Error) -> Bool {
  _ = forecast() catch error.Error { status: 404, .. } { return false }
  true
}

type OneStreetPlans = List<(Status, Spelling)> where it.size <= 8

test "a spelling finds its own street, or else the only one that fits" (plans: OneStreetPlans) {
  (outline, now) = (elementary_outline(2026), Moment.epoch())
  var state = State {}
  for at, (status, spelling) in plans {
    street = Street { ..named(spelling.written, "oak"), numbers: [spelling.number] }
    state.plans.put("{at}", Plan { outline, status })
    state.streets.put(("{at}", street_key(street.name)), street)
    if status is :final {
      state.official.copy_plan(Edition("{at}", outline, now), state.streets_of("{at}"))
    }
  }

  adopted = plans.filter(plan => plan.0 is :final).map(plan => plan.1)
  for typed in Spelling.all {
    for number in 1..=9 {
      family = Family { street: Name(typed.written), number, year: 2026, children: [child(5)] }
      expect is_found(() => official_forecast(state.official, family, now))
        == (meant_number(typed, adopted) == number)
      for at, (status, spelling) in plans {
        if status is :withdrawn { continue }
        expect is_found(() => preview_forecast(state, :staff, "{at}", family, now))
          == (meant_number(typed, adopted + [spelling]) == number)
      }
    }
  }
}

// The forecast at number 1 for a pupil of Oak who is on course for its promise.
fn told_at(official: Official, typed: Spelling) -> Forecasts? {
  pupil = enrolled(1, "oak", 2025)
  family = Family { street: Name(typed.written), number: 1, year: 2026, children: [pupil] }
  official_forecast(official, family, Moment.epoch()) catch error.Error { status: 404, .. } {
    return none
  }
}

fn may_stay(official: Official, typed: Spelling) -> Bool? {
  told_at(official, typed).map(told => told.children[0].years[0].may_stay_through_grade == 5)
}

// The numbers 1 and 2 are added on the street `mistake`, one at a time, and go to Oak. Then a plan
// makes its promise, and sends number 1 of the street `right` to Ash.
fn with_mistake(mistake: Spelling, right: Spelling) -> Official {
  now = Moment.epoch()
  var official = Official()
  official.adopt(Edition("first", elementary_outline(2026), now), [("main st", street_to("oak"))])
  for number in 1..=2 {
    official.add_houses("{number}", pats_addition(Name(mistake.written), [number], now))
  }

  official.adopt(Edition("second", promising_outline(2026), now), [
    ("main st", street_to("oak")),
    (street_key(right.written), named(right.written, "ash")),
  ])

  official
}

test "as a street is withdrawn, no apostrophe makes a promise and no spelling loses one" {
  (mistake, right) = (each(Spelling.all), each(Spelling.all))
  if mistake.number == right.number { return }
  var official = with_mistake(mistake, right), promised = List<Spelling>()
  for done, id in each(["1", "2"], ["2", "1"]) {
    promised += Spelling.all.filter(typed => may_stay(official, typed) == true)
    _ = official.withdraw_houses(id, pams_withdrawal(Moment.epoch()))
    expect may_stay(official, mistake) == true and may_stay(official, right) == false
    expect promised.all(typed => may_stay(official, typed) != false)

    is_only_one = done == 1 or mistake.shape != right.shape
    for typed in Spelling.all {
      if is_only_one and typed.shape == right.shape and typed.number != mistake.number {
        expect told_at(official, typed) == told_at(official, right)
      }
    }
  }
}
