// Generated districts gain and lose houses between their adoptions. The model keeps each plan's
// houses in a map, and a copy of all the plans as they stood at each adoption.
import error
import ./answers { Address, Family, official_forecast, official_schools, preview_schools, Schools }
import ./districts { District, Number, Redraw, takes }
import ./examples { enrolled, pams_withdrawal, pats_addition }
import ./houses { NewNumbers }
import ./official { AdditionRefusal, WithdrawalRefusal }
import ./outlines { Outline }
import ./previews { Preview }
import ./state { Plan, State }
import ./streets { Range, Street, street_key }
import ./terms { HouseNumber, Name }

type Road = Int where 0 <= it <= 1
type Spot = (Int, Int)  // A street's position in `names`, and a number.

const names: List<Name> = ["Main St", "Fern Ct"]
const spots: List<Spot> = List.filled_by(8, i => (i / 4, i % 4 + 1))

// `addition` counts the additions that were made before this house's.
data Joined { neighbor: Spot, addition: Int }
data Model { outline: Outline, streets: List<Street>, joined: Map<Spot, Joined> = Map() }

fn Model.lists(self, spot: Spot) -> Bool { @streets[spot.0].numbers.any(it => it == spot.1) }

fn Model.names(self, spot: Spot) -> Bool {
  @lists(spot) or @streets[spot.0].retired.any(it => it == spot.1)
}

fn Model.by_range(self, spot: Spot, grade: Int, year: Int) -> Text? {
  ranges = @streets[spot.0].ranges.filter(it => it.start_year <= year and takes(it, spot.1, grade))
  ranges.max_by(range => range.start_year)?.school
}

fn Model.can_place(self, spot: Spot, neighbor: Spot) -> Bool {
  @lists(neighbor) or every grade in 0..=@outline.grades.last {
    @by_range(spot, grade, @outline.first_year) is not none
  }
}

fn position_in(plans: [Model], year: Int) -> Size {
  plans.find_last_where(plan => plan.outline.first_year <= year) else panic("one starts in 2026")
}

fn school_in(plans: [Model], spot: Spot, grade: Int, year: Int) -> Text? {
  plan = plans[position_in(plans, year)]
  if plan.lists(spot) { return plan.by_range(spot, grade, year) }
  neighbor = (try plan.joined.get(spot)).neighbor
  plan.by_range(spot, grade, year) else plan.by_range(neighbor, grade, year)
}

fn expect_schools(plans: [Model], ask: fn(Address) -> Schools fails error.Error) {
  for year in 2026..2036 {
    plan = plans[position_in(plans, year)]
    for spot in spots {
      address = Address { street: names[spot.0], number: HouseNumber(spot.1), year }
      if not plan.lists(spot) and not plan.joined.has(spot) {
        expect ask(address) fails error.Error { status: 404, .. }
        continue
      }

      shown = ask(address).grades
      expect shown.size == plan.outline.grades.last + 1
      for grade, one in shown { expect school_in(plans, spot, grade, year) == one.school }
    }
  }
}

data Town {
  district: District,
  plans: List<Model>,
  at_adoption: List<List<Model>>,
  additions: List<List<Spot>> = [],
  withdrawn: List<Size> = [],
}

fn Town.new() -> Town {
  district = District()
  (outline, main_st) = district.plans[0]
  first = Model { outline, streets: [main_st, Street { name: names[1], numbers: [], ranges: [] }] }
  Town { district, plans: [first], at_adoption: [[first]] }
}

// Returns the plans with these houses, or fails with the refusal.
fn with_houses(take plans: List<Model>, year: Int, new: [Spot], house: Joined) -> List<Model> {
  neighbor = house.neighbor
  current = plans[position_in(plans, year)]
  if not current.lists(neighbor) { fail AdditionRefusal.unknown_neighbor }
  if new.any(it => current.names(it) or current.joined.has(it)) {
    fail AdditionRefusal.already_listed
  }

  var stopped = List<Spot>()
  for later in year..2040 {
    at = position_in(plans, later)
    for spot in new {
      if plans[at].names(spot) { stopped.push(spot) }
      if stopped.has(spot) { continue }
      if not plans[at].can_place(spot, neighbor) { fail AdditionRefusal.not_covered("{at}") }
      plans[at].joined[spot] = house
    }
  }

  plans
}

fn Town.add(edit self, road: Road, numbers: [HouseNumber], neighbor: Spot) {
  (next_door, its_street) = (HouseNumber(neighbor.1), names[neighbor.0])
  addition =
    pats_addition(names[road], NewNumbers(copy numbers), @district.now(), next_door, its_street)
  var refused: AdditionRefusal? = none
  house = Joined { neighbor, addition: @additions.size }
  @district.state.official.add_houses(house.addition.zero_pad(2), addition) catch refusal {
    refused = refusal
  }

  new = numbers.map(number => (Int(road), Int(number)))
  @plans = with_houses(@plans, @district.year, new, house) catch expected {
    expect refused == expected
    return
  }

  expect refused is none
  @additions.push(new)
}

fn Town.withdraw(edit self, addition: Size) {
  var refused: WithdrawalRefusal? = none
  withdrawal = pams_withdrawal(@district.now())
  _ = @district.state.official.withdraw_houses(addition.zero_pad(2), withdrawal) catch refusal {
    refused = refusal
  }

  if addition >= @additions.size {
    expect refused == :unknown
  } else if @withdrawn.has(addition) {
    expect refused == :already_withdrawn
  } else {
    expect refused is none
    @withdrawn.push(addition)
    listed = spots.filter(spot => @plans.any(plan => plan.lists(spot)))
    forget(edit @plans, addition, except: [])
    for edit plans in @at_adoption { forget(edit plans, addition, except: listed) }
  }
}

fn forget(edit plans: [Model], addition: Size, except: [Spot]) {
  for edit plan in plans {
    plan.joined.retain((spot, house) => house.addition != addition or except.has(spot))
  }
}

// What a plan says about Fern Ct. It has the last few of Main St's ranges, for the numbers up to
// `reach`, so they may leave a gap.
data Fern { listed: Number?, retired: Number?, range_count: Number?, reach: Number }

fn Fern.street(self, main_st: Street) -> Street {
  var street = Street { name: names[1], numbers: [], ranges: [] }
  if @listed is some(number) and number <= @reach { street.numbers.push(number) }
  if @retired is some(number) and @retired != @listed { street.retired.push(number) }
  count = if street.numbers.is_empty() { @range_count else 0 } else { main_st.ranges.size }
  for range in main_st.ranges.last_items(count) {
    if range.from <= @reach { street.ranges.push(Range { ..range, to: @reach }) }
  }

  street
}

// A projection moves one timeline along each street, and has to see what a lookup would.
fn expect_same_timelines(state: State, preview: Preview) {
  numbers: List<HouseNumber> = [1, 2, 3, 4, 1]
  for key in names.map(name => street_key(name)) {
    preview.each_timeline(state, key, numbers, (at, timeline) => {
      expect timeline == preview.timeline_at(state, key, numbers[at])
    })
  }
}

fn Town.redraw(edit self, redraw: Redraw, fern: Fern) {
  if redraw.is_next_year { @district.year += 1 }
  (outline, main_st) = @district.draft(redraw)
  var plan = Model { outline, streets: [main_st, fern.street(main_st)] }, owed = Set<Spot>()
  for year in @district.answers_from(outline)..2045 {
    replaced = @plans[position_in(@plans, year)]
    owed.extend(spots.filter(spot => replaced.lists(spot) or replaced.joined.has(spot)))
    for spot, house in replaced.joined {
      if not plan.names(spot) and plan.can_place(spot, house.neighbor) { plan.joined[spot] = house }
    }
  }

  id = "{@plans.size}"
  @district.state.plans.put(id, Plan { outline })
  for street in plan.streets {
    @district.state.streets.put((id, street_key(street.name)), street)
  }

  drafted = copy @district.state
  expect_same_timelines(drafted, Preview(drafted, :staff, id, @district.now()))
  found = @district.adopt(outline, main_st)
  dropped = owed.keys().filter(spot => not plan.names(spot) and not plan.joined.has(spot))
  expect found.dropped.flat_map(it => it.numbers.map(number => "{number} {it.street}")).sorted()
    == dropped.map(spot => "{spot.1} {names[spot.0]}").sorted()

  with_draft = @plans + [plan]
  if found.streets.is_empty() {
    expect_schools(with_draft, it => preview_schools(drafted, :staff, id, it, @district.now()))
  }

  if found.is_ready {
    @plans = with_draft
    @at_adoption.push(with_draft)
  }
}

// For a pupil who has long been at `school`, and has moved up a grade each year.
fn Town.is_promised(self, spot: Spot, school: Str, grade: Int) -> Bool {
  @at_adoption.any(plans => {
    outline = plans[plans.size - 1].outline
    outline.schools.any(it => it.id == school and grade <= it.grades.last)
      and outline.stay_rules.any(rule => {
        rule.school == school
          and rule.grades.has(grade + rule.start_year - @district.year)
          and every year in @district.year..rule.start_year {
            stays_in(plans, spot, school, grade + year - @district.year, year)
          }
      })
  })
}

fn stays_in(plans: [Model], spot: Spot, school: Str, grade: Int, year: Int) -> Bool {
  plans[position_in(plans, year)].outline.schools.any(
    it => it.id == school and it.grades.has(grade)
  ) and (school_in(plans, spot, grade, year) else school) == school
}

fn Town.check(self) {
  (official, now) = (@district.state.official, @district.now())
  expect_schools(@plans, address => official_schools(official, address, now))
  children = List.filled_by(12, i => enrolled(i % 6, if i < 6 { "oak" } else { "elm" }, 2020))
  for spot in spots {
    family = Family { street: names[spot.0], number: HouseNumber(spot.1), children }
    promised = List.filled_by(12, i => @is_promised(spot, if i < 6 { "oak" } else { "elm" }, i % 6))
    is_answered = @plans.any(plan => plan.lists(spot) or plan.joined.has(spot))
      or (promised.has(true) and @withdrawn.any(addition => @additions[addition].has(spot)))
    if not is_answered {
      expect official_forecast(official, family, now) fails error.Error { status: 404, .. }
      continue
    }

    for i, told in official_forecast(official, family, now).children {
      expect (told.years[0].may_stay_through_grade is not none) == promised[i]
    }
  }
}

data Building { road: Road, numbers: (Number, Number?), neighbor: (Road, Number) }

type Early = Int where 0 <= it <= 5

// Each round may end by withdrawing one of the first additions.
type Rounds = List<([Building; 3], Redraw, Fern, Early?)> where it.size <= 6

test "added houses have the schools and promises that a plain model gives them" (rounds: Rounds) {
  set_time_limit(120s)
  var town = Town()
  for (buildings, redraw, fern, mistake) in rounds {
    for Building { road, numbers, neighbor } in buildings {
      var distinct: List<HouseNumber> = [numbers.0]
      if numbers.1 is some(second) { _ = distinct.push_unique(second) }
      town.add(road, distinct, (neighbor.0, neighbor.1))
    }

    town.redraw(redraw, fern)
    town.check()
    town.withdraw(mistake else continue)
    town.check()
  }
}
