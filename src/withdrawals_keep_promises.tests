// One house is added and withdrawn again and again, between plans that move it, list it, retire it
// and make promises. There's no model here: each change is judged by what parents were told before.
import error
import ./answers { Family, official_forecast }
import ./districts { Delay, Elementary }
import ./examples {
  elementary_outline, enrolled, grades, pams_withdrawal, pats_addition, range_to, september,
}
import ./official { Edition, Official }
import ./outlines { StayRule }
import ./streets { Range, Street }
import ./terms { HouseNumber, Year }

type Naming = silent | lists | retires

// The house is 101 Main St. Number 1 goes to `odd_side`, and number 2 to Elm.
data Draft { delay: Delay, odd_side: Elementary, naming: Naming, rule_delay: Delay }

fn Draft.street(self) -> Street {
  var street = Street {
    name: "Main St",
    numbers: [1, 2],
    ranges: [
      Range { ..range_to(@odd_side.name, grades(0, 5), 2020), side: :odd },
      Range { ..range_to("elm", grades(0, 5), 2020), side: :even },
    ],
  }

  match @naming {
    :silent => {}
    :lists => {
      street.numbers.push(101)
      street.ranges[0].to = 101
    }
    :retires => street.retired.push(101)
  }

  street
}

data Record {
  official: Official = Official(),
  year: Int = 2026,
  is_listed: Bool = false,  // An adopted plan lists the house itself.
  standing: List<Text> = [],
}

// For each year and grade, whether a pupil of Oak who lives in the house may stay.
fn Record.rights(self) -> List<Bool> {
  children = List.filled_by(6, grade => enrolled(grade, "oak", 2020))
  var rights = List<Bool>()
  for year in 2026..2036 {
    family = Family { street: "Main St", number: 101, year, children }
    told = official_forecast(
      @official,
      family,
      september(@year),
    ) catch error.Error { status: 404, .. } {
      rights.grow_by(6, false)
      continue
    }

    rights.append(told.children.map(one => one.years[0].may_stay_through_grade is not none))
  }

  rights
}

fn Record.expect_kept(self, earlier: [Bool]) {
  for at, may_stay in @rights() { expect may_stay or not earlier[at] }
}

fn Record.adopt(edit self, draft: Draft) {
  earlier = @rights()
  var outline = elementary_outline(Year(@year + draft.delay))
  start_year = Year(outline.first_year + draft.rule_delay)
  outline.stay_rules = [StayRule { school: "oak", grades: grades(3, 5), start_year }]
  edition = Edition("{@official.editions.size()}", outline, september(@year))
  @official.adopt(edition, [("main st", draft.street())])
  @is_listed = @is_listed or draft.naming is :lists
  @expect_kept(earlier)
}

fn Record.add(edit self, is_beside_odd: Bool) {
  earlier = @rights()
  neighbor: HouseNumber = if is_beside_odd { 1 } else { 2 }
  addition = pats_addition("Main St", [101], september(@year), neighbor)
  id = @official.additions.size().zero_pad(2)
  @official.add_houses(id, addition) catch refusal {
    expect refusal is :already_listed
    return
  }

  @standing.push(id)
  @expect_kept(earlier)
}

fn Record.withdraw(edit self, which: Size) {
  if @standing.is_empty() { return }
  earlier = @rights()
  id = @standing.remove(which % @standing.size)
  _ = @official.withdraw_houses(id, pams_withdrawal(september(@year)))
  if @is_listed { expect @rights() == earlier } else { @expect_kept(earlier) }
}

data Round { is_next_year: Bool, is_beside_odd: Bool, drafts: (Draft, Draft?), withdraws: Delay? }
type Rounds = List<Round> where it.size <= 6

test "no change ends a right to stay, and no withdrawal makes one at a plan's own address" (
  rounds: Rounds,
) {
  set_time_limit(120s)
  var record = Record {}
  record.adopt(Draft { delay: 0, odd_side: :oak, naming: :silent, rule_delay: 0 })
  for round in rounds {
    if round.is_next_year { record.year += 1 }
    record.add(round.is_beside_odd)
    record.adopt(round.drafts.0)
    if round.drafts.1 is some(second) { record.adopt(second) }
    if round.withdraws is some(which) { record.withdraw(which) }
  }
}
