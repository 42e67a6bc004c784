// Which plans a withdrawn house leaves, even if an older version saved it with no addition's id.
import ./districts { Delay }
import ./examples { elementary_outline, pams_withdrawal, pats_addition, september, street_to }
import ./saving { broken_rule }
import ./state { State }

fn Official.adopt_in(edit self, year: Int, first_year: Year, take street: Street) {
  edition = Edition("{first_year}", elementary_outline(first_year), september(year))
  @adopt(edition, [("main st", street)])
}

fn Official.add_5_in(edit self, year: Int, id: Str) {
  @add_houses(id, pats_addition("Main St", [5], september(year)))
}

// Leaves the houses as an older version saved them.
fn Official.forget_addition_ids(edit self) {
  for id in @houses.all().keys() { _ = @houses.update(id, house => house.addition_id = none) }
}

fn Official.plans_with_5(self) -> List<Int> { @houses.all().keys().map(id => id.0) }

test "a house that was added, retired and added again leaves just the plans of one addition" {
  var official = Official()
  for first_year in 2026..=2030 {
    retired: List<HouseNumber> = if first_year == 2028 { [5] } else { [] }
    official.adopt_in(2026, Year(first_year), Street { ..street_to("oak"), retired })
  }

  official.add_5_in(2026, "2026")
  official.add_5_in(2029, "2029")
  official.adopt_in(2029, 2031, street_to("oak"))
  if each(false, true) { official.forget_addition_ids() }
  expect official.plans_with_5() == [0, 1, 3, 4, 5]

  withdrawal = pams_withdrawal(september(2030))
  (first, second) = each(("2026", "2029"), ("2029", "2026"))
  _ = official.withdraw_houses(first, withdrawal)
  expect official.plans_with_5() == if first == "2026" { [3, 4, 5] } else { [0, 1] }
  _ = official.withdraw_houses(second, withdrawal)
  expect official.plans_with_5().is_empty() and official.added_streets.size() == 0
}

// The board adopts plans that start after these delays, and that may retire the house. A planner
// then tries to add it.
data Turn { is_same_year: Bool, plans: [(Delay, Bool); 2], withdraws: Delay? }
type Turns = List<Turn> where it.size <= 12

test "houses without their additions' ids leave the same plans as those with them" (turns: Turns) {
  var official = Official()
  official.adopt_in(2026, 2026, street_to("oak"))
  var year = 2026
  for at, turn in turns {
    if not turn.is_same_year { year += 1 }
    for (delay, retires) in turn.plans {
      retired: List<HouseNumber> = if retires { [5] } else { [] }
      official.adopt_in(year, Year(year + delay), Street { ..street_to("oak"), retired })
    }

    official.add_5_in(year, at.zero_pad(2)) catch refusal { expect refusal is :already_listed }
    standing = official.additions.all_with_key(it => it.street, "main st").keys()
    withdrawal = pams_withdrawal(september(year))
    for id in standing {
      var recorded = copy official, older = copy official
      older.forget_addition_ids()
      _ = recorded.withdraw_houses(id, withdrawal)
      _ = older.withdraw_houses(id, withdrawal)
      expect older.plans_with_5() == recorded.plans_with_5()
    }

    if turn.withdraws is some(which) and standing.get(which) is some(mistake) {
      _ = official.withdraw_houses(mistake, withdrawal)
    }
  }
}

test "a house that was saved without its addition's id leaves a plan only with a withdrawal" {
  var official = Official()
  official.adopt_in(2026, 2026, street_to("oak"))
  official.add_5_in(2026, "2026")
  official.forget_addition_ids()
  before = State { official: copy official }

  is_withdrawn = each(false, true)
  if is_withdrawn {
    _ = official.withdraw_houses("2026", pams_withdrawal(september(2026)))
  } else {
    official.houses.remove((0, "main st", 5))
  }

  expect (broken_rule(before, State { official }) is none) == is_withdrawn
}
