// Decides which plans an addition's houses leave when it's withdrawn.
import ./houses { Addition, Withdrawal }
import ./official { Official }
import ./streets { street_key }
import ./terms { HouseNumber }

pub type Refusal = unknown | already_withdrawn

// Returns the addition as it now is.
pub fn withdraw(edit official: Official, id: Str, withdrawal: Withdrawal) -> Addition {
  claim if fails { identical(official, old official) }
  claim if (old official).is_valid() { official.is_valid() and official.extends(old official) }
  claim if succeeds and (old official).is_valid() {
    official.only_loses(old official, street_key(result.street), result.numbers)
  }

  claim if succeeds and (old official).is_valid() {
    every position: Int, number: HouseNumber {
      if result.numbers.has(number) {
        official.houses.row((position, street_key(result.street), number))?.addition_id != id
      }
    }
  }

  var addition = official.additions.get(id) else fail Refusal.unknown
  if addition.withdrawal is not none { fail Refusal.already_withdrawn }

  addition.withdrawal = withdrawal
  official.withdraw_houses(id, addition, joined_through(official, id, addition))
  addition
}

// Each edition, with each of the addition's numbers that has joined it through that addition.
fn joined_through(official: Official, id: Str, addition: Addition) -> List<(Int, HouseNumber)> {
  claim every (_, number) in result { addition.numbers.has(number) }
  claim every position: Int, number: HouseNumber {
    if addition.numbers.has(number)
        and official.editions.row(position) is not none
        and official.houses.row((position, street_key(addition.street), number))?.addition_id
          == id {
      result.has((position, number))
    }
  }

  key = street_key(addition.street)
  positions = official.editions.all().keys()
  var joins = List<(Int, HouseNumber)>()
  for done, position in positions {
    invariant every i in 0..done {
      every number in addition.numbers {
        if official.houses.row((positions[i], key, number))?.addition_id == id {
          joins.has((positions[i], number))
        }
      }
    }

    joined = addition.numbers.filter(
      number => official.houses.get((position, key, number))?.addition_id == id
    )
    joins.append(joined.map(number => (position, number)))
  }

  // Every addition has joined a plan, so this one's houses were saved without its id.
  if joins.is_empty() { traced_joins(official, id, addition) } else { joins }
}

// The same, without reading the houses' ids. An address is only added again once the current plan
// has lost it, so its additions take their turns at the editions, oldest first.
fn traced_joins(official: Official, id: Str, addition: Addition) -> List<(Int, HouseNumber)> {
  claim every (_, number) in result { addition.numbers.has(number) }

  key = street_key(addition.street)
  var older_counts = Map<HouseNumber, Int>()
  for older in official.additions.all_with_key(it => it.street, key).before(id) {
    for number in older.value().numbers { older_counts.increment(number) }
  }

  // For each edition, the one that it follows.
  years = official.editions.all().map(row => row.value().outline.first_year)
  previous = List.filled_by(years.size, at => years[..at].find_last_where(year => year < years[at]))

  var joins = List<(Int, HouseNumber)>()
  for number in addition.numbers {
    its_turn = (older_counts.get(number) else 0) + 1
    var turn = 0
    for position, followed in previous {
      house = official.houses.get((position, key, number)) else continue
      is_inherited = position >= house.plans_before
      is_carried_on = followed is some(at) and official.houses.get((at, key, number)) == house
      if not is_inherited and not is_carried_on { turn += 1 }
      if turn == its_turn { joins.push((position, number)) }
    }
  }

  joins
}
