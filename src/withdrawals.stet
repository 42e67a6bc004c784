// Decides which plans an addition's houses leave when it's withdrawn.
import ./houses { Addition, Withdrawal }
import ./official { Official }
import ./streets { street_key }
import ./terms { HouseNumber }

pub type Refusal = unknown | already_withdrawn

// Returns the addition as it now is.
pub fn withdraw(edit official: Official, id: Str, withdrawal: Withdrawal) -> Addition {
  var addition = official.additions.get(id) else fail Refusal.unknown
  if addition.withdrawal is not none { fail Refusal.already_withdrawn }

  addition.withdrawal = withdrawal
  official.withdraw_houses(id, addition, joined_through(official, id, addition))
  addition
}

// Each edition, with each of the addition's numbers that has joined it through that addition.
fn joined_through(official: Official, id: Str, addition: Addition) -> List<(Int, HouseNumber)> {
  key = street_key(addition.street)
  positions = official.editions.all().keys()
  var joins = List<(Int, HouseNumber)>()
  for number in addition.numbers {
    for position in positions {
      house = official.houses.get((position, key, number)) else continue
      if house.addition_id == id { joins.push((position, number)) }
    }
  }

  joins
}
