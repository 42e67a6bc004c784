// Decides which plans a new house joins. It's shown only the official record, so no draft or
// proposal can cause a refusal.
import ./houses { Addition, House }
import ./official { Official }
import ./streets { street_key }
import ./terms { HouseNumber, school_year, Year }

pub type Refusal = unknown_neighbor | similar_street | already_listed | not_covered(plan_id: Text)

pub fn add(edit official: Official, id: Str, addition: Addition) {
  proved require addition.withdrawal is none
  claim if fails { identical(official, old official) }
  claim if (old official).is_valid() { official.is_valid() and official.extends(old official) }
  claim if succeeds and (old official).is_valid() {
    official.only_gains(old official, street_key(addition.street), addition.numbers)
  }

  official.add_houses(id, addition, joins_for(official, id, addition))
  prove if (old official).is_valid() { official.has_no_stray_former() }
  prove if (old official).is_valid() {
    every position: Int, key: Text, number: HouseNumber {
      if official.houses.row((position, key, number)) is some(house) {
        official.places(position, key, number, house)
      }
    }
  }
}

fn joins_for(official: Official, id: Str, addition: Addition) -> List<(Int, HouseNumber)> {
  (key, house) = (street_key(addition.street), official.house_for(id, addition))

  // The current plan, and then those that are due to follow it.
  coming = official.replaced_from(Year(school_year(addition.added_at))).reversed()
  current = coming.first() else fail Refusal.unknown_neighbor
  neighbors = official.streets.get((current, house.neighbor_key)) else fail Refusal.unknown_neighbor
  if not neighbors.numbers.has(house.neighbor) { fail Refusal.unknown_neighbor }

  alike = official.streets_like(key)
  if not alike.is_empty() and not alike.has(key) { fail Refusal.similar_street }

  if new_to(official, current, key, addition.numbers).size < addition.numbers.size {
    fail Refusal.already_listed
  }

  follow(official, coming, key, addition.numbers, house)
}

// Pairs each number with each of the `coming` editions, stopping at one that knows it.
fn follow(
  official: Official,
  coming: [Size],
  key: Str,
  numbers: [HouseNumber],
  house: House,
) -> List<(Int, HouseNumber)> {
  claim if succeeds {
    every (position, number) in result {
      numbers.has(number) and official.places(position, key, number, house)
    }
  }

  claim if succeeds {
    every number in numbers {
      every i, position in coming {
        result.has((position, number)) or any j in 0..=i { knows(official, coming[j], key, number) }
      }
    }
  }

  var joins = List<(Int, HouseNumber)>(), left = copy numbers
  for done, position in coming {
    invariant every number in numbers {
      (left.has(number) or any j in 0..done { knows(official, coming[j], key, number) })
        and every i in 0..done {
          joins.has((coming[i], number))
            or any j in 0..=i { knows(official, coming[j], key, number) }
        }
    }

    invariant every number in left { numbers.has(number) }

    left = new_to(official, position, key, left)
    joins.append(join(official, position, key, left, house))
  }

  joins
}

fn join(
  official: Official,
  position: Int,
  key: Str,
  numbers: [HouseNumber],
  house: House,
) -> List<(Int, HouseNumber)> {
  proved require every number in numbers { not knows(official, position, key, number) }
  claim if succeeds {
    (every number in numbers {
      result.has((position, number)) and official.places(position, key, number, house)
    }) and every (at, number) in result { at == position and numbers.has(number) }
  }

  plan = official.layer(position, key)
  if not numbers.all(number => plan.can_place(official.added(position, number, house))) {
    fail Refusal.not_covered(plan.plan_id)
  }

  numbers.map(number => (position, number))
}

// The edition lists or retires the address, or that has joined it already.
spec fn knows(official: Official, position: Int, key: Text, number: HouseNumber) -> Bool {
  opaque
  official.houses.row((position, key, number)) is not none
    or (official.streets.row((position, key)) is some(street)
      and (street.numbers.has(number) or street.retired.has(number)))
}

fn new_to(
  official: Official,
  position: Int,
  key: Str,
  numbers: [HouseNumber],
) -> List<HouseNumber> {
  claim every number: HouseNumber {
    result.has(number) == (numbers.has(number) and not knows(official, position, key, number))
  }

  plan = official.layer(position, key)
  numbers.filter(number => {
    not plan.lists_or_retires_itself(number) and not official.houses.has((position, key, number))
  })
}
