// Decides which plans a new house joins. It's shown only the official record, so no draft or
// proposal can cause a refusal.
import ./houses { Addition }
import ./official { Official }
import ./streets { street_key }
import ./terms { HouseNumber, school_year }
import ./timelines { in_force_from }

pub type Refusal = unknown_neighbor | similar_street | already_listed | not_covered(plan_id: Text)

pub fn add(edit official: Official, id: Str, addition: Addition) {
  official.add_houses(id, addition, joins_for(official, addition))
}

fn joins_for(official: Official, addition: Addition) -> List<(Int, HouseNumber)> {
  (key, house) = (street_key(addition.street), official.house_for(addition))
  plans = official.timeline(key).layers

  // The current plan, and then those that are due to follow it.
  coming = in_force_from(plans, school_year(addition.added_at)).reversed()
  current = coming.first() else fail Refusal.unknown_neighbor
  neighbors = official.streets.get((current, house.neighbor_key)) else fail Refusal.unknown_neighbor
  if not neighbors.numbers.has(house.neighbor) { fail Refusal.unknown_neighbor }

  alike = official.streets_like(key)
  if not alike.is_empty() and not alike.has(key) { fail Refusal.similar_street }

  var joins = List<(Int, HouseNumber)>(), numbers: List<HouseNumber> = copy addition.numbers
  for position in coming {
    plan = plans[position]
    numbers.retain(number => {
      not plan.lists_or_retires_itself(number) and not official.houses.has((position, key, number))
    })

    if position == current and numbers.size < addition.numbers.size { fail Refusal.already_listed }
    for number in numbers {
      if not plan.can_place(official.added(position, number, house)) {
        fail Refusal.not_covered(plan.plan_id)
      }

      joins.push((position, number))
    }
  }

  joins
}
