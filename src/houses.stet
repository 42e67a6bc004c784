// A house that planners have added, which joins plans that don't list it themselves.
import ./streets { Street }
import ./terms { HouseNumber }

pub data House {
  neighbor_key: Text,  // The `street_key` of the address that it follows where it has no range.
  neighbor: HouseNumber,
  plans_before: Int,  // How many plans had been adopted when it was added.
}

// A house under one plan. `neighbor_street` is none if the plan doesn't have that street.
pub data Added { number: HouseNumber, house: House, neighbor_street: Street? }
