// A house that planners have added, which joins plans that don't list it themselves.
import json { Json }
import ./streets { Street }
import ./terms { HouseNumber, Name }

pub data Neighbor is Json { street: Name, number: HouseNumber }

pub type NewNumbers = List<HouseNumber> where 1 <= it.size <= 500

pub data Withdrawal { at: Moment, by: Text }

// What a planner asked for, as they wrote it, and its withdrawal if there has been one.
pub data Addition {
  street: Name,
  numbers: NewNumbers,
  neighbor: Neighbor,
  added_at: Moment,
  added_by: Text,
  withdrawal: Withdrawal? = none,
}

pub data House {
  neighbor_key: Text,  // The `street_key` of the address that it follows where it has no range.
  neighbor: HouseNumber,
  plans_before: Int,          // How many plans had been adopted when it was added.
  addition_id: Text? = none,  // It's none if the house was added before this was recorded.
}

// A house that was withdrawn from the editions at `positions`, at an address that some plan lists
// itself. It still counts against the promises of the plans that were adopted while it stood.
pub data FormerHouse {
  house: House,
  positions: Set<Int>,
  plans_until: Int,  // How many plans had been adopted when it was withdrawn.
}

// A house under one plan. `neighbor_street` is none if the plan doesn't have that street.
pub data Added { number: HouseNumber, house: House, neighbor_street: Street? }

// A withdrawn house under one of the plans that it left, where it was `added` until `plans_until`
// plans had been adopted.
pub data AddedUntil { added: Added, plans_until: Int }
