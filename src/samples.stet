// Made-up households, from which enrollment is projected.
import json { Json }
import ./pupils { Children }
import ./terms { HouseNumber, Name, Year }

pub type Weight = Int where 1 <= it <= 100_000

// It stands for `count` households that are alike.
pub data Household is Json {
  street: Name,
  number: HouseNumber,
  children: Children,
  count: Weight = 1,
}

pub type Households = List<Household>
  where it.size <= 100_000 and it.sum(household => household.children.size) <= 100_000,
    "can have at most 100,000 children"

// The children are described as they are in `year`.
pub data Sample is Json { year: Year, households: Households }
