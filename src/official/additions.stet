// What an addition does to the record: which plans its houses join, and when it's refused. No draft
// or proposal is in the record, so none can cause a refusal.
part of official

pub type AdditionRefusal =
  | unknown_neighbor
  | similar_street
  | already_listed
  | not_covered(plan_id: Text)

// Has the addition's houses join the plans, or fails with an `AdditionRefusal`.
pub fn Official.add_houses(edit self, id: Str, addition: Addition) {
  proved require addition.withdrawal is none
  claim if fails { identical(self, old self) }
  claim if (old self).is_valid() { @is_valid() and @extends(old self) }
  claim if succeeds and (old self).is_valid() {
    @only_gains(old self, street_key(addition.street), addition.numbers)
  }

  @record_addition(id, addition, @joins_for(id, addition))
  prove if (old self).is_valid() { @has_no_stray_former() }
  prove if (old self).is_valid() {
    every position: Int, key: Text, number: HouseNumber {
      if @houses.row((position, key, number)) is some(house) {
        @places(position, key, number, house)
      }
    }
  }
}

fn Official.joins_for(self, id: Str, addition: Addition) -> List<(Int, HouseNumber)> {
  (key, house) = (street_key(addition.street), @house_for(id, addition))

  // The current plan, and then those that are due to follow it.
  coming = @replaced_from(Year(school_year(addition.added_at))).reversed()
  current = coming.first() else fail AdditionRefusal.unknown_neighbor
  neighbors = @streets.get((current, house.neighbor_key)) else fail AdditionRefusal.unknown_neighbor
  if not neighbors.numbers.has(house.neighbor) { fail AdditionRefusal.unknown_neighbor }

  alike = @streets_like(key)
  if not alike.is_empty() and not alike.has(key) { fail AdditionRefusal.similar_street }

  if @new_to(current, key, addition.numbers).size < addition.numbers.size {
    fail AdditionRefusal.already_listed
  }

  @follow(coming, key, addition.numbers, house)
}

// Pairs each number with each of the `coming` editions, stopping at one that knows it.
fn Official.follow(
  self,
  coming: [Size],
  key: Str,
  numbers: [HouseNumber],
  house: House,
) -> List<(Int, HouseNumber)> {
  claim if succeeds {
    every (position, number) in result {
      numbers.has(number) and @places(position, key, number, house)
    }
  }

  claim if succeeds {
    every number in numbers {
      every i, position in coming {
        result.has((position, number)) or any j in 0..=i { @knows(coming[j], key, number) }
      }
    }
  }

  var joins = List<(Int, HouseNumber)>(), left = copy numbers
  for done, position in coming {
    invariant every number in numbers {
      (left.has(number) or any j in 0..done { @knows(coming[j], key, number) })
        and every i in 0..done {
          joins.has((coming[i], number)) or any j in 0..=i { @knows(coming[j], key, number) }
        }
    }

    invariant every number in left { numbers.has(number) }

    left = @new_to(position, key, left)
    joins.append(@join(position, key, left, house))
  }

  joins
}

fn Official.join(
  self,
  position: Int,
  key: Str,
  numbers: [HouseNumber],
  house: House,
) -> List<(Int, HouseNumber)> {
  proved require every number in numbers { not @knows(position, key, number) }
  claim if succeeds {
    (every number in numbers {
      result.has((position, number)) and @places(position, key, number, house)
    }) and every (at, number) in result { at == position and numbers.has(number) }
  }

  plan = @layer(position, key)
  if not numbers.all(number => plan.can_place(@added(position, number, house))) {
    fail AdditionRefusal.not_covered(plan.plan_id)
  }

  numbers.map(number => (position, number))
}

// The edition lists or retires the address, or that has joined it already.
spec fn Official.knows(self, position: Int, key: Text, number: HouseNumber) -> Bool {
  opaque
  @houses.row((position, key, number)) is not none
    or (@streets.row((position, key)) is some(street)
      and (street.numbers.has(number) or street.retired.has(number)))
}

fn Official.new_to(self, position: Int, key: Str, numbers: [HouseNumber]) -> List<HouseNumber> {
  claim every number: HouseNumber {
    result.has(number) == (numbers.has(number) and not @knows(position, key, number))
  }

  plan = @layer(position, key)
  numbers.filter(number => {
    not plan.lists_or_retires_itself(number) and not @houses.has((position, key, number))
  })
}

fn Official.house_for(self, id: Str, addition: Addition) -> House {
  House {
    neighbor_key: street_key(addition.neighbor.street),
    neighbor: addition.neighbor.number,
    plans_before: @editions.size(),
    addition_id: id,
  }
}

// Each of `joins` is an edition, and one of the addition's numbers that joins it.
pub fn Official.record_addition(
  edit self,
  id: Str,
  addition: Addition,
  joins: [(Int, HouseNumber)],
) {
  spec added_key = street_key(addition.street)
  spec added_house = (old self).house_for(id, addition)
  claim identical(@editions, old @editions) and identical(@streets, old @streets)
  claim identical(@withdrawn_houses, old @withdrawn_houses)
    and identical(@withdrawn_streets, old @withdrawn_streets)
    and identical(@former_houses, old @former_houses)
  claim every other: Text {
    if addition.withdrawal is none {
      @is_withdrawn_spelling(other) == (old self).is_withdrawn_spelling(other)
    }
  }

  claim every other: Text {
    (@added_streets.row(other) is not none)
      == (other == added_key or (old self).added_streets.row(other) is not none)
  }

  claim every at: Int, other: Text, number: HouseNumber {
    if other == added_key and joins.has((at, number)) {
      (old self).houses.row((at, other, number)) is none
        and @houses.row((at, other, number)) == added_house
    } else {
      @houses.row((at, other, number)) == (old self).houses.row((at, other, number))
    }
  }

  (key, house) = (street_key(addition.street), @house_for(id, addition))
  for (position, number) in joins { @houses.insert((position, key, number), house) }
  @added_count += addition.numbers.size
  if not @added_streets.has(key) { @added_streets.insert(key, addition.street) }
  @additions.insert(id, addition)
}
