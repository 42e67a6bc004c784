// What a withdrawal does to the record: which plans its houses leave, and which traces they leave
// behind. traces.stet says what each of those is for.
part of official

pub type WithdrawalRefusal = unknown | already_withdrawn

// Takes an addition's houses out of the plans, or fails with a `WithdrawalRefusal`. Returns the
// addition as it now is.
pub fn Official.withdraw_houses(edit self, id: Str, withdrawal: Withdrawal) -> Addition {
  claim if fails { identical(self, old self) }
  claim if (old self).is_valid() { @is_valid() and @extends(old self) }
  claim if succeeds and (old self).is_valid() {
    @only_loses(old self, street_key(result.street), result.numbers)
  }

  claim if succeeds and (old self).is_valid() {
    every position: Int, number: HouseNumber {
      if result.numbers.has(number) {
        @houses.row((position, street_key(result.street), number))?.addition_id != id
      }
    }
  }

  var addition = @additions.get(id) else fail WithdrawalRefusal.unknown
  if addition.withdrawal is not none { fail WithdrawalRefusal.already_withdrawn }

  addition.withdrawal = withdrawal
  @record_withdrawal(id, addition, @joined_through(id, addition))
  addition
}

// Each edition, with each of the addition's numbers that has joined it through that addition.
fn Official.joined_through(self, id: Str, addition: Addition) -> List<(Int, HouseNumber)> {
  claim every (_, number) in result { addition.numbers.has(number) }
  claim every position: Int, number: HouseNumber {
    if addition.numbers.has(number)
        and @editions.row(position) is not none
        and @houses.row((position, street_key(addition.street), number))?.addition_id == id {
      result.has((position, number))
    }
  }

  key = street_key(addition.street)
  positions = @editions.all().keys()
  var joins = List<(Int, HouseNumber)>()
  for done, position in positions {
    invariant every i in 0..done {
      every number in addition.numbers {
        if @houses.row((positions[i], key, number))?.addition_id == id {
          joins.has((positions[i], number))
        }
      }
    }

    joined =
      addition.numbers.filter(number => @houses.get((position, key, number))?.addition_id == id)
    joins.append(joined.map(number => (position, number)))
  }

  // Every addition has joined a plan, so this one's houses were saved without its id.
  if joins.is_empty() { @traced_joins(id, addition) } else { joins }
}

// The same, without reading the houses' ids. An address is only added again once the current plan
// has lost it, so its additions take their turns at the editions, oldest first.
fn Official.traced_joins(self, id: Str, addition: Addition) -> List<(Int, HouseNumber)> {
  claim every (_, number) in result { addition.numbers.has(number) }

  key = street_key(addition.street)
  var older_counts = Map<HouseNumber, Int>()
  for older in @additions.all_with_key(it => it.street, key).before(id) {
    for number in older.value().numbers { older_counts.increment(number) }
  }

  // For each edition, the one that it follows.
  years = @editions.all().map(row => row.value().outline.first_year)
  previous = List.filled_by(years.size, at => years[..at].find_last_where(year => year < years[at]))

  var joins = List<(Int, HouseNumber)>()
  for number in addition.numbers {
    its_turn = (older_counts.get(number) else 0) + 1
    var turn = 0
    for position, followed in previous {
      house = @houses.get((position, key, number)) else continue
      is_inherited = position >= house.plans_before
      is_carried_on = followed is some(at) and @houses.get((at, key, number)) == house
      if not is_inherited and not is_carried_on { turn += 1 }
      if turn == its_turn { joins.push((position, number)) }
    }
  }

  joins
}

// `addition` has its withdrawal. Each of `leaves` is an edition, and a number that leaves it. The
// traces come first, while the houses can still be read.
pub fn Official.record_withdrawal(
  edit self,
  id: Str,
  addition: Addition,
  leaves: [(Int, HouseNumber)],
) {
  require @added_streets.has(street_key(addition.street))
  proved require every (_, number) in leaves { addition.numbers.has(number) }
  proved require addition.withdrawal is not none and @additions.row(id)?.withdrawal is none
  spec left_key = street_key(addition.street)
  claim if (old self).is_valid() {
    @is_valid() and @only_loses(old self, left_key, addition.numbers)
  }

  claim every at: Int, other: Text, number: HouseNumber {
    @houses.row((at, other, number))
      == if other == left_key and leaves.has((at, number)) {
        none
      } else {
        (old self).houses.row((at, other, number))
      }
  }

  key = street_key(addition.street)
  (listed, others) = @split_by_listing(key, addition.numbers)
  @keep_former_houses(key, listed, leaves)
  @keep_withdrawn_houses(id, loose_key(key), others)
  @remove_houses(key, leaves)
  @mark_withdrawn(id, addition)
  if @has_houses_on(key) {
    oldest = @additions.all_with_key(it => it.street, key).limit(1).values().first()
      else panic("a house has an addition that isn't withdrawn")
    @added_streets.put(key, oldest.street)
  } else {
    @added_streets.remove(key)
    if not @streets_like(key).has(key) { @withdrawn_streets.put(loose_key(key), @editions.size()) }
  }

  prove if (old self).is_valid() {
    every at: Int, number: HouseNumber {
      @joined(at, key, number) == @houses.row((at, key, number))
    }
  }

  prove if (old self).is_valid() { @remembers_just_the_listed(old self, key, addition.numbers) }
}

fn Official.remove_houses(edit self, key: Str, leaves: [(Int, HouseNumber)]) {
  claim identical(self, Official { ..old self, houses: @houses })
  claim every at: Int, other: Text, number: HouseNumber {
    @houses.row((at, other, number))
      == if other == key and leaves.has((at, number)) {
        none
      } else {
        (old self).houses.row((at, other, number))
      }
  }

  for (position, number) in leaves { @houses.remove((position, key, number)) }
}

fn Official.mark_withdrawn(edit self, id: Str, addition: Addition) {
  proved require addition.withdrawal is not none and @additions.row(id)?.withdrawal is none
  claim identical(self, Official { ..old self, additions: @additions })
  claim @additions.row(id) == addition and @additions.differs_only_at(old @additions, id)
  claim every other: Text {
    @is_withdrawn_spelling(other)
      == (other == street_key(addition.street) or (old self).is_withdrawn_spelling(other))
  }

  @additions.put(id, addition)
}

fn Official.has_houses_on(self, key: Str) -> Bool {
  claim every position: Int, number: HouseNumber {
    if @editions.row(position) is not none and @houses.row((position, key, number)) is not none {
      result
    }
  }

  @editions.all().keys().any(position => @houses.count_under((position, key)) > 0)
}

// Those of `numbers` that any edition lists itself, and the others.
fn Official.split_by_listing(
  self,
  key: Str,
  numbers: [HouseNumber],
) -> (List<HouseNumber>, List<HouseNumber>) {
  claim every number: HouseNumber {
    result.0.has(number) == (numbers.has(number) and @ever_lists_itself(key, number))
      and result.1.has(number) == (numbers.has(number) and not @ever_lists_itself(key, number))
  }

  var listed = Set<HouseNumber>()
  positions = @editions.all().keys()
  for done, position in positions {
    invariant every number: HouseNumber {
      listed.has(number) == any i in 0..done { @lists_itself(positions[i], key, number) }
    }

    if @streets.get((position, key)) is some(street) { listed.extend(street.numbers) }
  }

  (numbers.filter(number => listed.has(number)), numbers.filter(number => not listed.has(number)))
}

fn Official.keep_former_houses(
  edit self,
  key: Str,
  numbers: [HouseNumber],
  leaves: [(Int, HouseNumber)],
) {
  claim identical(self, Official { ..old self, former_houses: @former_houses })
  claim every other: Text, number: HouseNumber {
    (other == key and numbers.has(number))
      or identical(
        @former_houses.row((other, number)),
        (old self).former_houses.row((other, number)),
      )
  }

  claim every position: Int, number: HouseNumber, house: House, until: Int {
    @remembers(position, key, number, house, until)
      == ((old self).remembers(position, key, number, house, until)
        or (numbers.has(number)
          and (old self).is_leaving(leaves, position, key, number, house, until)))
  }

  for done, number in numbers {
    invariant every position: Int, its: HouseNumber, house: House, until: Int {
      @remembers(position, key, its, house, until)
        == ((old self).remembers(position, key, its, house, until)
          or (numbers[..done].has(its)
            and (old self).is_leaving(leaves, position, key, its, house, until)))
    }

    former = @former_houses.get((key, number)) else []
    @former_houses.put((key, number), former + @leaving(key, number, leaves))
  }
}

spec fn Official.is_leaving(
  self,
  leaves: [(Int, HouseNumber)],
  position: Int,
  key: Text,
  number: HouseNumber,
  house: House,
  until: Int,
) -> Bool {
  leaves.has((position, number))
    and @houses.row((position, key, number)) == house
    and house.plans_before < until
    and until == @editions.entries().size
}

// A house that has seen no plan adopted counts against no promise, so it's left out.
fn Official.leaving(
  self,
  key: Str,
  number: HouseNumber,
  leaves: [(Int, HouseNumber)],
) -> List<FormerHouse> {
  claim every position: Int, house: House, until: Int {
    has_former(result, position, house, until)
      == @is_leaving(leaves, position, key, number, house, until)
  }

  var found = Map<House, Set<Int>>()
  for done, (position, other) in leaves {
    invariant every at: Int, house: House {
      (found.get(house) is some(positions) and positions.has(at))
        == @is_leaving(leaves[..done], at, key, number, house, @editions.entries().size)
    }

    if other != number { continue }
    house = @houses.get((position, key, number)) else continue
    if house.plans_before < @editions.size() { found.get_or_insert(house, Set()).add(position) }
  }

  found.map((house, positions) => FormerHouse { house, positions, plans_until: @editions.size() })
}

fn Official.keep_withdrawn_houses(edit self, id: Str, loose: Str, numbers: [HouseNumber]) {
  claim identical(self, Official { ..old self, withdrawn_houses: @withdrawn_houses })
  claim every other: Text, number: HouseNumber {
    @has_withdrawn_house(other, number)
      == ((old self).has_withdrawn_house(other, number) or (other == loose and numbers.has(number)))
  }

  for number in numbers { @withdrawn_houses.put((loose, number), id) }
}
