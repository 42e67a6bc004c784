// How the record may differ from an earlier one. Only proofs use these: each change claims the
// ones that it keeps to, and the lemmas in proofs/ start from those.
part of official

// It has the editions of `earlier`, with their streets as they were, and perhaps more after them.
// They keep their houses unless those are withdrawn, and any that they've gained is known to be
// newer than all of them.
pub spec fn Official.extends(self, earlier: Official) -> Bool {
  earlier.editions.entries().is_prefix_of(@editions.entries())
    and @remembers_withdrawals(earlier)
    and @invents_no_former(earlier)
    and every position: Int, key: Text {
      if earlier.editions.row(position) is not none {
        @streets.row((position, key)) == earlier.streets.row((position, key))
          and every number: HouseNumber {
            @joined(position, key, number) == earlier.joined(position, key, number)
              or ((earlier.joined(position, key, number) is none
                  or ((@has_withdrawn_house(loose_key(key), number)
                      or @ever_lists_itself(key, number))
                    and not @lists_itself(position, key, number)))
                and if @joined(position, key, number) is some(house) {
                  house.plans_before >= earlier.editions.entries().size
                })
          }
      }
    }
}

// It has the withdrawals of `earlier`, and a street that has gone since is known to have gone after
// all of its editions were adopted.
spec fn Official.remembers_withdrawals(self, earlier: Official) -> Bool {
  (every loose: Text, number: HouseNumber {
    if earlier.has_withdrawn_house(loose, number) { @has_withdrawn_house(loose, number) }
  })
    and (every loose: Text {
      @plans_at_withdrawal(loose) >= earlier.plans_at_withdrawal(loose)
    })
    and (every key: Text {
      if earlier.is_withdrawn_spelling(key) { @is_withdrawn_spelling(key) }
    })
    and every key: Text {
      if earlier.has_street(key) and not @has_street(key) {
        @is_withdrawn_spelling(key)
          and @plans_at_withdrawal(loose_key(key)) >= earlier.editions.entries().size
      }
    }
}

// Under the editions of `earlier`, each of its former houses was one then, or was still standing,
// or is newer than all of them.
spec fn Official.invents_no_former(self, earlier: Official) -> Bool {
  @has_no_stray_former()
    and earlier.has_no_stray_former()
    and every position: Int, key: Text, number: HouseNumber, house: House, until: Int {
      if earlier.editions.row(position) is not none
          and @remembers(position, key, number, house, until) {
        earlier.remembers(position, key, number, house, until)
          or earlier.joined(position, key, number) == house
          or house.plans_before >= earlier.editions.entries().size
      }
    }
}

// So what's proved of each change holds over any number of them.
pub proof fn extending_is_transitive(first: Official, second: Official, third: Official) {
  claim if third.extends(second) and second.extends(first) { third.extends(first) }
}

// It differs from `earlier` only at `numbers` on the street `key`. If that street is new, no other
// is spelled like it.
pub spec fn Official.only_gains(
  self,
  earlier: Official,
  key: Text,
  numbers: [HouseNumber],
) -> Bool {
  identical(@editions, earlier.editions)
    and identical(@streets, earlier.streets)
    and identical(@withdrawn_houses, earlier.withdrawn_houses)
    and identical(@withdrawn_streets, earlier.withdrawn_streets)
    and identical(@former_houses, earlier.former_houses)
    and @has_no_stray_former()
    and (every other: Text {
      @is_withdrawn_spelling(other) == earlier.is_withdrawn_spelling(other)
    })
    and (every other: Text {
      @has_street(other) == (other == key or earlier.has_street(other))
    })
    and (earlier.has_street(key) or every other: Text {
      if earlier.has_street(other) { loose_key(other) != loose_key(key) }
    })
    and every position: Int, other: Text, number: HouseNumber {
      (other == key and numbers.has(number))
        or @joined(position, other, number) == earlier.joined(position, other, number)
    }
}

// It differs from `earlier` only in that houses at `numbers` on the street `key` have left
// editions, and perhaps that street has gone. Those that some edition lists itself are remembered.
pub spec fn Official.only_loses(
  self,
  earlier: Official,
  key: Text,
  numbers: [HouseNumber],
) -> Bool {
  identical(@editions, earlier.editions)
    and identical(@streets, earlier.streets)
    and earlier.has_street(key)
    and (every other: Text {
      other == key or @has_street(other) == earlier.has_street(other)
    })
    and (every position: Int, other: Text, number: HouseNumber {
      @joined(position, other, number) == earlier.joined(position, other, number)
        or (other == key and numbers.has(number) and @joined(position, other, number) is none)
    })
    and (every loose: Text, number: HouseNumber {
      @has_withdrawn_house(loose, number)
        == (earlier.has_withdrawn_house(loose, number)
          or (loose == loose_key(key)
            and numbers.has(number)
            and not earlier.ever_lists_itself(key, number)))
    })
    and (every other: Text {
      @is_withdrawn_spelling(other) == (other == key or earlier.is_withdrawn_spelling(other))
    })
    and @remembers_just_the_listed(earlier, key, numbers)
    and every loose: Text {
      @plans_at_withdrawal(loose)
        == if loose == loose_key(key) and not @has_street(key) {
          @editions.entries().size
        } else {
          earlier.plans_at_withdrawal(loose)
        }
    }
}

spec fn Official.remembers_just_the_listed(
  self,
  earlier: Official,
  key: Text,
  numbers: [HouseNumber],
) -> Bool {
  (every other: Text, number: HouseNumber {
    (other == key and numbers.has(number) and earlier.ever_lists_itself(key, number))
      or identical(@former_houses.row((other, number)), earlier.former_houses.row((other, number)))
  })
    and every position: Int, number: HouseNumber, house: House, until: Int {
      @remembers(position, key, number, house, until)
        == (earlier.remembers(position, key, number, house, until)
          or (earlier.ever_lists_itself(key, number)
            and earlier.joined(position, key, number) == house
            and @joined(position, key, number) is none
            and house.plans_before < until
            and until == @editions.entries().size))
    }
}
