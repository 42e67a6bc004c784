// The plans that the board has adopted, and the houses that have been added to them. Each plan is
// copied here, so that an official answer can be worked out with no access to drafts or proposals.
//
// This file has the tables, and what's always true of them. Its parts are in official/:
// - adoptions, additions and withdrawals are the three ways in which the record changes.
// - spellings and timelines read it, to find an address and what the plans say about it.
// - traces has what a withdrawal leaves behind, and why.
// - changes has what the proofs know of each change.
part official/adoptions, official/additions, official/withdrawals
part official/spellings, official/timelines, official/traces, official/changes

import server/store
import ./broken_promises { BrokenPromise }
import ./cancellations
import ./coverage { is_covered }
import ./houses { Added, Addition, AddedUntil, FormerHouse, House, Withdrawal }
import ./outlines { Outline }
import ./streets {
  are_twins, is_closer, has_apostrophe_tie, loose_key, meant_key, straight_key, Street, street_key,
}
import ./terms { HouseNumber, Name, school_year, Year }
import ./timelines { Home, is_placed, Layer, Timeline }

pub data Edition {
  plan_id: Text,
  outline: Frozen<Outline>,
  // The first year in which a parent could be told of its promises. For an edition that was saved
  // without one, that may have been any year.
  announced_in: Int = 1900,
}

// A first plan may start in the past, and is taken to have been known since then.
pub fn Edition.new(plan_id: Str, outline: Outline, now: Moment) -> Edition {
  announced_in = min(school_year(now), Int(outline.first_year))
  Edition { plan_id, outline: Frozen.of(outline), announced_in }
}

// A new plan answers for the addresses and grades of the plans in force from this year on. If it
// starts after the current school year, that's the year before its own.
pub fn Edition.inherits_from(self) -> Year {
  first_year = @outline.first_year
  if @announced_in < first_year { Year(first_year - 1) } else { first_year }
}

pub fn Edition.layer(self, take street: Street?) -> Layer {
  Layer { plan_id: @plan_id, outline: @outline, announced_in: @announced_in, street }
}

pub data StreetIndexes { spelling: store.Index<Text> }

pub StreetIndexes is store.Indexes<(Int, Text), Street> {
  fn add_keys(edit self, id: (Int, Text), _street: Street) { @spelling.add(loose_key(id.1)) }
}

pub data NameIndexes { spelling: store.Index<Text> }

pub NameIndexes is store.Indexes<Text, Name> {
  fn add_keys(edit self, key: Text, _name: Name) { @spelling.add(loose_key(key)) }
}

// Both are by `street_key`, and each addition is in one of them.
pub data AdditionIndexes { street: store.Index<Text>, withdrawn_street: store.Index<Text> }

pub AdditionIndexes is store.Indexes<Text, Addition> {
  fn add_keys(edit self, _id: Text, addition: Addition) {
    key = street_key(addition.street)
    if addition.withdrawal is none { @street.add(key) } else { @withdrawn_street.add(key) }
  }
}

type Streets = store.Table<(Int, Text), Street, store.InMemory, StreetIndexes>
type Additions = store.Table<Text, Addition, store.InMemory, AdditionIndexes>

pub type Official {
  pub readonly editions: store.Table<Int, Edition> = store.Table(),  // by order of adoption
  // by edition and `street_key`
  pub readonly streets: store.Table<(Int, Text), Street, store.InMemory, StreetIndexes> =
    store.Table(),
  // by id
  pub readonly additions: store.Table<Text, Addition, store.InMemory, AdditionIndexes> =
    store.Table(),
  // The streets that have added houses, by `street_key`. Each is spelled as in the oldest of its
  // additions that isn't withdrawn.
  pub readonly added_streets: store.Table<Text, Name, store.InMemory, NameIndexes> = store.Table(),
  // by the edition that they've joined, `street_key` and number
  pub readonly houses: store.Table<(Int, Text, HouseNumber), House> = store.Table(),
  pub readonly added_count: Int = 0,  // The addresses in all of the additions, even withdrawn ones.

  // These three are traces of withdrawals, which official/traces.stet explains.
  // by `street_key` and number
  pub readonly former_houses: store.Table<(Text, HouseNumber), List<FormerHouse>> = store.Table(),
  // The latest addition with which any other house was withdrawn, by `loose_key` and number.
  pub readonly withdrawn_houses: store.Table<(Text, HouseNumber), Text> = store.Table(),
  // How many plans had been adopted when a street last stopped being official, by `loose_key`.
  pub readonly withdrawn_streets: store.Table<Text, Size> = store.Table(),
}

pub Official is store.Tables

pub fn Official.new() -> Official { Official {} }

// The editions are numbered with no gaps. Each street belongs to one, which gives each of its
// addresses exactly one school. Each added house has joined one that can place it, and that doesn't
// list it itself. Former houses are only at addresses that some edition does.
pub spec fn Official.is_valid(self) -> Bool {
  (every position: Int {
    @editions.row(position) is none or 0 <= position < @editions.size()
  })
    and every position: Int, key: Text {
      if @streets.row((position, key)) is some(street) {
        @editions.row(position) is some(edition) and is_covered(street, edition.outline.value)
      }
    }
    and every position: Int, key: Text, number: HouseNumber {
      if @houses.row((position, key, number)) is some(house) {
        @added_streets.row(key) is not none and @places(position, key, number, house)
      }
    }
    and (every loose: Text { @plans_at_withdrawal(loose) <= @editions.entries().size })
    and @has_no_stray_former()
}

pub spec fn Official.ever_lists_itself(self, key: Text, number: HouseNumber) -> Bool {
  is_ever_listed(@editions, @streets, key, number)
}

// This and others take just the tables that they read, so a change to the rest plainly keeps them.
spec fn is_ever_listed(
  editions: store.Table<Int, Edition>,
  streets: Streets,
  key: Text,
  number: HouseNumber,
) -> Bool {
  opaque
  any position: Int {
    editions.row(position) is not none
      and streets.row((position, key)) is some(street)
      and street.numbers.has(number)
  }
}

pub spec fn Official.places(
  self,
  position: Int,
  key: Text,
  number: HouseNumber,
  house: House,
) -> Bool {
  edition = @editions.row(position) else return false
  (own, theirs) = (@streets.row((position, key)), @streets.row((position, house.neighbor_key)))
  is_placed(edition.outline.value, own, number, house, theirs)
    and not @lists_itself(position, key, number)
}

pub spec fn Official.lists_itself(self, position: Int, key: Text, number: HouseNumber) -> Bool {
  @streets.row((position, key)) is some(street) and street.numbers.has(number)
}

// The house that has joined an edition at this address. Only the added streets are searched.
pub spec fn Official.joined(self, position: Int, key: Text, number: HouseNumber) -> House? {
  if @added_streets.row(key) is none { none } else { @houses.row((position, key, number)) }
}

fn Official.layer(self, position: Int, key: Str) -> Layer {
  edition = @editions.get(position) else panic("the editions are numbered with no gaps")
  edition.layer(@streets.get((position, key)))
}

// The house as it would be under the edition at `position`.
fn Official.added(self, position: Int, number: HouseNumber, house: House) -> Added {
  Added { number, house, neighbor_street: @streets.get((position, house.neighbor_key)) }
}

pub spec fn Official.has_street(self, key: Text) -> Bool {
  (any position: Int { @streets.row((position, key)) is not none })
    or @added_streets.row(key) is not none
}
