// The plans that the board has adopted, and the houses that have been added to them. Each plan is
// copied here, so that an official answer can be worked out with no access to drafts or proposals.
part official/adoptions, official/additions, official/withdrawals, official/changes

import server/store
import ./cancellations
import ./coverage { is_covered }
import ./houses { Added, Addition, Former, FormerHouse, House, Withdrawal }
import ./outlines { Outline }
import ./promises { BrokenPromise }
import ./streets {
  are_twins, is_closer, is_torn, loose_key, meant_key, straight_key, Street, street_key,
}
import ./terms { HouseNumber, Name, school_year, Year }
import ./timelines { Home, is_placed, Layer, Timeline }

pub data Edition {
  plan_id: Text,
  outline: Frozen<Outline>,
  // The first year in which a parent could be told of its promises. For an edition that was saved
  // without one, that may have been any year.
  announced_in: Int = 1900,
}

// A first plan may start in the past, and is taken to have been known since then.
pub fn Edition.new(plan_id: Str, outline: Outline, now: Moment) -> Edition {
  announced_in = min(school_year(now), Int(outline.first_year))
  Edition { plan_id, outline: Frozen.of(outline), announced_in }
}

// A new plan answers for the addresses and grades of the plans in force from this year on. If it
// starts after the current school year, that's the year before its own.
pub fn Edition.inherits_from(self) -> Year {
  first_year = @outline.first_year
  if @announced_in < first_year { Year(first_year - 1) } else { first_year }
}

pub fn Edition.layer(self, take street: Street?) -> Layer {
  Layer { plan_id: @plan_id, outline: @outline, announced_in: @announced_in, street }
}

pub data StreetIndexes { spelling: store.Index<Text> }

pub StreetIndexes is store.Indexes<(Int, Text), Street> {
  fn add_keys(edit self, id: (Int, Text), _street: Street) { @spelling.add(loose_key(id.1)) }
}

pub data NameIndexes { spelling: store.Index<Text> }

pub NameIndexes is store.Indexes<Text, Name> {
  fn add_keys(edit self, key: Text, _name: Name) { @spelling.add(loose_key(key)) }
}

// Both are by `street_key`, and each addition is in one of them.
pub data AdditionIndexes { street: store.Index<Text>, withdrawn_street: store.Index<Text> }

pub AdditionIndexes is store.Indexes<Text, Addition> {
  fn add_keys(edit self, _id: Text, addition: Addition) {
    key = street_key(addition.street)
    if addition.withdrawal is none { @street.add(key) } else { @withdrawn_street.add(key) }
  }
}

type Streets = store.Table<(Int, Text), Street, store.InMemory, StreetIndexes>
type Additions = store.Table<Text, Addition, store.InMemory, AdditionIndexes>

pub type Official {
  pub readonly editions: store.Table<Int, Edition> = store.Table(),  // by order of adoption
  // by edition and `street_key`
  pub readonly streets: store.Table<(Int, Text), Street, store.InMemory, StreetIndexes> =
    store.Table(),
  // by id
  pub readonly additions: store.Table<Text, Addition, store.InMemory, AdditionIndexes> =
    store.Table(),
  // The streets that have added houses, by `street_key`, as their oldest additions spell them.
  pub readonly added_streets: store.Table<Text, Name, store.InMemory, NameIndexes> = store.Table(),
  // by the edition that they've joined, `street_key` and number
  pub readonly houses: store.Table<(Int, Text, HouseNumber), House> = store.Table(),
  pub readonly added_count: Int = 0,  // The addresses in all of the additions, even withdrawn ones.
  // by `street_key` and number
  pub readonly former_houses: store.Table<(Text, HouseNumber), List<FormerHouse>> = store.Table(),
  // The latest addition with which any other house was withdrawn, by `loose_key` and number.
  pub readonly withdrawn_houses: store.Table<(Text, HouseNumber), Text> = store.Table(),
  // How many plans had been adopted when a street last stopped being official, by `loose_key`.
  pub readonly withdrawn_streets: store.Table<Text, Size> = store.Table(),
}

pub Official is store.Tables

pub fn Official.new() -> Official { Official {} }

// The editions are numbered with no gaps. Each street belongs to one, which gives each of its
// addresses exactly one school. Each added house has joined one that can place it, and that doesn't
// list it itself. Former houses are only at addresses that some edition does.
pub spec fn Official.is_valid(self) -> Bool {
  (every position: Int {
    @editions.row(position) is none or 0 <= position < @editions.size()
  })
    and every position: Int, key: Text {
      if @streets.row((position, key)) is some(street) {
        @editions.row(position) is some(edition) and is_covered(street, edition.outline.value)
      }
    }
    and every position: Int, key: Text, number: HouseNumber {
      if @houses.row((position, key, number)) is some(house) {
        @added_streets.row(key) is not none and @places(position, key, number, house)
      }
    }
    and (every loose: Text { @plans_at_withdrawal(loose) <= @editions.entries().size })
    and @has_no_stray_former()
}

pub spec fn Official.has_no_stray_former(self) -> Bool {
  every key: Text, number: HouseNumber {
    @former_houses.row((key, number)) is none or @ever_lists_itself(key, number)
  }
}

pub spec fn Official.ever_lists_itself(self, key: Text, number: HouseNumber) -> Bool {
  is_ever_listed(@editions, @streets, key, number)
}

// This and others take just the tables that they read, so a change to the rest plainly keeps them.
spec fn is_ever_listed(
  editions: store.Table<Int, Edition>,
  streets: Streets,
  key: Text,
  number: HouseNumber,
) -> Bool {
  opaque
  any position: Int {
    editions.row(position) is not none
      and streets.row((position, key)) is some(street)
      and street.numbers.has(number)
  }
}

// The house left the edition at `position` when `until` plans had been adopted, and is remembered.
pub spec fn Official.remembers(
  self,
  position: Int,
  key: Text,
  number: HouseNumber,
  house: House,
  until: Int,
) -> Bool {
  @former_houses.row((key, number)) is some(former) and has_former(former, position, house, until)
}

pub spec fn has_former(former: [FormerHouse], position: Int, house: House, until: Int) -> Bool {
  opaque
  any one in former {
    one.positions.has(position) and one.house == house and one.plans_until == until
  }
}

pub spec fn Official.was_withdrawn_on(self, key: Text) -> Bool { names_withdrawn(@additions, key) }

// The proofs of `State.rules` can't suppose that `street_key` returns, so this says that it does.
spec fn names_withdrawn(additions: Additions, key: Text) -> Bool {
  any id: Text {
    additions.row(id) is some(addition)
      and addition.withdrawal is not none
      and street_key(addition.street) returns _
      and street_key(addition.street) == key
  }
}

pub spec fn Official.plans_at_withdrawal(self, loose: Text) -> Int {
  @withdrawn_streets.row(loose) else 0
}

pub spec fn Official.was_withdrawn(self, loose: Text, number: HouseNumber) -> Bool {
  @withdrawn_houses.row((loose, number)) is not none
}

pub spec fn Official.places(
  self,
  position: Int,
  key: Text,
  number: HouseNumber,
  house: House,
) -> Bool {
  edition = @editions.row(position) else return false
  (own, theirs) = (@streets.row((position, key)), @streets.row((position, house.neighbor_key)))
  is_placed(edition.outline.value, own, number, house, theirs)
    and not @lists_itself(position, key, number)
}

pub spec fn Official.lists_itself(self, position: Int, key: Text, number: HouseNumber) -> Bool {
  @streets.row((position, key)) is some(street) and street.numbers.has(number)
}

// The house that has joined an edition at this address. Only the added streets are searched.
pub spec fn Official.joined(self, position: Int, key: Text, number: HouseNumber) -> House? {
  if @added_streets.row(key) is none { none } else { @houses.row((position, key, number)) }
}

pub fn Official.layer(self, position: Int, key: Str) -> Layer {
  edition = @editions.get(position) else panic("the editions are numbered with no gaps")
  edition.layer(@streets.get((position, key)))
}

// The house as it would be under the edition at `position`.
pub fn Official.added(self, position: Int, number: HouseNumber, house: House) -> Added {
  Added { number, house, neighbor_street: @streets.get((position, house.neighbor_key)) }
}

pub spec fn Official.has_street(self, key: Text) -> Bool {
  (any position: Int { @streets.row((position, key)) is not none })
    or @added_streets.row(key) is not none
}

// The keys of the streets that a parent could mean by `key`, some of them more than once.
pub fn Official.streets_like(self, key: Str) -> List<Text> {
  claim every other: Text {
    result.has(other) == (loose_key(other) == loose_key(key) and @has_street(other))
  }

  adopted = @streets.all_with_key(it => it.spelling, loose_key(key)).keys().map(id => id.1)
  added = @added_streets.all_with_key(it => it.spelling, loose_key(key)).keys()
  adopted + added
}

pub spec fn Official.fits(self, key: Text, street: Text) -> Bool {
  loose_key(street) == loose_key(key) and @has_street(street)
}

pub spec fn Official.fits_best(self, key: Text, street: Text) -> Bool {
  @fits(key, street) and every other: Text {
    if @fits(key, other) { other == street or is_closer(street, other, key) }
  }
}

pub spec fn Official.fits_twins(self, key: Text) -> Bool {
  not @has_street(key) and any one: Text, other: Text {
    @fits(key, one) and @fits(key, other) and are_twins(one, other, key)
  }
}

fn Official.is_torn(self, key: Str) -> Bool {
  claim result == @fits_twins(key)

  is_torn(key, @streets_like(key))
}

// The key of the street that a parent means by `name`.
pub fn Official.find_street(self, name: Str) -> Text {
  claim result == street_key(name) or @fits_best(street_key(name), result)
  claim every best: Text {
    if @fits_best(street_key(name), best) { result == best }
  }

  key = street_key(name)
  meant_key(key, @streets_like(key))
}

// It has a layer for each edition, with that edition's street.
pub spec fn Official.is_timeline(self, timeline: Timeline, key: Text) -> Bool {
  timeline.layers.size == @editions.entries().size
    and every i, (position, edition) in @editions.entries() {
      timeline.layers[i].plan_id == edition.plan_id
        and timeline.layers[i].outline == edition.outline
        and timeline.layers[i].announced_in == edition.announced_in
        and timeline.layers[i].street == @streets.row((position, key))
    }
}

// Each edition's layer has the house just if that has joined it, along with its neighbor's street.
// It has the former houses that left it too.
pub spec fn Official.is_focused(self, timeline: Timeline, key: Text, number: HouseNumber) -> Bool {
  every i, (position, _) in @editions.entries() {
    i < timeline.layers.size
      and timeline.layers[i].added?.house == @joined(position, key, number)
      and timeline.layers[i].former == @former_at(position, key, number)
      and if timeline.layers[i].added is some(added) {
        added.number == number
          and added.neighbor_street == @streets.row((position, added.house.neighbor_key))
      }
  }
}

pub spec fn Official.former_at(self, position: Int, key: Text, number: HouseNumber) -> [Former] {
  former_among(@streets, position, number, @former_houses.row((key, number)) else [])
}

spec fn former_among(
  streets: Streets,
  position: Int,
  number: HouseNumber,
  all: [FormerHouse],
) -> [Former] {
  opaque

  claim every former: Former {
    result.has(former)
      == (has_former(all, position, former.added.house, former.plans_until)
        and former.added.number == number
        and former.added.neighbor_street
          == streets.row((position, former.added.house.neighbor_key)))
  }

  all.filter(it => it.positions.has(position)).map(it => Former {
    added: Added {
      number,
      house: it.house,
      neighbor_street: streets.row((position, it.house.neighbor_key)),
    },
    plans_until: it.plans_until,
  })
}

pub fn Official.timeline(self, key: Str) -> Timeline {
  claim @is_timeline(result, key)
    and every layer in result.layers { layer.added is none and layer.former.is_empty() }
  claim if @is_valid() { result.has_no_faults() }

  editions = @editions.all().to_list()
  layers = editions.map(((position, edition)) => edition.layer(@streets.get((position, key))))
  Timeline { layers }
}

// Makes the timeline of the street `key` answer for `number`, even if that's an added house.
pub fn Official.focus(self, edit timeline: Timeline, key: Str, number: HouseNumber) {
  claim if @is_timeline(old timeline, key) { @is_timeline(timeline, key) }
  claim if @is_timeline(old timeline, key)
      and every layer in (old timeline).layers { layer.added is none and layer.former.is_empty() } {
    @is_focused(timeline, key, number)
  }

  has_houses = @added_streets.has(key)
  if not has_houses and @former_houses.count_under(key) == 0 { return }
  former = @former_houses.get((key, number)) else []
  for at, position in @editions.all().keys() {
    house = if has_houses { @houses.get((position, key, number)) } else { none }
    timeline.layers[at].added = house.map(it => @added(position, number, it))
    timeline.layers[at].former = @former_under(position, number, former)
  }
}

fn Official.former_under(
  self,
  position: Int,
  number: HouseNumber,
  all: [FormerHouse],
) -> List<Former> {
  claim result == former_among(@streets, position, number, all)

  all
    .filter(it => it.positions.has(position))
    .map(it => Former { added: @added(position, number, it.house), plans_until: it.plans_until })
}

pub fn Official.timeline_at(self, key: Str, number: HouseNumber) -> Timeline {
  claim @is_timeline(result, key) and @is_focused(result, key, number)
  claim if @is_valid() { result.has_no_faults() }

  var timeline = @timeline(key)
  @focus(edit timeline, key, number)
  timeline
}

// The home of a parent whose spelling `name` has found the street `key`. If it meant a withdrawn
// house before, the schools of the address that it means now mustn't void what they were promised.
// But another kind of apostrophe is as good as the street's own, unless a withdrawn street had it.
pub fn Official.home(self, timeline: Timeline, name: Str, key: Str, number: HouseNumber) -> Home {
  spelled = street_key(name)
  if not @withdrawn_houses.has((loose_key(spelled), number)) { return Home { timeline, number } }

  was_street = @has_withdrawal_on(spelled)
  if not timeline.ever_lists(number) {
    // A torn spelling may yet come to mean one of its streets, and lose any promise shown now.
    is_withdrawn = was_street or not @is_torn(spelled)
    return Home { timeline, number, is_withdrawn }
  }

  if key == spelled or (straight_key(key) == straight_key(spelled) and not was_street) {
    return Home { timeline, number }
  }

  Home { timeline, number, excused_plans: @withdrawn_streets.get(loose_key(spelled)) else 0 }
}

fn Official.has_withdrawal_on(self, key: Str) -> Bool {
  claim result == @was_withdrawn_on(key)

  @additions.count_by(it => it.withdrawn_street, key) > 0
}
