// The plans that the board has adopted, and the houses that have been added to them. Each plan is
// copied here, so that an official answer can be worked out with no access to drafts or proposals.
import server/store
import ./cancellations
import ./coverage { is_covered }
import ./houses { Added, Addition, House }
import ./outlines { Outline }
import ./promises { BrokenPromise }
import ./streets { loose_key, meant_key, Street, street_key }
import ./terms { HouseNumber, Name, school_year, Year }
import ./timelines { Layer, Timeline }

pub data Edition {
  plan_id: Text,
  outline: Frozen<Outline>,
  // The first year in which a parent could be told of its promises. For an edition that was saved
  // without one, that may have been any year.
  announced_in: Int = 1900,
}

// A first plan may start in the past, and is taken to have been known since then.
pub fn Edition.new(plan_id: Str, outline: Outline, now: Moment) -> Edition {
  announced_in = min(school_year(now), Int(outline.first_year))
  Edition { plan_id, outline: Frozen.of(outline), announced_in }
}

pub fn Edition.layer(self, take street: Street?) -> Layer {
  Layer { plan_id: @plan_id, outline: @outline, announced_in: @announced_in, street }
}

pub data StreetIndexes { spelling: store.Index<Text> }

pub StreetIndexes is store.Indexes<(Int, Text), Street> {
  fn add_keys(edit self, id: (Int, Text), _street: Street) { @spelling.add(loose_key(id.1)) }
}

pub data NameIndexes { spelling: store.Index<Text> }

pub NameIndexes is store.Indexes<Text, Name> {
  fn add_keys(edit self, key: Text, _name: Name) { @spelling.add(loose_key(key)) }
}

pub type Official {
  pub readonly editions: store.Table<Int, Edition> = store.Table(),  // by order of adoption
  // by edition and `street_key`
  pub readonly streets: store.Table<(Int, Text), Street, store.InMemory, StreetIndexes> =
    store.Table(),
  pub readonly additions: store.Table<Text, Addition> = store.Table(),  // by id
  // The additions' streets, by `street_key`, as they were first written.
  pub readonly added_streets: store.Table<Text, Name, store.InMemory, NameIndexes> = store.Table(),
  // by the edition that they've joined, `street_key` and number
  pub readonly houses: store.Table<(Int, Text, HouseNumber), House> = store.Table(),
  pub readonly added_count: Int = 0,  // The addresses in all of the additions.
}

pub Official is store.Tables

pub fn Official.new() -> Official { Official {} }

// The editions are numbered with no gaps. Each street belongs to one, which gives each of its
// addresses exactly one school.
pub spec fn Official.is_valid(self) -> Bool {
  (every position: Int {
    @editions.row(position) is none or 0 <= position < @editions.size()
  })
    and every position: Int, key: Text {
      if @streets.row((position, key)) is some(street) {
        @editions.row(position) is some(edition) and is_covered(street, edition.outline.value)
      }
    }
}

// It has the editions of `earlier`, with their streets as they were, and perhaps more after them.
pub spec fn Official.extends(self, earlier: Official) -> Bool {
  earlier.editions.entries().is_prefix_of(@editions.entries()) and every position: Int, key: Text {
    if earlier.editions.row(position) is not none {
      @streets.row((position, key)) == earlier.streets.row((position, key))
    }
  }
}

// So what's proved of each change holds over any number of them.
pub proof fn extending_is_transitive(first: Official, second: Official, third: Official) {
  claim if third.extends(second) and second.extends(first) { third.extends(first) }
}

pub fn Official.add(edit self, take edition: Edition, take streets: List<(Text, Street)>) {
  spec added = (old self).editions.count_in(:all)
  claim (old self).editions.row(added) is none and @editions.row(added) == old edition
  claim if (old self).is_valid() { @extends(old self) }
  claim @editions.differs_only_at(old @editions, added) and @streets.has_same_origin(old @streets)
  claim every (key, street) in old streets {
    @streets.row((added, key)) == street and (old self).streets.row((added, key)) is none
  }

  claim every at: Int, key: Text {
    @streets.row((at, key)) == (old self).streets.row((at, key))
      or (at == added and any copied in old streets { copied.0 == key })
  }

  position = @editions.size()
  @editions.insert(position, edition)
  for done, (key, street) in take streets {
    invariant @streets.has_same_origin(old @streets)
    invariant every i in 0..done {
      @streets.row((position, (old streets)[i].0)) == (old streets)[i].1
        and (old self).streets.row((position, (old streets)[i].0)) is none
    }

    invariant every at: Int, other: Text {
      @streets.row((at, other)) == (old self).streets.row((at, other))
        or (at == position and any i in 0..done { (old streets)[i].0 == other })
    }

    @streets.insert((position, key), street)
  }
}

// Records an adopted plan, along with the added houses that it inherits.
pub fn Official.adopt(edit self, edition: Edition, take streets: List<(Text, Street)>) {
  (position, inherited) = (@editions.size(), @houses_from(edition.outline.first_year))
  @add(edition, streets)
  for (key, number), house in inherited {
    plan = edition.layer(@streets.get((position, key)))
    if plan.takes_in(@added(position, number, house)) {
      @houses.insert((position, key, number), house)
    }
  }
}

// The houses that have joined the editions that a new plan would replace, by street and number.
pub fn Official.houses_from(self, first_year: Year) -> Map<(Text, HouseNumber), House> {
  var found = Map<(Text, HouseNumber), House>()
  for position in @replaced_from(first_year) {
    for row in @houses.all().under(position) {
      (_, key, number) = row.key()
      if not found.has((key, number)) { found[(key, number)] = row.value() }
    }
  }

  found
}

// Each of `joins` is an edition, and one of the addition's numbers that joins it.
pub fn Official.add_houses(
  edit self,
  id: Str,
  take addition: Addition,
  joins: [(Int, HouseNumber)],
) {
  (key, house) = (street_key(addition.street), @house_for(addition))
  for (position, number) in joins { @houses.insert((position, key, number), house) }
  @added_count += addition.numbers.size
  if not @added_streets.has(key) { @added_streets.insert(key, addition.street) }
  @additions.insert(id, addition)
}

pub fn Official.house_for(self, addition: Addition) -> House {
  House {
    neighbor_key: street_key(addition.neighbor.street),
    neighbor: addition.neighbor.number,
    plans_before: @editions.size(),
  }
}

// The house as it would be under the edition at `position`.
pub fn Official.added(self, position: Int, number: HouseNumber, house: House) -> Added {
  Added { number, house, neighbor_street: @streets.get((position, house.neighbor_key)) }
}

pub spec fn Official.has_street(self, key: Text) -> Bool {
  (any position: Int { @streets.row((position, key)) is not none })
    or @added_streets.row(key) is not none
}

// The keys of the streets that a parent could mean by `key`, some of them more than once.
pub fn Official.streets_like(self, key: Str) -> List<Text> {
  claim every other: Text {
    result.has(other) == (loose_key(other) == loose_key(key) and @has_street(other))
  }

  adopted = @streets.all_with_key(it => it.spelling, loose_key(key)).keys().map(id => id.1)
  added = @added_streets.all_with_key(it => it.spelling, loose_key(key)).keys()
  adopted + added
}

// The key of the street that a parent means by `name`.
pub fn Official.find_street(self, name: Str) -> Text {
  key = street_key(name)
  meant_key(key, @streets_like(key))
}

pub fn Official.timeline(self, key: Str) -> Timeline {
  claim result.layers.size == @editions.entries().size
    and every i, (position, edition) in @editions.entries() {
      result.layers[i].plan_id == edition.plan_id
        and result.layers[i].outline == edition.outline
        and result.layers[i].announced_in == edition.announced_in
        and result.layers[i].street == @streets.row((position, key))
    }

  claim if @is_valid() { result.has_no_faults() }

  editions = @editions.all().to_list()
  layers = editions.map(((position, edition)) => edition.layer(@streets.get((position, key))))
  Timeline { layers }
}

// Makes the timeline of the street `key` answer for `number`, even if that's an added house.
pub fn Official.focus(self, edit timeline: Timeline, key: Str, number: HouseNumber) {
  if not @added_streets.has(key) { return }
  for position, edit layer in timeline.layers {
    layer.added = @houses.get((position, key, number)).map(house => @added(position, number, house))
  }
}

pub fn Official.timeline_at(self, key: Str, number: HouseNumber) -> Timeline {
  var timeline = @timeline(key)
  @focus(edit timeline, key, number)
  timeline
}

// The editions that a new plan would replace. This and the next three only need the plans'
// outlines, so any street will do.
pub fn Official.replaced_from(self, first_year: Year) -> List<Size> {
  timelines.in_force_from(@timeline("").layers, first_year)
}

pub fn Official.grades_dropped_by(self, next: Outline) -> List<Int> {
  claim result.is_empty() == timelines.keeps_grades(next, @timeline("").layers)

  timelines.grades_dropped_by(next, @timeline("").layers)
}

pub fn Official.unnamed_cancellations(self, next: Outline, now: Moment) -> List<Text> {
  claim result.is_empty()
    == cancellations.spares_unnamed(next, @timeline("").layers, school_year(now))

  cancellations.unnamed(next, @timeline("").layers, school_year(now))
}

// Even a plan that has been replaced is held to its promises.
pub fn Official.promises_broken_by(self, next: Outline) -> List<BrokenPromise> {
  spec plans = @timeline("").layers
  claim if result.is_empty() {
    every at, plan in plans {
      every rule in plan.outline.stay_rules {
        promises.keeps_classes(next, plans[..at + 1], rule)
          and plan.outline.school(rule.school) is some(school)
          and promises.has_room(next, rule, school)
      }
    }
  }

  promises.broken_by(next, @timeline("").layers)
}
