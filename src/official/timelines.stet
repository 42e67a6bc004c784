// Builds the timeline of an address, from which its lookups and forecasts are worked out.
part of official

// An address as a parent gave it, the key of the street that their spelling means, and what the
// plans say about it there.
pub data Location { spelling: Str, number: HouseNumber, key: Text, timeline: Timeline }

pub fn Official.locate(self, spelling: Str, number: HouseNumber) -> Location {
  // The claims about official answers call this too, so they wouldn't notice a slip in it.
  claim result.spelling == spelling
    and result.number == number
    and result.key == @find_street(spelling)
  claim identical(result.timeline, @timeline_at(result.key, number))

  key = @find_street(spelling)
  timeline = @timeline_at(key, number)
  Location { spelling, number, key, timeline }
}

// The adopted plans with no street, for questions that aren't about an address.
pub fn Official.outlines(self) -> List<Layer> {
  claim result.size == @editions.entries().size and every i, (_, edition) in @editions.entries() {
    result[i].plan_id == edition.plan_id
      and result[i].outline == edition.outline
      and result[i].announced_in == edition.announced_in
  }

  @editions.all().to_list().map(((_, edition)) => edition.layer(none))
}

// What each adopted plan says about the address, even if that's an added house.
pub fn Official.timeline_at(self, key: Str, number: HouseNumber) -> Timeline {
  claim @is_timeline(result, key) and @has_houses_at(result, key, number)
  claim if @is_valid() { result.has_no_faults() }

  editions = @editions.all().to_list()
  layers = editions.map(((position, edition)) => edition.layer(@streets.get((position, key))))
  var timeline = Timeline { layers }
  @move_to(edit timeline, key, number)
  timeline
}

// Moves a timeline along its street `key` to `number`, which saves copying that street again. Only
// the editions' layers change, and not a preview's.
pub fn Official.move_to(self, edit timeline: Timeline, key: Str, number: HouseNumber) {
  claim if @is_timeline(old timeline, key) { @is_timeline(timeline, key) }
  claim if @is_timeline(old timeline, key)
      and ((any earlier: HouseNumber { @has_houses_at(old timeline, key, earlier) })
        or every layer in (old timeline).layers {
          layer.added is none and layer.former.is_empty()
        }) {
    @has_houses_at(timeline, key, number)
  }

  has_houses = @added_streets.has(key)
  if not has_houses and @former_houses.count_under(key) == 0 { return }
  former = @former_houses.get((key, number)) else []
  for at, position in @editions.all().keys() {
    house = if has_houses { @houses.get((position, key, number)) } else { none }
    timeline.layers[at].added = house.map(it => @added(position, number, it))
    timeline.layers[at].former = @former_under(position, number, former)
  }
}

fn Official.former_under(
  self,
  position: Int,
  number: HouseNumber,
  all: [FormerHouse],
) -> List<AddedUntil> {
  claim result == former_among(@streets, position, number, all)

  all.filter(it => it.positions.has(position)).map(it => AddedUntil {
    added: @added(position, number, it.house),
    plans_until: it.plans_until,
  })
}

// It has a layer for each edition, with that edition's street.
pub spec fn Official.is_timeline(self, timeline: Timeline, key: Text) -> Bool {
  timeline.layers.size == @editions.entries().size
    and every i, (position, edition) in @editions.entries() {
      timeline.layers[i].plan_id == edition.plan_id
        and timeline.layers[i].outline == edition.outline
        and timeline.layers[i].announced_in == edition.announced_in
        and timeline.layers[i].street == @streets.row((position, key))
    }
}

// Each edition's layer has the house just if that has joined it, along with its neighbor's street.
// It has the former houses that left it too.
pub spec fn Official.has_houses_at(
  self,
  timeline: Timeline,
  key: Text,
  number: HouseNumber,
) -> Bool {
  every i, (position, _) in @editions.entries() {
    i < timeline.layers.size
      and timeline.layers[i].added?.house == @joined(position, key, number)
      and timeline.layers[i].former == @former_at(position, key, number)
      and if timeline.layers[i].added is some(added) {
        added.number == number
          and added.neighbor_street == @streets.row((position, added.house.neighbor_key))
      }
  }
}

pub spec fn Official.former_at(
  self,
  position: Int,
  key: Text,
  number: HouseNumber,
) -> [AddedUntil] {
  former_among(@streets, position, number, @former_houses.row((key, number)) else [])
}

spec fn former_among(
  streets: Streets,
  position: Int,
  number: HouseNumber,
  all: [FormerHouse],
) -> [AddedUntil] {
  opaque

  claim every former: AddedUntil {
    result.has(former)
      == (has_former(all, position, former.added.house, former.plans_until)
        and former.added.number == number
        and former.added.neighbor_street
          == streets.row((position, former.added.house.neighbor_key)))
  }

  all.filter(it => it.positions.has(position)).map(it => AddedUntil {
    added: Added {
      number,
      house: it.house,
      neighbor_street: streets.row((position, it.house.neighbor_key)),
    },
    plans_until: it.plans_until,
  })
}
