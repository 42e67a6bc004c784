// Adding houses changes no official answer for any other address. `Official.add_houses` claims
// `only_gains`, from which these start.
part of answers

// The houses `numbers` are added on the street `key`, which takes the record from `before` to
// `after`.
pub data Adding { before: Official, after: Official, key: Text, numbers: List<HouseNumber> }

// The parent's spelling and number mean none of those houses.
pub spec fn Adding.leaves_out(self, street: Name, number: HouseNumber) -> Bool {
  @after.only_gains(@before, @key, @numbers)
    and not (@after.find_street(street) == @key and @numbers.has(number))
}

fn schools_or_none(official: Official, address: Address, now: Moment) -> Schools? {
  official_schools(official, address, now) catch _ { return none }
}

fn forecast_or_none(official: Official, family: Family, now: Moment) -> Forecasts? {
  official_forecast(official, family, now) catch _ { return none }
}

pub proof fn addition_changes_no_other_lookup(adding: Adding, address: Address, now: Moment) {
  require adding.leaves_out(address.street, address.number)

  claim schools_or_none(adding.after, address, now) == schools_or_none(adding.before, address, now)

  addition_changes_no_other_timeline(adding, address.street, address.number)
}

// Nothing calls this. It's ordinary code so that its steps can take each call to have returned.
pub fn addition_changes_no_other_forecast(
  adding: Adding,
  family: Family,
  now: Moment,
) -> ProofOnly<Bool> {
  claim if adding.leaves_out(family.street, family.number) { result }

  was = adding.before.locate(family.street, family.number)
  found = adding.after.locate(family.street, family.number)
  spec is_other = adding.leaves_out(family.street, family.number)
  prove if is_other { identical(found.timeline, was.timeline) } by {
    addition_changes_no_other_timeline(adding, family.street, family.number)
  }

  (home, later_home) = (adding.before.home(was), adding.after.home(found))
  prove if is_other { identical(later_home, home) } by {
    addition_keeps_streets(adding, family.street)
  }

  before = forecast_or_none(adding.before, family, now)
  after = forecast_or_none(adding.after, family, now)
  prove if is_other { (after is none) == (before is none) }
  proof_only(identical(after, before))
}

proof fn addition_changes_no_other_timeline(adding: Adding, street: Name, number: HouseNumber) {
  require adding.leaves_out(street, number)

  claim adding.after.timeline_at(adding.after.find_street(street), number)
    == adding.before.timeline_at(adding.before.find_street(street), number)

  addition_keeps_streets(adding, street)
  (key, later_key) = (adding.before.find_street(street), adding.after.find_street(street))
  (was, now) = (adding.before.timeline_at(key, number), adding.after.timeline_at(later_key, number))
  prove every position: Int {
    adding.after.streets.row((position, later_key)) == adding.before.streets.row((position, key))
      and adding.after.joined(position, later_key, number)
        == adding.before.joined(position, key, number)
  }

  prove identical(
    adding.after.former_houses.row((later_key, number)),
    adding.before.former_houses.row((key, number)),
  )
  prove every at, layer in was.layers { now.layers[at] == layer }
}

// A spelling can only come to mean the added street if that's new, and it meant none before.
proof fn addition_keeps_streets(adding: Adding, street: Name) {
  require adding.after.only_gains(adding.before, adding.key, adding.numbers)

  claim if adding.before.find_street(street) returns key
      and adding.after.find_street(street) returns later_key {
    later_key == key
      or (later_key == adding.key
        and not adding.before.has_street(key)
        and not adding.before.has_street(later_key))
  }

  claim adding.after.fits_twins(street_key(street)) == adding.before.fits_twins(street_key(street))

  spelled = street_key(street)
  prove (every other: Text {
    adding.after.fits(spelled, other) == adding.before.fits(spelled, other)
  })
    or every other: Text {
      not adding.before.fits(spelled, other)
        and adding.after.fits(spelled, other) == (other == adding.key)
    }
}
