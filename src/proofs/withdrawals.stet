// A withdrawal changes no official answer for any other address, and no school that a plan gives an
// address that it lists itself. `Official.withdraw_houses` claims `only_loses`, from which these
// start.
part of answers

// The houses `numbers` on the street `key` are withdrawn, which takes the record from `before` to
// `after`.
pub data Withdrawing { before: Official, after: Official, key: Text, numbers: List<HouseNumber> }

// The parent's spelling and number meant an address that some plan lists, and none of those houses.
pub spec fn Withdrawing.leaves_out(self, street: Name, number: HouseNumber) -> Bool {
  meant = @before.find_street(street)
  @after.only_loses(@before, @key, @numbers)
    and not is_unlisted(@before, meant, number)
    and not (meant == @key and @numbers.has(number))
}

// It's a withdrawn street's own spelling, and finds another street by its apostrophes, though the
// one that's losing houses is spelled alike too. Its promises are kept through that withdrawal as
// well.
pub spec fn Withdrawing.may_ignore_address(self, street: Name) -> Bool {
  (spelled, meant) = (street_key(street), @before.find_street(street))
  @before.is_withdrawn_spelling(spelled)
    and meant != spelled
    and meant != @key
    and @before.fits(spelled, @key)
}

pub proof fn withdrawal_changes_no_other_lookup(
  change: Withdrawing,
  address: Address,
  now: Moment,
) {
  require change.leaves_out(address.street, address.number)

  claim schools_or_none(change.after, address, now) == schools_or_none(change.before, address, now)

  withdrawal_changes_no_other_timeline(change, address.street, address.number)
}

// Nothing calls this. It's ordinary code so that its steps can take each call to have returned.
pub fn withdrawal_changes_no_other_forecast(
  change: Withdrawing,
  family: Family,
  now: Moment,
) -> ProofOnly<Bool> {
  spec is_other =
    change.leaves_out(family.street, family.number) and not change.may_ignore_address(family.street)
  claim if is_other { result }

  was = change.before.locate(family.street, family.number)
  found = change.after.locate(family.street, family.number)
  prove if is_other {
    found.key == was.key and identical(found.timeline, was.timeline)
  } by {
    withdrawal_changes_no_other_timeline(change, family.street, family.number)
  }

  (home, later_home) = (change.before.home(was), change.after.home(found))
  prove if is_other {
    any layer in was.timeline.layers { layer.lists(family.number) }
  }

  prove if is_other { identical(later_home, home) }

  before = forecast_or_none(change.before, family, now)
  after = forecast_or_none(change.after, family, now)
  prove if is_other { (after is none) == (before is none) }
  proof_only(identical(after, before))
}

proof fn withdrawal_changes_no_other_timeline(
  change: Withdrawing,
  street: Name,
  number: HouseNumber,
) {
  require change.leaves_out(street, number)

  claim change.after.find_street(street) == change.before.find_street(street)
  claim change.after.timeline_at(change.after.find_street(street), number)
    == change.before.timeline_at(change.before.find_street(street), number)

  (key, later_key) = (change.before.find_street(street), change.after.find_street(street))
  prove change.before.has_street(key) and change.after.has_street(key)
  prove later_key == key

  if change.before.timeline_at(key, number) returns was
      and change.after.timeline_at(key, number) returns now {
    prove every at, layer in was.layers { now.layers[at] == layer }
  }
}

// This holds even if the address is one of those houses, under other plans.
pub proof fn withdrawal_keeps_a_plans_own_schools(
  change: Withdrawing,
  key: Text,
  number: HouseNumber,
  at: Size,
  grade: Int,
  year: Int,
  school: SchoolId,
) {
  require change.before.is_valid(),
    change.after.only_loses(change.before, change.key, change.numbers)

  claim if change.before.timeline_at(key, number) returns was
      and change.after.timeline_at(key, number) returns now
      and is_plan_in_force(was.layers, at, year)
      and was.layers[at].street is some(street)
      and street.numbers.has(number) {
    is_default(now.layers, number, grade, year, school)
      == is_default(was.layers, number, grade, year, school)
  }

  if change.before.timeline_at(key, number) returns was
      and change.after.timeline_at(key, number) returns now
      and is_plan_in_force(was.layers, at, year)
      and was.layers[at].street is some(street)
      and street.numbers.has(number) {
    prove was.layers[at].added is none
    prove now.layers[at].added is none and now.layers[at].street == was.layers[at].street
    prove every i: Int { is_plan_in_force(now.layers, i, year) == (i == at) }
  }
}

// A parent whose spelling found one of those houses isn't refused for their address, if one of
// their children holds a promise. `is_answered` has the rest.
pub proof fn withdrawn_house_stays_known(change: Withdrawing, street: Name, number: HouseNumber) {
  require change.after.only_loses(change.before, change.key, change.numbers),
    change.numbers.has(number)

  claim if change.before.find_street(street) returns key
      and key == change.key
      and change.after.locate(street, number) returns found
      and change.after.home(found) returns home {
    home.is_withdrawn or any layer in home.timeline.layers { layer.lists(number) }
  }

  if change.before.find_street(street) returns key
      and key == change.key
      and change.after.locate(street, number) returns found {
    prove change.after.is_withdrawn_spelling(street_key(street))
      or not change.after.fits_twins(street_key(street))
    prove if change.before.ever_lists_itself(key, number) {
      change.after.has_street(key) and found.key == key
    }

    own_address_is_listed(change.after, found.timeline, found.key, number)
  }
}

// A parent who spells their address as a plan that lists it itself does has just the same promises
// after any withdrawal, whichever pupil and year they ask about.
pub proof fn withdrawal_changes_no_right_to_stay(
  change: Withdrawing,
  street: Name,
  number: HouseNumber,
  pupil: Pupil,
  first: Int,
  last: Int,
) {
  require change.after.only_loses(change.before, change.key, change.numbers)
  require change.before.is_valid(), change.before.ever_lists_itself(street_key(street), number)

  claim if change.before.locate(street, number) returns was
      and change.after.locate(street, number) returns found
      and change.before.home(was) returns home
      and change.after.home(found) returns later_home {
    is_promised(later_home, pupil, first, last) == is_promised(home, pupil, first, last)
  }

  if change.before.locate(street, number) returns was
      and change.after.locate(street, number) returns found
      and change.before.home(was) returns home
      and change.after.home(found) returns later_home {
    prove change.before.has_street(street_key(street))
      and change.after.has_street(street_key(street))
    prove was.key == street_key(street) and found.key == was.key
    own_address_keeps_its_past(change, was.key, home, later_home)

    // The first shows that no promise ends, and the second that none is made.
    promises.later_home_keeps_promises(home, later_home, pupil, first, last)
    promises.later_home_keeps_promises(later_home, home, pupil, first, last)
  }
}

// Each house that stood there as a plan was adopted still counts, and no other does. So either home
// will do as the later one.
proof fn own_address_keeps_its_past(change: Withdrawing, key: Text, home: Home, later_home: Home) {
  require change.after.only_loses(change.before, change.key, change.numbers)
  require change.before.is_valid(), change.before.ever_lists_itself(key, home.number)
  require change.before.is_timeline(home.timeline, key),
    change.before.has_houses_at(home.timeline, key, home.number)
  require change.after.is_timeline(later_home.timeline, key),
    change.after.has_houses_at(later_home.timeline, key, home.number)
  require later_home.number == home.number,
    later_home.plans_ignoring_address == home.plans_ignoring_address

  claim promises.is_later_home(home, later_home) and promises.is_later_home(later_home, home)

  prove every at, was in home.timeline.layers {
    promises.is_later_layer(was, later_home.timeline.layers[at], home, later_home)
      and promises.is_later_layer(later_home.timeline.layers[at], was, later_home, home)
  } by {
    (now, size) = (later_home.timeline.layers[at], home.timeline.layers.size)
    prove now.added == was.added or (now.added is none and not now.lists(home.number))
    prove every former in was.former { now.former.has(former) }
    prove every former in now.former { was.former.has(former) or was.added == former.added }
    prove if was.added is some(added) and now.added is none and added.house.plans_before < size {
      now.former.has(AddedUntil { added, plans_until: size })
    }
  }
}
