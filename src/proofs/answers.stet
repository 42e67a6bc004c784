// What a parent was told still holds when they ask again.
part of answers

// A request to `POST /official/forecast`, the record that it's answered from, and one of its
// children.
pub spec data Asking { official: Official, family: Family, now: Moment, child: Size }

spec fn Asking.year(self) -> Int { @family.year else school_year(@now) }

spec fn Asking.key(self) -> Text { @official.find_street(@family.street) }

// The second asks about the same address, or one that no plan had listed when the first asked.
spec fn is_same_or_new_address(first: Asking, again: Asking) -> Bool {
  (again.family.street == first.family.street and again.family.number == first.family.number)
    or is_unlisted(first.official, again.key(), again.family.number)
}

// The second asks about the same child, who is still at the same school. Since the first, the board
// may have adopted more plans, planners may have added and withdrawn houses, and the child has
// repeated a grade in each of the years `repeats`, and skipped one in each of `skips`.
pub spec fn is_asked_again(first: Asking, again: Asking, repeats: [Int], skips: [Int]) -> Bool {
  child = first.family.children.get(first.child) else return false
  later = again.family.children.get(again.child) else return false
  again.official.extends(first.official)
    and is_same_or_new_address(first, again)
    and later.grade == child.grade + again.year() - first.year() - repeats.size + skips.size
    and child.enrolled is some(was)
    and later.enrolled is some(now)
    and now.continues(was, repeats, skips)
    and every year in repeats + skips { year > first.year() }
}

// The first reply says, in its year `told`, that the child may stay at their present school through
// `last_grade`. Then the second has them there through that grade, and says the same in each year.
// - The first isn't about a year before some official plan was announced.
// - The second is about the year `told`, or a later one.
pub proof fn what_was_told_still_holds(
  first: Asking,
  again: Asking,
  repeats: [Int],
  skips: [Int],
  told: SchoolYear,
  last_grade: Grade,
) {
  require is_asked_again(first, again, repeats, skips)
  require every (_, edition) in first.official.editions.entries() {
    edition.announced_in <= first.year()
  }

  require told.may_stay_through_grade == last_grade, told.year <= again.year()

  claim if official_forecast(first.official, first.family, first.now) returns reply
      and official_forecast(again.official, again.family, again.now) returns second
      and reply.children[first.child].years.has(told)
      and first.family.children[first.child].enrolled is some(enrolled)
      and every year in first.year()..=told.year {
        reply.children[first.child].shows_school(year, enrolled.school)
      } {
    every grade in again.family.children[again.child].grade..=last_grade {
      second.children[again.child].shows_stay(
        again.year() + grade - again.family.children[again.child].grade,
        grade,
        enrolled.school,
        last_grade,
      )
    }
  }

  if official_forecast(first.official, first.family, first.now) returns reply
      and official_forecast(again.official, again.family, again.now) returns second {
    earlier = first.official.locate(first.family.street, first.family.number)
    later = again.official.locate(again.family.street, again.family.number)
    (home, later_home) = (first.official.home(earlier), again.official.home(later))
    if again.family.street == first.family.street and again.family.number == first.family.number {
      same_address_is_no_worse(
        first.official, again.official, first.family.street, first.family.number,
      )
    }

    later_record_has_later_home(
      first.official, earlier.key, home, again.official, later.key, later_home,
    )

    (was, now) = (first.family.children[first.child], again.family.children[again.child])
    prove reply.children[first.child].is_right_for(home, was.pupil(first.year()), first.year())
    prove second.children[again.child].is_right_for(
      later_home,
      now.pupil(again.year()),
      again.year(),
    )
    forecasts_agree(
      home,
      was.pupil(first.year()),
      first.year(),
      reply.children[first.child],
      later_home,
      now.pupil(again.year()),
      again.year(),
      second.children[again.child],
      repeats,
      skips,
      told,
      last_grade,
    )
  }
}

// No plan lists the address itself, and it has joined none.
spec fn is_unlisted(official: Official, key: Text, number: HouseNumber) -> Bool {
  every (position, _) in official.editions.entries() {
    official.joined(position, key, number) is none
      and not (official.streets.row((position, key)) is some(street) and street.numbers.has(number))
  }
}

proof fn later_record_has_later_home(
  earlier: Official,
  key: Text,
  home: Home,
  later: Official,
  later_key: Text,
  later_home: Home,
) {
  require later.extends(earlier)
  require earlier.is_timeline(home.timeline, key),
    earlier.has_houses_at(home.timeline, key, home.number)
  require later.is_timeline(later_home.timeline, later_key)
  require later.has_houses_at(later_home.timeline, later_key, later_home.number)
  require is_no_worse(earlier, key, home, later_key, later_home)

  claim promises.is_later_home(home, later_home)

  number = later_home.number
  own_address_is_listed(later, later_home.timeline, later_key, number)
  prove if is_unlisted(earlier, later_key, number) {
    not earlier.ever_lists_itself(later_key, number)
  }

  prove every at, layer in home.timeline.layers {
    promises.is_later_layer(layer, later_home.timeline.layers[at], home, later_home)
  } by {
    position = earlier.editions.entries()[at].0
    now = later_home.timeline.layers[at]
    prove later.editions.entries()[at].0 == position and earlier.editions.row(position) is not none
    prove every former in now.former {
      former.added.house.plans_before >= home.timeline.layers.size
        or earlier.remembers(position, later_key, number, former.added.house, former.plans_until)
        or earlier.joined(position, later_key, number) == former.added.house
    }

    prove every former in now.former {
      former.added.house.plans_before >= home.timeline.layers.size
        or later_home.plans_ignoring_address >= home.timeline.layers.size
        or (later_key == key
          and number == home.number
          and later_home.plans_ignoring_address >= home.plans_ignoring_address)
    }

    prove every former in now.former {
      if later_key == key
          and number == home.number
          and former.added.house.plans_before < home.timeline.layers.size {
        layer.former.has(former) or layer.added == former.added
      }
    }
  }
}

// The later home is the same, or nothing in `earlier` can count against it.
spec fn is_no_worse(
  earlier: Official,
  key: Text,
  home: Home,
  later_key: Text,
  later_home: Home,
) -> Bool {
  (later_key == key
      and later_home.number == home.number
      and later_home.plans_ignoring_address >= home.plans_ignoring_address)
    or later_home.plans_ignoring_address >= earlier.editions.entries().size
    or (every layer in later_home.timeline.layers { not layer.lists(later_home.number) })
    or is_unlisted(earlier, later_key, later_home.number)
}

proof fn same_address_is_no_worse(
  earlier: Official,
  later: Official,
  name: Name,
  number: HouseNumber,
) {
  require later.extends(earlier)

  claim if earlier.locate(name, number) returns was
      and later.locate(name, number) returns found
      and earlier.home(was) returns home
      and later.home(found) returns later_home
      and (home.is_withdrawn or any layer in was.timeline.layers { layer.lists(number) }) {
    is_no_worse(earlier, was.key, home, found.key, later_home)
  }

  if earlier.locate(name, number) returns was
      and later.locate(name, number) returns found
      and earlier.home(was) returns home {
    spelling_keeps_its_street(earlier, later, name)
    known_address_stays_known(earlier, home, was.key, later)
    prove earlier.has_street(found.key) or is_unlisted(earlier, found.key, number)
  }
}

proof fn own_address_is_listed(
  official: Official,
  plans: Timeline,
  key: Text,
  number: HouseNumber,
) {
  require official.is_timeline(plans, key)

  claim if official.ever_lists_itself(key, number) {
    any layer in plans.layers { layer.lists(number) }
  }
}

// If a plan listed the address, one still does, or else it's known to have been withdrawn.
proof fn known_address_stays_known(earlier: Official, home: Home, key: Text, later: Official) {
  require later.extends(earlier)
  require earlier.is_timeline(home.timeline, key),
    earlier.has_houses_at(home.timeline, key, home.number)

  claim if any layer in home.timeline.layers { layer.lists(home.number) } {
    earlier.has_street(key)
      and (later.has_street(key) or later.has_withdrawn_house(loose_key(key), home.number))
  }
}

// A spelling can only come to mean another street if that one is brand new, or if one that's
// spelled like it has gone.
proof fn spelling_keeps_its_street(earlier: Official, later: Official, name: Name) {
  require later.extends(earlier)

  claim if earlier.find_street(name) returns key
      and later.find_street(name) returns later_key
      and later_key != key
      and earlier.has_street(later_key) {
    loose_key(key) == loose_key(street_key(name))
      and later_key != street_key(name)
      and later.plans_at_withdrawal(loose_key(key)) >= earlier.editions.entries().size
      and (if earlier.has_street(key) { not later.has_street(key) })
      and (straight_key(later_key) != straight_key(street_key(name))
        or later.is_withdrawn_spelling(street_key(name))
        or (not earlier.has_street(key) and earlier.fits_twins(street_key(name))))
  }
}

proof fn forecasts_agree(
  home: Home,
  pupil: Pupil,
  year: Int,
  reply: Forecast,
  later_home: Home,
  later: Pupil,
  later_year: Int,
  second: Forecast,
  repeats: [Int],
  skips: [Int],
  told: SchoolYear,
  last_grade: Grade,
) {
  require reply.is_right_for(home, pupil, year), second.is_right_for(later_home, later, later_year)
  require promises.is_later_home(home, later_home)
  require pupil.enrolled is some(was)
    and later.enrolled is some(now)
    and now.continues(was, repeats, skips)
    and was.since <= year
    and every changed in was.repeated + was.skipped { changed <= year }
  require later.kindergarten_year == pupil.kindergarten_year + repeats.size - skips.size
  require every changed in repeats + skips { changed > year }
  require every layer in home.timeline.layers { layer.announced_in <= year }
  require told.may_stay_through_grade == last_grade, told.year <= later_year

  claim if reply.years.has(told)
      and pupil.school() is some(school)
      and every shown in year..=told.year { reply.shows_school(shown, school) } {
    every grade in later_year - later.kindergarten_year..=last_grade {
      second.shows_stay(later.kindergarten_year + grade, grade, school, last_grade)
    }
  }

  promises.changing_pace_keeps_promises(
    home,
    pupil,
    later,
    repeats,
    skips,
    year,
    told.year,
    pupil.kindergarten_year + last_grade,
  )
  last = later.kindergarten_year + last_grade
  promises.later_home_keeps_promises(home, later_home, later, told.year, last)

  // It has outlasted the repeats, the skips and the new plans, and now it outlasts the years in
  // between.
  promises.promise_lasts(later_home, later, told.year, last, later_year, last)
}
