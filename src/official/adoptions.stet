// What adopting a plan does to the record, and what a new plan has to answer for first.
part of official

// Records an adopted plan, along with the added houses that it inherits.
pub fn Official.adopt(edit self, edition: Edition, take streets: List<(Text, Street)>) {
  (position, inherited) = (@editions.size(), @houses_from(edition.inherits_from()))
  @copy_plan(edition, streets)
  @inherit(position, inherited)
}

// Records a plan and its streets as the newest edition, with no added houses yet.
pub fn Official.copy_plan(edit self, take edition: Edition, take streets: List<(Text, Street)>) {
  spec added = (old self).editions.count_in(:all)
  claim (old self).editions.row(added) is none and @editions.row(added) == old edition
  claim if (old self).is_valid() { @extends(old self) }
  claim identical(self, Official { ..old self, editions: @editions, streets: @streets })
  claim @editions.differs_only_at(old @editions, added) and @streets.has_same_origin(old @streets)
  claim every (key, street) in old streets {
    @streets.row((added, key)) == street and (old self).streets.row((added, key)) is none
  }

  claim every at: Int, key: Text {
    @streets.row((at, key)) == (old self).streets.row((at, key))
      or (at == added and any copied in old streets { copied.0 == key })
  }

  position = @editions.size()
  @editions.insert(position, edition)
  for done, (key, street) in take streets {
    invariant @streets.has_same_origin(old @streets)
    invariant every i in 0..done {
      @streets.row((position, (old streets)[i].0)) == (old streets)[i].1
        and (old self).streets.row((position, (old streets)[i].0)) is none
    }

    invariant every at: Int, other: Text {
      @streets.row((at, other)) == (old self).streets.row((at, other))
        or (at == position and any i in 0..done { (old streets)[i].0 == other })
    }

    @streets.insert((position, key), street)
  }
}

fn Official.inherit(edit self, position: Int, houses: Map<(Text, HouseNumber), House>) {
  claim identical(self, Official { ..old self, houses: @houses })
    and @houses.has_same_origin(old @houses)
  claim every at: Int, key: Text, number: HouseNumber {
    @houses.row((at, key, number)) == (old self).houses.row((at, key, number))
      or (at == position
        and (old self).houses.row((at, key, number)) is none
        and houses.has((key, number))
        and @houses.row((at, key, number)) is some(house)
        and (old self).places(at, key, number, house))
  }

  for (key, number), house in houses {
    if @layer(position, key).takes_in(@added(position, number, house)) {
      @houses.insert((position, key, number), house)
    }
  }
}

// The houses that have joined the editions in force from `first_year` on, by street and number.
pub fn Official.houses_from(self, first_year: Year) -> Map<(Text, HouseNumber), House> {
  claim every key: Text, number: HouseNumber {
    if @is_valid() and result.has((key, number)) { @added_streets.row(key) is not none }
  }

  var found = Map<(Text, HouseNumber), House>()
  for position in @replaced_from(first_year) {
    invariant if @is_valid() {
      every (known, _), _ in found { @added_streets.row(known) is not none }
    }

    for ((_, key, number), house) in @houses_of(position) {
      invariant if @is_valid() {
        every (known, _), _ in found { @added_streets.row(known) is not none }
      }

      if not found.has((key, number)) { found[(key, number)] = house }
    }
  }

  found
}

fn Official.houses_of(self, position: Int) -> List<((Int, Text, HouseNumber), House)> {
  claim every (id, house) in result { @houses.row(id) == house }

  @houses.all().under(position).to_list()
}

// The editions that a new plan would replace.
pub fn Official.replaced_from(self, first_year: Year) -> List<Size> {
  timelines.in_force_from(@outlines(), first_year)
}

pub fn Official.grades_dropped_by(self, next: Edition) -> List<Int> {
  claim result.is_empty()
    == timelines.keeps_grades(next.outline.value, @outlines(), next.inherits_from())

  timelines.grades_dropped_by(next.outline.value, @outlines(), next.inherits_from())
}

pub fn Official.unnamed_cancellations(self, next: Outline, now: Moment) -> List<Text> {
  claim result.is_empty() == cancellations.spares_unnamed(next, @outlines(), school_year(now))

  cancellations.unnamed(next, @outlines(), school_year(now))
}

// Even a plan that has been replaced is held to its promises.
pub fn Official.promises_broken_by(self, next: Outline) -> List<BrokenPromise> {
  spec plans = @outlines()
  claim if result.is_empty() {
    every at, plan in plans {
      every rule in plan.outline.stay_rules {
        broken_promises.keeps_classes(next, plans[..at + 1], rule)
          and plan.outline.school(rule.school) is some(school)
          and broken_promises.has_room(next, rule, school)
      }
    }
  }

  broken_promises.broken_by(next, @outlines())
}
