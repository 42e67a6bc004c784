// What a series of plans says about one address, year by year.
import ./coverage { has_one_school, is_covered }
import ./houses { Added, AddedUntil, House }
import ./outlines { Outline, School }
import ./streets { applies, is_in_force, Range, sends_to, Street }
import ./terms { Grade, HouseNumber, SchoolId, Year }

// One plan. `street` is none if the plan doesn't have this street, or if no address is being asked
// about. `added` is the house that has joined the plan there, and `former` has those that once had.
pub data Layer {
  plan_id: Text,
  outline: Frozen<Outline>,
  announced_in: Int,
  street: Street?,
  added: Added? = none,
  former: List<AddedUntil> = [],
}

pub fn Layer.lists(self, number: HouseNumber) -> Bool {
  @added?.number == number or (@street is some(street) and street.numbers.has(number))
}

// It has the address as a house that was added after the plan at `position` was adopted.
pub fn Layer.gained_after(self, number: HouseNumber, position: Size) -> Bool {
  @added is some(added) and added.number == number and added.house.plans_before > position
}

pub fn Layer.lists_or_retires_itself(self, number: HouseNumber) -> Bool {
  @street is some(street) and (street.numbers.has(number) or street.retired.has(number))
}

// The plan lists the house's neighbor, or its ranges leave the house no gap.
pub spec fn is_placed(
  outline: Outline,
  street: Street?,
  number: HouseNumber,
  house: House,
  neighbor_street: Street?,
) -> Bool {
  opaque
  (neighbor_street is some(theirs) and theirs.numbers.has(house.neighbor))
    or (street is some(own) and coverage.has_no_gap(own, outline, number))
}

pub spec fn Layer.has_no_faults(self) -> Bool {
  (if @street is some(street) { is_covered(street, @outline.value) })
    and if @added is some(added) {
      is_placed(@outline.value, @street, added.number, added.house, added.neighbor_street)
        and if added.neighbor_street is some(theirs) { is_covered(theirs, @outline.value) }
    }
}

pub fn Layer.can_place(self, added: Added) -> Bool {
  claim result
    == is_placed(@outline.value, @street, added.number, added.house, added.neighbor_street)

  (added.neighbor_street is some(street) and street.numbers.has(added.house.neighbor))
    or (@street is some(own) and coverage.leaves_no_gap(own, @outline.value, added.number))
}

// A house that this plan inherits joins it.
pub fn Layer.takes_in(self, added: Added) -> Bool {
  not @lists_or_retires_itself(added.number) and @can_place(added)
}

// The one range for the address names `school`. If it's an added house and no range applies to it,
// the one for its neighbor does.
pub spec fn Layer.sends(self, number: HouseNumber, grade: Int, year: Int, school: Str) -> Bool {
  opaque
  if @added is some(added) and added.number == number {
    sends_house(@street, added, grade, year, school)
  } else {
    @street is some(street)
      and street.numbers.has(number)
      and sends_to(street.ranges, number, grade, year, school)
  }
}

pub spec fn sends_house(street: Street?, added: Added, grade: Int, year: Int, school: Str) -> Bool {
  if street is some(own) and any range in own.ranges { applies(range, added.number, grade, year) } {
    sends_to(own.ranges, added.number, grade, year, school)
  } else {
    added.neighbor_street is some(theirs)
      and theirs.numbers.has(added.house.neighbor)
      and sends_to(theirs.ranges, added.house.neighbor, grade, year, school)
  }
}

pub fn Layer.house_range(self, added: Added, grade: Int, year: Int) -> read Range? {
  claim every school: SchoolId {
    sends_house(@street, added, grade, year, school)
      == (result is some(range) and range.school == school)
  }

  if @street is some(own) and own.has_range(added.number, grade, year) {
    return own.range_for(added.number, grade, year)
  }

  (try added.neighbor_street).default_range(added.house.neighbor, grade, year)
}

fn Layer.default_range(self, number: HouseNumber, grade: Int, year: Int) -> read Range? {
  claim every school: SchoolId {
    @sends(number, grade, year, school) == (result is some(range) and range.school == school)
  }

  spec is_due = @has_no_faults() and @outline.grades.has(grade) and year >= @outline.first_year
  claim if result is not none { @lists(number) }
  claim if is_due and @lists(number) {
    result is some(range) and @outline.value.any_with_id_teaches(range.school, grade)
  }

  if @added is some(added) and added.number == number {
    prove if is_due
        and added.neighbor_street is some(theirs)
        and theirs.numbers.has(added.house.neighbor) {
      has_one_school(theirs, @outline.value, added.house.neighbor, grade, year)
    }

    return @house_range(added, grade, year)
  }

  street = try @street
  prove if is_due and street.numbers.has(number) {
    has_one_school(street, @outline.value, number, grade, year)
  }

  street.default_range(number, grade, year)
}

// The layers are in the order of their adoption. A preview has its own plan as the last one.
pub data Timeline { layers: List<Layer> }

pub spec fn Timeline.has_no_faults(self) -> Bool {
  every layer in @layers { layer.has_no_faults() }
}

pub fn Timeline.ever_lists(self, number: HouseNumber) -> Bool {
  @layers.any(layer => layer.lists(number))
}

pub fn Timeline.in_force(self, year: Int) -> read Layer? { in_force(@layers, year) }

// A plan replaces all those before it from its first year on, even one that hasn't started yet.
pub fn in_force(layers: [Layer], year: Int) -> read Layer? {
  claim (result is none) == every layer in layers { layer.outline.first_year > year }
  claim if result is some(found) {
    any at in 0..layers.size { layers[at] == found and is_plan_in_force(layers, at, year) }
  }

  layers.last_where(layer => layer.outline.first_year <= year)
}

// The plan at `at` has started, and none of the later ones has.
pub spec fn is_plan_in_force(layers: [Layer], at: Int, year: Int) -> Bool {
  0 <= at < layers.size
    and layers[at].outline.first_year <= year
    and every later in at + 1..layers.size { layers[later].outline.first_year > year }
}

spec fn is_in_force_from(layers: [Layer], at: Size, first_year: Year) -> Bool {
  at < layers.size
    and is_plan_in_force(layers, at, max(Int(layers[at].outline.first_year), first_year))
}

// The positions of the plans that are in force in `first_year` or a later one, newest first.
pub fn in_force_from(layers: [Layer], first_year: Year) -> List<Size> {
  claim every at: Size { result.has(at) == is_in_force_from(layers, at, first_year) }

  var positions = List<Size>(), replaced_in = Int.max_value()
  for at, layer in reverse layers {
    invariant every later in at..layers.size {
      replaced_in <= max(Int(layers[later].outline.first_year), first_year)
    }

    invariant replaced_in == Int.max_value() or any later in at..layers.size {
      replaced_in == max(Int(layers[later].outline.first_year), first_year)
    }

    invariant every i: Size {
      positions.has(i) == (at <= i and is_in_force_from(layers, i, first_year))
    }

    starts = max(Int(layer.outline.first_year), first_year)
    if starts < replaced_in {
      positions.push(at)
      replaced_in = starts
    }
  }

  positions
}

// The added house, if it has joined any of the plans in force from `first_year` on.
pub fn house_from(layers: [Layer], first_year: Year) -> House? {
  in_force_from(layers, first_year).filter_map(at => layers[at].added?.house).first()
}

// The plan in force has the grade, and sends the address to `school`.
pub spec fn is_default(
  layers: [Layer],
  number: HouseNumber,
  grade: Int,
  year: Int,
  school: Str,
) -> Bool {
  opaque
  any at in 0..layers.size {
    is_plan_in_force(layers, at, year)
      and layers[at].outline.grades.first <= grade <= layers[at].outline.grades.last
      and layers[at].sends(number, grade, year, school)
  }
}

// Whatever its neighbor does, no address is sent against a range of the plan in force.
pub proof fn default_keeps_to_ranges(
  layers: [Layer],
  at: Size,
  number: HouseNumber,
  grade: Int,
  year: Int,
  school: SchoolId,
) {
  claim if is_default(layers, number, grade, year, school)
      and is_plan_in_force(layers, at, year)
      and layers[at].street is some(street) {
    every i, range in street.ranges {
      if is_in_force(street.ranges, i, number, grade, year) { range.school == school }
    }
  }
}

// `next` has every grade that `plans` have in the year `since` or a later one, unless it retires
// it.
pub spec fn keeps_grades(next: Outline, plans: [Layer], since: Int) -> Bool {
  every at: Size, year: Int, grade: Grade {
    if year >= since
        and is_plan_in_force(plans, at, year)
        and plans[at].outline.grades.first <= grade <= plans[at].outline.grades.last {
      next.grades.first <= grade <= next.grades.last or next.retired_grades.has(grade)
    }
  }
}

pub fn grades_dropped_by(next: Outline, plans: [Layer], since: Year) -> List<Int> {
  claim result.is_empty() == keeps_grades(next, plans, since)

  replaced = in_force_from(plans, since)
  var dropped = List<Int>()
  for grade in 0..13 {
    if next.grades.has(grade) or next.retired_grades.has(Grade(grade)) { continue }
    if replaced.any(at => plans[at].outline.grades.has(grade)) { dropped.push(grade) }
  }

  dropped
}

// Pass just the first few layers to leave out the later plans. The houses are still today's.
pub fn default_range(layers: [Layer], number: HouseNumber, grade: Int, year: Int) -> read Range? {
  claim every school: SchoolId {
    is_default(layers, number, grade, year, school)
      == (result is some(range) and range.school == school)
  }

  // A plan with no faults has a school for each of its addresses and grades, in each of its years.
  claim if in_force(layers, year) is some(plan) and plan.has_no_faults() {
    (result is not none)
        == (plan.lists(number) and plan.outline.grades.first <= grade <= plan.outline.grades.last)
      and if result is some(range) { plan.outline.value.any_with_id_teaches(range.school, grade) }
  }

  layer = try in_force(layers, year)
  if layer.outline.grades.has(grade) { layer.default_range(number, grade, year) } else { none }
}

// The school as the plan in force that year has it. Before any plan starts, it's as the first one
// that has it does.
fn school_in(layers: [Layer], id: Str, year: Int) -> read School? {
  if in_force(layers, year) is some(layer) { return layer.outline.school(id) }
  (try layers.first_where(layer => layer.outline.school(id) is not none)).outline.school(id)
}

// The plan in force has the school teach the grade. Before any plan starts, a school may still
// teach younger grades than the first plan that has it says.
pub spec fn is_taught_in_year(layers: [Layer], id: Str, grade: Int, year: Int) -> Bool {
  opaque
  any at, layer in layers {
    layer.outline.school(id) is some(school)
      and 0 <= grade <= school.grades.last
      and if every plan in layers { plan.outline.first_year > year } {
        every earlier in 0..at { layers[earlier].outline.school(id) is none }
      } else {
        is_plan_in_force(layers, at, year) and school.grades.first <= grade
      }
  }
}

// The code that works out `is_taught_in_year`, which is only for claims.
pub fn teaches_in_year(layers: [Layer], id: Str, grade: Int, year: Int) -> Bool {
  claim result == is_taught_in_year(layers, id, grade, year)

  school = school_in(layers, id, year) else return false
  if in_force(layers, year) is none {
    0 <= grade <= school.grades.last
  } else {
    school.grades.has(grade)
  }
}

pub fn Timeline.school(self, id: Str, year: Int) -> read School? { school_in(@layers, id, year) }

// A pupil may be at a school that the plan in force doesn't have, so this looks in the others too.
pub fn Timeline.school_name(self, id: Str, year: Int) -> Text? {
  if @school(id, year) is some(school) { return school.name }
  layer = try @layers.last_where(layer => layer.outline.school(id) is not none)
  layer.outline.school(id)?.name
}

pub fn Timeline.is_school_age(self, grade: Int, year: Int) -> Bool {
  if @in_force(year) is some(layer) { layer.outline.grades.has(grade) } else { 0 <= grade <= 12 }
}

// One address, and all that the plans say about it. The last two fields keep a promise alive after
// a withdrawal, and `Official.home` sets them.
pub data Home {
  timeline: read Timeline,
  number: HouseNumber,
  // No plan lists it, but it's spelled like a withdrawn house.
  is_withdrawn: Bool = false,
  // The promises of this many of the first plans hold whichever school the address went to, since
  // the parent's spelling may have meant another street when they were made.
  plans_ignoring_address: Int = 0,
}

// The address has a default school in `year`, for a child who started in `kindergarten_year`.
pub spec fn has_default(home: Home, kindergarten_year: Int, year: Int) -> Bool {
  opaque
  any school: SchoolId {
    is_default(home.timeline.layers, home.number, year - kindergarten_year, year, school)
  }
}

pub fn Home.default_range(self, grade: Int, year: Int) -> read Range? {
  default_range(@timeline.layers, @number, grade, year)
}

pub fn Home.default_school(self, grade: Int, year: Int) -> SchoolId? {
  @default_range(grade, year)?.school
}

fn Home.is_listed(self, year: Int) -> Bool {
  @timeline.in_force(year) is some(layer) and layer.lists(@number)
}

// No plan lists the address in `year`, but one will in a later year.
pub fn Home.is_yet_to_be_listed(self, year: Int) -> Bool {
  not @is_listed(year)
    and @timeline.layers.any(
      layer => layer.outline.first_year > year and @is_listed(layer.outline.first_year)
    )
}
