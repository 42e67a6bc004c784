// Generated districts whose schools and addresses change, and a plain model of what their plans
// say. Only `adopt` calls the code that's tested.
import ./examples { grades, range_to, september }
import ./official { Edition }
import ./outlines { Outline, School, SiblingRule, StayRule }
import ./review { Review, review }
import ./state { Plan, State }
import ./streets { Range, Side, Street }
import ./terms { Grades, HouseNumber, Year }

pub type Number = Int where 1 <= it <= 4
pub type Delay = Int where 0 <= it <= 3
pub type Elementary = oak | elm
pub type Young = Int where 0 <= it <= 6

pub table Shape | taught: Grades? {
  usual         | Grades { first: 0, last: 5 }
  upper         | Grades { first: 3, last: 5 }
  lower         | Grades { first: 0, last: 3 }
  longer        | Grades { first: 0, last: 6 }
  closed        | none
}

// It stands for a range or a rule, which starts `delay` years after its plan does.
pub data Change { school: Elementary, ends: (Young, Young), delay: Delay, side: Side, from: Number }

pub data Redraw {
  is_next_year: Bool = false,  // It's adopted a year after the one before.
  delay: Delay = 0,            // It starts this long after it's adopted.
  oak: Shape? = none,          // None leaves a school as the last plan had it.
  elm: Shape? = none,
  has_grade_8: Bool = true,
  retires_grade_8: Bool = true,  // If it has no grade 8, it says so.
  retired: List<Number> = [],
  forgotten: Number? = none,
  unnamed: Number? = none,  // Its `cancels` has every adopted plan but the one at this position.
  ranges: List<Change> = [],
  stays: List<Change> = [],
  siblings: List<Change> = [],
}

// Returns its grades, cut to those of its school, and its starting year.
fn Change.fitted(self, outline: Outline) -> (Grades, Year)? {
  taught = try grades_at(outline, @school.name)
  (a, b) = (@ends.0.clamp(taught.first, taught.last), @ends.1.clamp(taught.first, taught.last))
  (grades(min(a, b), max(a, b)), Year(outline.first_year + @delay))
}

fn grades_at(outline: Outline, id: Str) -> Grades? {
  outline.schools.first_where(school => school.id == id)?.grades
}

// Hill takes every grade that Elm doesn't, and Elm every one that Oak doesn't.
fn Redraw.plan(self, year: Int, last: Outline?) -> (Outline, Street) {
  all = grades(0, if @has_grade_8 { 8 } else { 7 })
  var outline = Outline { title: "Plan", first_year: Year(year + @delay), grades: all, schools: [] }
  if not @has_grade_8 and @retires_grade_8 { outline.retired_grades = [8] }
  var street = Street { name: "Main St", numbers: [], ranges: [range_to("hill", all, 2000)] }
  outline.schools.push(School { id: "hill", name: "Hill", grades: all, capacity: 9 })
  for (school, shape) in [(Elementary.elm, @elm), (Elementary.oak, @oak)] {
    unchanged = if last is some(earlier) { grades_at(earlier, school.name) } else { grades(0, 5) }
    taught = (if shape is some(new) { new.taught } else { unchanged }) else continue
    outline.schools.push(School { id: school.name, name: school.name, grades: taught, capacity: 9 })
    street.ranges.push(range_to(school.name, taught, Year(2000 + street.ranges.size)))
  }

  for number in 1..=4 {
    if @retired.has(Number(number)) {
      street.retired.push(number)
    } else if @forgotten != number {
      street.numbers.push(number)
    }
  }

  for change in @ranges.first_items(4) {
    (taught, start_year) = change.fitted(outline) else continue
    street.ranges.push(Range {
      ..range_to(change.school.name, taught, start_year),
      side: change.side,
      from: change.from,
    })
  }

  for change in @stays.first_items(3) {
    (taught, start_year) = change.fitted(outline) else continue
    outline.stay_rules.push(StayRule { school: change.school.name, grades: taught, start_year })
  }

  for change in @siblings.first_items(3) {
    (taught, start_year) = change.fitted(outline) else continue
    outline.sibling_rules.push(SiblingRule {
      school: change.school.name,
      grades: taught,
      start_year,
    })
  }

  (outline, street)
}

// `plans` are those that have been adopted, for the model. `state` has the same, for the code.
pub data District {
  year: Int = 2026,
  plans: List<(Outline, Street)> = [],
  adopted_in: List<Int> = [],
  cancelled_by: Map<Int, Text> = Map(),  // A plan's id is its position.
  state: State = State {},
}

// In 2026 the numbers 1 to 3 are listed, and go to Oak and then Hill.
pub fn District.new() -> District {
  var district = District {}
  (outline, street) = district.draft(Redraw { forgotten: 4 })
  expect district.adopt(outline, street).is_ready
  district
}

pub fn District.now(self) -> Moment { september(@year) }

pub fn District.draft(self, redraw: Redraw) -> (Outline, Street) {
  var (outline, street) = redraw.plan(@year, @plans.last()?.0)
  for at in 0..@plans.size {
    if redraw.unnamed != at { outline.cancels.push("{at}") }
  }

  (outline, street)
}

// The positions of the plans that this one would cancel.
pub fn District.would_cancel(self, outline: Outline) -> List<Int> {
  var positions = List<Int>()
  for at, (adopted, _) in @plans {
    if adopted.first_year > @year
        and adopted.first_year >= outline.first_year
        and not @cancelled_by.has(at) {
      positions.push(at)
    }
  }

  positions
}

// The plan answers for the addresses that are official in this year or a later one.
pub fn District.answers_from(self, outline: Outline) -> Int {
  if outline.first_year > @year { outline.first_year - 1 } else { outline.first_year }
}

// Adopts the plan if its review is clean.
pub fn District.adopt(edit self, outline: Outline, street: Street) -> Review {
  id = "{@plans.size}"
  @state.streets.put((id, "main st"), street)
  found = review(@state, id, Plan { outline, address_count: street.numbers.size }, @now())
  if found.is_ready {
    @state.plans.put(id, Plan { outline, status: :final, released_at: @now() })
    @state.official.adopt(Edition(id, outline, @now()), @state.streets_of(id))
    for at in @would_cancel(outline) { @cancelled_by[at] = id }
    @plans.push((outline, street))
    @adopted_in.push(@year)
  }

  found
}

pub fn plan_of(plans: [(Outline, Street)], year: Int) -> (Outline, Street) {
  plans.last_where(plan => plan.0.first_year <= year) else panic("the first plan starts in 2026")
}

pub fn taught_at(plans: [(Outline, Street)], school: Str, year: Int) -> Grades? {
  grades_at(plan_of(plans, year).0, school)
}

pub fn takes(range: Range, number: Int, grade: Int) -> Bool {
  range.from <= number <= range.to
    and range.side != (if number % 2 == 0 { :odd } else { :even })
    and range.grades.first <= grade <= range.grades.last
}

pub fn default_of(plans: [(Outline, Street)], number: HouseNumber, grade: Int, year: Int) -> Text? {
  street = plan_of(plans, year).1
  if not street.numbers.has(number) { return none }
  started = street.ranges.filter(range => range.start_year <= year and takes(range, number, grade))
  started.max_by(range => range.start_year)?.school
}
