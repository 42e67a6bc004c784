// The forecasts of generated families, checked against the rules in README.md and NOTES.md. What's
// expected is worked out with none of the code's own helpers.
import ./examples { enrolled, grades, main_street, outline_for, range_to, timeline_of }
import ./forecasts { Forecast, forecast }
import ./outlines { Outline, SiblingRule, StayRule }
import ./pupils { Child, Enrollment }
import ./streets { Range, Side, Street }
import ./timelines { Home }

type Soon = Int where 2026 <= it <= 2030
type Young = Int where 0 <= it <= 5
type Age = Int where -2 <= it <= 5
type Elementary = oak | elm

// It stands for a range or a rule, from the grade `from` up.
data Change { school: Elementary, from: Young, year: Soon, side: Side }
data Redraw { first_year: Soon, ranges: List<Change>, stays: List<Change>, siblings: List<Change> }
data Kid { grade: Age, at: Elementary?, is_new: Bool }

fn Redraw.plan(self) -> (Outline, Street) {
  var outline = outline_for(@first_year), street = main_street()
  for Change { school, from, year, side } in @ranges.first_items(5) {
    // One range a year can't overlap another.
    if street.ranges.any(range => range.start_year == year) { continue }
    street.ranges.push(Range { ..range_to(school.name, grades(from, 5), year), side })
  }

  for Change { school, from, year, .. } in @stays.first_items(3) {
    outline.stay_rules.push(StayRule {
      school: school.name,
      grades: grades(from, 5),
      start_year: max(year, @first_year),
    })
  }

  for Change { school, from, year, .. } in @siblings.first_items(3) {
    outline.sibling_rules.push(SiblingRule {
      school: school.name,
      grades: grades(from, 5),
      start_year: year,
    })
  }

  (outline, street)
}

fn plans_of(redraws: [Redraw]) -> List<(Outline, Street)> {
  var plans: List<(Outline, Street)> = [(outline_for(2026), main_street())]
  plans.append(redraws.first_items(3).map(redraw => redraw.plan()))
  plans
}

// The forecasts for 1 Main St, from 2026.
fn forecasts_for(plans: [(Outline, Street)], kids: [Kid]) -> List<Forecast> {
  pupils = kids.first_items(4).map(kid => {
    school = if kid.grade >= 0 { kid.at } else { none }
    enrolled = school.map(at => Enrollment {
      school: at.name,
      since: if kid.is_new { 2026 } else { 2026 - kid.grade },
    })

    Child { grade: kid.grade, enrolled }.pupil(2026)
  })

  timeline = timeline_of(plans)
  forecast(Home { timeline, number: 1 }, pupils, 2026)
}

// Paints the plans over each other in order, and each one's ranges by their starting years.
fn plain_default(plans: [(Outline, Street)], grade: Int, year: Int) -> Text? {
  var school: Text? = none
  for (outline, street) in plans {
    if outline.first_year > year { continue }
    for range in street.ranges.sorted_by(range => range.start_year) {
      if range.start_year <= year
          and range.side is not :even
          and range.grades.first <= grade <= range.grades.last {
        school = range.school
      }
    }
  }

  school
}

test "a child is at their default school, unless an exception lets them be elsewhere" (
  redraws: List<Redraw>,
  kids: List<Kid>,
) {
  plans = plans_of(redraws)
  family = forecasts_for(plans, kids)
  for child in family {
    expect child.years.last()?.grade == 8
    for year in child.years {
      expect year.school is not none
        and year.default_school == plain_default(plans, year.grade, year.year)
      expect (year.basis == :area) == (year.school == year.default_school)
      if year.basis == :outside_area { expect year.year == 2026 }
      if year.basis == :right_to_stay { expect year.may_stay_through_grade == 5 }
      if year.basis == :sibling {
        expect family.any(other => other.years.any(theirs => {
          theirs.year == year.year
            and theirs.school == year.school
            and theirs.may_stay_through_grade is not none
        }))
      }
    }
  }
}

test "every change of school has a reason, and nothing else does" (
  redraws: List<Redraw>,
  kids: List<Kid>,
) {
  for child in forecasts_for(plans_of(redraws), kids) {
    expect child.years[0].move is none
    for at in 1..child.years.size {
      (earlier, later) = (child.years[at - 1], child.years[at])
      expect later.move?.from == if earlier.school == later.school { none } else { earlier.school }
      expect (later.move?.reason == :finished_school) == (later.grade == 6)
    }
  }
}

test "an enrolled child who is told that they may stay does, whatever is adopted next" (
  redraws: List<Redraw>,
  next: Redraw,
  kids: List<Kid>,
) {
  plans = plans_of(redraws)
  enrolled = kids.filter(kid => kid.grade >= 0 and kid.at is not none)
  afterward = forecasts_for(plans + [next.plan()], enrolled)
  for at, child in forecasts_for(plans, enrolled) {
    now = child.years[0]
    if now.may_stay_through_grade is none and child.years[1].basis != :right_to_stay { continue }
    for year in child.years + afterward[at].years {
      if year.grade <= 5 { expect year.school == now.school }
    }
  }
}

// Number 1 is first listed by `redraw`. Until then there's no plan at all, or one without it.
test "asking before an address is listed gives the same answer as waiting until just before" (
  redraw: Redraw,
  has_earlier_plan: Bool,
  kids: List<(Young, Elementary)>,
) {
  var plans: List<(Outline, Street)> = [redraw.plan()]
  if has_earlier_plan {
    plans.insert(0, (outline_for(2025), Street { ..main_street(), numbers: [2] }))
  }

  timeline = timeline_of(plans)
  home = Home { timeline, number: 1 }

  // These are still at their schools in the year `eve`, since no plan has moved them.
  eve = max(redraw.first_year - 1, 2026)
  pupils = kids.first_items(4)
    .map(((grade, at)) => enrolled(grade, at.name, 2026).pupil(2026))
    .filter(pupil => pupil.grade(eve) <= 5)
  waited = forecast(home, pupils, eve)
  for at, early in forecast(home, pupils, 2026) {
    expect early.years.filter(shown => shown.year >= eve) == waited[at].years
    for shown in early.years {
      if shown.year < redraw.first_year { expect shown.school == pupils[at].school() }
    }
  }
}

// Every order can be reached by such swaps.
test "the order in which children are listed changes no forecast" (
  redraws: List<Redraw>,
  kids: [Kid; 4],
) {
  // Generated rules seldom open both schools to siblings at once, so this also tries adding some.
  both = Elementary.all.map(school => Change { school, from: 0, year: 2027, side: :both })
  opening = Redraw { first_year: 2026, ranges: [], stays: both, siblings: both }
  for plans in [plans_of(redraws), plans_of([opening] + redraws)] {
    listed = forecasts_for(plans, kids)
    for at in 1..kids.size {
      var swapped = copy kids, expected = copy listed
      swapped.swap(at - 1, at)
      expected.swap(at - 1, at)
      expect forecasts_for(plans, swapped) == expected
    }
  }
}
