// A family lives through a generated district's adoptions, and asks for a forecast every year. The
// code has to work out a child's past from `repeated` and `skipped`, but this model remembers it.
import ./answers { Family, official_forecast }
import ./districts {
  Change, default_of, District, Elementary, Number, plan_of, Redraw, Shape, taught_at,
}
import ./forecasts { Forecast, Move, SchoolYear }
import ./outlines { Outline }
import ./pupils { Child, Enrollment }
import ./streets { Street }

type Age = Int where 0 <= it <= 5
type Soon = Int where 2027 <= it <= 2032
type Home = Int where 1 <= it <= 3
type Plans = List<(Outline, Street)>

data Kid { grade: Age, at: Elementary, repeats: (Soon?, Soon?), skips: Soon? = none }

data Life {
  child: Child,
  repeats: List<Int>,
  skips: Soon?,
  // For each year at their present school, the grade that they were in.
  grades: Map<Int, Int> = Map(),
  // Each year for which the parent has been told that they may stay, and through which grade.
  told: List<(Int, Int)> = [],
}

fn Life.school(self) -> Text? { @child.enrolled?.school }

// The highest grade that any rule lets them stay through, by what README.md and NOTES.md say.
fn Life.promised(self, district: District, number: Number) -> Int? {
  enrolled = try @child.enrolled
  var promised = List<Int>()
  for at, (outline, _) in district.plans {
    for rule in outline.stay_rules {
      if rule.school != enrolled.school or rule.start_year <= enrolled.since { continue }
      for year, grade in @grades {
        is_on_course = district.adopted_in[at] <= year <= rule.start_year
          and rule.grades.first <= grade + rule.start_year - year <= rule.grades.last
          and every later in district.year..rule.start_year {
            not counts_against(
              district.plans[..at + 1],
              number,
              rule.school,
              grade + later - year,
              later,
            )
          }

        if is_on_course {
          promised.extend(
            outline.schools
              .filter(school => school.id == rule.school)
              .map(school => Int(school.grades.last))
          )
        }
      }
    }
  }

  promised.filter(last => last >= @child.grade).max()
}

fn teaches(plans: [(Outline, Street)], school: Str, grade: Int, year: Int) -> Bool {
  taught_at(plans, school, year) is some(taught) and taught.first <= grade <= taught.last
}

fn counts_against(
  plans: [(Outline, Street)],
  number: Number,
  school: Str,
  grade: Int,
  year: Int,
) -> Bool {
  (default_of(plans, number, grade, year) is some(sent_to) and sent_to != school)
    or not teaches(plans, school, grade, year)
}

fn is_true(
  move: Move,
  plans: Plans,
  number: Number,
  earlier: SchoolYear,
  later: SchoolYear,
) -> Bool {
  (was, now) = (taught_at(plans, move.from, earlier.year), taught_at(plans, move.from, later.year))
  could_stay = teaches(plans, move.from, later.grade, later.year)
  was_default = default_of(plans, number, later.grade, earlier.year) == move.from
  is_sent_away = could_stay and later.default_school is not none
  is_split = default_of(plans, number, later.grade - 1, later.year) is some(below)
    and later.default_school != below
  match move.reason {
    :finished_school =>
      not could_stay and (was else now) is some(taught) and later.grade > taught.last
    :school_closed => now is none
    :grades_changed => now is not none and not could_stay
    :not_listed => could_stay and later.default_school is none
    :boundary_changed => is_sent_away and earlier.basis == :area and (was_default or not is_split)
    :grade_goes_elsewhere =>
      is_sent_away and earlier.basis == :area and is_split and not was_default
    :sibling_place_ended => is_sent_away and earlier.basis == :sibling
    :outside_area => is_sent_away and earlier.default_school != move.from
  }
}

fn Life.check(self, years: [SchoolYear], district: District, number: Number) {
  plans = district.plans
  for (from, last_grade) in @told {
    if from > district.year { continue }
    for grade in @child.grade..=last_grade {
      shown = years[grade - @child.grade]
      expect shown.grade == grade and shown.school == @school()
      expect shown.may_stay_through_grade is some(through) and through >= last_grade
    }
  }

  for at, shown in years {
    expect shown.default_school == default_of(plans, number, shown.grade, shown.year)
    expect shown.school is not none or shown.default_school is none
    expect (shown.warning is not none)
      == (shown.school is some(school) and not teaches(plans, school, shown.grade, shown.year))
    if at == 0 {
      if @school() is not none {
        expect shown.may_stay_through_grade == @promised(district, number)
      }

      continue
    }

    // Nobody is sent to a school that has no class for them, unless they're out of step with
    // a promise.
    is_out_of_step =
      @child.enrolled is some(enrolled) and enrolled.repeated + enrolled.skipped != []
    if shown.school is some(school) and not (is_out_of_step and shown.basis == :right_to_stay) {
      expect teaches(plans, school, shown.grade, shown.year) and shown.basis != :outside_area
    }

    left = if shown.school == years[at - 1].school { none } else { years[at - 1].school }
    expect shown.move?.from == left
    if shown.move is some(move) { expect is_true(move, plans, number, years[at - 1], shown) }
  }
}

// Remembers what the parent was told in `year`, and goes on to the next one.
fn Life.grow_up(edit self, years: [SchoolYear], year: Int) {
  for shown in years {
    if shown.school != @school() { break }
    if shown.may_stay_through_grade is some(last_grade) {
      _ = @told.push_unique((shown.year, last_grade))
    }
  }

  if @repeats.has(year + 1) {
    if edit @child.enrolled is some(enrolled) { enrolled.repeated.push(year + 1) }
    return
  }

  @child.grade += 1
  next = years.first_where(shown => shown.year == year + 1)?.school
  if next != @school() {
    @child.enrolled = next.map(school => Enrollment { school, since: year + 1 })
    (@grades, @told) = (Map(), [])
  }

  if @skips == year + 1 and edit @child.enrolled is some(enrolled) {
    enrolled.skipped.push(year + 1)
    @child.grade += 1
  }
}

fn years_left(stay: SchoolYear) -> Int {
  (stay.may_stay_through_grade else panic("it's a year with a promise")) - stay.grade
}

// A child has a sibling's place only where a rule gives one. Unless they can stay put, they take
// the one with the sibling who stays longest.
fn check_siblings(family: [Forecast], plans: Plans) {
  var stays = List<SchoolYear>()
  for one in family {
    for at, shown in one.years {
      is_arriving = at > 0 and one.years[at - 1].school != shown.school
      if shown.may_stay_through_grade is not none and not is_arriving { stays.push(shown) }
    }
  }

  for one in family {
    for at, shown in one.years {
      open = plan_of(plans, shown.year).0.sibling_rules.filter(rule => {
        rule.start_year <= shown.year
          and rule.grades.first <= shown.grade <= rule.grades.last
          and stays.any(stay => stay.year == shown.year and stay.school == rule.school)
      })

      is_with_sibling = open.any(rule => shown.school == rule.school)
      if shown.basis == :sibling { expect is_with_sibling }
      if at > 0 and not open.is_empty() {
        joinable = stays.filter(
          stay => stay.year == shown.year and open.any(rule => stay.school == rule.school)
        )
        longest = joinable.map(stay => years_left(stay)).max()
        best = joinable
          .filter(stay => years_left(stay) == longest)
          .filter_map(stay => stay.school)
          .sorted()[0]
        expect shown.school == best or shown.school == one.years[at - 1].school
      }
    }
  }
}

// If `is_renumbered`, their home becomes number 4 as soon as an adopted plan lists that.
fn live_through(redraws: [Redraw], kids: [Kid], home: Home, is_renumbered: Bool) {
  var district = District()
  var lives = kids.map(kid => Life {
    child: Child {
      grade: kid.grade,
      enrolled: Enrollment { school: kid.at.name, since: 2026 - kid.grade },
    },
    repeats: [kid.repeats.0, kid.repeats.1].filter_map(year => year.map(it => Int(it))),
    skips: kid.skips,
  })

  for year in 2026..=2032 {
    district.year = year
    for at, redraw in redraws {
      if year != 2026 + redraws[..at + 1].count(one => one.is_next_year) { continue }
      (outline, street) = district.draft(redraw)
      _ = district.adopt(outline, street)
    }

    has_new_address = is_renumbered and district.plans.any(plan => plan.1.numbers.has(4))
    number: Number = if has_new_address { 4 } else { home }
    family = Family { street: "Main St", number, children: lives.map(life => life.child) }
    reply = official_forecast(district.state.official, family, district.now())
    check_siblings(reply.children, district.plans)
    for at, edit life in lives {
      life.grades[year] = life.child.grade
      life.check(reply.children[at].years, district, number)
      if year < 2032 { life.grow_up(reply.children[at].years, year) }
    }
  }
}

type Kids = List<Kid> where 1 <= it.size <= 6

test "what a parent is told is true, and still holds in each later year" (
  redraws: List<Redraw>,
  kids: Kids,
  home: Home,
) {
  for is_renumbered in [false, true] {
    live_through(redraws.first_items(6), kids, home, is_renumbered)
  }
}

// Generated plans seldom line up with a child, so this tries each of these with every age.
test "a promise survives each later change to its school, and each repeated or skipped year" {
  set_time_limit(120s)
  rule = Change { school: :oak, ends: (3, 4), delay: each(0, 1), side: :odd, from: 1 }
  moving = Change { ..rule, school: :elm, ends: (0, 5) }
  promiser = Redraw {
    delay: each(0, 1, 3),
    oak: each(Shape.usual, :upper),
    forgotten: 4,
    ranges: [moving],
    stays: [rule],
  }

  later = Redraw { is_next_year: true, delay: each(0, 2, 3), oak: each(Shape.all), stays: [rule] }
  var kids = List<Kid>()
  for grade in 0..=5 {
    kids.push(Kid { grade, at: :oak, repeats: (none, none) })
    kids.push(Kid { grade, at: :oak, repeats: (2027, 2029) })
    for year in 2027..=2030 {
      kids.push(Kid { grade, at: :oak, repeats: (year, none) })
      kids.push(Kid { grade, at: :oak, repeats: (none, none), skips: year })
    }
  }

  is_renumbered = each(false, true)
  for family in kids.chunks(12) { live_through([promiser, later], family, 1, is_renumbered) }
}
