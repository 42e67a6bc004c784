// What a parent is told: each child's school for each coming year, and the reason for any move.
part proofs/forecasts

import json { Json }
import ./placement { Basis }
import ./promises { is_promised, is_promised_through, promised_through }
import ./pupils { Pupil }
import ./terms { Grade, SchoolId }
import ./timelines { has_default, Home, is_default, is_plan_in_force, teaches_in_year }

pub table Reason       | sentence: Str {
  finished_school      | "Your child has finished that school's last grade."
  school_closed        | "That school is no longer one of the district's."
  grades_changed       | "That school no longer teaches your child's grade."
  not_listed           | "No school is listed for your address and your child's grade."
  boundary_changed     | "Your address has been moved to another school's area."
  grade_goes_elsewhere | "At your address, this grade goes to a different school from the one below it."
  sibling_place_ended  | "Your child was there with a sibling, and that exception has ended."
  outside_area         | "That isn't your address's school, and no rule lets your child stay."
}

pub Reason is Json

// A pupil who is out of step with their class keeps their promise, but the board doesn't know to
// keep a class for them.
const no_class_warning =
  "This school has no class for your child's grade in this year. Ask the district."

// `explanation` is what the planners wrote about the range that now applies.
pub data Move is Json { from: SchoolId, reason: Reason, message: Text, explanation: Text? }

// `school` is none in a year whose plan lacks the address or the child's grade, unless the child
// stays on at one.
pub data SchoolYear is Json {
  year: Int,
  grade: Int,
  plan: Text?,
  school: SchoolId?,
  school_name: Text?,
  basis: Basis?,
  default_school: SchoolId?,
  may_stay_through_grade: Grade?,
  move: Move?,
  warning: Text?,
}

pub data Forecast is Json { years: List<SchoolYear> }

// The forecast has the child at `school` in that year and grade, and says that they may stay at
// least through `last_grade`.
pub spec fn Forecast.shows_stay(
  self,
  year: Int,
  grade: Int,
  school: SchoolId?,
  last_grade: Int,
) -> Bool {
  opaque
  any shown in @years {
    shown.year == year
      and shown.grade == grade
      and shown.school is not none
      and shown.school == school
      and shown.basis is some(:area | :right_to_stay)
      and shown.may_stay_through_grade is some(through)
      and through >= last_grade
  }
}

pub spec fn Forecast.shows_school(self, year: Int, school: SchoolId) -> Bool {
  any shown in @years { shown.year == year and shown.school == school }
}

// Once it says that the child may stay through a grade, it has each year until then, at that
// school.
pub spec fn Forecast.keeps_to(self, told: SchoolYear) -> Bool {
  last_grade = told.may_stay_through_grade else return true
  every grade in told.grade..=last_grade {
    @shows_stay(told.year + grade - told.grade, grade, told.school, last_grade)
  }
}

// It shows each promise that the pupil holds in the year `first`.
pub spec fn Forecast.misses_no_promise(self, home: Home, pupil: Pupil, first: Int) -> Bool {
  every last_grade: Grade {
    if is_promised(home, pupil, first, pupil.kindergarten_year + last_grade) {
      every grade in first - pupil.kindergarten_year..=last_grade {
        @shows_stay(pupil.kindergarten_year + grade, grade, pupil.school(), last_grade)
      }
    }
  }
}

// Until the pupil first moves, each promise that it shows is one that they hold.
pub spec fn Forecast.invents_no_promise(self, home: Home, pupil: Pupil, first: Int) -> Bool {
  every told in @years {
    if told.may_stay_through_grade is some(last_grade)
        and pupil.school() is some(school)
        and every year in first..=told.year { @shows_school(year, school) } {
      is_promised(home, pupil, told.year, pupil.kindergarten_year + last_grade)
    }
  }
}

spec fn is_in_order(years: [SchoolYear]) -> Bool {
  every j in 0..years.size {
    every i in 0..j { years[i].year < years[j].year }
  }
}

// A year has a move just if the child leaves the school that was shown before it, even for none.
// The move names that school.
spec fn explains_moves(years: [SchoolYear]) -> Bool {
  years.first()?.move is none
    and every at in 1..years.size { explains_move(years[at - 1], years[at]) }
}

spec fn explains_move(earlier: SchoolYear, later: SchoolYear) -> Bool {
  later.move?.from == if later.school == earlier.school { none } else { earlier.school }
}

// What its move's message says of that year's plan is true. The last three reasons are about the
// child's past instead.
spec fn has_true_reason(shown: SchoolYear, home: Home) -> Bool {
  opaque
  move = shown.move else return true
  layers = home.timeline.layers
  move.message == move.reason.sentence and match move.reason {
    :grade_goes_elsewhere => any school: SchoolId, below: SchoolId {
      school != below
        and is_default(layers, home.number, shown.grade, shown.year, school)
        and is_default(layers, home.number, shown.grade - 1, shown.year, below)
    }
    :not_listed => every school: SchoolId {
      not is_default(layers, home.number, shown.grade, shown.year, school)
    }
    :school_closed => if home.timeline.in_force(shown.year) is some(plan) {
      plan.outline.school(move.from) is none
    }
    :grades_changed | :finished_school => if home.timeline.in_force(shown.year) is some(plan)
        and plan.outline.school(move.from) is some(school) {
      not (school.grades.first <= shown.grade <= school.grades.last)
    }
    :boundary_changed | :sibling_place_ended | :outside_area => true
  }
}

// It names the address's default school, and its basis is `area` just if the child is there.
spec fn has_true_default(shown: SchoolYear, home: Home) -> Bool {
  opaque
  (shown.basis == :area) == (shown.school is not none and shown.school == shown.default_school)
    and every school: SchoolId {
      (shown.default_school == school)
        == is_default(home.timeline.layers, home.number, shown.grade, shown.year, school)
    }
}

// It gives the child a school in each coming year in which their address has one for their grade.
spec fn Forecast.misses_no_year(self, home: Home, pupil: Pupil, first: Int) -> Bool {
  every year: Int {
    if year >= first and has_default(home, pupil.kindergarten_year, year) {
      any shown in @years {
        shown.year == year
          and shown.grade == year - pupil.kindergarten_year
          and shown.school is not none
      }
    }
  }
}

// It has the year after each one at a school, if that year's plan had the child's next grade or
// they have a school later on. So by `explains_moves`, they're told if they have to leave.
spec fn Forecast.hides_no_move(self, home: Home) -> Bool {
  every shown in @years {
    if shown.school is not none
        and (is_plans_grade(home, shown.grade + 1, shown.year)
          or any later in @years { later.year > shown.year and later.school is not none }) {
      has_year(@years, shown.year + 1)
    }
  }
}

spec fn is_plans_grade(home: Home, grade: Int, year: Int) -> Bool {
  opaque

  claim if result { grade <= 12 }

  any at, plan in home.timeline.layers {
    is_plan_in_force(home.timeline.layers, at, year)
      and plan.outline.grades.first <= grade <= plan.outline.grades.last
  }
}

// Under a plan, a year has a warning just if it shows a school that has no class for the child.
spec fn warns_of_no_class(shown: SchoolYear, home: Home) -> Bool {
  opaque
  layer = home.timeline.in_force(shown.year) else return true
  (shown.warning is none)
    == if shown.school is some(id) {
      layer.outline.school(id) is some(school)
        and school.grades.first <= shown.grade <= school.grades.last
    }
}

// All that's proved of a pupil's forecast from the year `first`.
pub spec fn Forecast.is_right_for(self, home: Home, pupil: Pupil, first: Int) -> Bool {
  opaque
  @misses_no_promise(home, pupil, first)
    and @invents_no_promise(home, pupil, first)
    and @misses_no_year(home, pupil, first)
    and @hides_no_move(home)
    and is_in_order(@years)
    and explains_moves(@years)
    and every shown in @years {
      @keeps_to(shown)
        and has_true_default(shown, home)
        and warns_of_no_class(shown, home)
        and has_true_reason(shown, home)
    }
}

// Returns a forecast for each pupil, from `first` until the district has no more grades for them.
pub fn forecast(home: Home, family: [Pupil], first: Int) -> List<Forecast> {
  claim result.size == family.size
    and every i in 0..family.size { result[i].is_right_for(home, family[i], first) }

  last = family.map(pupil => pupil.kindergarten_year + 12).max() else first
  families = placement.follow(home, family, first, last)
  var found = List<Forecast>()
  for child, pupil in family {
    one = write_up(home, families, child, first)
    spec course = course_of(families, child)
    prove is_course(course, home, pupil, first)
    proof account_is_right(one, course, home, pupil, first)
    found.push(one)
  }

  found
}

fn write_up(home: Home, families: [List<Pupil>], child: Size, first: Int) -> Forecast {
  proved require every pupils in families { child < pupils.size }
  claim is_account_of(result.years, course_of(families, child), home, first)
  claim is_in_order(result.years) and explains_moves(result.years)
  claim every shown in result.years { has_true_reason(shown, home) }
  claim has_every_loss(result.years, course_of(families, child), home, first)

  spec course = course_of(families, child)
  var years = List<SchoolYear>()
  for at, pupils in families {
    invariant every shown in years {
      first <= shown.year < first + at and describes(shown, home, course[shown.year - first])
    }

    var year = describe(home, pupils, child, first + at)
    is_shown = year.school is not none
      or home.timeline.is_school_age(year.grade, year.year)
      or leaves_early(home, families, child, at, year)
    if not is_shown { continue }
    if years.last() is some(earlier) { year.move = move_between(home, earlier, year) }
    years.push(year)
  }

  Forecast { years }
}

// The child had a school until `lost`, the year at `at`, and hasn't just outgrown the district.
fn leaves_early(
  home: Home,
  families: [List<Pupil>],
  child: Size,
  at: Size,
  lost: SchoolYear,
) -> Bool {
  if at == 0 or families[at - 1][child].enrolled is none { return false }
  (home.timeline.in_force(lost.year - 1) is some(plan) and plan.outline.grades.has(lost.grade))
    or families[at..].any(pupils => pupils[child].enrolled is not none)
}

fn describe(home: Home, family: [Pupil], child: Size, year: Int) -> SchoolYear {
  claim result.year == year and result.move is none and describes(result, home, family[child])

  pupil = family[child]
  grade = pupil.grade(year)
  school = pupil.school()
  lacks_class = school is some(id) and not teaches_in_year(home.timeline.layers, id, grade, year)
  SchoolYear {
    year,
    grade,
    plan: home.timeline.in_force(year)?.plan_id,
    school,
    school_name: school.map(id => home.timeline.school_name(id, year)) else none,
    basis: placement.basis(home, family, child, year),
    default_school: home.default_school(grade, year),
    may_stay_through_grade: promised_through(home, pupil, year),
    move: none,
    warning: if lacks_class { no_class_warning } else { none },
  }
}

fn move_between(home: Home, earlier: SchoolYear, later: SchoolYear) -> Move? {
  claim (result is not none) == (earlier.school is not none and earlier.school != later.school)
  claim if result is some(move) { earlier.school == move.from }
  claim has_true_reason(SchoolYear { ..later, move: result }, home)

  left = try earlier.school
  if later.school == left { return none }
  basis = earlier.basis else panic("a pupil who has a school has a basis")
  reason = reason_for_leaving(home, left, basis, later.grade, later.year)
  explanation = home.default_range(later.grade, later.year)?.explanation
  Move { from: left, reason, message: reason.sentence, explanation }
}

// `basis` is why the pupil was at `school` last year, and `grade` is the one that they enter now.
fn reason_for_leaving(home: Home, school: SchoolId, basis: Basis, grade: Int, year: Int) -> Reason {
  now = home.timeline.school(school, year)
  if not (now is some(open) and open.grades.has(grade)) {
    if (home.timeline.school(school, year - 1) else now) is some(was) and grade > was.grades.last {
      return :finished_school
    }

    return if now is none { :school_closed } else { :grades_changed }
  }

  sent_to = home.default_school(grade, year) else return :not_listed
  is_split = home.default_school(grade - 1, year) is some(below) and below != sent_to
  match basis {
    :area => if is_split and home.default_school(grade, year - 1) != school {
      :grade_goes_elsewhere
    } else {
      :boundary_changed
    }
    :sibling => :sibling_place_ended
    :right_to_stay | :outside_area | :not_yet_listed => :outside_area
  }
}
