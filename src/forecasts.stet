// What a parent is told: each child's school for each coming year, and the reason for any move.
import json { Json }
import ./placement { Basis }
import ./promises { promised_through }
import ./pupils { Pupil }
import ./terms { Grade, SchoolId }
import ./timelines { Home }

pub table Reason       | sentence: Str {
  finished_school      | "Your child has finished that school's last grade."
  school_closed        | "That school is no longer one of the district's."
  grades_changed       | "That school no longer teaches your child's grade."
  boundary_changed     | "Your address has been moved to another school's area."
  grade_goes_elsewhere | "At your address, this grade goes to a different school from the one below it."
  sibling_place_ended  | "Your child was there with a sibling, and that exception has ended."
  outside_area         | "That isn't your address's school, and no rule lets your child stay."
}

pub Reason is Json

// `explanation` is what the planners wrote about the range that now applies.
pub data Move is Json { from: SchoolId, reason: Reason, message: Text, explanation: Text? }

// `school` is none in a year for which the address isn't listed.
pub data SchoolYear is Json {
  year: Int,
  grade: Int,
  plan: Text?,
  school: SchoolId?,
  school_name: Text?,
  basis: Basis?,
  default_school: SchoolId?,
  may_stay_through_grade: Grade?,
  move: Move?,
}

pub data Forecast is Json { years: List<SchoolYear> }

// Returns a forecast for each pupil, from `first` until they leave the district's last grade.
pub fn forecast(home: Home, family: [Pupil], first: Int) -> List<Forecast> {
  last = family.map(pupil => pupil.kindergarten_year + 12).max() else first
  families = placement.follow(home, family, first, last)
  List.filled_by(family.size, child => {
    var years = List<SchoolYear>()
    for at, pupils in families {
      var year = describe(home, pupils, child, first + at)
      if year.school is none and not home.timeline.is_school_age(year.grade, year.year) { continue }
      if years.last() is some(earlier) and earlier.year == year.year - 1 {
        year.move = move_between(home, earlier, year)
      }

      years.push(year)
    }

    Forecast { years }
  })
}

fn describe(home: Home, family: [Pupil], child: Size, year: Int) -> SchoolYear {
  pupil = family[child]
  grade = pupil.grade(year)
  school = pupil.school()
  SchoolYear {
    year,
    grade,
    plan: home.timeline.in_force(year)?.plan_id,
    school,
    school_name: school.map(id => home.timeline.school_name(id, year)) else none,
    basis: placement.basis(home, family, child, year),
    default_school: home.default_school(grade, year),
    may_stay_through_grade: promised_through(home, pupil, year),
    move: none,
  }
}

fn move_between(home: Home, earlier: SchoolYear, later: SchoolYear) -> Move? {
  claim (result is not none)
    == (earlier.school is not none and later.school is not none and earlier.school != later.school)

  (left, joined) = (try earlier.school, try later.school)
  if left == joined { return none }
  basis = earlier.basis else panic("a pupil who has a school has a basis")
  reason = reason_for_leaving(home, left, basis, later.grade, later.year)
  explanation = home.default_range(later.grade, later.year)?.explanation
  Move { from: left, reason, message: reason.sentence, explanation }
}

// `basis` is why the pupil was at `school` last year, and `grade` is the one that they enter now.
fn reason_for_leaving(home: Home, school: SchoolId, basis: Basis, grade: Int, year: Int) -> Reason {
  now = home.timeline.school(school, year)
  if not (now is some(open) and open.grades.has(grade)) {
    if (home.timeline.school(school, year - 1) else now) is some(was) and grade > was.grades.last {
      return :finished_school
    }

    return if now is none { :school_closed } else { :grades_changed }
  }

  match basis {
    :area => if home.default_school(grade, year - 1) == school {
      :boundary_changed
    } else {
      :grade_goes_elsewhere
    }
    :sibling => :sibling_place_ended
    :right_to_stay | :outside_area => :outside_area
  }
}
