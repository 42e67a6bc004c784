// Works out where the children of one home go to school, year by year.
import json { Json }
import ./promises { is_promised, promised_through }
import ./pupils { Enrollment, Pupil }
import ./terms { SchoolId }
import ./timelines { has_default, Home, teaches_in_year }

// Returns the family as it is in each of the years from `first` to `last`. In the first, those who
// are enrolled are where they say they are.
pub fn follow(home: Home, family: [Pupil], first: Int, last: Int) -> List<List<Pupil>> {
  // A pupil who holds a promise next year doesn't move until they finish the school's last grade.
  claim every i in 0..family.size {
    every now in 0..result.size {
      every later in now..result.size {
        if is_promised(home, result[now][i], first + now + 1, first + later) {
          result[later][i] == result[now][i]
        }
      }
    }
  }

  claim result.size == max(last - first + 1, 1)
    and every pupils in result { pupils.size == family.size }
  claim every i in 0..family.size {
    if family[i].enrolled is not none { result[0][i] == family[i] }
  }

  // A pupil keeps their age, and their enrollment for as long as they keep their school.
  claim every i in 0..family.size {
    every now in 0..result.size {
      result[now][i].kindergarten_year == family[i].kindergarten_year
        and if every earlier in 0..=now { result[earlier][i].school() == family[i].school() } {
          result[now][i] == family[i]
        }
    }
  }

  // Nobody is without a school in a year in which their address has one.
  claim every i in 0..family.size {
    every now in 0..result.size {
      if has_default(home, family[i].kindergarten_year, first + now) {
        result[now][i].enrolled is not none
      }
    }
  }

  anchors = promised_schools(home, family, first)
  var years: List<List<Pupil>> = [
    family.map(pupil => if pupil.enrolled is none {
      place(home, pupil, anchors, first)
    } else {
      pupil
    }),
  ]

  for year in first + 1..last + 1 {
    invariant years.size == year - first and every pupils in years { pupils.size == family.size }
    invariant every i in 0..family.size {
      every now in 0..years.size {
        every later in now..years.size {
          if is_promised(home, years[now][i], first + now + 1, first + later) {
            years[later][i] == years[now][i]
          }
        }
      }
    }

    years.push(place_all(home, years[years.size - 1], year))
  }

  years
}

fn place_all(home: Home, family: [Pupil], year: Int) -> List<Pupil> {
  claim result.size == family.size and every i in 0..family.size {
    result[i].kindergarten_year == family[i].kindergarten_year
      and if is_promised(home, family[i], year, year) or result[i].school() == family[i].school() {
        result[i] == family[i]
      }
  }

  claim every i in 0..family.size {
    if has_default(home, family[i].kindergarten_year, year) { result[i].enrolled is not none }
  }

  anchors = promised_schools(home, family, year)
  family.map(pupil => place(home, pupil, anchors, year))
}

// The schools where someone in the family has the right to stay. Only these let a sibling in, so a
// sibling's place can't be handed down to the next child. They're in the order that a sibling
// chooses: the right that lasts until the latest year first, and then by id.
fn promised_schools(home: Home, family: [Pupil], year: Int) -> List<SchoolId> {
  var stays = family.filter_map(pupil => {
    last_year = pupil.kindergarten_year + try promised_through(home, pupil, year)
    (last_year, try pupil.school())
  })

  stays.sort_by(((last_year, school)) => (-last_year, school[..]))
  stays.map(((_, school)) => school)
}

// A pupil who may stay where they are does. Otherwise they join a sibling if they may, and go to
// their default school if not.
fn place(home: Home, pupil: Pupil, anchors: [SchoolId], year: Int) -> Pupil {
  if promised_through(home, pupil, year) is not none { return pupil }
  grade = pupil.grade(year)
  default_school = home.default_school(grade, year)
  with_siblings = anchors.filter(school => admits_sibling(home, school, grade, year))
  if pupil.school() is some(present) {
    if default_school == present or with_siblings.has(present) { return pupil }

    // No plan has moved them yet, and the one that lists their address may let them stay.
    if home.is_yet_to_be_listed(year)
        and teaches_in_year(home.timeline.layers, present, grade, year) {
      return pupil
    }
  }

  school = with_siblings.first() else default_school
  Pupil { ..pupil, enrolled: school.map(id => Enrollment { school: id, since: year }) }
}

fn admits_sibling(home: Home, school: Str, grade: Int, year: Int) -> Bool {
  layer = home.timeline.in_force(year) else return false
  layer.outline.sibling_rules.any(
    rule => rule.start_year <= year and rule.grades.has(grade) and rule.school == school
  )
}

// Why a pupil is at their school. `outside_area` is for one who is enrolled there now, with no rule
// that lets them, and `not_yet_listed` for one whose address is in no school's area until later.
pub type Basis = area | right_to_stay | sibling | outside_area | not_yet_listed
pub Basis is Json

// Returns none for a child who has no school.
pub fn basis(home: Home, family: [Pupil], child: Size, year: Int) -> Basis? {
  pupil = family[child]
  school = try pupil.school()
  grade = pupil.grade(year)
  if home.default_school(grade, year) == school { return :area }
  if promised_through(home, pupil, year) is not none { return :right_to_stay }
  has_sibling =
    admits_sibling(home, school, grade, year) and promised_schools(home, family, year).has(school)
  if has_sibling { return :sibling }
  if home.is_yet_to_be_listed(year) { :not_yet_listed } else { :outside_area }
}
