// Works out where the children of one home go to school, year by year.
import json { Json }
import ./promises { is_promised, promised_through }
import ./pupils { Enrollment, Pupil }
import ./timelines { Home }

// Returns the family as it is in each of the years from `first` to `last`. In the first, those who
// are enrolled are where they say they are.
pub fn follow(home: Home, family: [Pupil], first: Int, last: Int) -> List<List<Pupil>> {
  // A pupil who holds a promise next year doesn't move until they finish the school's last grade.
  claim every i in 0..family.size {
    every now in 0..result.size {
      every later in now..result.size {
        if is_promised(home, result[now][i], first + now + 1, first + later) {
          result[later][i] == result[now][i]
        }
      }
    }
  }

  claim result.size == max(last - first + 1, 1)
    and every pupils in result { pupils.size == family.size }
  claim every i in 0..family.size {
    if family[i].enrolled is not none { result[0][i] == family[i] }
  }

  var years: List<List<Pupil>> = [
    family.map(pupil => if pupil.enrolled is none { place(home, pupil, first) } else { pupil }),
  ]

  for year in first + 1..last + 1 {
    years.push(years[years.size - 1].map(pupil => place(home, pupil, year)))
  }

  years
}

fn place(home: Home, pupil: Pupil, year: Int) -> Pupil {
  if promised_through(home, pupil, year) is not none { return pupil }
  school = home.default_school(pupil.grade(year), year)
  if school == pupil.school() { return pupil }
  Pupil { ..pupil, enrolled: school.map(id => Enrollment { school: id, since: year }) }
}

// Why a pupil is at their school. `outside_area` is for one who is enrolled there now, with no rule
// that lets them.
pub type Basis = area | right_to_stay | outside_area
pub Basis is Json

pub fn basis(home: Home, pupil: Pupil, year: Int) -> Basis {
  if pupil.school() == home.default_school(pupil.grade(year), year) { return :area }
  if promised_through(home, pupil, year) is not none { :right_to_stay } else { :outside_area }
}
