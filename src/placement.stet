// Works out where the children of one home go to school, year by year.
import json { Json }
import ./pupils { Enrollment, Pupil }
import ./terms { HouseNumber, SchoolId }
import ./timelines { Timeline }

pub data Home { timeline: read Timeline, number: HouseNumber }

pub fn Home.default_school(self, grade: Int, year: Int) -> SchoolId? {
  @timeline.default_range(@number, grade, year)?.school
}

// Returns the family as it is in each of the years from `first` to `last`. In the first, those who
// are enrolled are where they say they are.
pub fn Home.follow(self, family: [Pupil], first: Int, last: Int) -> List<List<Pupil>> {
  var years: List<List<Pupil>> = [
    family.map(pupil => if pupil.enrolled is none { @place(pupil, first) } else { pupil }),
  ]
  for year in first + 1..last + 1 {
    years.push(years[years.size - 1].map(pupil => @place(pupil, year)))
  }

  years
}

fn Home.place(self, pupil: Pupil, year: Int) -> Pupil {
  school = @default_school(pupil.grade(year), year)
  if school == pupil.school() { return pupil }
  Pupil { ..pupil, enrolled: school.map(id => Enrollment { school: id, since: year }) }
}

// Why a pupil is at their school. `outside_area` is for one who is enrolled there now, with no rule
// that lets them.
pub type Basis = area | outside_area
pub Basis is Json

pub fn Home.basis(self, pupil: Pupil, year: Int) -> Basis {
  if pupil.school() == @default_school(pupil.grade(year), year) { :area } else { :outside_area }
}
