// The part of a plan that isn't about any one street.
import error
import json { Json }
import ./terms { Grades, Name, SchoolId, Year }

pub type Capacity = Int where 0 <= it <= 1_000_000

pub data School is Json { id: SchoolId, name: Name, grades: Grades, capacity: Capacity }

pub type Schools = List<School> where it.size <= 500

// A plan is a whole map of the district, from `first_year` on.
pub data Outline is Json {
  title: Name,
  first_year: Year,
  grades: Grades = Grades { first: 0, last: 12 },  // The grades that the district teaches.
  schools: Schools,
}

pub fn Outline.school(self, id: Str) -> read School? {
  @schools.first_where(school => school.id == id)
}

pub fn Outline.teaches(self, id: Str, grades: Grades) -> Bool {
  @schools.any(school => school.id == id and school.grades.has_all(grades))
}

pub table Mistake       | message: error.Sentence {
  repeated_school       | "Two schools have the same id."
  school_outside_grades | "A school has a grade that isn't one of the plan's."
}

// Returns why the outline contradicts itself, if it does.
pub fn Outline.mistake(self) -> Mistake? {
  if Set.of(@schools.map(school => school.id)).size < @schools.size { return :repeated_school }
  if not @schools.all(school => @grades.has_all(school.grades)) { return :school_outside_grades }
  none
}
