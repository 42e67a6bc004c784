// The part of a plan that isn't about any one street.
import error
import json { Json }
import ./terms { Grade, Grades, Name, SchoolId, Year }

pub type Capacity = Int where 0 <= it <= 1_000_000

pub data School is Json { id: SchoolId, name: Name, grades: Grades, capacity: Capacity }

pub type Schools = List<School> where it.size <= 500

// A promise to the pupils who are at `school` in the year before `start_year`, and who then enter
// one of `grades`. They may stay through the school's last grade.
pub data StayRule is Json { school: SchoolId, grades: Grades, start_year: Year }

pub type StayRules = List<StayRule> where it.size <= 1_000

// From `start_year`, a child in one of `grades` may go to `school` while a brother or sister has
// the right to stay there. It's no promise, and ends with its plan.
pub data SiblingRule is Json { school: SchoolId, grades: Grades, start_year: Year }

pub type SiblingRules = List<SiblingRule> where it.size <= 1_000

pub type RetiredGrades = List<Grade> where it.size <= 13

// A plan is a whole map of the district, from `first_year` on.
pub data Outline is Json {
  title: Name,
  first_year: Year,
  grades: Grades = Grades { first: 0, last: 12 },  // The grades that the district teaches.
  retired_grades: RetiredGrades = [],  // Those of an official plan that it stops teaching.
  cancels: List<Text> = [],  // The ids of the adopted plans that it's meant to keep from starting.
  schools: Schools,
  stay_rules: StayRules = [],
  sibling_rules: SiblingRules = [],
}

pub fn Outline.school(self, id: Str) -> read School? {
  // The claims about promises call this too, so they wouldn't notice a slip in it.
  claim (result is none) == every school in @schools { school.id != id }
  claim if result is some(found) { found.id == id and @schools.has(found) }

  @schools.first_where(school => school.id == id)
}

pub fn Outline.teaches_all(self, id: Str, grades: Grades) -> Bool {
  @schools.any(school => school.id == id and school.grades.has_all(grades))
}

// These two are for claims. They differ only if two schools have the same id, which `mistake`
// refuses but proofs don't assume. A range needs any school with its id, and a promise the one that
// `school` finds.
pub spec fn Outline.any_with_id_teaches(self, id: Str, grade: Int) -> Bool {
  any school in @schools {
    school.id == id and school.grades.first <= grade <= school.grades.last
  }
}

pub spec fn Outline.first_with_id_teaches(self, id: Str, grade: Grade) -> Bool {
  @school(id) is some(school) and school.grades.first <= grade <= school.grades.last
}

pub table Mistake       | message: error.Sentence {
  repeated_school       | "Two schools have the same id."
  school_outside_grades | "A school has a grade that isn't one of the plan's."
  retired_grade_taught  | "A grade can't be both one of the plan's and retired."
  rule_outside_school   | "A rule is for a school that isn't in the plan, or a grade that it doesn't teach."
  promise_before_plan   | "A right to stay can't start before its plan does."
}

// Returns why the outline contradicts itself, if it does.
pub fn Outline.mistake(self) -> Mistake? {
  if Set.of(@schools.map(school => school.id)).size < @schools.size { return :repeated_school }
  if not @schools.all(school => @grades.has_all(school.grades)) { return :school_outside_grades }
  if @retired_grades.any(grade => @grades.has(grade)) { return :retired_grade_taught }
  for rule in @stay_rules {
    if not @teaches_all(rule.school, rule.grades) { return :rule_outside_school }
    if rule.start_year < @first_year { return :promise_before_plan }
  }

  if not @sibling_rules.all(rule => @teaches_all(rule.school, rule.grades)) {
    return :rule_outside_school
  }

  none
}
