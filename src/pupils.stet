// Children, as a parent or a made-up household describes them.
import error
import json { Json }
import ./terms { SchoolId }

// -1 is the year before kindergarten. A made-up household may have children who aren't born yet.
pub type GradeOrYounger = Int where -15 <= it <= 12

pub type Years = List<Int> where it.size <= 13

pub data Enrollment is Json {
  school: SchoolId,
  since: Int,  // The first year of the pupil's unbroken time at the school.
  // The years in which they were in the same grade as the year before.
  repeated: Years = [],
  // The years in which they were more than a grade above the year before, once for each that they
  // skipped.
  skipped: Years = [],
}

// It's the same time at the same school as `earlier`, with these years added in any order.
pub spec fn Enrollment.continues(self, earlier: Enrollment, repeats: [Int], skips: [Int]) -> Bool {
  @school == earlier.school
    and @since == earlier.since
    and is_permutation(@repeated, earlier.repeated + repeats)
    and is_permutation(@skipped, earlier.skipped + skips)
}

// A child in one particular school year.
pub data Child is Json { grade: GradeOrYounger, enrolled: Enrollment? = none }

pub type Children = List<Child> where 1 <= it.size <= 12

// Refuses a description that can't be true in `year`.
pub fn Child.check(self, year: Int) {
  enrolled = @enrolled else return
  error.check(@grade >= 0, "A child can't be enrolled before kindergarten.", code: "bad_child")
  error.check(
    enrolled.since <= year,
    "An enrollment can't start after the year asked about.",
    code: "bad_child",
  )

  is_possible = enrolled.repeated.all(repeated => repeated <= year)
    and Set.of(enrolled.repeated).size == enrolled.repeated.size
  error.check(
    is_possible,
    "List each repeated year once, and none that's still to come.",
    code: "bad_child",
  )

  error.check(
    enrolled.skipped.all(skipped => skipped <= year and not enrolled.repeated.has(skipped)),
    "A grade can't be skipped in a repeated year, or in one that's still to come.",
    code: "bad_child",
  )
}

// A child who is followed from year to year.
pub data Pupil { kindergarten_year: Int, enrolled: Enrollment? }

pub fn Child.pupil(self, year: Int) -> Pupil {
  Pupil { kindergarten_year: year - @grade, enrolled: @enrolled }
}

// This holds from the year asked about on. Before then, the pupil may have repeated or skipped a
// grade.
pub fn Pupil.grade(self, year: Int) -> Int { year - @kindergarten_year }

pub fn Pupil.school(self) -> SchoolId? { @enrolled?.school }
