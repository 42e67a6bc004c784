// Finds what keeps a street from giving each of its addresses exactly one school.
import json { Json }
import ./outlines { Outline }
import ./streets { applies, is_in_force, is_only_one_in_force, Range, Street }
import ./terms { Grades, HouseNumber, SchoolId, Year }

// Ranges never end, so an address that has a school in the plan's first year always has one.
pub data Gap is Json { number: HouseNumber, grades: List<Int> }

// Two ranges, by their positions in the street, and the numbers and grades that they share.
pub data Overlap is Json {
  ranges: (Int, Int),
  from: HouseNumber,
  to: HouseNumber,
  grades: Grades,
  start_year: Year,
}

// A range whose school isn't in the plan, or doesn't teach all of its grades.
pub data WrongSchool is Json { range: Int, school: SchoolId }

pub data Faults { gaps: List<Gap>, overlaps: List<Overlap>, wrong_schools: List<WrongSchool> }

pub fn Faults.is_empty(self) -> Bool {
  @gaps.is_empty() and @overlaps.is_empty() and @wrong_schools.is_empty()
}

// Each listed address has exactly one range in force for each grade, in every year from the plan's
// first, and that range's school teaches the grade. So has any other number, wherever a range
// applies to it, which is what an added house relies on.
pub spec fn is_covered(street: Street, outline: Outline) -> Bool {
  opaque
  (every number in street.numbers {
    every grade: Int, year: Int {
      if outline.grades.first <= grade <= outline.grades.last and year >= outline.first_year {
        has_one_school(street, outline, number, grade, year)
      }
    }
  })
    and every number: Int, grade: Int, year: Int {
      if any range in street.ranges { applies(range, number, grade, year) } {
        has_one_school(street, outline, number, grade, year)
      }
    }
}

pub spec fn has_one_school(
  street: Street,
  outline: Outline,
  number: Int,
  grade: Int,
  year: Int,
) -> Bool {
  any at in 0..street.ranges.size {
    is_only_one_in_force(street.ranges, at, number, grade, year)
      and outline.any_with_id_teaches(street.ranges[at].school, grade)
  }
}

pub fn faults(street: Street, outline: Outline) -> Faults {
  claim if result.is_empty() { is_covered(street, outline) }

  found = Faults {
    gaps: gaps(street, outline),
    overlaps: overlaps(street.ranges),
    wrong_schools: wrong_schools(street.ranges, outline),
  }

  prove if found.is_empty() {
    every number in street.numbers {
      every grade: Int, year: Int {
        if outline.grades.first <= grade <= outline.grades.last and year >= outline.first_year {
          is_only_one_in_force(
            street.ranges,
            latest(street.ranges, number, grade, year),
            number,
            grade,
            year,
          )
        }
      }
    }
  }

  prove if found.is_empty() {
    every number: Int, grade: Int, year: Int {
      if any range in street.ranges { applies(range, number, grade, year) } {
        is_only_one_in_force(
          street.ranges,
          latest(street.ranges, number, grade, year),
          number,
          grade,
          year,
        )
      }
    }
  }

  found
}

// The position of the range that applies and started last, or -1 if none applies.
spec fn latest(ranges: [Range], number: Int, grade: Int, year: Int) -> Int {
  claim if result == -1 {
    every range in ranges { not applies(range, number, grade, year) }
  } else {
    is_in_force(ranges, result, number, grade, year)
  }

  last = ranges.last() else return -1
  best = latest(ranges[..ranges.size - 1], number, grade, year)
  if applies(last, number, grade, year)
      and (best == -1 or last.start_year >= ranges[best].start_year) {
    ranges.size - 1
  } else {
    best
  }
}

fn gaps(street: Street, outline: Outline) -> List<Gap> {
  claim result.is_empty() == every number in street.numbers {
    every grade in outline.grades.first..=outline.grades.last {
      any range in street.ranges { applies(range, number, grade, outline.first_year) }
    }
  }

  street.numbers.filter_map(number => {
    grades = missing_grades(street.ranges, number, outline.grades, outline.first_year)
    if grades.is_empty() { none } else { Gap { number, grades } }
  })
}

pub spec fn has_no_gap(street: Street, outline: Outline, number: Int) -> Bool {
  every grade in outline.grades.first..=outline.grades.last {
    any range in street.ranges { applies(range, number, grade, outline.first_year) }
  }
}

// The number needn't be listed.
pub fn leaves_no_gap(street: Street, outline: Outline, number: HouseNumber) -> Bool {
  claim result == has_no_gap(street, outline, number)

  missing_grades(street.ranges, number, outline.grades, outline.first_year).is_empty()
}

fn missing_grades(ranges: [Range], number: Int, wanted: Grades, year: Int) -> List<Int> {
  claim every grade: Int {
    result.has(grade)
      == (wanted.first <= grade <= wanted.last
        and every range in ranges { not applies(range, number, grade, year) })
  }

  served = ranges.filter_map(range => if range.has_number(number) and range.start_year <= year {
    range.grades
  } else {
    none
  })

  var missing = List<Int>()
  for grade in wanted.first..wanted.last + 1 {
    if not served.any(grades => grades.has(grade)) { missing.push(grade) }
  }

  missing
}

spec fn clash(a: Range, b: Range) -> Bool {
  a.start_year == b.start_year and any number: Int, grade: Int {
    applies(a, number, grade, a.start_year) and applies(b, number, grade, a.start_year)
  }
}

// An overlap counts even where no address is listed, since the ranges themselves are published.
fn overlaps(ranges: [Range]) -> List<Overlap> {
  claim result.is_empty() == every j in 0..ranges.size {
    every i in 0..j { not clash(ranges[i], ranges[j]) }
  }

  var found = List<Overlap>()
  for j, b in ranges {
    for i in 0..j {
      a = ranges[i]
      if not do_overlap(a, b) { continue }
      found.push(Overlap {
        ranges: (i, j),
        from: max(a.from, b.from),
        to: min(a.to, b.to),
        grades: Grades {
          first: max(a.grades.first, b.grades.first),
          last: min(a.grades.last, b.grades.last),
        },
        start_year: a.start_year,
      })
    }
  }

  found
}

fn do_overlap(a: Range, b: Range) -> Bool {
  claim result == clash(a, b)

  // If they share any number, they share the lowest odd or the lowest even one that both reach.
  low = max(a.from, b.from)
  grade = max(a.grades.first, b.grades.first)
  prove if a.has_number(low)
      and b.has_number(low)
      and a.grades.has(grade)
      and b.grades.has(grade)
      and a.start_year == b.start_year {
    applies(a, low, grade, a.start_year) and applies(b, low, grade, a.start_year)
  }

  prove if a.has_number(low + 1)
      and b.has_number(low + 1)
      and a.grades.has(grade)
      and b.grades.has(grade)
      and a.start_year == b.start_year {
    applies(a, low + 1, grade, a.start_year) and applies(b, low + 1, grade, a.start_year)
  }

  a.start_year == b.start_year
    and a.grades.has(grade)
    and b.grades.has(grade)
    and ((a.has_number(low) and b.has_number(low))
      or (a.has_number(low + 1) and b.has_number(low + 1)))
}

fn wrong_schools(ranges: [Range], outline: Outline) -> List<WrongSchool> {
  claim result.is_empty()
    == every range in ranges { outline.teaches_all(range.school, range.grades) }

  var found = List<WrongSchool>()
  for at, range in ranges {
    if not outline.teaches_all(range.school, range.grades) {
      found.push(WrongSchool { range: at, school: range.school })
    }
  }

  found
}
