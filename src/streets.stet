// One street of a plan: its addresses, and the ranges that send them to schools.
import json { Json }
import unicode
import ./terms { Grades, HouseNumber, SchoolId, Year }

pub type Side = odd | even | both
pub type Explanation = Text where it.size <= 500

// A range lasts until one with a later `start_year` takes the same address and grade. That's how a
// change is phased in.
pub data Range is Json {
  from: HouseNumber,
  to: HouseNumber,
  side: Side,
  grades: Grades,
  start_year: Year,
  school: SchoolId,
  explanation: Explanation? = none,  // Shown to the parents whose children it moves.
} where from <= to, "can't end before it begins"

pub fn Range.has_number(self, number: Int) -> Bool {
  is_on_side = match @side {
    :odd => number % 2 == 1
    :even => number % 2 == 0
    :both => true
  }

  @from <= number <= @to and is_on_side
}

fn Range.applies_to(self, number: Int, grade: Int, year: Int) -> Bool {
  @has_number(number) and @grades.has(grade) and @start_year <= year
}

pub type Numbers = List<HouseNumber> where it.size <= 5_000
pub type Ranges = List<Range> where it.size <= 200

// `numbers` are the listed addresses. A range may also cover numbers where there's no home.
// `retired` are those that an official plan lists, and that this one leaves out on purpose.
pub data Street is Json { name: Text, numbers: Numbers, retired: Numbers = [], ranges: Ranges }

// Two spellings are the same street if they differ only in case, or in the spaces and periods
// between their words.
pub fn street_key(name: Str) -> Text {
  unicode.words(unicode.name_key(name.replace(".", " "))).join(" ")
}

// What's left of a `street_key` without its spaces and apostrophes. It has no periods already.
pub fn loose_key(key: Str) -> Text {
  key.replace(" ", "").replace("'", "").replace("‘", "").replace("’", "")
}

// A `street_key` with its three kinds of apostrophe made the same.
pub fn straight_key(key: Str) -> Text { key.replace("‘", "'").replace("’", "'") }

// `street` differs from `key` in its kinds of apostrophe at most, and `other` differs in more.
pub spec fn is_closer(street: Str, other: Str, key: Str) -> Bool {
  straight_key(street) == straight_key(key) and straight_key(other) != straight_key(key)
}

pub spec fn are_twins(one: Str, other: Str, key: Str) -> Bool {
  one != other
    and straight_key(one) == straight_key(key)
    and straight_key(other) == straight_key(key)
}

// Chooses the street that a parent means by `key`, from those that share its `loose_key`. Unless
// one is closer than all the others, it's `key` itself, which is either a street's own spelling or
// finds nothing.
pub fn meant_key(key: Str, alike: [Text]) -> Text {
  claim result == key
    or (alike.has(result)
      and every other in alike { other == result or is_closer(result, other, key) })
  claim every best in alike {
    if every other in alike { other == best or is_closer(best, other, key) } { result == best }
  }

  if alike.has(key) { return key }
  sole(twins(key, alike)) else sole(alike) else key
}

// `key` is no street's own spelling, and several differ from it only in their kinds of apostrophe.
pub fn has_apostrophe_tie(key: Str, alike: [Text]) -> Bool {
  claim result
    == (not alike.has(key) and any one in alike {
      any other in alike { are_twins(one, other, key) }
    })

  closest = twins(key, alike)
  not alike.has(key) and not closest.is_empty() and sole(closest) is none
}

fn twins(key: Str, alike: [Text]) -> List<Text> {
  straight = straight_key(key)
  alike.filter(other => straight_key(other) == straight)
}

fn sole(keys: [Text]) -> Text? {
  first = try keys.first()
  if keys.all(other => other == first) { first } else { none }
}

// Returns the range that gives an address its default school. It's none if the address isn't
// listed, and in a draft also if there's a gap or an overlap.
pub fn Street.default_range(self, number: HouseNumber, grade: Int, year: Int) -> read Range? {
  claim (result is not none)
    == (@numbers.has(number)
      and any at in 0..@ranges.size { is_only_one_in_force(@ranges, at, number, grade, year) })
  claim if result is some(range) {
    any at in 0..@ranges.size {
      @ranges[at] == range and is_only_one_in_force(@ranges, at, number, grade, year)
    }
  }

  if not @numbers.has(number) { return none }
  @ranges[try sole_range_in_force(@ranges, number, grade, year)]
}

// The same for a number that needn't be listed.
pub fn Street.range_for(self, number: HouseNumber, grade: Int, year: Int) -> read Range? {
  claim every school: SchoolId {
    sends_to(@ranges, number, grade, year, school)
      == (result is some(range) and range.school == school)
  }

  @ranges[try sole_range_in_force(@ranges, number, grade, year)]
}

pub fn Street.has_range(self, number: HouseNumber, grade: Int, year: Int) -> Bool {
  claim result == any range in @ranges { applies(range, number, grade, year) }

  @ranges.any(range => range.applies_to(number, grade, year))
}

fn sole_range_in_force(ranges: [Range], number: Int, grade: Int, year: Int) -> Size? {
  claim if result is some(at) { is_only_one_in_force(ranges, at, number, grade, year) }
  claim if result is none {
    every at in 0..ranges.size { not is_only_one_in_force(ranges, at, number, grade, year) }
  }

  var latest: Size? = none, is_tied = false
  for at, range in ranges {
    invariant match latest {
      none => every i in 0..at { not applies(ranges[i], number, grade, year) }
      some(best) => best < at
        and is_in_force(ranges[..at], best, number, grade, year)
        and is_tied == any i in 0..at {
          i != best
            and applies(ranges[i], number, grade, year)
            and ranges[i].start_year == ranges[best].start_year
        }
    }

    if not range.applies_to(number, grade, year) { continue }

    if latest is some(best) and ranges[best].start_year >= range.start_year {
      is_tied = is_tied or ranges[best].start_year == range.start_year
    } else {
      latest = at
      is_tied = false
    }
  }

  if is_tied { none } else { latest }
}

// The rest says what the ranges mean, for claims. It calls none of the code above.
pub spec fn takes_number(range: Range, number: Int) -> Bool {
  range.from <= number <= range.to
    and (range.side is not :odd or number % 2 != 0)
    and (range.side is not :even or number % 2 == 0)
}

pub spec fn applies(range: Range, number: Int, grade: Int, year: Int) -> Bool {
  takes_number(range, number)
    and range.grades.first <= grade <= range.grades.last
    and range.start_year <= year
}

// The range applies, and hasn't been replaced by one that started later.
pub spec fn is_in_force(ranges: [Range], at: Int, number: Int, grade: Int, year: Int) -> Bool {
  0 <= at < ranges.size and applies(ranges[at], number, grade, year) and every i in 0..ranges.size {
    if applies(ranges[i], number, grade, year) { ranges[i].start_year <= ranges[at].start_year }
  }
}

pub spec fn is_only_one_in_force(
  ranges: [Range],
  at: Int,
  number: Int,
  grade: Int,
  year: Int,
) -> Bool {
  is_in_force(ranges, at, number, grade, year) and every i in 0..ranges.size {
    if is_in_force(ranges, i, number, grade, year) { i == at }
  }
}

pub spec fn sends_to(ranges: [Range], number: Int, grade: Int, year: Int, school: Str) -> Bool {
  any at in 0..ranges.size {
    is_only_one_in_force(ranges, at, number, grade, year) and ranges[at].school == school
  }
}
