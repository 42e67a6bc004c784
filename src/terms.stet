// The small values that every part of a plan is written in.
import error
import json { Json }
import time
import unicode

// A school year is named for the calendar year in which it starts, so 2027 is 2027-28.
pub type Year = Int where 1900 <= it <= 2200

// A new school year starts on the first of July.
pub fn school_year(now: Moment) -> Int {
  date = time.date(now)
  if date.month >= 7 { date.year } else { Int(date.year) - 1 }
}

expect school_year(time.parse("2027-06-30T23:59:59Z") else panic("it's a time")) == 2026
expect school_year(time.parse("2027-07-01T00:00:00Z") else panic("it's a time")) == 2027

pub type Name = Text where it.size <= 200 and not unicode.trim(it).is_empty()

// A name may have a slash, as 24 1/2 Rd does, so a route can't take it as a plain `:name`.
pub fn name_in_path(text: Str) -> Name { error.found(Name.of(text)) }

// Grade 0 is kindergarten.
pub type Grade = Int where 0 <= it <= 12

pub data Grades is Json { first: Grade, last: Grade }
  where first <= last, "can't end before they begin"

pub fn Grades.has(self, grade: Int) -> Bool { @first <= grade <= @last }

pub fn Grades.has_all(self, other: Grades) -> Bool { @first <= other.first and other.last <= @last }

// A school's id is how one plan's schools are matched with another's, so it has one spelling.
pub type SchoolId = Text
  where is_school_id(it), "must be 1 to 40 lower-case letters, digits or dashes"

fn is_school_id(text: Str) -> Bool {
  1 <= text.size <= 40 and text.bytes.all(byte => byte is 'a'..='z' | '0'..='9' | '-')
}

pub type HouseNumber = Int where 0 <= it <= 999_999
