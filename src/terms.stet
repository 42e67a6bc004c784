// The small values that every part of a plan is written in.
import unicode

// A school year is named for the calendar year in which it starts, so 2027 is 2027-28.
pub type Year = Int where 1900 <= it <= 2200

pub type Name = Text where it.size <= 200 and not unicode.trim(it).is_empty()
