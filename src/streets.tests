import ./examples { grades, main_street, odd_side_to_elm, range_to }

fn Street.school(self, number: HouseNumber, grade: Int, year: Int) -> Text? {
  @default_range(number, grade, year)?.school
}

test "a later range takes over just its side, its grades and its years" {
  street = main_street([odd_side_to_elm(2028)])
  expect street.school(1, 5, 2027) == "oak"
  expect street.school(1, 5, 2028) == "elm" and street.school(3, 0, 2200) == "elm"
  expect street.school(2, 5, 2028) == "oak"
  expect street.school(1, 6, 2028) == "hill"
}

test "phases may be written in any order" {
  street = main_street([range_to("elm", grades(0, 1), 2029), range_to("ash", grades(0, 0), 2028)])
  expect street.school(1, 0, 2028) == "ash" and street.school(1, 1, 2028) == "oak"
  expect street.school(1, 0, 2029) == "elm" and street.school(1, 1, 2029) == "elm"
}

test "a range includes both of its ends" {
  street = main_street([Range { ..range_to("elm", grades(0, 5), 2028), from: 2, to: 3 }])
  expect street.numbers.map(number => street.school(number, 0, 2028) else "")
    == ["oak", "elm", "elm", "oak"]
}

test "there's no default for an unlisted address, a gap or an overlap" {
  expect main_street().school(5, 0, 2027) is none
  expect main_street().school(1, 9, 2027) is none and main_street().school(1, 0, 2019) is none
  expect main_street([odd_side_to_elm(2020)]).school(1, 0, 2027) is none
}

expect street_key("  MAIN   St.") == "main st"
expect street_key("Main Street") != street_key("Main St")
