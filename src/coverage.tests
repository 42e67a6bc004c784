import ./examples { grades, main_street, odd_side_to_elm, outline_for, range_to }

fn faults_with(take changes: List<Range>) -> Faults {
  faults(main_street(changes), outline_for(2027))
}

test "a phased change is no fault" {
  expect faults_with([]).is_empty()
  expect faults_with([odd_side_to_elm(2027), range_to("oak", grades(0, 2), 2029)]).is_empty()
}

test "a gap names the address and the grades that have no school" {
  var street = main_street()
  street.ranges[1].to = 3
  expect faults(street, outline_for(2027)).gaps == [Gap { number: 4, grades: [6, 7, 8] }]
}

test "a range that starts after the plan does leaves a gap until then" {
  var street = main_street()
  street.ranges[0].start_year = 2028
  expect faults(street, outline_for(2027)).gaps.size == 4
  expect faults(street, outline_for(2028)).is_empty()
}

test "ranges overlap if they start together and share a number and a grade" {
  odd = Range { ..odd_side_to_elm(2030), to: 51 }
  both = Range { ..range_to("oak", grades(5, 5), 2030), from: 50 }
  expect faults_with([odd, both]).overlaps
    == [Overlap { ranges: (2, 3), from: 50, to: 51, grades: grades(5, 5), start_year: 2030 }]
  expect faults_with([odd, Range { ..both, side: :even }]).is_empty()
  expect faults_with([Range { ..odd, to: 50 }, both]).is_empty()
  expect faults_with([Range { ..odd, grades: grades(0, 4) }, both]).is_empty()
}

test "a range can't send pupils to a school that doesn't teach them" {
  expect faults_with([
    range_to("oak", grades(5, 6), 2030),
    range_to("ash", grades(0, 0), 2030),
  ]).wrong_schools
    == [WrongSchool { range: 2, school: "oak" }, WrongSchool { range: 3, school: "ash" }]
}
