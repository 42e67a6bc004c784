import ./examples { grades, main_street, outline_for, timeline_of }

test "a draft's lookup leaves out a grade that has no school, and an official one never does" {
  var street = main_street()
  street.ranges[1].grades = grades(7, 8)
  timeline = timeline_of([(outline_for(2026), street)])
  drafted = schools(timeline, 1, 2026, is_official: false)
  expect drafted.grades.map(shown => shown.grade) == [0, 1, 2, 3, 4, 5, 7, 8]
  expect schools(timeline, 1, 2026, is_official: true) fails error.Error { status: 500, .. }
}
