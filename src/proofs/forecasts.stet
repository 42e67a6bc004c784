// Carries what `placement.follow` claims over to the years that a forecast shows. A
// child's *course* is the child as they are in each year, from the first one on.
part of forecasts

spec fn course_of(families: [List<Pupil>], child: Size) -> [Pupil] {
  opaque

  claim result.size == families.size
  claim every i in 0..families.size {
    if child < families[i].size { result[i] == families[i][child] }
  }

  families.map(pupils => pupils.get(child) else Pupil { kindergarten_year: 0, enrolled: none })
}

spec fn is_course(course: [Pupil], home: Home, pupil: Pupil, first: Int) -> Bool {
  course.size > max(pupil.kindergarten_year + 12 - first, 0)
    and (pupil.enrolled is none or course[0] == pupil)
    and every now in 0..course.size {
      course[now].kindergarten_year == pupil.kindergarten_year
        and (course[now] == pupil
          or any earlier in 0..=now { course[earlier].school() != pupil.school() })
        and (course[now].enrolled is not none
          or not has_default(home, pupil.kindergarten_year, first + now))
        and every later in now..course.size {
          if is_promised(home, course[now], first + now + 1, first + later) {
            course[later] == course[now]
          }
        }
    }
}

spec fn describes(shown: SchoolYear, home: Home, pupil: Pupil) -> Bool {
  shown.grade == shown.year - pupil.kindergarten_year
    and shown.school == pupil.school()
    and is_promised_through(home, pupil, shown.year, shown.may_stay_through_grade)
    and (shown.may_stay_through_grade is none or shown.basis is some(:area | :right_to_stay))
    and has_true_default(shown, home)
    and warns_of_no_class(shown, home)
}

spec fn has_year(years: [SchoolYear], year: Int) -> Bool {
  any shown in years { shown.year == year }
}

// Each year is true to the course, and none is left out in which the child has a school.
spec fn is_account_of(years: [SchoolYear], course: [Pupil], home: Home, first: Int) -> Bool {
  (every shown in years {
    first <= shown.year < first + course.size and describes(shown, home, course[shown.year - first])
  })
    and every i in 0..course.size {
      if course[i].enrolled is not none { has_year(years, first + i) }
    }
}

// Nor is the year after one at a school, if the plan had the next grade or a school is still to
// come.
spec fn has_every_loss(years: [SchoolYear], course: [Pupil], home: Home, first: Int) -> Bool {
  every i in 1..course.size {
    if is_owed(course, home, first, i) { has_year(years, first + i) }
  }
}

spec fn is_owed(course: [Pupil], home: Home, first: Int, i: Int) -> Bool {
  1 <= i < course.size
    and course[i - 1].enrolled is not none
    and (is_plans_grade(home, first + i - course[i].kindergarten_year, first + i - 1)
      or any later in i..course.size { course[later].enrolled is not none })
}

proof fn stay_is_shown(
  one: Forecast,
  course: [Pupil],
  home: Home,
  pupil: Pupil,
  first: Int,
  now: Int,
  grade: Int,
  last_grade: Grade,
) {
  require is_course(course, home, pupil, first), is_account_of(one.years, course, home, first)
  require 0 <= now < course.size, first + now - pupil.kindergarten_year <= grade <= last_grade
  require is_promised(home, course[now], first + now, pupil.kindergarten_year + last_grade)

  claim one.shows_stay(pupil.kindergarten_year + grade, grade, course[now].school(), last_grade)

  year = pupil.kindergarten_year + grade
  prove is_promised(home, course[now], first + now + 1, year)
}

proof fn word_is_kept(
  one: Forecast,
  course: [Pupil],
  home: Home,
  pupil: Pupil,
  first: Int,
  told: SchoolYear,
) {
  require is_course(course, home, pupil, first), is_account_of(one.years, course, home, first)
  require first <= told.year < first + course.size, describes(told, home, course[told.year - first])

  claim one.keeps_to(told)

  if told.may_stay_through_grade is some(last_grade) {
    prove every grade in told.grade..=last_grade {
      one.shows_stay(told.year + grade - told.grade, grade, told.school, last_grade)
    } by {
      stay_is_shown(one, course, home, pupil, first, told.year - first, grade, last_grade)
    }
  }
}

proof fn account_is_right(one: Forecast, course: [Pupil], home: Home, pupil: Pupil, first: Int) {
  require is_course(course, home, pupil, first), is_account_of(one.years, course, home, first)
  require is_in_order(one.years), explains_moves(one.years)
  require every shown in one.years { has_true_reason(shown, home) }
  require has_every_loss(one.years, course, home, first)

  claim one.is_right_for(home, pupil, first)

  prove every told in one.years { one.keeps_to(told) } by {
    word_is_kept(one, course, home, pupil, first, told)
  }

  prove every told in one.years {
    if pupil.school() is some(school)
        and every year in first..=told.year { one.shows_school(year, school) } {
      course[told.year - first] == pupil
    }
  } by {
    prove every i in 0..=told.year - first { course[i].school() == pupil.school() } by {
      prove pupil.school() is some(present) and one.shows_school(first + i, present)
    }
  }
}
