// Takes generated districts through years of adoptions, and checks what the board and parents are
// told against districts.tests' model.
import error
import ./answers { Address, official_schools }
import ./districts { Delay, default_of, District, plan_of, Redraw, takes }
import ./outlines { Outline }
import ./reading { plan_view }
import ./streets { Street }

fn has_overlap(street: Street) -> Bool {
  any number in 1..=6 {
    any grade in 0..=8 {
      years =
        street.ranges.filter(range => takes(range, number, grade)).map(range => range.start_year)
      Set.of(years).size < years.size
    }
  }
}

// Whoever had a school before an adoption has one after it, unless the new plan says otherwise.
fn expect_no_school_lost(before: [(Outline, Street)], after: [(Outline, Street)]) {
  (outline, street) = after[after.size - 1]
  for number in 1..=4 {
    for grade in 0..=8 {
      if street.retired.has(number) or outline.retired_grades.has(grade) { continue }
      for year in 2026..2040 {
        expect default_of(before, number, grade, year) is none
          or default_of(after, number, grade, year) is not none
      }
    }
  }
}

// Only a plan that comes into force can end a grade, and it has to say so.
fn expect_no_grade_vanishes(district: District) {
  for year in district.year + 1..2040 {
    (was, now) = (plan_of(district.plans, year - 1).0, plan_of(district.plans, year).0)
    for grade in was.grades.first..=was.grades.last {
      expect now.grades.has(grade) or now.retired_grades.has(grade)
    }
  }
}

// Generated plans seldom cancel just the one that retires a grade, so these do little else.
test "a grade that's taught today ends only with a plan that retires it, and isn't cancelled" (
  drafts: [(Bool, Delay, Bool, Bool); 6],
) {
  var district = District()
  for (is_next_year, delay, has_grade_8, retires_grade_8) in drafts {
    if is_next_year { district.year += 1 }
    (outline, street) = district.draft(Redraw { delay, has_grade_8, retires_grade_8 })
    _ = district.adopt(outline, street)
    expect_no_grade_vanishes(district)
  }
}

test "an address has a school for every grade and year, until it's retired" (
  redraws: List<Redraw>,
) {
  var district = District()
  for redraw in redraws.first_items(5) {
    if redraw.is_next_year { district.year += 1 }
    (outline, street) = district.draft(redraw)
    drops_address = any year in district.answers_from(outline)..2040 {
      plan_of(district.plans, year).1.numbers
        .any(number => not street.numbers.has(number) and not street.retired.has(number))
    }

    drops_grade = not (redraw.has_grade_8 or redraw.retires_grade_8)
      and any year in district.answers_from(outline)..2040 {
        plan_of(district.plans, year).0.grades.last == 8
      }

    keeps_schools = district.plans.all(plan => plan.0.schools == outline.schools)
    unnamed =
      district.would_cancel(outline).map(at => "{at}").filter(id => not outline.cancels.has(id))
    before = district.plans
    found = district.adopt(outline, street)
    expect_no_school_lost(before, district.plans)
    expect_no_grade_vanishes(district)
    expect found.dropped.is_empty() == not drops_address
    expect found.dropped_grades.is_empty() == not drops_grade
    expect found.streets.is_empty() == not has_overlap(street)
    expect found.unnamed_cancellations == unnamed
    if keeps_schools { expect found.broken_promises.is_empty() }
    expect found.is_ready
      == (found.broken_promises.is_empty()
        and unnamed.is_empty()
        and not (drops_address or drops_grade or has_overlap(street) or street.numbers.is_empty()))
  }

  for at in 0..district.plans.size {
    expect plan_view(district.state, :public, "{at}").cancelled_by == district.cancelled_by.get(at)
  }

  for year in 2026..2040 {
    (outline, street) = plan_of(district.plans, year)
    for number in 1..=4 {
      address = Address { street: "Main St", number, year }
      if not street.numbers.has(number) {
        expect official_schools(
          district.state.official,
          address,
          district.now(),
        ) fails error.Error { status: 404, .. }
        continue
      }

      shown = official_schools(district.state.official, address, district.now()).grades
      expect shown.size == outline.grades.last + 1
      for grade, one in shown {
        expect one.grade == grade and default_of(district.plans, number, grade, year) == one.school
      }
    }
  }
}
