import ./examples {
  child, enrolled, grades, main_street, odd_side_to_elm, outline_for, outline_with_promise,
  state_of,
}
import ./outlines { SiblingRule }
import ./pupils { Child }
import ./samples { Weight }
import ./terms { HouseNumber }

fn at(number: HouseNumber, count: Weight, take children: List<Child>) -> Household {
  Household { street: "Main St", number, children, count }
}

// In 2027 the odd side moves to Elm, apart from Oak's older pupils and their siblings. Number 3 is
// then in an overlap.
fn projected(take households: List<Household>) -> List<YearCount> {
  var outline = outline_with_promise(2027, grades(3, 5))
  outline.sibling_rules = [SiblingRule { school: "oak", grades: grades(0, 5), start_year: 2027 }]
  var street = main_street([odd_side_to_elm(2027), odd_side_to_elm(2027)])
  street.ranges[3].from = 3
  state = state_of([(outline_for(2026), main_street()), (outline, street)])
  project(state, Preview.of_official(), Sample { year: 2026, households }, 3)
}

fn YearCount.roll(self, id: Str) -> Roll {
  @schools.first_where(roll => roll.school == id) else panic("it's in the plan")
}

test "exceptions are counted at the school that takes them" {
  years = projected([at(1, 2, [enrolled(4, "oak", 2022), child(-1)]), at(1, 10, [child(0)])])
  expect years.map(year => year.year) == [2026, 2027, 2028]
  expect years.map(year => year.roll("oak").pupils) == [12, 4, 0]
  expect years.map(year => year.roll("elm").pupils) == [0, 10, 12]
  expect years.map(year => year.roll("hill").pupils) == [0, 0, 2]
  expect years[1].roll("elm").without_exceptions == 14
  expect years[1].roll("oak") == Roll {
    school: "oak",
    capacity: 3,
    is_over_capacity: true,
    pupils: 4,
    by_grade: [2, 0, 0, 0, 0, 2, 0, 0, 0, 0, 0, 0, 0],
    staying: 2,
    siblings: 2,
  }
}

test "a school that's exactly full isn't over capacity" {
  expect not projected([at(2, 3, [child(0)])])[0].roll("oak").is_over_capacity
}

test "children at an unlisted address or in an overlap are unplaced" {
  years = projected([at(5, 1, [child(0), child(-3), child(9)]), at(3, 10, [child(0)])])
  expect years.map(year => year.unplaced) == [1, 11, 11]
}

type Number = Int where 1 <= it <= 5
type TaughtOrYounger = Int where -3 <= it <= 8

test "every child of school age is counted exactly once" (
  homes: List<(Number, Weight, TaughtOrYounger, TaughtOrYounger)>,
) {
  years = projected(homes.map(((number, count, a, b)) => at(number, count, [child(a), child(b)])))
  for later, year in years {
    expected =
      homes.sum(((_, count, a, b)) => count * [a, b].count(grade => 0 <= grade + later <= 8))
    expect year.unplaced + year.schools.sum(roll => roll.pupils) == expected
    expect year.schools.all(roll => roll.by_grade.sum() == roll.pupils)
  }
}
