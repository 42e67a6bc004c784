// Decides which promises a new plan would break. This goes by whole classes of pupils, while
// promises.stet says which pupil holds a promise.
import json { Json }
import ./outlines { Outline, School, StayRule }
import ./terms { Grade, SchoolId }
import ./timelines { in_force, is_plan_in_force, Layer }

// A promise that a new plan couldn't keep. It binds the district through the year `last_year`.
pub data BrokenPromise is Json { plan: Text, school: SchoolId, last_year: Int }

// In each of its years, `next` has a class for the rule's pupils wherever `plans` had one. A pupil
// who repeats a grade falls out of step with these classes.
pub spec fn keeps_classes(next: Outline, plans: [Layer], rule: StayRule) -> Bool {
  opaque
  every at: Size, year: Int, grade: Grade {
    if year >= next.first_year
        and rule.grades.first <= grade + rule.start_year - year <= rule.grades.last
        and is_plan_in_force(plans, at, year)
        and plans[at].outline.value.first_with_id_teaches(rule.school, grade) {
      next.first_with_id_teaches(rule.school, grade)
    }
  }
}

// Lists the promises of `plans` that `next` has no room for.
pub fn broken_by(next: Outline, plans: [Layer]) -> List<BrokenPromise> {
  claim if result.is_empty() {
    every at, plan in plans {
      every rule in plan.outline.stay_rules { keeps_classes(next, plans[..at + 1], rule) }
    }
  }

  claim if result.is_empty() {
    every plan in plans {
      every rule in plan.outline.stay_rules {
        plan.outline.school(rule.school) is some(school) and has_room(next, rule, school)
      }
    }
  }

  var broken = List<BrokenPromise>()
  for at, promiser in plans {
    for rule in promiser.outline.stay_rules {
      school = promiser.outline.school(rule.school) else panic("an outline has its rules' schools")
      if has_room(next, rule, school) and has_early_room(next, rule, plans[..at + 1]) {
        prove keeps_classes(next, plans[..at + 1], rule)
        continue
      }

      broken.push(BrokenPromise {
        plan: promiser.plan_id,
        school: school.id,
        last_year: last_year(rule, school),
      })
    }
  }

  broken
}

// Until the last of `plans` starts, its rule's pupils are at the school as an earlier plan has it,
// which may teach younger grades.
fn has_early_room(next: Outline, rule: StayRule, plans: [Layer]) -> Bool {
  require not plans.is_empty()
  claim if result {
    every at: Size, year: Int, grade: Grade {
      if next.first_year <= year < plans[plans.size - 1].outline.first_year
          and rule.grades.first <= grade + rule.start_year - year <= rule.grades.last
          and is_plan_in_force(plans, at, year)
          and plans[at].outline.value.first_with_id_teaches(rule.school, grade) {
        next.first_with_id_teaches(rule.school, grade)
      }
    }
  }

  first = max(Int(next.first_year), rule.start_year - rule.grades.last)
  for year in first..plans[plans.size - 1].outline.first_year {
    plan = in_force(plans, year) else continue
    school = plan.outline.school(rule.school) else continue
    youngest = max(rule.grades.first + year - rule.start_year, Int(school.grades.first))
    oldest = min(rule.grades.last + year - rule.start_year, Int(school.grades.last))
    if youngest > oldest { continue }
    kept = next.school(rule.school) else return false
    if not (kept.grades.has(youngest) and kept.grades.has(oldest)) { return false }
  }

  true
}

// The year in which the youngest of a rule's pupils are in the school's last grade.
fn last_year(rule: StayRule, school: School) -> Int {
  rule.start_year + school.grades.last - rule.grades.first
}

// While a promise lasts, its school keeps its last grade. Raising that would also leave the pupils
// with less than "through the last grade".
pub fn has_room(next: Outline, rule: StayRule, school: School) -> Bool {
  // In every year of the new plan, the school teaches each grade that the rule's pupils are in.
  claim if result {
    every entering in rule.grades.first..=rule.grades.last {
      every grade in school.grades.first..=school.grades.last {
        if rule.start_year + grade - entering >= next.first_year {
          next.school(school.id) is some(kept)
            and kept.grades.first <= grade
            and kept.grades.last == school.grades.last
        }
      }
    }
  }

  if last_year(rule, school) < next.first_year { return true }
  kept = next.school(school.id) else return false
  youngest = max(rule.grades.first + next.first_year - rule.start_year, Int(school.grades.first))
  kept.grades.first <= youngest and kept.grades.last == school.grades.last
}
