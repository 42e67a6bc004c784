// Counts a sample's children at each school, by the same placement that parents are shown.
import json { Json }
import ./placement { Basis }
import ./previews { Preview }
import ./samples { Household, Sample }
import ./state { State }
import ./streets { street_key }
import ./terms { SchoolId }
import ./timelines { Home, Layer, Timeline }

pub data Roll is Json {
  school: SchoolId,
  capacity: Int? = none,  // It's none if the plan in force doesn't have this school.
  is_over_capacity: Bool = false,
  pupils: Int = 0,
  by_grade: [Int; 13] = [0; 13],
  staying: Int = 0,             // Those of `pupils` who are only here by their right to stay.
  siblings: Int = 0,            // Those who are only here by a sibling rule.
  without_exceptions: Int = 0,  // How many it would have if everyone went to their default school.
}

// `unplaced` are the children of school age who have no school, because their address isn't listed
// or is in a draft's gap or overlap.
pub data YearCount is Json { year: Int, plan: Text?, unplaced: Int, schools: List<Roll> }

type Tally { rolls: Map<SchoolId, Roll> = Map(), unplaced: Int = 0 }

pub fn project(
  state: State,
  preview: Preview,
  sample: Sample,
  year_count: Size,
) -> List<YearCount> {
  var by_street = Map<Text, List<Size>>()
  for at, household in sample.households {
    by_street.get_or_insert(street_key(household.street), []).push(at)
  }

  var tallies = List.filled(year_count, Tally {})
  for key, positions in by_street {
    numbers = positions.map(at => sample.households[at].number)
    preview.each_timeline(state, key, numbers, (at, timeline) => {
      count_household(edit tallies, timeline, sample.households[positions[at]], sample.year)
    })
  }

  plans = preview.outlines(state)
  var years = List<YearCount>()
  for at, tally in take tallies { years.push(tally.finish(plans, sample.year + at)) }
  years
}

fn count_household(edit tallies: [Tally], timeline: Timeline, household: Household, first: Int) {
  home = Home { timeline, number: household.number }
  pupils = household.children.map(child => child.pupil(first))
  for at, family in placement.follow(home, pupils, first, first + tallies.size - 1) {
    year = first + at
    edit tally = tallies[at]
    for child, pupil in family {
      grade = pupil.grade(year)
      if home.default_school(grade, year) is some(school) {
        tally.roll(school).without_exceptions += household.count
      }

      if pupil.school() is some(school)
          and placement.basis(home, family, child, year) is some(basis) {
        tally.roll(school).add(grade, basis, household.count)
      } else if timeline.is_school_age(grade, year) {
        tally.unplaced += household.count
      }
    }
  }
}

fn Tally.roll(edit self, school: SchoolId) -> edit Roll {
  @rolls.get_or_insert_by(school, () => Roll { school })
}

fn Roll.add(edit self, grade: Int, basis: Basis, count: Int) {
  @pupils += count
  @by_grade[grade] += count
  match basis {
    :right_to_stay => @staying += count
    :sibling => @siblings += count
    :area | :outside_area | :not_yet_listed => {}
  }
}

// A school of the plan is listed even if it's empty.
fn Tally.finish(take self, plans: [Layer], year: Int) -> YearCount {
  in_force = timelines.in_force(plans, year)
  if in_force is some(layer) {
    for school in layer.outline.schools {
      edit roll = @roll(school.id)
      roll.capacity = school.capacity
      roll.is_over_capacity = roll.pupils > school.capacity
    }
  }

  YearCount {
    year,
    plan: in_force?.plan_id,
    unplaced: @unplaced,
    schools: @rolls.values().sorted_by(roll => roll.school[..]),
  }
}
