// The replies that tell parents their schools. An official one is worked out from the official
// record alone, which has no drafts or proposals in it.
part proofs/answers, proofs/additions, proofs/withdrawals

import error
import json { Json }
import server/http
import ./access { Viewer }
import ./forecasts { Forecast, SchoolYear }
import ./houses { AddedUntil }
import ./official { Official }
import ./previews { Preview }
import ./promises { is_promised, promised_through }
import ./pupils { Children, Pupil }
import ./state { State }
import ./streets { loose_key, straight_key, street_key }
import ./terms { Grade, HouseNumber, Name, SchoolId, Year, school_year }
import ./timelines { Home, is_default, is_plan_in_force, Timeline }

pub data Address is http.Query { street: Name, number: HouseNumber, year: Year? }
pub data GradeSchool is Json { grade: Int, school: SchoolId, school_name: Text }
pub data Schools is Json { is_official: Bool, year: Int, plan: Text, grades: List<GradeSchool> }

// It has each grade of the plan in force, once and in order, with the address's default school.
pub spec fn is_complete(
  grades: [GradeSchool],
  timeline: Timeline,
  number: HouseNumber,
  year: Int,
) -> Bool {
  opaque
  any at in 0..timeline.layers.size {
    is_plan_in_force(timeline.layers, at, year)
      and grades.size
        == timeline.layers[at].outline.grades.last - timeline.layers[at].outline.grades.first + 1
      and every i, shown in grades {
        shown.grade == timeline.layers[at].outline.grades.first + i
          and is_default(timeline.layers, number, shown.grade, year, shown.school)
      }
  }
}

pub spec fn is_listed(timeline: Timeline, number: HouseNumber, year: Int) -> Bool {
  any at in 0..timeline.layers.size {
    is_plan_in_force(timeline.layers, at, year)
      and ((timeline.layers[at].street is some(street) and street.numbers.has(number))
        or timeline.layers[at].added?.number == number)
  }
}

pub fn official_schools(official: Official, address: Address, now: Moment) -> Schools {
  spec plans = official.locate(address.street, address.number).timeline
  spec year = address.year else school_year(now)
  claim if official.is_valid() { succeeds == is_listed(plans, address.number, year) }
  claim if succeeds and official.is_valid() {
    result.year == year and is_complete(result.grades, plans, address.number, year)
  }

  timeline = official.locate(address.street, address.number).timeline
  schools(timeline, address.number, address.year else school_year(now), is_official: true)
}

pub fn preview_schools(
  state: State,
  viewer: Viewer,
  id: Str,
  address: Address,
  now: Moment,
) -> Schools {
  claim if succeeds and viewer is :public and state.is_valid() {
    any Preview.timeline_at returned plans {
      is_complete(result.grades, plans, address.number, result.year)
    }
  }

  preview = Preview(state, viewer, id, now)
  timeline = preview.locate(state, address.street, address.number).timeline
  schools(timeline, address.number, address.year else school_year(now), preview.is_official())
}

fn not_listed() -> error.Error {
  error.new(404, "That address isn't listed.", code: "not_listed")
}

fn schools(timeline: Timeline, number: HouseNumber, year: Int, is_official: Bool) -> Schools {
  claim if timeline.has_no_faults() { succeeds == is_listed(timeline, number, year) }
  claim if succeeds and timeline.has_no_faults() {
    result.year == year and is_complete(result.grades, timeline, number, year)
  }

  layer = timeline.in_force(year) else fail not_listed()
  if not layer.lists(number) { fail not_listed() }

  grades = grade_schools(Home { timeline, number }, year)
  if is_official and grades.size <= layer.outline.grades.last - layer.outline.grades.first {
    // Only a damaged record gets here, and an error is better than an answer that looks whole.
    fail error.other("an official plan leaves a grade without a school")
  }

  Schools { is_official, year, plan: layer.plan_id, grades }
}

// Leaves out a grade that has no school, as one of a draft's may not.
fn grade_schools(home: Home, year: Int) -> List<GradeSchool> {
  claim if home.timeline.has_no_faults() and is_listed(home.timeline, home.number, year) {
    is_complete(result, home.timeline, home.number, year)
  }

  layer = home.timeline.in_force(year) else return []
  spec is_sound = home.timeline.has_no_faults() and is_listed(home.timeline, home.number, year)
  var grades = List<GradeSchool>()
  for grade in layer.outline.grades.first..layer.outline.grades.last + 1 {
    invariant if is_sound {
      grades.size == grade - layer.outline.grades.first and every i, shown in grades {
        shown.grade == layer.outline.grades.first + i
          and is_default(home.timeline.layers, home.number, shown.grade, year, shown.school)
      }
    }

    range = home.default_range(grade, year) else continue
    school = layer.outline.school(range.school) else continue
    grades.push(GradeSchool { grade, school: school.id, school_name: school.name })
  }

  grades
}

// The children are described as they are in `year`. Nothing about them is saved.
pub data Family is Json {
  street: Name,
  number: HouseNumber,
  year: Year? = none,
  children: Children,
}

pub data Forecasts is Json { is_official: Bool, children: List<Forecast> }

pub spec fn are_right(found: [Forecast], home: Home, family: Family, year: Int) -> Bool {
  found.size == family.children.size and every i, child in family.children {
    any pupil: Pupil {
      pupil.kindergarten_year == year - child.grade
        and pupil.enrolled == child.enrolled
        and found[i].is_right_for(home, pupil, year)
    }
  }
}

pub fn official_forecast(official: Official, family: Family, now: Moment) -> Forecasts {
  spec asked = official.home(official.locate(family.street, family.number))
  spec year = family.year else school_year(now)
  claim if succeeds { are_right(result.children, asked, family, year) }
  claim succeeds == is_answered(asked, family, year)

  location = official.locate(family.street, family.number)
  children = forecast(official.home(location), family, family.year else school_year(now))
  Forecasts { is_official: true, children }
}

pub fn preview_forecast(
  state: State,
  viewer: Viewer,
  id: Str,
  family: Family,
  now: Moment,
) -> Forecasts {
  claim if succeeds {
    any Preview.locate returned found {
      found.spelling == family.street
        and found.number == family.number
        and are_right(
          result.children,
          state.official.home(found),
          family,
          family.year else school_year(now),
        )
    }
  }

  preview = Preview(state, viewer, id, now)
  location = preview.locate(state, family.street, family.number)
  children = forecast(state.official.home(location), family, family.year else school_year(now))
  Forecasts { is_official: preview.is_official(), children }
}

// Any plan will do, so a family isn't refused once its address is retired or its school closes. Nor
// is it once its house is withdrawn, if one of the children may stay at their school.
spec fn is_answered(home: Home, family: Family, year: Int) -> Bool {
  ((any layer in home.timeline.layers { layer.lists(home.number) })
      or (home.is_withdrawn
        and any child in family.children { is_promised(home, child.pupil(year), year, year) }))
    and every child in family.children {
      child.check(year) succeeds
        and if child.enrolled is some(enrolled) {
          any layer in home.timeline.layers { layer.outline.school(enrolled.school) is not none }
        }
    }
}

fn forecast(home: Home, family: Family, year: Int) -> List<Forecast> {
  claim if succeeds { are_right(result, home, family, year) }
  claim succeeds == is_answered(home, family, year)

  is_known = home.timeline.ever_lists(home.number)
  if not is_known and not home.is_withdrawn { fail not_listed() }
  for child in family.children {
    child.check(year)
    if child.enrolled is some(enrolled)
        and home.timeline.school_name(enrolled.school, year) is none {
      fail error.bad_request("No plan has a school with that id.", code: "unknown_school")
    }
  }

  pupils = family.children.map(child => child.pupil(year))
  if not is_known and pupils.all(pupil => promised_through(home, pupil, year) is none) {
    fail not_listed()
  }

  forecasts.forecast(home, pupils, year)
}
