// The replies that tell parents their schools. An official one is worked out from the official
// record alone, which has no drafts or proposals in it.
import error
import json { Json }
import server/http
import ./access { Viewer }
import ./forecasts { Forecast }
import ./official { Official }
import ./previews { Preview }
import ./pupils { Children }
import ./state { State }
import ./streets { street_key }
import ./terms { HouseNumber, Name, SchoolId, Year, school_year }
import ./timelines { Home, Timeline }

pub data Address is http.Query { street: Name, number: HouseNumber, year: Year? }
pub data GradeSchool is Json { grade: Int, school: SchoolId, school_name: Text }
pub data Schools is Json { is_official: Bool, year: Int, plan: Text, grades: List<GradeSchool> }

pub fn official_schools(official: Official, address: Address, now: Moment) -> Schools {
  timeline = official.timeline(street_key(address.street))
  schools(timeline, address.number, address.year else school_year(now), is_official: true)
}

pub fn preview_schools(
  state: State,
  viewer: Viewer,
  id: Str,
  address: Address,
  now: Moment,
) -> Schools {
  preview = Preview(state, viewer, id, now)
  timeline = preview.timeline(state, street_key(address.street))
  schools(timeline, address.number, address.year else school_year(now), preview.is_official())
}

fn not_listed() -> error.Error {
  error.new(404, "That address isn't listed.", code: "not_listed")
}

fn schools(timeline: Timeline, number: HouseNumber, year: Int, is_official: Bool) -> Schools {
  layer = timeline.in_force(year) else fail not_listed()
  if not layer.lists(number) { fail not_listed() }

  // Only a draft can leave a grade without a school.
  var grades = List<GradeSchool>()
  for grade in layer.outline.grades.first..=layer.outline.grades.last {
    range = Home { timeline, number }.default_range(grade, year) else continue
    school = layer.outline.school(range.school) else continue
    grades.push(GradeSchool { grade, school: school.id, school_name: school.name })
  }

  Schools { is_official, year, plan: layer.plan_id, grades }
}

// The children are described as they are in `year`. Nothing about them is saved.
pub data Family is Json {
  street: Name,
  number: HouseNumber,
  year: Year? = none,
  children: Children,
}

pub data Forecasts is Json { is_official: Bool, children: List<Forecast> }

pub fn official_forecast(official: Official, family: Family, now: Moment) -> Forecasts {
  timeline = official.timeline(street_key(family.street))
  children = forecast(timeline, family, family.year else school_year(now))
  Forecasts { is_official: true, children }
}

pub fn preview_forecast(
  state: State,
  viewer: Viewer,
  id: Str,
  family: Family,
  now: Moment,
) -> Forecasts {
  preview = Preview(state, viewer, id, now)
  timeline = preview.timeline(state, street_key(family.street))
  children = forecast(timeline, family, family.year else school_year(now))
  Forecasts { is_official: preview.is_official(), children }
}

fn forecast(timeline: Timeline, family: Family, year: Int) -> List<Forecast> {
  if not timeline.layers.any(layer => layer.lists(family.number)) { fail not_listed() }
  for child in family.children {
    child.check(year)
    if child.enrolled is some(enrolled) and timeline.school_name(enrolled.school, year) is none {
      fail error.bad_request("No plan has a school with that id.", code: "unknown_school")
    }
  }

  pupils = family.children.map(child => child.pupil(year))
  forecasts.forecast(Home { timeline, number: family.number }, pupils, year)
}
