// The routes that tell parents their schools, officially or under a proposal.
import error
import json { Json }
import server/http { Anyone, IfSignedIn, Request }
import server/verbs { Verbs }
import ./access
import ./forecasts { Forecast }
import ./previews { Preview }
import ./pupils { Children }
import ./state { database }
import ./streets { street_key }
import ./terms { HouseNumber, Name, SchoolId, Year, school_year }
import ./timelines { Home, Timeline }

pub fn add_routes(edit router: http.Router<Text>) {
  router.read("GET /official/schools", official_schools)
  router.read("GET /plans/:id/schools", preview_schools)

  // These only read. They're POSTs to keep children's details out of URLs.
  router.read("POST /official/forecast", official_forecast)
  router.read("POST /plans/:id/forecast", preview_forecast)
}

data Address is http.Query { street: Name, number: HouseNumber, year: Year? }
data GradeSchool is Json { grade: Int, school: SchoolId, school_name: Text }
data Schools is Json { is_official: Bool, year: Int, plan: Text, grades: List<GradeSchool> }

fn official_schools(_: Anyone, request: Request, address: Address) -> Schools {
  year = address.year else school_year(Clock.now())
  database.read(request, state => {
    timeline = state.official.timeline(street_key(address.street))
    schools(timeline, address.number, year, is_official: true)
  })
}

fn preview_schools(
  visitor: IfSignedIn<Text>,
  request: Request,
  id: Str,
  address: Address,
) -> Schools {
  viewer = access.viewer_for(visitor)
  now = Clock.now()
  year = address.year else school_year(now)
  database.read(request, state => {
    preview = Preview(state, viewer, id, now)
    timeline = preview.timeline(state, street_key(address.street))
    schools(timeline, address.number, year, preview.is_official())
  })
}

fn not_listed() -> error.Error {
  error.new(404, "That address isn't listed.", code: "not_listed")
}

fn schools(timeline: Timeline, number: HouseNumber, year: Int, is_official: Bool) -> Schools {
  layer = timeline.in_force(year) else fail not_listed()
  if not layer.lists(number) { fail not_listed() }

  // Only a draft can leave a grade without a school.
  var grades = List<GradeSchool>()
  for grade in layer.outline.grades.first..=layer.outline.grades.last {
    range = Home { timeline, number }.default_range(grade, year) else continue
    school = layer.outline.school(range.school) else continue
    grades.push(GradeSchool { grade, school: school.id, school_name: school.name })
  }

  Schools { is_official, year, plan: layer.plan_id, grades }
}

// The children are described as they are in `year`. Nothing about them is saved.
data Family is Json { street: Name, number: HouseNumber, year: Year? = none, children: Children }
data Forecasts is Json { is_official: Bool, children: List<Forecast> }

fn official_forecast(_: Anyone, request: Request, family: Family) -> Forecasts {
  year = family.year else school_year(Clock.now())
  database.read(request, state => {
    timeline = state.official.timeline(street_key(family.street))
    Forecasts { is_official: true, children: forecast(timeline, family, year) }
  })
}

fn preview_forecast(
  visitor: IfSignedIn<Text>,
  request: Request,
  id: Str,
  family: Family,
) -> Forecasts {
  viewer = access.viewer_for(visitor)
  now = Clock.now()
  year = family.year else school_year(now)
  database.read(request, state => {
    preview = Preview(state, viewer, id, now)
    timeline = preview.timeline(state, street_key(family.street))
    Forecasts { is_official: preview.is_official(), children: forecast(timeline, family, year) }
  })
}

fn forecast(timeline: Timeline, family: Family, year: Int) -> List<Forecast> {
  if not timeline.layers.any(layer => layer.lists(family.number)) { fail not_listed() }
  for child in family.children {
    child.check(year)
    if child.enrolled is some(enrolled) and timeline.school_name(enrolled.school, year) is none {
      fail error.bad_request("No plan has a school with that id.", code: "unknown_school")
    }
  }

  pupils = family.children.map(child => child.pupil(year))
  forecasts.forecast(Home { timeline, number: family.number }, pupils, year)
}
