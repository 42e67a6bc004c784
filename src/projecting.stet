// The routes with which planners project enrollment.
import error
import json { Json }
import server/http { Request, Response, Staff, WithSlashes }
import server/verbs { Verbs }
import ./previews { Preview }
import ./projections { YearCount }
import ./samples { Sample }
import ./state { database }
import ./terms { name_in_path }

pub fn add_routes(edit router: http.Router<Text>) {
  router.read("GET /samples", list_samples)
  router.write("DELETE /samples/:name*", delete_sample)

  // The largest sample takes about five seconds under one plan, and longer under several.
  router.with(
    http.Options { time_limit: 120s },
    group => group.read("GET /samples/:name*/projection", project),
  )
  router.with(http.Options { max_body: 32 << 20, cpu: 2s }, group => {
    // allow(mass-assignment): a planner sets every field of a sample
    group.write("PUT /samples/:name*", put_sample)
    group.read("GET /samples/:name*", show_sample)
  })
}

data SampleList is Json { samples: List<Text> }

fn list_samples(_: Staff<Text>) -> SampleList {
  SampleList { samples: database.state().samples.all().keys() }
}

fn show_sample(_: Staff<Text>, name: WithSlashes) -> Sample {
  error.found(database.state().samples.get(name_in_path(name.text)))
}

fn put_sample(
  planner: Staff<Text>,
  request: Request,
  name: WithSlashes,
  sample: Sample,
) -> Response {
  sample_name = name_in_path(name.text)
  for at, household in sample.households {
    for child in household.children {
      child.check(sample.year) catch e { fail error.with_field(e, "households[{at}]") }
    }
  }

  database.write(request, planner, (state, _) => {
    state.samples.put(sample_name, sample)
    http.empty(204)
  })
}

fn delete_sample(planner: Staff<Text>, request: Request, name: WithSlashes) -> Response {
  sample_name = name_in_path(name.text)
  database.write(request, planner, (state, _) => {
    if not state.samples.has(sample_name) { fail error.not_found() }
    state.samples.remove(sample_name)
    http.empty(204)
  })
}

type YearsAhead = Int where 1 <= it <= 16

// With no `plan`, it projects what's official.
data Question is http.Query { plan: Text?, years: YearsAhead = 6 }
data Projection is Json { years: List<YearCount> }

fn project(_: Staff<Text>, request: Request, name: WithSlashes, question: Question) -> Projection {
  (sample_name, now) = (name_in_path(name.text), Clock.now())
  database.read(request, state => {
    sample = error.found(state.samples.get(sample_name))
    preview = match question.plan {
      none => Preview.of_official()
      some(id) => Preview(state, :staff, id, now)
    }

    Projection { years: projections.project(state, preview, sample, question.years) }
  })
}
