// The routes that show plans. Each only passes its inputs to a function of the State, which the
// proofs cover.
import error
import json { Json }
import server/http { IfSignedIn, Request, Rest }
import server/verbs { Verbs }
import ./access { Viewer }
import ./cancellations
import ./outlines { Outline }
import ./state { database, Plan, State, Status }
import ./streets { Street, street_key }
import ./terms { Name, name_in_path, Year }

pub fn add_routes(edit router: http.Router<Text>) {
  router.read("GET /plans", list_plans)
  router.read("GET /plans/:id", show_plan)
  router.read("GET /plans/:id/streets", list_streets)
  router.read("GET /plans/:id/streets/*", show_street)
}

pub type PageSize = Int where 1 <= it <= 200
pub data Paging is http.Query { from: Text = "", limit: PageSize = 50 }

data PlanSummary is Json {
  id: Text,
  title: Name,
  first_year: Year,
  status: Status,
  released_at: Moment?,
  cancelled_by: Text?,
}

data PlanList is Json { plans: List<PlanSummary>, next: Text? }

fn list_plans(visitor: IfSignedIn<Text>, request: Request, paging: Paging) -> PlanList {
  viewer = access.viewer_for(visitor)
  database.read(request, state => plan_list(state, viewer, paging))
}

fn plan_list(state: State, viewer: Viewer, paging: Paging) -> PlanList {
  claim if viewer is :public {
    every shown in result.plans {
      state.plans.row(shown.id) is some(plan)
        and plan.status is not :draft
        and shown == summary(shown.id, plan, shown.cancelled_by)
    }
  }

  adopted = state.official.outlines()
  page = state.plans.all().reversed().page(paging.from, paging.limit, (id, plan) => {
    if not viewer.may_see(plan) { return none }
    summary(id, plan, cancellations.cancelled_by(state, adopted, id))
  })

  PlanList { plans: page.items, next: page.next }
}

fn summary(id: Str, plan: Plan, take cancelled_by: Text?) -> PlanSummary {
  Outline { title, first_year, .. } = plan.outline
  PlanSummary {
    id,
    title,
    first_year,
    status: plan.status,
    released_at: plan.released_at,
    cancelled_by,
  }
}

pub data PlanView is Json {
  id: Text,
  status: Status,
  released_at: Moment?,
  cancelled_by: Text?,
  revision: Int,
  address_count: Int,
  outline: Outline,
}

fn show_plan(visitor: IfSignedIn<Text>, id: Str) -> PlanView {
  plan_view(database.state(), access.viewer_for(visitor), id)
}

pub fn plan_view(state: State, viewer: Viewer, id: Str) -> PlanView {
  plan = access.plan(state, viewer, id)
  Plan { status, released_at, revision, address_count, outline, .. } = plan
  cancelled_by = cancellations.cancelled_by(state, state.official.outlines(), id)
  PlanView { id, status, released_at, cancelled_by, revision, address_count, outline }
}

data StreetList is Json { streets: List<Street>, next: Text? }

fn list_streets(
  visitor: IfSignedIn<Text>,
  request: Request,
  id: Str,
  paging: Paging,
) -> StreetList {
  viewer = access.viewer_for(visitor)
  database.read(request, state => street_list(state, viewer, id, paging))
}

fn street_list(state: State, viewer: Viewer, id: Str, paging: Paging) -> StreetList {
  claim if viewer is :public {
    succeeds == (state.plans.row(id) is some(plan) and plan.status is not :draft)
  }

  claim if succeeds {
    every shown in result.streets {
      any key: (Text, Text) { key.0 == id and state.streets.row(key) == shown }
    }
  }

  _ = access.plan(state, viewer, id)
  page = state.streets.all().under(id).page(paging.from, paging.limit, (_, street) => street)
  StreetList { streets: page.items, next: page.next }
}

fn show_street(visitor: IfSignedIn<Text>, id: Str, street: Rest) -> Street {
  street_view(database.state(), access.viewer_for(visitor), id, name_in_path(street.text))
}

pub fn street_view(state: State, viewer: Viewer, id: Str, street: Name) -> Street {
  _ = access.plan(state, viewer, id)
  error.found(state.streets.get((id, street_key(street))))
}
