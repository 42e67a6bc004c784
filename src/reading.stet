// The routes that show plans.
import error
import json { Json }
import server/http { Request, Staff }
import server/verbs { Verbs }
import ./outlines { Outline }
import ./state { database, Plan }
import ./streets { Street, street_key }
import ./terms { Name, Year }

pub fn add_routes(edit router: http.Router<Text>) {
  router.read("GET /plans", list_plans)
  router.read("GET /plans/:id", show_plan)
  router.read("GET /plans/:id/streets", list_streets)
  router.read("GET /plans/:id/streets/:street", show_street)
}

type PageSize = Int where 1 <= it <= 200
data Paging is http.Query { from: Text = "", limit: PageSize = 50 }

data PlanSummary is Json { id: Text, title: Name, first_year: Year }
data PlanList is Json { plans: List<PlanSummary>, next: Text? }

fn list_plans(_: Staff<Text>, request: Request, paging: Paging) -> PlanList {
  database.read(request, state => {
    page = state.plans.all().reversed().page(paging.from, paging.limit, (id, plan) => {
      PlanSummary { id, title: plan.outline.title, first_year: plan.outline.first_year }
    })

    PlanList { plans: page.items, next: page.next }
  })
}

data PlanView is Json { id: Text, revision: Int, address_count: Int, outline: Outline }

fn show_plan(_: Staff<Text>, id: Str) -> PlanView {
  Plan { outline, revision, address_count, .. } = error.found(database.state().plans.get(id))
  PlanView { id, revision, address_count, outline }
}

data StreetList is Json { streets: List<Street>, next: Text? }

fn list_streets(_: Staff<Text>, request: Request, id: Str, paging: Paging) -> StreetList {
  database.read(request, state => {
    _ = error.found(state.plans.get(id))
    page = state.streets.all().under(id).page(paging.from, paging.limit, (_, street) => street)
    StreetList { streets: page.items, next: page.next }
  })
}

fn show_street(_: Staff<Text>, id: Str, street: Name) -> Street {
  error.found(database.state().streets.get((id, street_key(street))))
}
