// The routes that show plans.
import error
import json { Json }
import server/http { Request, Staff }
import server/verbs { Verbs }
import ./outlines { Outline }
import ./state { database, Plan }
import ./terms { Name, Year }

pub fn add_routes(edit router: http.Router<Text>) {
  router.read("GET /plans", list_plans)
  router.read("GET /plans/:id", show_plan)
}

type PageSize = Int where 1 <= it <= 200
data Paging is http.Query { from: Text = "", limit: PageSize = 50 }

data PlanSummary is Json { id: Text, title: Name, first_year: Year }
data PlanList is Json { plans: List<PlanSummary>, next: Text? }

fn list_plans(_: Staff<Text>, request: Request, paging: Paging) -> PlanList {
  database.read(request, state => {
    page = state.plans.all().reversed().page(paging.from, paging.limit, (id, plan) => {
      PlanSummary { id, title: plan.outline.title, first_year: plan.outline.first_year }
    })

    PlanList { plans: page.items, next: page.next }
  })
}

data PlanView is Json { id: Text, revision: Int, outline: Outline }

fn show_plan(_: Staff<Text>, id: Str) -> PlanView {
  Plan { outline, revision } = error.found(database.state().plans.get(id))
  PlanView { id, revision, outline }
}
