// An adopted plan is cancelled if another takes all of its years before it has started.
import ./outlines { Outline }
import ./timelines { is_plan_in_force, Layer }

// Each plan that's due to come into force after `this_year` still does, unless `next` names it.
pub spec fn spares_unnamed(next: Outline, plans: [Layer], this_year: Int) -> Bool {
  every at, plan in plans {
    if plan.outline.first_year > this_year
        and is_plan_in_force(plans, at, plan.outline.first_year) {
      plan.outline.first_year < next.first_year or next.cancels.has(plan.plan_id)
    }
  }
}
