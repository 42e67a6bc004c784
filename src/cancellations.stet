// An adopted plan is cancelled if another takes all of its years before it has started.
import ./outlines { Outline }
import ./state { State }
import ./terms { school_year }
import ./timelines { in_force_from, is_plan_in_force, Layer }

// Each plan that's due to come into force after `this_year` still does, unless `next` names it.
pub spec fn spares_unnamed(next: Outline, plans: [Layer], this_year: Int) -> Bool {
  every at, plan in plans {
    if plan.outline.first_year > this_year
        and is_plan_in_force(plans, at, plan.outline.first_year) {
      plan.outline.first_year < next.first_year or next.cancels.has(plan.plan_id)
    }
  }
}

// The ids of the plans that `next` would cancel and doesn't name, in order of adoption.
pub fn unnamed(next: Outline, plans: [Layer], this_year: Int) -> List<Text> {
  claim result.is_empty() == spares_unnamed(next, plans, this_year)

  replaced = in_force_from(plans, next.first_year)
  var ids = List<Text>()
  for at, plan in plans {
    starts = plan.outline.first_year
    is_cancelled = replaced.has(at) and starts > this_year and starts >= next.first_year
    if is_cancelled and not next.cancels.has(plan.plan_id) { ids.push(plan.plan_id) }
  }

  ids
}

// `plans` are the official ones. Nothing records a cancellation, so this also finds those that were
// made before they had to be named.
pub fn cancelled_by(state: State, plans: [Layer], id: Str) -> Text? {
  at = try plans.find_where(plan => plan.plan_id == id)
  starts = plans[at].outline.first_year
  next = try plans[at + 1..].first_where(plan => plan.outline.first_year <= starts)
  if adopted_in(state, next.plan_id) < starts { next.plan_id } else { none }
}

// An edition's `announced_in` won't do, since the oldest were saved without one.
fn adopted_in(state: State, id: Str) -> Int {
  some((:final, some(adopted_at))) = state.plans.read(id, plan => (plan.status, plan.released_at))
    else panic("an official plan was released as final")
  school_year(adopted_at)
}
