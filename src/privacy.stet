// Proves that a draft makes no difference to what the public is told about a plan. Nothing calls
// this code.
import error
import ./answers { Address, Family, Forecasts, Schools }
import ./previews { Preview }
import ./reading { PlanView }
import ./state { Plan, State }
import ./streets { Street }
import ./terms { HouseNumber, Name }

// Each public route that reads the plans, apart from the two lists. A proof can't tell which rows
// are on a page, so those have weaker claims of their own in reading.stet.
pub type Question = plan | street(Name) | schools(Address) | forecast(Family)

type Outcome =
  | plan(PlanView)
  | street(Street)
  | schools(Schools)
  | forecast(Forecasts)
  | refused(error.Error)

fn reply_to(state: State, id: Str, question: Question, now: Moment) -> Outcome {
  match question {
    :plan => :plan(reading.plan_view(state, :public, id))
    :street(name) => :street(reading.street_view(state, :public, id, name))
    :schools(address) => :schools(answers.preview_schools(state, :public, id, address, now))
    :forecast(family) => :forecast(answers.preview_forecast(state, :public, id, family, now))
  }
}

fn outcome_of(state: State, id: Str, question: Question, now: Moment) -> Outcome {
  reply_to(state, id, question, now) catch refusal { :refused(refusal) }
}

// What one of a draft's rows becomes, or none if it's removed.
pub type Edit = plan(Plan?) | street(key: Text, street: Street?)

// Adding, editing or deleting a draft or one of its streets changes no reply or refusal, whichever
// plan is asked about.
pub fn draft_changes_no_reply(
  edit state: State,
  asked_id: Str,
  question: Question,
  now: Moment,
  draft_id: Str,
  change: Edit,
) -> ProofOnly<Bool> fails nothing {
  claim result

  if state.plans.get(draft_id) is some(plan) and plan.status is not :draft {
    return proof_only(true)
  }

  if change is :plan(some(new)) and new.status is not :draft { return proof_only(true) }

  spec earlier = state
  before = outcome_of(state, asked_id, question, now)
  match change {
    :plan(some(draft)) => state.plans.put(draft_id, draft)
    :plan(none) => state.plans.remove(draft_id)
    :street(key, some(street)) => state.streets.put((draft_id, key), street)
    :street(key, none) => state.streets.remove((draft_id, key))
  }

  prove every preview: Preview, name: Name {
    if preview.sees_the_same(earlier, state)
        and preview.find_street(earlier, name) returns was
        and preview.find_street(state, name) returns found {
      found == was
    }
  } by {
    previews.other_plans_change_no_spelling(preview, earlier, state, name)
  }

  prove every preview: Preview, key: Text, number: HouseNumber {
    if preview.sees_the_same(earlier, state)
        and preview.timeline_at(earlier, key, number) returns was
        and preview.timeline_at(state, key, number) returns found {
      found == was
    }
  } by {
    previews.other_plans_change_no_timeline(preview, earlier, state, key, number)
  }

  after = outcome_of(state, asked_id, question, now)
  proof_only(identical(before, after))
}
