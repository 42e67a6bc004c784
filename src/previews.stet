// What would be official if one more plan were adopted.
part proofs/previews

import error
import ./access { Viewer }
import ./official { Edition }
import ./state { State }
import ./streets { loose_key, meant_key, street_key }
import ./terms { HouseNumber, Name }
import ./timelines { Layer, Timeline }

// `edition` is none once the plan has been adopted, so a link to a proposal then gives the official
// answer.
pub type Preview { edition: Edition? }

// With no plan of its own, a preview shows just what's official.
pub fn Preview.of_official() -> Preview { Preview { edition: none } }

pub fn Preview.new(state: State, viewer: Viewer, plan_id: Str, now: Moment) -> Preview {
  claim if succeeds and viewer is :public and state.is_valid() { result.has_no_faults(state) }

  plan = access.plan(state, viewer, plan_id)
  match plan.status {
    :withdrawn => fail error.new(410, "The board withdrew this proposal.", code: "withdrawn")
    :final => Preview { edition: none }
    :draft | :proposal => Preview { edition: Edition(plan_id, plan.outline, now) }
  }
}

pub spec fn Preview.has_no_faults(self, state: State) -> Bool {
  state.official.is_valid()
    and if @edition is some(edition) { state.has_no_faults(edition.plan_id, edition.outline.value) }
}

pub fn Preview.is_official(self) -> Bool { @edition is none }

// The key of the street that a parent means by `name`, among the official ones and the plan's own.
pub fn Preview.find_street(self, state: State, name: Str) -> Text {
  claim result == street_key(name) or @fits_best(state, street_key(name), result)
  claim every best: Text {
    if @fits_best(state, street_key(name), best) { result == best }
  }

  key = street_key(name)
  var alike = state.official.streets_like(key)
  if @edition is some(edition) { alike.append(state.streets_like(edition.plan_id, key)) }
  prove every other in alike { @fits(state, key, other) }
  meant_key(key, alike)
}

// The plans with no street, for questions that aren't about an address.
pub fn Preview.outlines(self, state: State) -> List<Layer> {
  var plans = state.official.outlines()
  if @edition is some(edition) { plans.push(edition.layer(none)) }
  plans
}

pub fn Preview.timeline(self, state: State, key: Str) -> Timeline {
  claim if @has_no_faults(state) { result.has_no_faults() }

  var timeline = state.official.timeline(key)
  if @edition is some(edition) {
    timeline.layers.push(edition.layer(state.streets.get((edition.plan_id, key))))
  }

  timeline
}

// Makes the timeline of the street `key` answer for `number`, even if that's an added house.
pub fn Preview.focus(self, state: State, edit timeline: Timeline, key: Str, number: HouseNumber) {
  edition = @edition else return state.official.focus(edit timeline, key, number)
  var plan = timeline.layers.pop() else panic("a preview's plan is its last layer")
  state.official.focus(edit timeline, key, number)
  plan.added = none
  if timeline.house_from(edition.inherits_from()) is some(house) {
    added = state.added(edition.plan_id, number, house)
    if plan.takes_in(added) { plan.added = added }
  }

  timeline.layers.push(plan)
}

pub fn Preview.timeline_at(self, state: State, key: Str, number: HouseNumber) -> Timeline {
  claim if @has_no_faults(state) { result.has_no_faults() }

  var timeline = @timeline(state, key)
  @focus(state, edit timeline, key, number)
  timeline
}
