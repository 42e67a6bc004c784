// What would be official if one more plan were adopted.
part proofs/previews

import error
import ./access { Viewer }
import ./houses { Added }
import ./official { Edition, Location }
import ./state { State }
import ./streets { loose_key, meant_key, street_key }
import ./terms { HouseNumber, Name }
import ./timelines { Layer, Timeline }

// With no `edition`, it shows just what's official. That's so once its plan has been adopted, and a
// link to a proposal then gives the official answer.
pub type Preview { edition: Edition? }

pub fn Preview.of_official() -> Preview { Preview { edition: none } }

pub fn Preview.new(state: State, viewer: Viewer, plan_id: Str, now: Moment) -> Preview {
  claim if succeeds and viewer is :public and state.is_valid() { result.has_no_faults(state) }

  plan = access.plan(state, viewer, plan_id)
  match plan.status {
    :withdrawn => fail error.new(410, "The board withdrew this proposal.", code: "withdrawn")
    :final => Preview { edition: none }
    :draft | :proposal => Preview { edition: Edition(plan_id, plan.outline, now) }
  }
}

pub spec fn Preview.has_no_faults(self, state: State) -> Bool {
  state.official.is_valid()
    and if @edition is some(edition) { state.has_no_faults(edition.plan_id, edition.outline.value) }
}

pub fn Preview.is_official(self) -> Bool { @edition is none }

pub fn Preview.locate(self, state: State, spelling: Str, number: HouseNumber) -> Location {
  claim result.spelling == spelling
    and result.number == number
    and result.key == @find_street(state, spelling)
  claim identical(result.timeline, @timeline_at(state, result.key, number))

  key = @find_street(state, spelling)
  timeline = @timeline_at(state, key, number)
  Location { spelling, number, key, timeline }
}

// The key of the street that a parent means by `name`, among the official ones and the plan's own.
pub fn Preview.find_street(self, state: State, name: Str) -> Text {
  claim result == street_key(name) or @fits_best(state, street_key(name), result)
  claim every best: Text {
    if @fits_best(state, street_key(name), best) { result == best }
  }

  key = street_key(name)
  var alike = state.official.streets_like(key)
  if @edition is some(edition) { alike.append(state.streets_like(edition.plan_id, key)) }
  prove every other in alike { @fits(state, key, other) }
  meant_key(key, alike)
}

// The plans with no street, for questions that aren't about an address.
pub fn Preview.outlines(self, state: State) -> List<Layer> {
  var plans = state.official.outlines()
  if @edition is some(edition) { plans.push(edition.layer(none)) }
  plans
}

// What each adopted plan says about the address, and then what the previewed one does.
pub fn Preview.timeline_at(self, state: State, key: Str, number: HouseNumber) -> Timeline {
  claim if @has_no_faults(state) { result.has_no_faults() }

  var timeline = state.official.timeline_at(key, number)
  if @edition is some(edition) {
    var plan = edition.layer(state.streets.get((edition.plan_id, key)))
    plan.added = inherited(state, edition, plan, timeline.layers, number)
    timeline.layers.push(plan)
  }

  timeline
}

// Passes `visit` each position in `numbers`, with the timeline of that address on the street `key`.
// It's quicker than `timeline_at` for each, since it copies the street only once.
pub fn Preview.each_timeline(
  self,
  state: State,
  key: Str,
  numbers: [HouseNumber],
  visit: fn(Size, Timeline),
) {
  var timeline = @timeline_at(state, key, numbers.first() else return)
  visit(0, timeline)
  for at in 1..numbers.size {
    state.official.move_to(edit timeline, key, numbers[at])
    if @edition is some(edition) {
      last = timeline.layers.size - 1
      timeline.layers[last].added =
        inherited(state, edition, timeline.layers[last], timeline.layers[..last], numbers[at])
    }

    visit(at, timeline)
  }
}

// The added house that would join `plan`, the layer of `edition`, from the `adopted` layers.
fn inherited(
  state: State,
  edition: Edition,
  plan: Layer,
  adopted: [Layer],
  number: HouseNumber,
) -> Added? {
  house = try timelines.house_from(adopted, edition.inherits_from())
  added = state.added(edition.plan_id, number, house)
  if plan.takes_in(added) { added } else { none }
}
