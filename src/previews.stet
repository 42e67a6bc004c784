// What would be official if one more plan were adopted.
import error
import ./access { Viewer }
import ./outlines { Outline }
import ./state { State }
import ./timelines { Layer, Timeline }

// `outline` is none once the plan has been adopted, so a link to a proposal then gives the official
// answer.
pub type Preview { plan_id: Text, outline: Frozen<Outline>? }

pub fn Preview.new(state: State, viewer: Viewer, plan_id: Str) -> Preview {
  plan = access.plan(state, viewer, plan_id)
  match plan.status {
    :withdrawn => fail error.new(410, "The board withdrew this proposal.", code: "withdrawn")
    :final => Preview { plan_id, outline: none }
    :draft | :proposal => Preview { plan_id, outline: Frozen.of(plan.outline) }
  }
}

pub fn Preview.is_official(self) -> Bool { @outline is none }

pub fn Preview.timeline(self, state: State, street_key: Str) -> Timeline {
  var timeline = state.official.timeline(street_key)
  if @outline is some(outline) {
    timeline.layers.push(Layer {
      plan_id: @plan_id,
      outline,
      street: state.streets.get((@plan_id, street_key)),
    })
  }

  timeline
}
