// Puts a change to the saved data through `State.rules`, with no server.
import server/saved_state
import ./state { State }

// Returns the rule that a caller of rank `role` breaks by taking `before` to `after`, if any.
pub fn broken_rule(before: State, after: State, role: Int = 1) -> Text? {
  var tx = saved_state.fake_tx("someone", Moment.epoch(), role)
  saved_state.run_rules(before, after, edit tx)
  tx.broken_rule.map(broken => "{broken.text()}")
}
