// Each test breaks a rule in `State.rules` on purpose, so that it's noticed if the rule is
// weakened.

fn is_allowed(user: Str, before: State, after: State) -> Bool {
  var tx = saved_state.fake_tx(user, Moment.epoch())
  saved_state.run_rules(before, after, edit tx)
  tx.broken_rule is none
}

test "only staff can change a broadcast" {
  var after = State {}
  starts_at = Moment.epoch()
  after.broadcasts.put("gala", Broadcast { title: "Gala", starts_at, ends_at: starts_at + 1h })
  expect is_allowed("aino", State {}, after) and not is_allowed("", State {}, after)
}
