// Each test breaks a rule in `State.rules` on purpose, so that it's noticed if the rule is
// weakened.

fn is_allowed(user: Str, before: State, after: State) -> Bool {
  var tx = saved_state.fake_tx(user, Moment.epoch())
  saved_state.run_rules(before, after, edit tx)
  tx.broken_rule is none
}

test "only staff can change a broadcast" {
  var after = State {}
  starts_at = Moment.epoch()
  after.broadcasts.put("gala", Broadcast { title: "Gala", starts_at, ends_at: starts_at + 1h })
  expect is_allowed("aino", State {}, after) and not is_allowed("", State {}, after)
}

fn with_event_at(at_ms: event.UnixMs) -> State {
  var state = State {}
  state.events.put(("gala", uuid.nil, 1), Event { seq: 1, at_ms, kind: :play })
  state
}

test "an event gives way only to one that outranks it" {
  before = with_event_at(5)
  var emptied = copy before
  emptied.events.remove(("gala", uuid.nil, 1))
  expect not is_allowed("", before, emptied)
  expect is_allowed("", before, with_event_at(4)) and not is_allowed("", before, with_event_at(6))
}
