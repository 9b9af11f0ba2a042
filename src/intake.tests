import ./event { Kind }

fn event_at(seq: event.Seq, at_ms: event.UnixMs, kind: Kind) -> Event { Event { seq, at_ms, kind } }

fn after_posts(posts: [(Device, List<Event>)]) -> Player {
  var state = State {}
  for (device, batch) in posts { _ = record(edit state, "gala", uuid.nil, device, batch) }
  state.players.get(("gala", uuid.nil)) else panic("the player has posted")
}

test "a late seek turns a stall into seeking" {
  early = [event_at(1, 0, :buffer_ready), event_at(3, 110, :buffer_empty), event_at(4, 500, :end)]
  before = after_posts([("tv", early)])
  expect before.history.sessions[0].times().stalled_ms == 390
  expect before.next_seq == 2 and before.missing_events() == 1

  after = after_posts([("tv", early), ("tv", [event_at(2, 100, :seek)])])
  expect after.history.sessions[0].times().stalled_ms == 0
  expect after.next_seq == 5 and after.missing_events() == 0
}

test "a late heartbeat joins two sessions" {
  early = [event_at(1, 0, :buffer_ready), event_at(3, 120_000, :heartbeat)]
  expect after_posts([("tv", early)]).history.sessions.size == 2
  joined = after_posts([("tv", early), ("tv", [event_at(2, 60_000, :heartbeat)])])
  expect joined.history.sessions.size == 1
}

test "a number or a device that's given twice comes out the same either way" {
  one: (Device, List<Event>) = ("tv", [event_at(1, 5, :play)])
  other: (Device, List<Event>) = ("phone", [event_at(1, each(5, 9), :pause)])
  player = after_posts([one, other])
  expect player == after_posts([other, one])
  expect player.device == "phone" and player.history == History.of(one.1)
}
