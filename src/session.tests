import ./event { Kind }

// The session that begins at 0 and has these events.
fn session_of(events: [(UnixMs, Kind)]) -> Session {
  var session = Session.new(0, Playback())
  for index, (at_ms, kind) in events { session.add(Event { seq: index + 1, at_ms, kind }) }
  session
}

test "every millisecond goes to what the player was doing" {
  session = session_of([
    (0, :play),
    (800, :buffer_ready),
    (10_000, :buffer_empty),
    (13_000, :buffer_ready),
    (15_000, :quality_changed),
    (20_000, :seek),
    (20_500, :buffer_ready),
    (30_000, :pause),
    (37_000, :end),
  ])

  expect session.times() == Times {
    starting_ms: 800,
    playing_ms: 25_700,
    paused_ms: 7000,
    seeking_ms: 500,
    stalled_ms: 3000,
  }

  expect session.length_ms() == 37_000 and session.quality_changes == 1
  expect session.startup == :done and session.has_ended
}

test "heartbeats lengthen a span, and what takes no time doesn't split it" {
  session =
    session_of([(0, :buffer_ready), (30, :heartbeat), (40, :pause), (40, :play), (60, :heartbeat)])

  expect session.spans == [Span { activity: :playing, ms: 60 }]
}

test "an event that's dated before the one ahead of it takes no time" {
  session = session_of([(500, :buffer_ready), (400, :buffer_empty), (700, :buffer_ready)])
  expect session.times() == Times { starting_ms: 500, stalled_ms: 200 }
}
