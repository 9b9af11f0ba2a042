import ./event { Kind, UnixMs }
import ./examples { history_of }
import ./session { Times }

fn History.bounds(self) -> List<(Int, Int)> {
  @sessions.map(session => (Int(session.first_ms), Int(session.last_ms)))
}

test "a gap of over 90 seconds closes a session at its last event" {
  expect history_of([(0, :play), (90_000, :heartbeat)]).bounds() == [(0, 90_000)]
  split = history_of([(0, :play), (5, :heartbeat), (90_006, :heartbeat)])
  expect split.bounds() == [(0, 5), (90_006, 90_006)]
  expect split.status(0, Moment.epoch()) == :fell_silent
}

test "the latest session is open until 90 seconds after its last event" {
  history = history_of([(0, :play), (1000, :buffer_ready)])
  expect history.status(0, Moment.from_ms(91_000)) == :open
  expect history.status(0, Moment.from_ms(91_001)) == :fell_silent
}

test "a player comes back from a silence doing what it did before" {
  history = history_of([
    (0, :play),
    (0, :buffer_ready),
    (10, :pause),
    (200_000, :heartbeat),
    (200_500, :end),
  ])
  expect history.sessions[1].times() == Times { paused_ms: 500 }
  expect history.sessions[1].startup == :not_needed
  expect history.status(1, Moment.epoch()) == :ended
}

test "after an end, only play begins a session, which starts afresh" {
  history = history_of([
    (0, :play),
    (0, :buffer_ready),
    (10, :end),
    (20, :heartbeat),
    (30, :play),
    (70, :buffer_ready),
  ])

  expect history.bounds() == [(0, 10), (30, 70)]
  expect history.sessions[1].times() == Times { starting_ms: 40 }
}

test "an end that follows a silence begins no session" {
  history = history_of([(0, :play), (0, :buffer_ready), (500_000, :end), (500_010, :heartbeat)])
  expect history.bounds() == [(0, 0)] and history.status(0, Moment.epoch()) == :fell_silent
}

test "a clock that's set back can't make sessions overlap" {
  history = history_of([(100, :play), (900, :end), (300, :play), (950, :end)])
  expect history.bounds() == [(100, 900), (900, 950)]
}

test "buffering after a seek back into a stream that has ended isn't a stall" {
  history = history_of([
    (0, :play),
    (1000, :buffer_ready),
    (9000, :end),
    (10_000, :seek),
    (10_001, :play),
    (10_500, :buffer_ready),
    (11_000, :buffer_empty),
    (14_000, :buffer_ready),
    (20_000, :end),
  ])

  expect history.bounds() == [(0, 9000), (10_001, 20_000)]
  expect history.sessions[1].times()
    == Times { starting_ms: 499, playing_ms: 6500, seeking_ms: 3000 }
}

// Whether a player that starts again after these events is stalled when its buffer empties at 12 s.
fn stalls_on_replay(earlier: [(UnixMs, Kind)]) -> Bool {
  var events: List<(UnixMs, Kind)> = [(0, :play), (0, :buffer_ready)]
  events.extend(earlier)
  events.extend([(11_000, :play), (11_500, :buffer_ready), (12_000, :buffer_empty)])
  history_of(events).sessions[1].playback.activity() is :stalled
}

test "a seek's 2 seconds run from when it lands, on either side of an end" {
  (landed_ms, stalls) = each((10_000, false), (9999, true))
  expect stalls_on_replay([(8000, :end), (9000, :seek), (landed_ms, :buffer_ready)]) == stalls
  expect stalls_on_replay([(9000, :seek), (landed_ms, :buffer_ready), (10_500, :end)]) == stalls
}

test "a seek that an end cuts short excuses only the next 2 seconds" {
  expect not stalls_on_replay([(9000, :seek), (10_000, :end)])
  expect stalls_on_replay([(9000, :seek), (9999, :end)])
}

test "after an end, only the viewer's own seek excuses buffering" {
  expect stalls_on_replay([(10_000, :end), (10_500, each(Kind.player_seek, Kind.buffer_ready))])
}

test "buffering just after a seek isn't a stall, even if the events between are dated too early" {
  history = history_of([
    (0, :play),
    (0, :buffer_ready),
    (9000, each(Kind.heartbeat, Kind.end)),
    (20_000, :seek),
    (17_000, :play),
    (17_500, :buffer_ready),
    (20_500, :buffer_empty),
    (25_000, :end),
  ])

  expect history.sessions.sum(session => session.times().stalled_ms) == 0
  expect history.sessions.sum(session => session.times().seeking_ms) == 4500
}

// A 4 s stall, in two minutes of viewing. Any one event can be given another date.
fn with_misdated(index: Size, at_ms: UnixMs) -> History {
  var events: List<(UnixMs, Kind)> = [
    (1_000_000, :play),
    (1_001_000, :buffer_ready),
    (1_030_000, :heartbeat),
    (1_060_000, :buffer_empty),
    (1_064_000, :buffer_ready),
    (1_120_000, :end),
  ]

  events[index].0 = at_ms
  history_of(events)
}

test "one event that's dated an hour ahead loses the viewing after it" {
  history = with_misdated(2, 4_630_000)
  expect history.bounds() == [(1_000_000, 1_001_000), (4_630_000, 4_630_000)]
}

test "one misdated event can lengthen a stall or erase it" {
  (at_ms, stalled_ms) = each((1_100_000, 40_000), (0, 0))
  expect with_misdated(4, at_ms).sessions[0].times().stalled_ms == stalled_ms
}

test "a play that's dated long before the rest is an abandoned startup, and the only one" {
  history = with_misdated(0, 0)
  expect history.bounds() == [(0, 0), (1_001_000, 1_120_000)]
  expect history.sessions.map(session => session.startup) == [:waiting, :not_needed]
}
