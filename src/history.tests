import ./examples { history_of }
import ./session { Times }

fn History.bounds(self) -> List<(Int, Int)> {
  @sessions.map(session => (Int(session.first_ms), Int(session.last_ms)))
}

test "a gap of over 90 seconds closes a session at its last event" {
  expect history_of([(0, :play), (90_000, :heartbeat)]).bounds() == [(0, 90_000)]
  split = history_of([(0, :play), (5, :heartbeat), (90_006, :heartbeat)])
  expect split.bounds() == [(0, 5), (90_006, 90_006)]
  expect split.status(0, Moment.epoch()) == :fell_silent
}

test "the latest session is open until 90 seconds after its last event" {
  history = history_of([(0, :play), (1000, :buffer_ready)])
  expect history.status(0, Moment.from_ms(91_000)) == :open
  expect history.status(0, Moment.from_ms(91_001)) == :fell_silent
}

test "a player comes back from a silence doing what it did before" {
  history = history_of([(0, :buffer_ready), (10, :pause), (200_000, :heartbeat), (200_500, :end)])
  expect history.sessions[1].times() == Times { paused_ms: 500 }
  expect history.sessions[1].startup == :not_needed
  expect history.status(1, Moment.epoch()) == :ended
}

test "after an end, only play begins a session, which starts afresh" {
  history =
    history_of([(0, :buffer_ready), (10, :end), (20, :heartbeat), (30, :play), (70, :buffer_ready)])

  expect history.bounds() == [(0, 10), (30, 70)]
  expect history.sessions[1].times() == Times { starting_ms: 40 }
}

test "an end that follows a silence begins no session" {
  history = history_of([(0, :buffer_ready), (500_000, :end), (500_010, :heartbeat)])
  expect history.bounds() == [(0, 0)] and history.status(0, Moment.epoch()) == :fell_silent
}

test "a clock that's set back can't make sessions overlap" {
  history = history_of([(100, :play), (900, :end), (300, :play), (950, :end)])
  expect history.bounds() == [(100, 900), (900, 950)]
}
