import ./event { Kind, UnixMs }
import ./examples { history_of }

// A player that's playing at 0 and stalls at 1000, and then sends these events.
fn after_a_stall(later: [(UnixMs, Kind)]) -> History {
  opening: List<(UnixMs, Kind)> = [(0, :play), (0, :buffer_ready), (1000, :buffer_empty)]
  history_of(opening + later)
}

// The length and outcome of each stall in that player's first session.
fn outcomes(later: [(UnixMs, Kind)], now_ms: UnixMs = 10_000) -> List<(Int, Outcome)> {
  history = after_a_stall(later)
  stalls = stalls_in(history.sessions[0], history.status(0, Moment.from_ms(now_ms))).own
  stalls.map(stall => (stall.ms, stall.outcome))
}

test "a viewer who sees the picture move again stayed" {
  expect outcomes([(1500, :buffer_ready)]) == [(500, :stayed)]
  expect outcomes([(1500, :buffer_ready), (1600, :pause), (1700, :end)]) == [(500, :stayed)]
}

test "a viewer who closes the player in a stall left, even after a pause or a seek" {
  expect outcomes([(4000, :end)]) == [(3000, :left)]
  expect outcomes([(4000, each(Kind.pause, Kind.seek)), (4100, :end)]) == [(3000, :left)]
}

test "a stall is undecided until its session falls silent" {
  expect outcomes([(4000, :heartbeat)], now_ms: 94_000) == [(3000, :undecided)]
  expect outcomes([(4000, :heartbeat)], now_ms: 94_001) == [(3000, :left)]
}

test "a stall counts even if it's the last that was heard" {
  expect outcomes([], now_ms: 100_000) == [(0, :left)]
}

test "a viewer leaves in only the last of their stalls" {
  expect outcomes([(1200, :pause), (1500, :play), (1900, :end)]) == [(200, :stayed), (400, :left)]
}

test "a buffer that empties in the same millisecond as a seek isn't a stall" {
  expect outcomes([(1000, :seek), (3000, :end)]) == []
}

test "a viewer left in the last stall that counts, even if they press play as they close" {
  expect outcomes([(1200, :pause), (1500, :play), (1500, :end)]) == [(200, :left)]
}

test "a stall that takes no time counts if its end comes only after a silence" {
  expect outcomes([(91_001, :end)]) == [(0, :left)]
}

test "a paused viewer's buffer has to be ready at the last event" {
  refilled: List<(UnixMs, Kind)> = [(1200, :pause), (1500, :buffer_ready)]
  expect outcomes(refilled) == [(200, :stayed)]
  expect outcomes(refilled + [(1600, each(Kind.seek, Kind.buffer_empty)), (1700, :end)])
    == [(200, :left)]
}

// When each of that player's stalls began, in any session.
fn stall_times(later: [(UnixMs, Kind)]) -> List<Int> {
  stalls_with(none, after_a_stall(later), Moment.from_ms(900_000)).map(stall => stall.at.ms())
}

test "a stall counts again only if play is the first event after a silence" {
  expect stall_times([(200_000, :play), (205_000, :end)]) == [1000, 200_000]
  expect stall_times([(200_000, :heartbeat), (201_000, :play), (205_000, :end)]) == [1000]
  expect stall_times([(200_000, :buffer_empty), (205_000, :end)]) == [1000]
}

test "after a silence, a stall is split by just what would have split it anyway" {
  (stop, go) = each((Kind.pause, Kind.play), (Kind.buffer_ready, Kind.buffer_empty))
  expect stall_times([(200_000, stop), (200_000, go), (205_000, :end)]) == [1000]
  expect stall_times([(200_000, stop), (200_001, go), (205_000, :end)]) == [1000, 200_001]
}
