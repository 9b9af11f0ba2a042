import random
import ./event { Kind }
import ./examples { event_at, player_id, random_events }
import ./intake
import ./model { ModelPlayer, model_player, model_quality }
import ./session { Times }
import ./totals { Totals }

const device_names: List<Text> = ["tv", "phone", "tablet"]

fn add_random_players(edit state: State, edit rng: random.Rng) -> List<ModelPlayer> {
  var models = List<ModelPlayer>()
  for number in 0..1 + rng.below(12) {
    (device, events) = (device_names[rng.below(3)], random_events(edit rng))
    _ = intake.record(edit state, "gala", player_id(number), device, events)
    models.push(model_player([device], events))
  }

  models
}

test "the whole report agrees with a plain model" (seed: u64) {
  var rng = random.new(seed), state = State {}
  models = add_random_players(edit state, edit rng)
  device: Text? = if rng.below(4) == 0 { "tv" } else { none }
  now = Moment.from_ms(rng.below(900_000))

  // The players begin at 100,000 ms, and their events are often on a half second.
  from_ms = 99_000 + 500 * rng.below(100)
  step_ms = [500, 2000, 15_000, 60_000][rng.below(4)]
  to_ms = from_ms + 1 + rng.below(30 * step_ms)
  least = Thresholds {
    stall_ppm: [1, 300_000, 500_000, 1_000_000][rng.below(4)],
    players: 1 + rng.below(3) / 2,
  }

  scope = Scope { broadcast: "gala", device, now }
  kept = models.filter(each => device is none or device == each.device)
  expect json.encode(Quality.of(state, scope, Periods.steps(from_ms, to_ms, step_ms), least))
    == json.encode(model_quality(kept, from_ms, to_ms, step_ms, least, now.ms()))
}

fn sum_of(parts: [Figures]) -> (Times, [Int; 5]) {
  var times = Times {}
  for part in parts { times = times.plus(part.times) }
  (
    times,
    [
      parts.sum(each => each.length_ms),
      parts.sum(each => each.stalls.count),
      parts.sum(each => each.stalls.ended_in_leaving),
      parts.sum(each => each.startups.count),
      parts.sum(each => each.startups.abandoned),
    ],
  )
}

test "however a whole night is cut, its parts add up to the totals" (seed: u64) {
  var rng = random.new(seed), state = State {}, totals = Totals()
  _ = add_random_players(edit state, edit rng)
  now = Moment.from_ms(rng.below(900_000))
  for player in state.players.all().values() { totals.add_player(player, now) }

  // This is the shortest range that holds every event.
  times = state.events.all().values().map(event => Int(event.at_ms)).sorted()
  steps = Periods.steps(times[0], times[times.size - 1] + 1, 1000 * (1 + rng.below(90)))
  least = Thresholds { stall_ppm: 1, players: 1 }
  report = Quality.of(state, Scope { broadcast: "gala", device: none, now }, steps, least)

  expected = (
    totals.times,
    [
      totals.length_ms,
      totals.stalls.count,
      totals.stalls.ended_in_leaving,
      totals.startups.count,
      totals.startups.abandoned,
    ],
  )

  expect sum_of([report.overall]) == expected
  expect sum_of(report.points.map(each => each.figures)) == expected
  expect sum_of(report.devices.map(each => each.figures)) == expected
}

// The viewers who give up either never get a first frame, or never get over a stall.
const lost_viewings: List<List<Kind>> = [
  [:play],
  [:play, :end],
  [:play, :heartbeat, :pause],
  [:play, :buffer_ready, :buffer_empty],
  [:play, :buffer_ready, :buffer_empty, :heartbeat],
  [:play, :buffer_ready, :buffer_empty, :end],
  [:play, :buffer_ready, :buffer_empty, :pause, :end],
  [:play, :buffer_ready, :buffer_empty, :seek],
]

test "a minute in which a third of the viewers give up is an incident, however they go" (
  seed: u64,
) {
  var rng = random.new(seed), state = State {}
  lost_count = 1 + rng.below(12)
  for number in 0..3 * lost_count {
    is_lost = number < lost_count
    kinds: List<Kind> = if is_lost {
      lost_viewings[rng.below(lost_viewings.size)]
    } else {
      [:play, :buffer_ready, :end]
    }

    gap_ms = 1 + rng.below(10_000)
    events = List.filled_by(kinds.size, i => event_at(i + 1, 60_000 + i * gap_ms, kinds[i]))
    device = if is_lost { "tablet" } else { "phone" }
    _ = intake.record(edit state, "gala", player_id(number), device, events)
  }

  scope = Scope { broadcast: "gala", device: none, now: Moment.from_ms(900_000) }
  least = Thresholds { stall_ppm: 1 + rng.below(1_000_000), players: lost_count }
  found = Quality.of(state, scope, Periods.steps(0, 180_000, 60_000), least).incidents
  expect found.map(each => (each.from.ms(), each.to.ms())) == [(60_000, 120_000)]
  expect found[0].worst_device == "tablet"
}
