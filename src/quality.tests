import random
import ./examples { player_id, random_events }
import ./intake
import ./model { ModelPlayer, model_player, model_quality }
import ./session { Times }
import ./totals { Totals }

const device_names: List<Text> = ["tv", "phone", "tablet"]

fn add_random_players(edit state: State, edit rng: random.Rng) -> List<ModelPlayer> {
  var models = List<ModelPlayer>()
  for number in 0..1 + rng.below(12) {
    (device, events) = (device_names[rng.below(3)], random_events(edit rng))
    _ = intake.record(edit state, "gala", player_id(number), device, events)
    models.push(model_player([device], events))
  }

  models
}

test "the whole report agrees with a plain model" (seed: u64) {
  var rng = random.new(seed), state = State {}
  models = add_random_players(edit state, edit rng)
  device: Text? = if rng.below(4) == 0 { "tv" } else { none }
  now = Moment.from_ms(rng.below(900_000))

  // The players begin at 100,000 ms, and their events are often on a half second.
  from_ms = 99_000 + 500 * rng.below(100)
  step_ms = [500, 2000, 15_000, 60_000][rng.below(4)]
  to_ms = from_ms + 1 + rng.below(30 * step_ms)
  least = Thresholds {
    stall_ppm: [1, 300_000, 500_000, 1_000_000][rng.below(4)],
    stalled_players: 1 + rng.below(3) / 2,
  }

  scope = Scope { broadcast: "gala", device, now }
  kept = models.filter(each => device is none or device == each.device)
  expect json.encode(Quality.of(state, scope, Periods.steps(from_ms, to_ms, step_ms), least))
    == json.encode(model_quality(kept, from_ms, to_ms, step_ms, least, now.ms()))
}

fn sum_of(parts: [Figures]) -> (Times, [Int; 5]) {
  var times = Times {}
  for part in parts { times = times.plus(part.times) }
  (
    times,
    [
      parts.sum(each => each.length_ms),
      parts.sum(each => each.stalls.count),
      parts.sum(each => each.stalls.ended_in_leaving),
      parts.sum(each => each.startups.count),
      parts.sum(each => each.startups.abandoned),
    ],
  )
}

test "however a whole night is cut, its parts add up to the totals" (seed: u64) {
  var rng = random.new(seed), state = State {}, totals = Totals()
  _ = add_random_players(edit state, edit rng)
  now = Moment.from_ms(rng.below(900_000))
  for player in state.players.all().values() { totals.add_player(player, now) }

  // This is the shortest range that holds every event.
  times = state.events.all().values().map(event => Int(event.at_ms)).sorted()
  steps = Periods.steps(times[0], times[times.size - 1] + 1, 1000 * (1 + rng.below(90)))
  least = Thresholds { stall_ppm: 1, stalled_players: 1 }
  report = Quality.of(state, Scope { broadcast: "gala", device: none, now }, steps, least)

  expected = (
    totals.times,
    [
      totals.length_ms,
      totals.stalls.count,
      totals.stalls.ended_in_leaving,
      totals.startups.count,
      totals.startups.abandoned,
    ],
  )

  expect sum_of([report.overall]) == expected
  expect sum_of(report.points.map(each => each.figures)) == expected
  expect sum_of(report.devices.map(each => each.figures)) == expected
}
