import random
import ./event { Kind, UnixMs }
import ./examples { history_of, player_id, random_events }
import ./intake
import ./model { ModelPlayer, model_figures, model_player }
import ./state { State }

fn figures_of(edges: [Int], events: [(UnixMs, Kind)], now_ms: Int = 900_000) -> List<Figures> {
  var tally = Tally(Periods(edges, step_ms: 1000))
  tally.add(Viewing.of(history_of(events), Moment.from_ms(now_ms)))
  tally.figures()
}

test "a player counts once in each period that its stalls reach" {
  figures = figures_of(
    [0, 10, 20, 30, 40],
    [
      (0, :play),
      (0, :buffer_ready),
      (2, :buffer_empty),
      (4, :buffer_ready),
      (6, :buffer_empty),
      (30, :buffer_ready),
      (40, :end),
    ],
  )

  expect figures.map(each => each.stalled_players) == [1, 1, 1, 0]
  expect figures.map(each => each.stalls.count) == [2, 0, 0, 0]
}

test "a startup isn't abandoned while its session is open" {
  waiting: List<(UnixMs, Kind)> = [(0, :play), (30, :heartbeat)]
  expect figures_of([0, 10], waiting, now_ms: 90_030)[0].startups.abandoned == 0
  expect figures_of([0, 10], waiting, now_ms: 90_031)[0].startups.abandoned == 1
}

test "a million players can each stall for a day" {
  times = Times { playing_ms: 2_000_000 * 86_400_000, stalled_ms: 1_000_000 * 86_400_000 }
  no_waits = WaitTally(Periods.steps(0, 10, 10)).figures()[0]
  expect Figures.of(times, no_waits).stall_ppm == 333_333
}

// These fall on the ends of sessions and stalls, and a millisecond to either side.
fn awkward_edges(edit rng: random.Rng, models: [ModelPlayer]) -> List<Int> {
  var marks: List<Int> = [1, 9_000_000]
  for session in models.flat_map(each => each.sessions) {
    marks += [session.first_ms, session.last_ms]
    for stall in session.stalls(0) { marks += [stall.at.ms(), stall.at.ms() + stall.ms] }
  }

  var edges = Set<Int>()
  count = 2 + rng.below(5)
  while edges.size < count { edges.add(marks[rng.below(marks.size)] + rng.below(3) - 1) }
  edges.keys().sorted()
}

test "each period's figures agree with a plain model" (seed: u64) {
  var rng = random.new(seed), state = State {}
  var viewings = List<Viewing>(), models = List<ModelPlayer>()
  now_ms = rng.below(900_000)
  for number in 0..1 + rng.below(6) {
    events = random_events(edit rng)
    player = intake.record(edit state, "gala", player_id(number), "tv", events).player
    viewings.push(Viewing.of(player.history, Moment.from_ms(now_ms)))
    models.push(model_player(["tv"], events))
  }

  edges = awkward_edges(edit rng, models)
  var tally = Tally(Periods(edges, step_ms: 1000))
  for viewing in viewings { tally.add(viewing) }
  expected =
    List.filled_by(edges.size - 1, i => model_figures(models, edges[i], edges[i + 1], now_ms))
  expect json.encode(tally.figures()) == json.encode(expected)
}
