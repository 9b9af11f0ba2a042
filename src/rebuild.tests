import codec
import random
import sha256
import ./event { Event, Kind, max_seq }
import ./examples { add_outdated_player, player_id }
import ./history { History }
import ./playback { Playback }
import ./session { Session }
import ./state { Player }

// What each version of the rules makes of the sample players below. When the rules change, raise
// `rules_version` and add a line. Don't edit a line instead, or stored players won't be rebuilt.
const fingerprints: List<(Int, Text)> = [
  (3, "822500b989d625dd"),
  (4, "18a92028cf223785"),
  (5, "2e5c3e87a9e4f5fe"),
  (6, "642fca647843bf2e"),
]

test "a change to the players' rows needs a new rules_version, and a new line in fingerprints" {
  expect (rules_version, fingerprint()) == fingerprints[fingerprints.size - 1]
  for index in 1..fingerprints.size { expect fingerprints[index - 1].0 < fingerprints[index].0 }
}

fn fingerprint() -> Text {
  var rng = random.new(1), hash = sha256.Sha256.new()
  for events in List.filled_by(4000, _ => busy_player(edit rng)) + [steady_player(edit rng)] {
    var state = State {}
    player = intake.record(edit state, "gala", player_id(0), "tv", events).player
    hash.add(player_text(player))
  }

  codec.hex(hash.digest()[..8])
}

// These patterns name every field, so a new one won't compile until it's in the fingerprint.
fn player_text(player: Player) -> Text {
  Player { device, history, event_count, last_seq, next_seq, unknown_events } = player
  History { sessions, is_stopped, seek, stopped_ms, is_buffered, last_seq: latest_seq } = history
  counts = (event_count, last_seq, latest_seq else 0, next_seq, unknown_events)
  "{(device, counts, is_stopped, seek, stopped_ms, is_buffered, sessions.map(session_text))}"
}

fn session_text(session: Session) -> Text {
  Session {
    first_ms,
    last_ms,
    spans,
    playback,
    startup,
    quality_changes,
    has_ended,
    resumes_stall,
  } = session

  Playback { is_paused, wait, seek } = playback
  flags = (has_ended, resumes_stall)
  "{(first_ms, last_ms, spans, (is_paused, wait, seek), startup, quality_changes, flags)}"
}

// These fall on both sides of each limit in the rules, and one sets the clock back.
const edge_gaps_ms = [0, 1, 500, 1500, 1999, 2000, 2001, 30_000, 89_999, 90_000, 90_001, -700]

// This doesn't use `random_events`, so that other tests can change that freely. Any event may be
// missing, and some gaps are of any size up to days, for limits that later rules may bring.
fn busy_player(edit rng: random.Rng) -> List<Event> {
  var events = List<Event>(), seq = 0, at_ms = 1_800_000_000_000
  for _ in 0..1 + rng.below(30) {
    seq += if rng.below(6) == 0 { 2 } else { 1 }
    at_ms += if rng.below(4) == 0 {
      rng.below(1 << rng.below(29))
    } else {
      edge_gaps_ms[rng.below(edge_gaps_ms.size)]
    }

    events.push(Event { seq, at_ms, kind: Kind.all[rng.below(Kind.all.size)] })
  }

  events
}

// One session, which lasts for days and has as many events as a player may.
fn steady_player(edit rng: random.Rng) -> List<Event> {
  kinds = Kind.all.filter(kind => kind != :end)
  List.filled_by(max_seq, index => Event {
    seq: index + 1,
    at_ms: index * 30_000,
    kind: if index == 0 { :play } else { kinds[rng.below(kinds.size)] },
  })
}

fn outdated_players(state: State) -> Int {
  state.players.all().values().count(player => player.history.sessions[1].ms_in(:stalled) > 0)
}

test "each round goes on from the last, until every player has been rebuilt" {
  var state = State {}
  for number in 0..250 {
    add_outdated_player(edit state, ["gala", "news"][number % 2], number)
  }

  var left = List<Int>()
  while not is_done(state.rebuild) {
    run_round(edit state)
    left.push(outdated_players(state))
  }

  expect left == [150, 50, 0, 0]
}

test "a round ends once it has read enough events" {
  var state = State {}
  for number in 0..5 { add_outdated_player(edit state, "gala", number) }
  run_round(edit state, max_events: 10)
  expect outdated_players(state) == 3 and not is_done(state.rebuild)
}

test "a rebuild that was under way for other rules starts again" {
  var state = State { rebuild: Rebuild { rules_version: 1, resume_after: ("gala", player_id(1)) } }
  for number in 0..3 { add_outdated_player(edit state, "gala", number) }
  run_round(edit state)
  expect outdated_players(state) == 0
}

test "a post between two rounds is kept, whether or not its player has been rebuilt" {
  var state = State {}
  for number in 0..2 { add_outdated_player(edit state, "gala", number) }
  run_round(edit state, max_events: 1)
  for number in 0..2 {
    _ = intake.record(edit state, "gala", player_id(number), "tv", [
      Event { seq: 9, at_ms: 20_000, kind: :play },
    ])
  }

  expect outdated_players(state) == 1
  run_round(edit state)
  players = state.players.all().values()
  expect outdated_players(state) == 0 and players[0] == players[1]
  expect players[1].history.sessions.size == 3
}
