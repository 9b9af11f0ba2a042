// Helpers for the tests of several modules.
import random
import uuid { Uuid }
import ./event { Event, Kind, Seq, UnixMs }
import ./history { History }
import ./intake
import ./state { Player, State }

// A generated moment, and a step between moments. With so few, they often coincide.
pub type Tick = Int where 0 <= it <= 20
pub type Step = Int where 1 <= it <= 8

pub fn event_at(seq: Seq, at_ms: UnixMs, kind: Kind) -> Event { Event { seq, at_ms, kind } }

pub fn history_of(events: [(UnixMs, Kind)]) -> History {
  var history = History()
  for index, (at_ms, kind) in events { history.add(Event { seq: index + 1, at_ms, kind }) }
  history
}

pub fn player_id(number: Int) -> Uuid {
  uuid.parse("00000000-0000-4000-8000-{number.zero_pad(12)}") else panic("that's a UUID")
}

// Stores a player's events, with the history that older rules made of them.
pub fn add_player_with_history(
  edit state: State,
  broadcast: Str,
  number: Int,
  events: [Event],
  history: History,
) {
  player = intake.record(edit state, broadcast, player_id(number), "tv", events).player
  state.players.put((broadcast, player_id(number)), Player { ..player, history })
}

// Stores a player as the first version of the rules did, which ignored its seek and saw a stall.
pub fn add_outdated_player(edit state: State, broadcast: Str, number: Int) {
  timed: List<(UnixMs, Kind)> = [
    (0, :play),
    (0, :buffer_ready),
    (9000, :end),
    (10_000, :seek),
    (10_001, :play),
    (10_500, :buffer_ready),
    (11_000, :buffer_empty),
    (14_000, :end),
  ]

  events =
    List.filled_by(timed.size, i => Event { seq: i + 1, at_ms: timed[i].0, kind: timed[i].1 })
  history = history_of(timed.filter(((_, kind)) => kind != :seek))
  add_player_with_history(edit state, broadcast, number, events, history)
}

// These fall on both sides of each limit in the rules, and some set the clock back.
const gaps_ms = [0, 0, 1, 500, 1500, 1999, 2000, 2001, 30_000, 90_000, 90_001, -700]

// Buffering comes up more often than the rest, so that most runs have stalls.
const kinds: List<Kind> =
  Kind.all + [:play, :seek, :buffer_empty, :buffer_empty, :buffer_ready, :buffer_ready]

// A player's events, with some lost, some repeated and some numbers given twice. Half of
// the players begin with `play`, and any event but the last may be lost.
pub fn random_events(edit rng: random.Rng, from_ms: Int = 100_000) -> List<Event> {
  var events = List<Event>(), at_ms = from_ms
  last_seq = 1 + rng.below(40)
  for seq in 1..=last_seq {
    at_ms += gaps_ms[rng.below(gaps_ms.size)]
    if seq < last_seq and rng.below(10) == 0 { continue }
    kind: Kind = if seq == 1 and rng.below(2) == 0 { :play } else { kinds[rng.below(kinds.size)] }
    events.push(event_at(seq, at_ms, kind))
    if rng.below(10) == 0 { events.push(events[rng.below(events.size)]) }
    if rng.below(10) == 0 {
      events.push(event_at(seq, at_ms + rng.below(2), kinds[rng.below(kinds.size)]))
    }
  }

  events
}
