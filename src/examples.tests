// Helpers for the tests of several modules.
import uuid { Uuid }
import ./event { Event, Kind, UnixMs }
import ./history { History }
import ./intake
import ./state { State }

pub fn history_of(events: [(UnixMs, Kind)]) -> History {
  var history = History()
  for index, (at_ms, kind) in events { history.add(Event { seq: index + 1, at_ms, kind }) }
  history
}

pub fn player_id(number: Int) -> Uuid {
  uuid.parse("00000000-0000-4000-8000-{number.zero_pad(12)}") else panic("that's a UUID")
}

// Stores a player as the first version of the rules did, which ignored its seek and saw a stall.
pub fn add_outdated_player(edit state: State, broadcast: Str, number: Int) {
  timed: List<(UnixMs, Kind)> = [
    (0, :buffer_ready),
    (9000, :end),
    (10_000, :seek),
    (10_001, :play),
    (10_500, :buffer_ready),
    (11_000, :buffer_empty),
    (14_000, :end),
  ]

  events =
    List.filled_by(timed.size, i => Event { seq: i + 1, at_ms: timed[i].0, kind: timed[i].1 })
  var player = intake.record(edit state, broadcast, player_id(number), "tv", events)
  player.history = history_of(timed.filter(((_, kind)) => kind != :seek))
  state.players.put((broadcast, player_id(number)), player)
}
