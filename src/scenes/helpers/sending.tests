// Posts events as a player does.
import json
import server/scenarios { Reply, anonymous }
import ../../event { Event }
import ../../examples { player_id }
import ./serving { nine_oclock }

pub fn player_path(number: Int, broadcast: Str = "gala") -> Text {
  "/broadcasts/{broadcast}/players/{player_id(number)}"
}

// These have no limits on their fields, so that a test can send what the server has to refuse.
data SentEvent { seq: Int, at_ms: Int, type_name: Text }
SentEvent is json.Json { type_name as "type" }
data Batch is json.Json { device: Text, events: List<SentEvent> }

// A post's body. Each event is its number, its milliseconds after 09:00 and its type.
pub fn batch_of(device: Str, events: [(Int, Int, Str)]) -> Text {
  sent = events.map(((seq, ms, type_name)) => SentEvent { seq, at_ms: nine_oclock + ms, type_name })
  json.encode(Batch { device, events: sent })
}

pub fn as_sent(events: [Event]) -> List<(Int, Int, Str)> {
  events.map(each => (Int(each.seq), each.at_ms - nine_oclock, each.kind.name))
}

pub fn post(player: Int, device: Str, events: [(Int, Int, Str)], broadcast: Str = "gala") -> Reply {
  anonymous().post("{player_path(player, broadcast)}/events", batch_of(device, events))
}

// Numbers the events from 1.
pub fn numbered(events: [(Int, Str)]) -> List<(Int, Int, Str)> {
  List.filled_by(events.size, i => (i + 1, events[i].0, events[i].1))
}

pub fn post_in_order(player: Int, events: [(Int, Str)], device: Str = "tv") -> Reply {
  post(player, device, numbered(events))
}

// Posts all but the events with these numbers.
pub fn post_without(player: Int, events: [(Int, Str)], missing: [Int]) -> Reply {
  post(player, "tv", numbered(events).filter(((seq, _, _)) => not missing.has(seq)))
}

// The players from `first` on all send the same events.
pub fn post_alike(first: Int, count: Int, device: Str, events: [(Int, Str)]) {
  for player in first..first + count {
    expect post_in_order(player, events, device).status() == 200
  }
}
