// What a video player reports.
import json { Json }
import time

// A time by the player's clock, in milliseconds since the start of 1970 (UTC).
pub type UnixMs = Int where 0 <= it <= time.max_millis

// Enough for a week of heartbeats.
pub const max_seq = 25_000

// A player numbers its events from 1, in the order that they happened.
pub type Seq = Int where 1 <= it <= max_seq

// `Event.outranks` breaks ties by this order, so add new kinds at the end.
pub type Kind =
  | play  // The viewer asked to start, or to go on.
  | pause
  | seek         // The viewer moved to another position.
  | player_seek  // The player moved by itself, as it does to catch up with a live stream.
  | buffer_empty
  | buffer_ready  // There's enough to play, after the start, a seek or an empty buffer.
  | quality_changed
  | heartbeat
  | end

pub data Event { seq: Seq, at_ms: UnixMs, kind: Kind }
pub Event is Json { kind as "type" }

// If a player gives one number to two events, the one that outranks the other is kept. That's the
// earlier one, and not the first to arrive, so that the order of arrival can't matter.
pub fn Event.outranks(self, other: Event) -> Bool {
  @at_ms < other.at_ms or (@at_ms == other.at_ms and Int(@kind) < Int(other.kind))
}
