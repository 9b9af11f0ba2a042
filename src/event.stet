// What a video player reports.
import json { Json }
import time

// A time by the player's clock, in milliseconds since the start of 1970 (UTC).
pub type UnixMs = Int where 0 <= it <= time.max_millis

// Enough for a week of heartbeats.
pub const max_seq = 25_000

// A player numbers its events from 1, in the order that they happened.
pub type Seq = Int where 1 <= it <= max_seq

// `Event.outranks` breaks ties by this order, so add new kinds just before `unknown`.
pub type Kind =
  | play  // The viewer asked to start, or to go on.
  | pause
  | seek         // The viewer moved to another position.
  | player_seek  // The player moved by itself, as it does to catch up with a live stream.
  | buffer_empty
  | buffer_ready  // There's enough to play, after the start, a seek or an empty buffer.
  | quality_changed
  | heartbeat
  | end
  | unknown  // Any other type. It does what a heartbeat does.

pub data Event { seq: Seq, at_ms: UnixMs, kind: Kind }

// An event as its player sends it. An app may be newer than this server, so any type is accepted.
pub data PostedEvent { seq: Seq, at_ms: UnixMs, type_name: Text }
pub PostedEvent is Json { type_name as "type" }

pub fn PostedEvent.event(self) -> Event {
  Event { seq: @seq, at_ms: @at_ms, kind: Kind.from_name(@type_name) else :unknown }
}

// If a player gives one number to two events, the one that outranks the other is kept. That never
// goes by which was the first to arrive, so that the order of arrival can't matter.
pub fn Event.outranks(self, other: Event) -> Bool {
  // A known type is kept over an unknown one, whatever their times.
  claim if @kind is not :unknown and other.kind is :unknown { result }
  claim if @kind is :unknown and other.kind is not :unknown { not result }

  if (@kind is :unknown) != (other.kind is :unknown) { return other.kind is :unknown }
  @at_ms < other.at_ms or (@at_ms == other.at_ms and Int(@kind) < Int(other.kind))
}
