// Rebuilds one player's sessions from its events.
import server/store
import ./event { Event, Kind, Seq, UnixMs }
import ./playback { Playback, Seek }
import ./session { Session }

// Players send a heartbeat every 30 seconds, so this allows for two that are lost.
pub const max_silence_ms = 90_000

pub type History {
  pub readonly sessions: List<Session> = [],
  // The player is waiting for `play`, after an `end` or an event 1 that was something else.
  pub readonly is_stopped: Bool = false,
  // A viewer can seek while the player is stopped, when there's no session to remember it.
  pub readonly seek: Seek = :not_made,
  pub readonly stopped_ms: UnixMs = 0,  // the time of the latest event that's in no session
  // The player has sent `buffer_ready`, and no `buffer_empty`, `seek` or `end` since.
  pub readonly is_buffered: Bool = false,
  pub readonly last_seq: Seq? = none,  // the latest event's number
}
  claim not (@is_buffered and @seek is :under_way)
  claim @is_stopped or @stopped_ms <= (@sessions.last()?.last_ms else 0)
  claim @is_stopped or not (@sessions.last()?.has_ended else false)

  // A player is never in two sessions at once.
  claim every i in 1..@sessions.size { @sessions[i - 1].last_ms <= @sessions[i].first_ms }

pub History is store.Row

pub fn History.new() -> History { History {} }

// When the latest event is taken to have happened.
pub fn History.latest_ms(self) -> UnixMs { max(@stopped_ms, @sessions.last()?.last_ms else 0) }

// Adds an event whose number is above all those that were added before it.
pub fn History.add(edit self, event: Event) {
  // A silence adds nothing to the time that the player has watched.
  claim if (old @sessions).last() is some(latest) and event.at_ms - latest.last_ms > 90_000 {
    watched_ms(@sessions) == watched_ms(old @sessions)
  }

  // The session that fell silent stays as it was, and so do those before it.
  claim if (old @sessions).last() is some(latest) and event.at_ms - latest.last_ms > 90_000 {
    (old @sessions).is_prefix_of(@sessions)
  }

  // Any shorter gap is counted in full.
  claim if (old @sessions).last() is some(latest)
      and not (old @is_stopped)
      and 0 <= event.at_ms - latest.last_ms <= 90_000 {
    watched_ms(@sessions) == watched_ms(old @sessions) + event.at_ms - latest.last_ms
  }

  // One of the missing events may have ended a wait, which would otherwise go on for good.
  if @last_seq is some(last) and event.seq > last + 1 and @may_guess_buffer_ready() {
    @apply(Event { ..event, kind: :buffer_ready })
  }

  @apply(event)
  @last_seq = event.seq
}

// A wrong guess would preload a stopped player, or turn a seek's buffering into a stall.
fn History.may_guess_buffer_ready(self) -> Bool {
  latest = @sessions.last() else return false
  not @is_stopped and latest.playback.seek is not :under_way and latest.playback.wait is not :seek
}

fn History.apply(edit self, event: Event) {
  at_ms = max(event.at_ms, @latest_ms())
  @seek = @seek.after(event.kind, at_ms)
  if event.kind is :buffer_ready { @is_buffered = true }
  if event.kind is :buffer_empty | :seek | :end { @is_buffered = false }

  // Nothing came before event 1, so the viewer hasn't pressed play yet.
  if event.seq == 1 and @sessions.is_empty() { @is_stopped = true }
  next = @session_begun_by(event.kind, at_ms)

  // Closing a player that has long been silent isn't another session.
  is_closed_late = event.kind is :end and next is not none and not @sessions.is_empty()
  if is_closed_late or (@is_stopped and event.kind is not :play) {
    @is_stopped = true
    @stopped_ms = at_ms
    return
  }

  if next is some(session) { @sessions.push(session) }
  @sessions[@sessions.size - 1].add(event)
  @is_stopped = event.kind is :end
}

spec fn watched_ms(sessions: [Session]) -> Int {
  sessions.sum(each => each.last_ms - each.first_ms)
}

// Returns none if an event at this time belongs to the latest session.
fn History.session_begun_by(self, kind: Kind, at_ms: UnixMs) -> Session? {
  if @is_stopped and @is_buffered { return Session.preloaded(at_ms, @seek) }
  if @is_stopped { return Session.new(at_ms, Playback(@seek)) }

  // While event 1 is missing, whatever comes first begins a session, since that may be a `play`.
  latest = @sessions.last() else return Session.new(at_ms, Playback(@seek))
  if not is_silence(at_ms - latest.last_ms) { return none }

  // A viewer who presses play is trying again, so a wait that's still going on counts anew.
  if kind is :play { return Session.new(at_ms, latest.playback) }
  Session.resumed(at_ms, latest.playback)
}

fn is_silence(gap_ms: Int) -> Bool { gap_ms > max_silence_ms }

pub type Status = open | ended | fell_silent

// No job closes a session. That follows from the events and the time, so a late event can undo it.
pub fn History.status(self, index: Size, now: Moment) -> Status {
  require index < @sessions.size

  // Only the latest session can be open, and only for 90 seconds after its last event.
  claim if result is :open {
    index == @sessions.size - 1 and now.ms() <= @sessions[index].last_ms + 90_000
  }

  session = @sessions[index]
  if session.has_ended { return :ended }
  is_over = index < @sessions.size - 1 or @is_stopped
  if is_over or is_silence(now.ms() - session.last_ms) { :fell_silent } else { :open }
}
