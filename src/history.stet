// Rebuilds one player's sessions from its events.
import server/store
import ./event { Event, Kind, Seq, UnixMs }
import ./playback { Playback, Seek }
import ./session { Session }

// Players send a heartbeat every 30 seconds, so this allows for two that are lost.
pub const max_silence_ms = 90_000

pub type History {
  pub readonly sessions: List<Session> = [],
  // The player is waiting for `play`, after an `end` or an event 1 that was something else.
  pub readonly is_stopped: Bool = false,
  // A viewer can seek while the player is stopped, when there's no session to remember it. So this
  // is kept as well as each session's `playback.seek`, and a fresh session starts from it.
  pub readonly seek: Seek = :not_made,
  pub readonly stopped_ms: UnixMs = 0,  // the time of the latest event that's in no session
  // The player has sent `buffer_ready`, and no `buffer_empty`, `seek` or `end` since.
  pub readonly is_buffered: Bool = false,
  // The latest event's number, by which `add` sees a gap. `Player.last_seq` has it too, but a
  // History is also used without a Player. This is none in an old row that's yet to be rebuilt.
  pub readonly last_seq: Seq? = none,
}
  claim not (@is_buffered and @seek is :under_way)
  claim @is_stopped or @stopped_ms <= (@sessions.last()?.last_ms else 0)
  claim @is_stopped or not (@sessions.last()?.has_ended else false)

  // A player is never in two sessions at once.
  claim every i in 1..@sessions.size { @sessions[i - 1].last_ms <= @sessions[i].first_ms }

pub History is store.Row

pub fn History.new() -> History { History {} }

// When the latest event is taken to have happened.
pub fn History.latest_ms(self) -> UnixMs { max(@stopped_ms, @sessions.last()?.last_ms else 0) }

// Adds an event whose number is above all those that were added before it.
pub fn History.add(edit self, event: Event) {
  // A silence adds nothing to the time that the player has watched.
  claim if (old @sessions).last() is some(latest) and event.at_ms - latest.last_ms > 90_000 {
    watched_ms(@sessions) == watched_ms(old @sessions)
  }

  // The session that fell silent stays as it was, and so do those before it.
  claim if (old @sessions).last() is some(latest) and event.at_ms - latest.last_ms > 90_000 {
    (old @sessions).is_prefix_of(@sessions)
  }

  // Any shorter gap is counted in full.
  claim if (old @sessions).last() is some(latest)
      and not (old @is_stopped)
      and 0 <= event.at_ms - latest.last_ms <= 90_000 {
    watched_ms(@sessions) == watched_ms(old @sessions) + event.at_ms - latest.last_ms
  }

  // One of the missing events may have ended a wait, which would otherwise go on for good.
  if @last_seq is some(last) and event.seq > last + 1 and @may_guess_buffer_ready() {
    @apply(Event { ..event, kind: :buffer_ready })
  }

  @apply(event)
  @last_seq = event.seq
}

spec fn watched_ms(sessions: [Session]) -> Int {
  sessions.sum(each => each.last_ms - each.first_ms)
}

// A wrong guess would preload a stopped player, or turn a seek's buffering into a stall.
fn History.may_guess_buffer_ready(self) -> Bool {
  latest = @sessions.last() else return false
  not @is_stopped and latest.playback.seek is not :under_way and latest.playback.wait is not :seek
}

// Where an event stands in relation to the player's sessions.
type Situation =
  | waiting_for_play
  | starts_afresh  // It's the `play` that the player was waiting for.
  | first_heard  // Event 1 is missing and may be a `play`, so whatever came first begins a session.
  | going_on
  | back_after_silence
  | closed_after_silence  // Closing a player that has long been silent isn't another session.

fn History.situation_of(self, event: Event) -> Situation {
  // Nothing came before event 1, so the viewer hadn't pressed play yet.
  if @is_stopped or (event.seq == 1 and @sessions.is_empty()) {
    return if event.kind is :play { :starts_afresh } else { :waiting_for_play }
  }

  latest = @sessions.last() else return :first_heard
  if not is_silence(event.at_ms - latest.last_ms) { return :going_on }
  if event.kind is :end { :closed_after_silence } else { :back_after_silence }
}

fn History.apply(edit self, as_sent: Event) {
  event = Event { ..as_sent, at_ms: max(as_sent.at_ms, @latest_ms()) }
  @track_seek_and_buffer(event)

  match @situation_of(event) {
    :waiting_for_play | :closed_after_silence => {
      @is_stopped = true
      @stopped_ms = event.at_ms
      return
    }
    :starts_afresh => @sessions.push(@fresh_session(event.at_ms))
    :first_heard => @sessions.push(Session.new(event.at_ms, Playback(@seek)))
    :back_after_silence => @sessions.push(@session_after_silence(event))
    :going_on => {}
  }

  @sessions[@sessions.size - 1].add(event)
  @is_stopped = event.kind is :end
}

fn History.track_seek_and_buffer(edit self, event: Event) {
  @seek = @seek.after(event.kind, event.at_ms)
  if event.kind is :buffer_ready { @is_buffered = true }
  if event.kind is :buffer_empty | :seek | :end { @is_buffered = false }
}

fn History.fresh_session(self, at_ms: UnixMs) -> Session {
  if @is_buffered { Session.preloaded(at_ms, @seek) } else { Session.new(at_ms, Playback(@seek)) }
}

fn History.session_after_silence(self, first: Event) -> Session {
  playback = @sessions[@sessions.size - 1].playback

  // A viewer who presses play is trying again, so a wait that's still going on counts anew.
  if first.kind is :play { return Session.new(first.at_ms, playback) }
  Session.resumed(first.at_ms, playback)
}

fn is_silence(gap_ms: Int) -> Bool { gap_ms > max_silence_ms }

pub type Status = open | ended | fell_silent

// No job closes a session. That follows from the events and the time, so a late event can undo it.
pub fn History.status(self, index: Size, now: Moment) -> Status {
  require index < @sessions.size

  // Only the latest session can be open, and only for 90 seconds after its last event.
  claim if result is :open {
    index == @sessions.size - 1 and now.ms() <= @sessions[index].last_ms + 90_000
  }

  session = @sessions[index]
  if session.has_ended { return :ended }
  is_over = index < @sessions.size - 1 or @is_stopped
  if is_over or is_silence(now.ms() - session.last_ms) { :fell_silent } else { :open }
}
