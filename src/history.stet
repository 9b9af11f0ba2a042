// Rebuilds one player's sessions from its events.
import server/store
import ./event { Event }
import ./playback { Playback, Seek }
import ./session { Session }

// Players send a heartbeat every 30 seconds, so this allows for two that are lost.
pub const max_silence_ms = 90_000

pub type History {
  pub readonly sessions: List<Session> = [],
  pub readonly is_stopped: Bool = false,  // The player has sent `end`, and no `play` since.
  // A viewer can seek while the player is stopped, when there's no session to remember it.
  pub readonly seek: Seek = :not_made,
}
  // A player is never in two sessions at once.
  claim every i in 1..@sessions.size { @sessions[i - 1].last_ms <= @sessions[i].first_ms }

pub History is store.Row

pub fn History.new() -> History { History {} }

// Adds an event whose number is above all those that were added before it.
pub fn History.add(edit self, event: Event) {
  // A silence adds nothing to the time that the player has watched.
  claim if (old @sessions).last() is some(latest) and event.at_ms - latest.last_ms > 90_000 {
    watched_ms(@sessions) == watched_ms(old @sessions)
  }

  // The session that fell silent stays as it was, and so do those before it.
  claim if (old @sessions).last() is some(latest) and event.at_ms - latest.last_ms > 90_000 {
    (old @sessions).is_prefix_of(@sessions)
  }

  // Any shorter gap is counted in full.
  claim if (old @sessions).last() is some(latest)
      and not (old @is_stopped)
      and 0 <= event.at_ms - latest.last_ms <= 90_000 {
    watched_ms(@sessions) == watched_ms(old @sessions) + event.at_ms - latest.last_ms
  }

  @seek = @seek.after(event.kind, max(event.at_ms, @sessions.last()?.last_ms else 0))
  if @is_stopped and event.kind is not :play { return }

  if @session_begun_by(event) is some(next) {
    // Closing a player that has long been silent isn't another session.
    if event.kind is :end and not @sessions.is_empty() {
      @is_stopped = true
      return
    }

    @sessions.push(next)
  }

  @sessions[@sessions.size - 1].add(event)
  @is_stopped = event.kind is :end
}

spec fn watched_ms(sessions: [Session]) -> Int {
  sessions.sum(each => each.last_ms - each.first_ms)
}

// Returns none if the event belongs to the latest session.
fn History.session_begun_by(self, event: Event) -> Session? {
  // Whatever comes first begins a session, since the `play` before it may be on its way.
  latest = @sessions.last() else return Session.new(event.at_ms, Playback(@seek))
  if @is_stopped {
    return Session.new(max(event.at_ms, latest.last_ms), Playback(@seek))
  }

  if is_silence(event.at_ms - latest.last_ms) { return Session.new(event.at_ms, latest.playback) }
  none
}

fn is_silence(gap_ms: Int) -> Bool { gap_ms > max_silence_ms }

pub type Status = open | ended | fell_silent

// No job closes a session. That follows from the events and the time, so a late event can undo it.
pub fn History.status(self, index: Size, now: Moment) -> Status {
  require index < @sessions.size

  // Only the latest session can be open, and only for 90 seconds after its last event.
  claim if result is :open {
    index == @sessions.size - 1 and now.ms() <= @sessions[index].last_ms + 90_000
  }

  session = @sessions[index]
  if session.has_ended { return :ended }
  is_over = index < @sessions.size - 1 or @is_stopped
  if is_over or is_silence(now.ms() - session.last_ms) { :fell_silent } else { :open }
}
