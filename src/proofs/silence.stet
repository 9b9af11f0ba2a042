// A silence never makes one startup or stall count twice. The server doesn't call this.
import ../event { Event }
import ../history { History }
import ../session { Session }
import ../stalls { stall_timings, stall_timings_in, stalls_with }

// Once a player has a session, no event but `play` adds a startup, however long after the last.
pub fn only_play_adds_a_startup(before: History, event: Event) -> ProofOnly<Bool> {
  proved require event.kind is not :play and not before.sessions.is_empty()
  claim result

  var after = copy before
  after.add(event)
  proof_only(startups(after.sessions) == startups(before.sessions))
}

// These are the ones that are completed, abandoned or still going on.
spec fn startups(sessions: [Session]) -> Int {
  sessions.count(session => session.startup is not :not_needed)
}

// Apart from `play`, only a `buffer_empty` can begin a stall, and only if none is going on.
spec fn may_begin_stall(history: History, event: Event) -> Bool {
  event.kind is :play
    or (event.kind is :buffer_empty and history.sessions.last()?.playback.activity() != :stalled)
}

// No other event adds a stall, however long after the last.
pub fn stall_counts_once(before: History, event: Event, now: Moment) -> Bool {
  proved require not may_begin_stall(before, event)
  claim result

  var after = copy before
  add_with_no_new_stall(edit after, event)
  stalls_with(none, after, now).size <= stalls_with(none, before, now).size
}

// Just what `History.add` does. If the event can't begin a stall, the count of stalls doesn't rise.
pub fn add_with_no_new_stall(edit history: History, event: Event) {
  claim if not may_begin_stall(old history, event) {
    stall_timings(history.sessions).size <= stall_timings(old history.sessions).size
  }

  spec before = history
  history.add(event)

  // An event that begins no session changes only the latest, and adds no stall to that.
  spec count = before.sessions.size
  prove if history.sessions.size == count and count > 0 {
    history.sessions[..count - 1] == before.sessions[..count - 1]
  }

  prove if history.sessions.size == count and count > 0 and not may_begin_stall(before, event) {
    stall_timings_in(history.sessions[count - 1]).size
      <= stall_timings_in(before.sessions[count - 1]).size
  }
}
