// A silence never makes one startup or stall count twice. The server doesn't call this.
import ../event { Event }
import ../history { History }
import ../session { Session }
import ../stalls { stalls_with }

// Once a player has a session, no event but `play` adds a startup, however long after the last.
pub fn only_play_adds_a_startup(before: History, event: Event) -> ProofOnly<Bool> {
  proved require event.kind is not :play and not before.sessions.is_empty()
  claim result

  var after = copy before
  after.add(event)
  proof_only(startups(after.sessions) == startups(before.sessions))
}

// These are the ones that are completed, abandoned or still going on.
spec fn startups(sessions: [Session]) -> Int {
  sessions.count(session => session.startup is not :not_needed)
}

// Apart from `play`, only a `buffer_empty` adds a stall, and only if none was going on.
pub fn stall_counts_once(before: History, event: Event, now: Moment) -> Bool {
  proved require event.kind is not :play
  proved require event.kind is not :buffer_empty
    or before.sessions.last()?.playback.activity() == :stalled
  claim result

  var after = copy before
  after.add(event)
  stalls_with(none, after, now).size <= stalls_with(none, before, now).size
}
