// A lost event can't keep a viewer waiting for good. The server doesn't call this.
import ../event { Event }
import ../history { History }

// Whatever was lost, no stall lasts past the next event that has arrived, unless that says the
// buffer is empty. A startup doesn't either, unless it's waiting for a seek.
pub fn no_wait_outlasts_a_gap(before: History, first: Event, second: Event) -> ProofOnly<Bool> {
  proved require first.seq + 1 < second.seq and second.kind is not :buffer_empty
  claim result

  var at_gap = copy before
  at_gap.add(first)
  var after = copy at_gap
  after.add(second)
  proof_only(
    after.is_stopped
      or (after.sessions.last() is some(latest)
        and latest.playback.activity() is not :stalled
        and (latest.playback.activity() is not :starting
          or at_gap.is_stopped
          or is_seeking(at_gap)))
  )
}

// A gap reads just as one `buffer_ready` would, at the time of the event after it. While the player
// is waiting for `play` or is seeking, it reads as if nothing were missing.
pub fn gap_reads_as_buffer_ready(before: History, first: Event, second: Event) -> ProofOnly<Bool> {
  proved require first.seq + 1 < second.seq
  claim result

  var with_gap = copy before
  with_gap.add(first)
  var filled = copy with_gap, skipped = copy with_gap
  spec is_exempt = with_gap.is_stopped or is_seeking(with_gap)
  with_gap.add(second)

  filled.add(Event { seq: first.seq + 1, at_ms: second.at_ms, kind: :buffer_ready })
  filled.add(Event { ..second, seq: first.seq + 2 })
  skipped.add(Event { ..second, seq: first.seq + 1 })
  proof_only(reads_the_same(with_gap, if is_exempt { skipped } else { filled }))
}

// A seek has yet to land, or the player is buffering for one, paused or not.
spec fn is_seeking(history: History) -> Bool {
  history.sessions.last() is some(latest)
    and (latest.playback.seek is :under_way or latest.playback.wait is :seek)
}

spec fn reads_the_same(a: History, b: History) -> Bool {
  a.sessions == b.sessions
    and (a.is_stopped, a.seek, a.stopped_ms, a.is_buffered)
      == (b.is_stopped, b.seek, b.stopped_ms, b.is_buffered)
}
