// Buffering right after a viewer's own seek never counts as a stall. The server doesn't call this.
import ../event { Event }
import ../history { History }
import ../session { Session }

// Each time that the buffer empties, either it hasn't been ready yet, or the player's clock hasn't
// gone more than 2 seconds past the first time that it was.
spec fn buffers_only_right_away(events: [Event]) -> Bool {
  every ready in 0..events.size {
    every empty in ready..events.size {
      if events[ready].kind is :buffer_ready and events[empty].kind is :buffer_empty {
        every i in ready..=empty { events[i].at_ms <= events[ready].at_ms + 2000 }
      }
    }
  }
}

spec fn stalled_ms(history: History) -> Int {
  history.sessions.sum(session => session.spans.sum(span => if span.activity is :stalled {
    span.ms
  } else {
    0
  }))
}

spec fn latest(history: History) -> Session { history.sessions[history.sessions.size - 1] }

// Whatever came before the seek, and however long the buffering lasts, the player isn't stalled and
// gains no stall time. That's so at each point along the way too, since `later` can stop anywhere.
pub fn seek_causes_no_stall(take before: History, seek: Event, later: [Event]) -> ProofOnly<Bool> {
  proved require seek.kind is :seek and not before.is_stopped
  proved require buffers_only_right_away(later) and every event in later { event.kind is not :end }
  claim result

  var history = before
  history.add(seek)
  spec stalled_at_seek = stalled_ms(history)
  spec var landing = 0  // the event at which the latest seek landed
  for at, event in later {
    invariant not history.is_stopped and history.sessions.size > 0
    invariant stalled_ms(history) == stalled_at_seek
    invariant latest(history).playback.wait is not :refill
    invariant latest(history).playback.seek is not :not_made
    invariant if latest(history).playback.seek is :landed(ms) {
      0 <= landing < at
        and later[landing].kind is :buffer_ready
        and later[landing].at_ms <= ms
        and (latest(history).last_ms <= ms
          or any i in landing..at { latest(history).last_ms == later[i].at_ms })
    }

    spec landing = if latest(history).playback.seek is :under_way { at } else { landing }
    history.add(event)
  }

  proof_only(
    latest(history).playback.activity() is not :stalled and stalled_ms(history) == stalled_at_seek
  )
}
