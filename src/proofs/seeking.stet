// Buffering right after a viewer's own seek never counts as a stall. The server doesn't call this.
import ../event { Event }
import ../history { History }
import ../session { Session }

// Each time that the buffer empties, either the seek hasn't landed yet, or the player's clock
// hasn't gone more than 2 seconds past the time that it did.
spec fn buffers_only_right_away(events: [Event]) -> Bool {
  every landing in 0..events.size {
    every empty in landing..events.size {
      if events[landing].kind is :buffer_ready | :end and events[empty].kind is :buffer_empty {
        every i in landing..=empty { events[i].at_ms <= events[landing].at_ms + 2000 }
      }
    }
  }
}

spec fn stalled_ms(history: History) -> Int {
  history.sessions.sum(session => session.spans.sum(span => if span.activity is :stalled {
    span.ms
  } else {
    0
  }))
}

spec fn latest(history: History) -> Session { history.sessions[history.sessions.size - 1] }
spec fn last_ms(history: History) -> Int { history.sessions.last()?.last_ms else 0 }

// Whatever came before the seek, and however long the buffering lasts, the player isn't stalled and
// gains no stall time. That's so at each point along the way too, since `later` can stop anywhere.
pub fn seek_causes_no_stall(take before: History, seek: Event, later: [Event]) -> ProofOnly<Bool> {
  proved require seek.kind is :seek and buffers_only_right_away(later)
  claim result

  var history = before
  history.add(seek)
  spec stalled_at_seek = stalled_ms(history)
  spec var landing = 0  // the event at which the latest seek landed
  for at, event in later {
    invariant stalled_ms(history) == stalled_at_seek
    invariant history.is_stopped
      or (history.sessions.size > 0
        and latest(history).playback.wait is not :refill
        and latest(history).playback.seek == history.seek)
    invariant history.seek is not :not_made
    invariant if history.seek is :landed(ms) {
      0 <= landing < at
        and later[landing].kind is :buffer_ready | :end
        and later[landing].at_ms <= ms
        and (last_ms(history) <= ms or any i in landing..at { last_ms(history) == later[i].at_ms })
    }

    spec landing = if history.seek is :under_way { at } else { landing }
    history.add(event)
  }

  proof_only(
    (history.is_stopped or latest(history).playback.activity() is not :stalled)
      and stalled_ms(history) == stalled_at_seek
  )
}
