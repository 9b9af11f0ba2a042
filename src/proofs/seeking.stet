// Buffering right after a viewer's own seek never counts as a stall. The server doesn't call this.
import ../event { Event }
import ../history { History }
import ../stalls { Outcome, stall_timings, stall_timings_in, stalled_ms, stalls_with }
import ../state { Player }
import ../totals { Totals }
import ./silence { add_counting_stalls }

// Whatever came before the seek, and however long the buffering lasts, it adds nothing to the
// reports. That's so at each point along the way too, since `later` can stop anywhere.
// - The viewer may still leave in a stall that began before the seek.
pub fn seek_causes_no_stall(
  before: Player,
  seek: Event,
  later: [Event],
  outcome: Outcome?,
  now: Moment,
) -> ProofOnly<Bool> {
  proved require seek.kind is :seek and buffers_only_right_away(seek.at_ms, later)
  claim result

  var at_seek = copy before
  add_counting_stalls(edit at_seek.history, seek)
  var after = copy at_seek
  add_all(edit after.history, seek.at_ms, later)

  adds_no_time = totals_of(after, now).times.stalled_ms == totals_of(at_seek, now).times.stalled_ms
  adds_no_count = totals_of(after, now).stalls.count <= totals_of(before, now).stalls.count
  listed = stalls_with(outcome, after.history, now)
  earlier = stalls_with(none, at_seek.history, now)
  proof_only(
    adds_no_time
      and adds_no_count
      and not is_stalled(after.history)
      and every stall in listed { earlier.map(each => each.timing()).has(stall.timing()) }
  )
}

// Each time that the buffer empties, either the seek hasn't landed yet, or the player's clock
// hasn't gone more than 2 seconds past the time that it did. That's never before the seek was made.
spec fn buffers_only_right_away(seek_ms: Int, events: [Event]) -> Bool {
  every landing in 0..events.size {
    every empty in landing..events.size {
      if events[landing].kind is :buffer_ready | :end and events[empty].kind is :buffer_empty {
        every i in landing..=empty {
          events[i].at_ms <= max(seek_ms, events[landing].at_ms) + 2000
        }
      }
    }
  }
}

fn totals_of(player: Player, now: Moment) -> Totals {
  var totals = Totals()
  totals.add_player(player, now)
  totals
}

fn add_all(edit history: History, seek_ms: Int, later: [Event]) {
  proved require history.seek is :under_way
    and follows_seek(history)
    and seek_ms <= history.latest_ms()
  proved require buffers_only_right_away(seek_ms, later)
  claim follows_seek(history) and has_same_stalls(history, old history)

  spec var landing = 0  // the event at which the latest seek landed
  for at, event in later {
    // No event so far has begun a stall. The other invariants say why the next one can't.
    invariant follows_seek(history) and has_same_stalls(history, old history)
    invariant seek_ms <= history.latest_ms()
    invariant if history.seek is :landed(ms) {
      0 <= landing < at
        and later[landing].kind is :buffer_ready | :end
        and max(seek_ms, later[landing].at_ms) <= ms
        and (history.latest_ms() <= ms
          or any i in landing..at { history.latest_ms() == later[i].at_ms })
    }

    spec landing = if history.seek is :under_way { at } else { landing }
    add(edit history, event)
  }
}

fn add(edit history: History, event: Event) {
  claim if not is_stalled(old history) and not is_stalled(history) {
    has_same_stalls(history, old history)
  }

  history.add(event)
}

// The viewer has made a seek, and the picture isn't waiting for anything that would be a stall.
spec fn follows_seek(history: History) -> Bool {
  if history.seek is :not_made { return false }
  history.is_stopped
    or (history.sessions.last() is some(latest)
      and latest.playback.wait is not :refill
      and latest.playback.seek == history.seek)
}

spec fn is_stalled(history: History) -> Bool {
  not history.is_stopped
    and history.sessions.last() is some(latest)
    and latest.playback.activity() is :stalled
}

spec fn has_same_stalls(a: History, b: History) -> Bool {
  stall_timings(a.sessions) == stall_timings(b.sessions)
    and stalled_ms(a.sessions) == stalled_ms(b.sessions)
}
