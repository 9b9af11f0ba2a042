// Buffering right after a viewer's own seek never counts as a stall. The server doesn't call this.
import ../event { Event }
import ../history { History }
import ../measures { whole_amount }
import ../stalls { Outcome, stall_timings, stall_timings_in, stalled_ms, stalls_with }
import ../state { Player }
import ../totals { Totals }
import ./silence { add_with_no_new_stall }

// Whatever came before the seek, and however long the buffering lasts, it adds nothing to the
// reports. That's so at each point along the way too, since `later` can stop anywhere.
// - The viewer may still leave in a stall that began before the seek.
pub fn seek_causes_no_stall(
  before: Player,
  seek: Event,
  later: [Event],
  outcome: Outcome?,
  now: Moment,
) -> ProofOnly<Bool> {
  proved require seek.kind is :seek and buffers_only_right_away(seek.at_ms, later)
  claim result

  var at_seek = copy before
  add_with_no_new_stall(edit at_seek.history, seek)
  var after = copy at_seek
  add_all(edit after.history, seek.at_ms, later)

  adds_no_time = totals_of(after, now).times.stalled_ms == totals_of(at_seek, now).times.stalled_ms
  adds_no_count = totals_of(after, now).stalls.count <= totals_of(before, now).stalls.count
  listed = stalls_with(outcome, after.history, now)
  earlier = stalls_with(none, at_seek.history, now)
  proof_only(
    adds_no_time
      and adds_no_count
      and not is_stalled(after.history)
      and every stall in listed { earlier.map(each => each.timing()).has(stall.timing()) }
  )
}

// Each time that the buffer empties, either the seek hasn't landed yet, or the player's clock
// hasn't gone more than 2 seconds past the time that it did. That's never before the seek was made.
spec fn buffers_only_right_away(seek_ms: Int, events: [Event]) -> Bool {
  every landing in 0..events.size {
    every empty in landing..events.size {
      if events[landing].kind is :buffer_ready | :end and events[empty].kind is :buffer_empty {
        every i in landing..=empty {
          events[i].at_ms <= max(seek_ms, events[landing].at_ms) + 2000
        }
      }
    }
  }
}

fn totals_of(player: Player, now: Moment) -> Totals {
  claim result.stalls.count == stall_timings(player.history.sessions).size
  claim result.times.stalled_ms == stalled_ms(player.history.sessions)

  proof stall_measures(player.history, player.history.sessions.size, now)
  var totals = Totals()
  totals.add_player(player, now)
  totals
}

// Puts two of the totals' measures in the terms that this proof uses.
proof fn stall_measures(history: History, count: Int, now: Moment) {
  require 0 <= count <= history.sessions.size
  claim whole_amount(history, count, now, :stalls) == stall_timings(history.sessions[..count]).size
  claim whole_amount(history, count, now, :time(:stalled)) == stalled_ms(history.sessions[..count])

  if count > 0 { stall_measures(history, count - 1, now) }
}

fn add_all(edit history: History, seek_ms: Int, later: [Event]) {
  proved require history.seek is :under_way
    and follows_seek(history)
    and seek_ms <= history.latest_ms()
  proved require buffers_only_right_away(seek_ms, later)
  claim follows_seek(history) and has_same_stalls(history, old history)

  spec var landing = 0  // the event at which the latest seek landed
  for at, event in later {
    // No event so far has begun a stall. The other invariants say why the next one can't.
    invariant follows_seek(history) and has_same_stalls(history, old history)
    invariant seek_ms <= history.latest_ms()
    invariant if history.seek is :landed(ms) {
      0 <= landing < at
        and later[landing].kind is :buffer_ready | :end
        and max(seek_ms, later[landing].at_ms) <= ms
        and (history.latest_ms() <= ms
          or any i in landing..at { history.latest_ms() == later[i].at_ms })
    }

    spec landing = if history.seek is :under_way { at } else { landing }
    add_with_same_stalls(edit history, event)
  }
}

// Just what `History.add` does. No stall changes if the player is stalled neither before nor after.
fn add_with_same_stalls(edit history: History, event: Event) {
  claim if not is_stalled(old history) and not is_stalled(history) {
    has_same_stalls(history, old history)
  }

  spec before = history
  history.add(event)

  // No session changes but the latest, and an event adds nothing that's stalled to that.
  spec count = before.sessions.size
  spec earlier = max(count - 1, 0)
  prove history.sessions[..earlier] == before.sessions[..earlier]
  prove if not is_stalled(before) and count > 0 {
    stalled_ms([history.sessions[earlier]]) == stalled_ms([before.sessions[earlier]])
  }

  prove if not is_stalled(before) and not is_stalled(history) and count > 0 {
    stall_timings_in(history.sessions[earlier]) == stall_timings_in(before.sessions[earlier])
  }
}

// The viewer has made a seek, and the picture isn't waiting for anything that would be a stall.
spec fn follows_seek(history: History) -> Bool {
  if history.seek is :not_made { return false }
  history.is_stopped
    or (history.sessions.last() is some(latest)
      and latest.playback.wait is not :refill
      and latest.playback.seek == history.seek)
}

spec fn is_stalled(history: History) -> Bool {
  not history.is_stopped
    and history.sessions.last() is some(latest)
    and latest.playback.activity() is :stalled
}

spec fn has_same_stalls(a: History, b: History) -> Bool {
  stall_timings(a.sessions) == stall_timings(b.sessions)
    and stalled_ms(a.sessions) == stalled_ms(b.sessions)
}
