// A player's time never runs backward. The server doesn't call this.
import ../event { Event }
import ../history { History }

// An event that's dated before the one ahead of it does just what it would have done at that one's
// time, whatever the two are and whatever came before them.
pub fn early_event_counts_as_on_time(before: History, ahead: Event, early: Event) -> Bool {
  proved require early.at_ms <= ahead.at_ms
  claim result

  var as_dated = copy before
  as_dated.add(ahead)
  var on_time = copy as_dated
  as_dated.add(early)
  on_time.add(Event { ..early, at_ms: ahead.at_ms })
  as_dated == on_time
}
