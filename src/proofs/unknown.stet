// An event of an unknown type harms no session. The server doesn't call this.
import ../event { Event }
import ../history { History }

// It does just what a heartbeat would have done, whatever came before it.
pub fn unknown_event_counts_as_heartbeat(before: History, event: Event) -> Bool {
  proved require event.kind is :unknown
  claim result

  var as_sent = copy before, as_heartbeat = copy before
  as_sent.add(event)
  as_heartbeat.add(Event { ..event, kind: :heartbeat })
  as_sent == as_heartbeat
}
