// A viewer who could have gone on watching didn't leave in a stall. The server doesn't call this.
import ../event { Event }
import ../history { Status }
import ../session { Session }
import ../stalls { stalls_in }

// Whatever came before the `buffer_ready`, and whether or not the viewer has paused.
pub fn viewer_with_a_ready_buffer_stayed(
  before: Session,
  ready: Event,
  later: [Event],
  status: Status,
) -> Bool {
  proved require ready.kind is :buffer_ready
  proved require every event in later { event.kind is not :seek | :buffer_empty }
  claim result

  var session = copy before
  session.add(ready)
  for event in later {
    invariant session.playback.wait is :nothing

    session.add(event)
  }

  stalls_in(session, status).own.all(stall => stall.outcome is :stayed)
}
