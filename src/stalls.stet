// Finds a session's stalls, and which of them ended in the viewer leaving.
import json { Json }
import ./history { Status }
import ./session { Session }

// A viewer left in a stall if the session closed before the picture moved again. So that includes
// one who paused or tried a seek first, as many players do by themselves when they're closed.
pub type Outcome = stayed | left | undecided

pub data Stall is Json { at: Moment, ms: Int, outcome: Outcome }

pub fn stalls_in(session: Session, status: Status) -> List<Stall> {
  var stalls = List<Stall>(), at_ms: Int = session.first_ms, has_recovered = true
  for span in session.spans {
    if span.activity is :stalled {
      stalls.push(Stall { at: Moment.from_ms(at_ms), ms: span.ms, outcome: :stayed })
      has_recovered = false
    }

    if span.activity is :playing { has_recovered = true }
    at_ms += span.ms
  }

  // What began with the last event has no span yet, but it may be why nothing more was heard.
  activity = session.playback.activity()
  if activity is :stalled and session.spans.last()?.activity != :stalled {
    stalls.push(Stall { at: Moment.from_ms(at_ms), ms: 0, outcome: :stayed })
    has_recovered = false
  }

  if not has_recovered and activity is not :playing {
    stalls[stalls.size - 1].outcome = if status is :open { :undecided } else { :left }
  }

  stalls
}
