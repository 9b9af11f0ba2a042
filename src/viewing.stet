// What one player's sessions add to a quality report, with each part at its place in time.
import ./history { History, Status }
import ./playback { Activity }
import ./session { Session }
import ./stalls { Stall, stalls_in }

pub data Stretch { activity: Activity, from_ms: Int, to_ms: Int } where from_ms <= to_ms

// A startup is dated by its session's beginning. It has no wait if it was abandoned.
pub data Start { at_ms: Int, wait_ms: Int? }

// Each list is in order of time.
pub data Viewing {
  stretches: List<Stretch> = [],
  stalls: List<Stall> = [],
  starts: List<Start> = [],
}

pub fn Viewing.of(history: History, now: Moment) -> Viewing {
  var viewing = Viewing {}
  for index, session in history.sessions {
    viewing.add_session(session, history.status(index, now))
  }

  viewing
}

fn Viewing.add_session(edit self, session: Session, status: Status) {
  var from_ms: Int = session.first_ms
  for span in session.spans {
    @stretches.push(Stretch { activity: span.activity, from_ms, to_ms: from_ms + span.ms })
    from_ms += span.ms
  }

  @stalls.append(stalls_in(session, status))

  at_ms = session.first_ms
  match session.startup {
    :done => @starts.push(Start { at_ms, wait_ms: session.ms_in(:starting) })
    :waiting => if status is not :open { @starts.push(Start { at_ms, wait_ms: none }) }
    :not_needed => {}
  }
}
