// Finds a session's stalls, and which of them ended in the viewer leaving.
import json { Json }
import ./history { History, Status }
import ./session { Session, Span }

// A viewer left in a stall if the session closed before the picture moved again, and its buffer
// wasn't ready. So that includes one who paused or tried a seek first, as many players do by
// themselves when they're closed.
pub type Outcome = stayed | left | undecided

pub data Stall is Json { at: Moment, ms: Int, outcome: Outcome }

// A stall that a silence cut belongs to the session that it began in. If it goes on in the next
// session, that has only the rest of its time.
pub data SessionStalls { rest_of_earlier_ms: Int = 0, own: List<Stall> = [] }

fn SessionStalls.add(edit self, session: Session, at_ms: Int, ms: Int) {
  if session.resumes_stall and at_ms == session.first_ms {
    @rest_of_earlier_ms = ms
  } else {
    @own.push(Stall { at: Moment.from_ms(at_ms), ms, outcome: :stayed })
  }
}

pub fn stalls_in(session: Session, status: Status) -> SessionStalls {
  // A stream that runs out as it ends isn't a stall.
  claim every stall in result.own { stall.ms > 0 or not session.has_ended }

  claim result.own.map(stall => stall.timing()) == stall_timings_in(session)
  claim every stall in result.own { session.first_ms <= stall.at.ms() <= session.last_ms }
  claim if ends_in_stall(session) { result.own.size > 0 }
  claim every index, stall in result.own {
    stall.outcome
      == if index < result.own.size - 1 or not ends_in_stall(session) {
        Outcome.stayed
      } else if status is :open {
        Outcome.undecided
      } else {
        Outcome.left
      }
  }

  var stalls = SessionStalls {}, at_ms: Int = session.first_ms, has_recovered = true
  for at, span in session.spans {
    invariant at_ms == session.first_ms + session.spans[..at].sum(each => each.ms)
    invariant stalls.own.map(stall => stall.timing())
      == stalled_spans(session.first_ms, session.resumes_stall, session.spans[..at])
    invariant every stall in stalls.own { stall.outcome is :stayed }
    invariant (has_recovered or stalls.own.is_empty())
      == not is_frozen_after(session.resumes_stall, session.spans[..at])

    if span.activity is :stalled {
      stalls.add(session, at_ms, span.ms)
      has_recovered = false
    }

    if span.activity is :playing { has_recovered = true }
    at_ms += span.ms
  }

  // What began with the last event has no span yet, but it may be why nothing more was heard.
  is_stalled = session.playback.activity() is :stalled and not session.has_ended
  if is_stalled and session.spans.last()?.activity != :stalled {
    stalls.add(session, at_ms, 0)
    has_recovered = false
  }

  is_stuck = not has_recovered and session.playback.wait is not :nothing
  if edit stalls.own.last() is some(last) and is_stuck {
    last.outcome = if status is :open { :undecided } else { :left }
  }

  stalls
}

// Lists a player's stalls. If `outcome` is none, this returns them all.
pub fn stalls_with(outcome: Outcome?, history: History, now: Moment) -> List<Stall> {
  claim if outcome is none {
    result.map(stall => stall.timing()) == stall_timings(history.sessions)
  }

  claim every stall in result { stall_timings(history.sessions).has(stall.timing()) }

  var found = List<Stall>()
  for index, session in history.sessions {
    invariant found.map(stall => stall.timing()) == stall_timings(history.sessions[..index])

    found.append(stalls_in(session, history.status(index, now)).own)
  }

  if outcome is some(wanted) { found.retain(stall => stall.outcome == wanted) }
  found
}

pub spec fn stalled_ms(sessions: [Session]) -> Int {
  sessions.sum(session => session.spans.sum(span => if span.activity is :stalled {
    span.ms
  } else {
    0
  }))
}

// A stall apart from its outcome, which later events and the time can change.
pub spec data StallTiming { from_ms: Int, ms: Int }

pub spec fn Stall.timing(self) -> StallTiming { StallTiming { from_ms: @at.ms(), ms: @ms } }

pub spec fn stall_timings(sessions: [Session]) -> [StallTiming] {
  sessions.flat_map(session => stall_timings_in(session))
}

pub spec fn stall_timings_in(session: Session) -> [StallTiming] {
  spans = stalled_spans(session.first_ms, session.resumes_stall, session.spans)
  if has_just_stalled(session) {
    spans + [StallTiming { from_ms: session.last_ms, ms: 0 }]
  } else {
    spans
  }
}

spec fn has_just_stalled(session: Session) -> Bool {
  session.playback.activity() is :stalled
    and session.spans.last()?.activity != :stalled
    and not session.has_ended
    and not (session.resumes_stall and session.spans.is_empty())
}

spec fn stalled_spans(first_ms: Int, resumes_stall: Bool, spans: [Span]) -> [StallTiming] {
  last = spans.last() else return []
  earlier = spans[..spans.size - 1]
  if resumes_stall and earlier.is_empty() { return [] }
  if last.activity is not :stalled { return stalled_spans(first_ms, resumes_stall, earlier) }
  stalled_spans(first_ms, resumes_stall, earlier)
    + [StallTiming { from_ms: first_ms + earlier.sum(each => each.ms), ms: last.ms }]
}

// Whether the picture hasn't moved since the session's last stall, and still can't.
pub spec fn ends_in_stall(session: Session) -> Bool {
  has_just_stalled(session)
    or (session.playback.wait is not :nothing
      and is_frozen_after(session.resumes_stall, session.spans))
}

spec fn is_frozen_after(resumes_stall: Bool, spans: [Span]) -> Bool {
  last = spans.last() else return false
  if resumes_stall and spans.size == 1 { return false }
  last.activity is :stalled
    or (last.activity is not :playing and is_frozen_after(resumes_stall, spans[..spans.size - 1]))
}
