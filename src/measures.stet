// The figures that add up across periods and players, in the totals and in the quality report.
// Only claims use this.
import ./history { History, Status }
import ./playback { Activity }
import ./session { Session }
import ./stalls { ends_in_stall, stall_timings_in }

pub type Measure = time(Activity) | stalls | stalls_left | startups | abandoned

// What a player's first `count` sessions add to a figure, if none of them is cut.
pub spec fn whole_amount(history: History, count: Int, now: Moment, measure: Measure) -> Int {
  last = history.sessions.get(count - 1) else return 0
  whole_amount(history, count - 1, now, measure)
    + session_amount(last, history.status(count - 1, now), measure)
}

pub spec fn session_amount(session: Session, status: Status, measure: Measure) -> Int {
  match measure {
    :time(activity) =>
      session.spans.sum(span => if span.activity == activity { span.ms } else { 0 })
    :stalls => stall_timings_in(session).size
    :stalls_left => Int(status is not :open and ends_in_stall(session))
    :startups => Int(session.startup is :done)
    :abandoned => Int(status is not :open and session.startup is :waiting)
  }
}
