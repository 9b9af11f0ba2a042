// What one player's sessions add to a quality report, with each part at its place in time.
import ./history { History, Status }
import ./measures { Measure, session_amount, whole_amount }
import ./periods { overlap_ms }
import ./playback { Activity }
import ./session { Session }
import ./stalls { SessionStalls, Stall, stalls_in }

pub data Stretch { activity: Activity, from_ms: Int, to_ms: Int } where from_ms <= to_ms

// A startup that's over. It's dated by its session's beginning.
pub data SettledStartup { at_ms: Int, outcome: StartupOutcome }
pub type StartupOutcome = completed(wait_ms: Int) | abandoned

// The rest of a stall that a silence cut adds to the stall time, and to no count of stalls.
pub type StalledTime = stall(Stall) | rest_of_stall(from_ms: Int, ms: Int)

// When it began, and when it ended.
pub fn StalledTime.bounds(self) -> (Int, Int) {
  match self {
    :stall(stall) => (stall.at.ms(), stall.at.ms() + stall.ms)
    :rest_of_stall(from_ms, ms) => (from_ms, from_ms + ms)
  }
}

// Each list is in order of time.
pub data Viewing {
  stretches: List<Stretch> = [],
  stalled_times: List<StalledTime> = [],
  startups: List<SettledStartup> = [],
}

// What an incident needs of each player, since the points can't be added up to give a median, a
// count of different players or a device's share.
pub data PlayerWaits {
  device: Text,
  stalled_times: List<StalledTime>,
  startups: List<SettledStartup>,
}

pub fn Viewing.of(history: History, now: Moment) -> Viewing {
  claim every measure: Measure {
    every from_ms: Int {
      every to_ms: Int {
        if every session in history.sessions { is_within(session, from_ms, to_ms) } {
          result.amount(measure, from_ms, to_ms)
            == whole_amount(history, history.sessions.size, now, measure)
        }
      }
    }
  }

  var viewing = Viewing {}
  for index, session in history.sessions {
    viewing.add_session(session, history.status(index, now))
  }

  viewing
}

fn Viewing.add_session(edit self, session: Session, status: Status) {
  claim every measure: Measure {
    every from_ms: Int {
      every to_ms: Int {
        if is_within(session, from_ms, to_ms) {
          @amount(measure, from_ms, to_ms)
            == (old self).amount(measure, from_ms, to_ms) + session_amount(session, status, measure)
        }
      }
    }
  }

  add_stretches(edit @stretches, session)
  add_stalled_times(edit @stalled_times, session, status)

  at_ms = session.first_ms
  match session.startup {
    :done => @startups.push(SettledStartup {
      at_ms,
      outcome: :completed(wait_ms: session.ms_in(:starting)),
    })
    :waiting => if status is not :open {
      @startups.push(SettledStartup { at_ms, outcome: :abandoned })
    }
    :not_needed => {}
  }
}

fn add_stretches(edit stretches: List<Stretch>, session: Session) {
  claim has_added(old stretches, stretches, session, session.spans.size)

  var at_ms: Int = session.first_ms
  for done, span in session.spans {
    invariant at_ms == session.first_ms + session.spans[..done].sum(each => each.ms)
    invariant has_added(old stretches, stretches, session, done)

    stretches.push(Stretch { activity: span.activity, from_ms: at_ms, to_ms: at_ms + span.ms })
    at_ms += span.ms
  }
}

fn add_stalled_times(edit stalled_times: List<StalledTime>, session: Session, status: Status) {
  claim every measure: Measure {
    every from_ms: Int {
      every to_ms: Int {
        if is_within(session, from_ms, to_ms) {
          stalls_begun(stalled_times, measure, from_ms, to_ms)
            == stalls_begun(old stalled_times, measure, from_ms, to_ms)
              + if measure is :stalls | :stalls_left {
                session_amount(session, status, measure)
              } else {
                0
              }
        }
      }
    }
  }

  SessionStalls { rest_of_earlier_ms, own: stalls } = stalls_in(session, status)
  if rest_of_earlier_ms > 0 {
    stalled_times.push(:rest_of_stall(from_ms: session.first_ms, ms: rest_of_earlier_ms))
  }

  for at, stall in stalls {
    invariant every measure: Measure {
      every from_ms: Int {
        every to_ms: Int {
          if is_within(session, from_ms, to_ms) {
            stalls_begun(stalled_times, measure, from_ms, to_ms)
              == stalls_begun(old stalled_times, measure, from_ms, to_ms)
                + if measure is :stalls {
                  at
                } else {
                  Int(measure is :stalls_left and at > 0 and stalls[at - 1].outcome is :left)
                }
          }
        }
      }
    }

    stalled_times.push(:stall(stall))
  }
}

// What the player should add to a figure, for a period.
pub spec fn Viewing.amount(self, measure: Measure, from_ms: Int, to_ms: Int) -> Int {
  if measure is :time(activity) { return time_in(@stretches, activity, from_ms, to_ms) }
  stalls_begun(@stalled_times, measure, from_ms, to_ms)
    + startups_begun(@startups, measure, from_ms, to_ms)
}

pub spec fn stalls_begun(
  stalled_times: [StalledTime],
  measure: Measure,
  from_ms: Int,
  to_ms: Int,
) -> Int {
  stalled_times.count(each => {
    each is :stall(stall)
      and from_ms <= stall.at.ms() < to_ms
      and (measure is :stalls or (measure is :stalls_left and stall.outcome is :left))
  })
}

pub spec fn startups_begun(
  startups: [SettledStartup],
  measure: Measure,
  from_ms: Int,
  to_ms: Int,
) -> Int {
  startups.count(each => {
    from_ms <= each.at_ms < to_ms
      and if each.outcome is :abandoned { measure is :abandoned } else { measure is :startups }
  })
}

pub spec fn time_in(stretches: [Stretch], activity: Activity, from_ms: Int, to_ms: Int) -> Int {
  stretches.sum(each => {
    if each.activity == activity { overlap_ms(each.from_ms, each.to_ms, from_ms, to_ms) } else { 0 }
  })
}

// Cutting a period in two loses nothing, and counts nothing twice.
pub proof fn parts_add_up(
  viewing: Viewing,
  measure: Measure,
  from_ms: Int,
  cut_ms: Int,
  to_ms: Int,
) {
  require from_ms <= cut_ms <= to_ms
  claim viewing.amount(measure, from_ms, cut_ms) + viewing.amount(measure, cut_ms, to_ms)
    == viewing.amount(measure, from_ms, to_ms)
}

pub spec fn is_within(session: Session, from_ms: Int, to_ms: Int) -> Bool {
  from_ms <= session.first_ms and session.last_ms < to_ms
}

// Any period that holds the session has gained the time of its first `count` spans.
spec fn has_added(before: [Stretch], after: [Stretch], session: Session, count: Int) -> Bool {
  0 <= count <= session.spans.size and every activity: Activity {
    every from_ms: Int {
      every to_ms: Int {
        if is_within(session, from_ms, to_ms) {
          time_in(after, activity, from_ms, to_ms)
            == time_in(before, activity, from_ms, to_ms)
              + session.spans[..count].sum(span => if span.activity == activity {
                span.ms
              } else {
                0
              })
        }
      }
    }
  }
}
