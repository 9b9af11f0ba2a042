// Adds up the sessions of a broadcast, or of one kind of device.
import json { Json }
import ./history { History, Status }
import ./measures { Measure, session_amount, whole_amount }
import ./session { Session, Times }
import ./stalls { stalls_in }
import ./state { Player }

pub data Startups {
  count: Int = 0,  // those that reached a first frame
  wait_ms: Int = 0,
  longest_wait_ms: Int = 0,
  abandoned: Int = 0,  // those whose session closed without one
}

pub data Stalls { count: Int = 0, longest_ms: Int = 0, ended_in_leaving: Int = 0 }

pub type Totals {
  pub readonly players: Int = 0,
  pub readonly sessions: Int = 0,
  pub readonly open_sessions: Int = 0,
  pub readonly length_ms: Int = 0,
  pub readonly times: Times = Times {},
  pub readonly startups: Startups = Startups {},
  pub readonly stalls: Stalls = Stalls {},
  pub readonly quality_changes: Int = 0,
  pub readonly missing_events: Int = 0,
  pub readonly unknown_events: Int = 0,
}
  claim @times.starting_ms
      + @times.playing_ms
      + @times.paused_ms
      + @times.seeking_ms
      + @times.stalled_ms
    == @length_ms

pub Totals is Json

pub fn Totals.new() -> Totals { Totals {} }

pub fn Totals.add_player(edit self, player: Player, now: Moment) {
  claim every measure: Measure {
    @amount(measure)
      == (old self).amount(measure)
        + whole_amount(player.history, player.history.sessions.size, now, measure)
  }

  @players += 1
  @missing_events += player.missing_events()
  @unknown_events += player.unknown_events
  for index, session in player.history.sessions {
    @add_session(session, player.history.status(index, now))
  }
}

fn Totals.add_session(edit self, session: Session, status: Status) {
  claim every measure: Measure {
    @amount(measure) == (old self).amount(measure) + session_amount(session, status, measure)
  }

  times = session.times()
  @sessions += 1
  if status is :open { @open_sessions += 1 }
  @length_ms += session.length_ms()
  @times = @times.plus(times)
  @quality_changes += session.quality_changes

  match session.startup {
    :done => {
      @startups.count += 1
      @startups.wait_ms += times.starting_ms
      @startups.longest_wait_ms = max(@startups.longest_wait_ms, times.starting_ms)
    }
    :waiting => if status is not :open { @startups.abandoned += 1 }
    :not_needed => {}
  }

  stalls = stalls_in(session, status).own
  for at, stall in stalls {
    invariant @stalls.ended_in_leaving
      == old @stalls.ended_in_leaving
        + if at > 0 and stalls[at - 1].outcome is :left { 1 } else { 0 }

    @stalls.count += 1
    @stalls.longest_ms = max(@stalls.longest_ms, stall.ms)
    if stall.outcome is :left { @stalls.ended_in_leaving += 1 }
  }
}

pub spec fn Totals.amount(self, measure: Measure) -> Int {
  match measure {
    :time(:starting) => @times.starting_ms
    :time(:playing) => @times.playing_ms
    :time(:paused) => @times.paused_ms
    :time(:seeking) => @times.seeking_ms
    :time(:stalled) => @times.stalled_ms
    :stalls => @stalls.count
    :stalls_left => @stalls.ended_in_leaving
    :startups => @startups.count
    :abandoned => @startups.abandoned
  }
}
