// Adds up the sessions of a broadcast, or of one kind of device.
import json { Json }
import ./history { Status }
import ./session { Session, Times }
import ./stalls { stalls_in }
import ./state { Player }

pub data Startups {
  count: Int = 0,  // the sessions that reached a first frame
  wait_ms: Int = 0,
  longest_wait_ms: Int = 0,
  abandoned: Int = 0,  // the sessions that closed without one
}

pub data Stalls { count: Int = 0, longest_ms: Int = 0, ended_in_leaving: Int = 0 }

pub type Totals {
  pub readonly players: Int = 0,
  pub readonly sessions: Int = 0,
  pub readonly open_sessions: Int = 0,
  pub readonly length_ms: Int = 0,
  pub readonly times: Times = Times {},
  pub readonly startups: Startups = Startups {},
  pub readonly stalls: Stalls = Stalls {},
  pub readonly quality_changes: Int = 0,
  pub readonly missing_events: Int = 0,
}
  claim @times.starting_ms
      + @times.playing_ms
      + @times.paused_ms
      + @times.seeking_ms
      + @times.stalled_ms
    == @length_ms

pub Totals is Json

pub fn Totals.new() -> Totals { Totals {} }

pub fn Totals.add_player(edit self, player: Player, now: Moment) {
  @players += 1
  @missing_events += player.missing_events()
  for index, session in player.history.sessions {
    @add_session(session, player.history.status(index, now))
  }
}

fn Totals.add_session(edit self, session: Session, status: Status) {
  times = session.times()
  @sessions += 1
  if status is :open { @open_sessions += 1 }
  @length_ms += session.length_ms()
  @times = @times.plus(times)
  @quality_changes += session.quality_changes

  match session.startup {
    :done => {
      @startups.count += 1
      @startups.wait_ms += times.starting_ms
      @startups.longest_wait_ms = max(@startups.longest_wait_ms, times.starting_ms)
    }
    :waiting => if status is not :open { @startups.abandoned += 1 }
    :not_needed => {}
  }

  for stall in stalls_in(session, status) {
    @stalls.count += 1
    @stalls.longest_ms = max(@stalls.longest_ms, stall.ms)
    if stall.outcome is :left { @stalls.ended_in_leaving += 1 }
  }
}
