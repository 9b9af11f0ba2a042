// Works out the quality figures for each of some periods.
import json { Json }
import ./measures { Measure }
import ./periods { Periods, TimeSpent }
import ./playback { Activity }
import ./session { Times }
import ./viewing { Stretch, Viewing, parts_add_up, time_in }
import ./waits { StallFigures, StartupFigures, WaitFigures, WaitTally }

pub type Figures {
  pub readonly length_ms: Int,
  pub readonly times: Times,
  pub readonly stall_ppm: Int?,
  pub readonly stalls: StallFigures,
  pub readonly stalled_players: Int,
  pub readonly startups: StartupFigures,
}
  claim @times.starting_ms
      + @times.playing_ms
      + @times.paused_ms
      + @times.seeking_ms
      + @times.stalled_ms
    == @length_ms

pub Figures is Json { writes_null = true }

// Takes players one at a time, so that a report never holds all their sessions.
pub type Tally {
  pub readonly periods: Periods,
  times: List<TimeSpent>,  // for each activity
  waits: WaitTally,
}
  claim @waits.period_count() == @periods.edges.size - 1 and @times.size == Activity.all.size

pub fn Tally.new(periods: Periods) -> Tally {
  claim result.periods == periods
  claim every measure: Measure { result.total(measure) == 0 }

  Tally {
    periods,
    times: List.filled(Activity.all.size, TimeSpent(periods)),
    waits: WaitTally(periods),
  }
}

pub fn Tally.add(edit self, viewing: Viewing) {
  claim @periods == old @periods
  claim every measure: Measure { has_gained(old self, self, viewing, measure) }

  // Together, the periods get just what falls in the range.
  claim every measure: Measure {
    @total(measure)
      == (old self).total(measure) + viewing.amount(measure, @periods.from_ms(), @periods.to_ms())
  } by {
    gains_add_up(old self, self, viewing, measure, @periods.edges.size - 1)
  }

  count_time(edit @times, @periods, viewing.stretches)
  @waits.add(@periods, viewing.stalled_times, viewing.startups)
}

fn count_time(edit times: List<TimeSpent>, periods: Periods, stretches: [Stretch]) {
  proved require times.size == Activity.all.size
  claim times.size == old times.size
  claim every activity: Activity {
    every i in 0..periods.edges.size - 1 {
      times[Int(activity)].ms_in(periods, i)
        == (old times)[Int(activity)].ms_in(periods, i)
          + time_in(stretches, activity, periods.edges[i], periods.edges[i + 1])
    }
  }

  for stretch in stretches {
    times[Int(stretch.activity)].add(periods, stretch.from_ms, stretch.to_ms)
  }
}

// Returns each period's figures, in order.
pub fn Tally.figures(self) -> List<Figures> {
  claim result.size == @periods.edges.size - 1
  claim every measure: Measure { result.sum(each => each.amount(measure)) == @total(measure) }

  starting = @ms_by_period(:starting)
  playing = @ms_by_period(:playing)
  paused = @ms_by_period(:paused)
  seeking = @ms_by_period(:seeking)
  stalled = @ms_by_period(:stalled)

  var figures = List<Figures>()
  for index, waits in @waits.figures() {
    invariant every measure: Measure {
      figures.sum(each => each.amount(measure)) == @total_before(measure, index)
    }

    times = Times {
      starting_ms: starting[index],
      playing_ms: playing[index],
      paused_ms: paused[index],
      seeking_ms: seeking[index],
      stalled_ms: stalled[index],
    }

    figures.push(Figures.of(times, waits))
  }

  figures
}

fn Tally.ms_by_period(self, activity: Activity) -> List<Int> {
  @times[Int(activity)].ms_by_period(@periods)
}

pub fn Figures.of(times: Times, waits: WaitFigures) -> Figures {
  Times { starting_ms, playing_ms, paused_ms, seeking_ms, stalled_ms } = times
  Figures {
    length_ms: starting_ms + playing_ms + paused_ms + seeking_ms + stalled_ms,
    times,
    stall_ppm: stalled_ms.mul_div(1_000_000, playing_ms + stalled_ms, :floor),
    stalls: waits.stalls,
    stalled_players: waits.stalled_players,
    startups: waits.startups,
  }
}

pub spec fn Figures.amount(self, measure: Measure) -> Int {
  match measure {
    :time(:starting) => @times.starting_ms
    :time(:playing) => @times.playing_ms
    :time(:paused) => @times.paused_ms
    :time(:seeking) => @times.seeking_ms
    :time(:stalled) => @times.stalled_ms
    :stalls => @stalls.count
    :stalls_left => @stalls.ended_in_leaving
    :startups => @startups.count
    :abandoned => @startups.abandoned
  }
}

spec fn Tally.amount(self, measure: Measure, index: Int) -> Int {
  if measure is :time(activity) { return @times[Int(activity)].ms_in(@periods, index) }
  @waits.amount(measure, index)
}

pub spec fn Tally.total(self, measure: Measure) -> Int {
  @total_before(measure, @periods.edges.size - 1)
}

spec fn Tally.total_before(self, measure: Measure, end: Int) -> Int {
  if end <= 0 { 0 } else { @total_before(measure, end - 1) + @amount(measure, end - 1) }
}

// Each period has got just what falls in it.
spec fn has_gained(before: Tally, after: Tally, viewing: Viewing, measure: Measure) -> Bool {
  edges = after.periods.edges
  every i in 0..edges.size - 1 {
    after.amount(measure, i)
      == before.amount(measure, i) + viewing.amount(measure, edges[i], edges[i + 1])
  }
}

proof fn gains_add_up(before: Tally, after: Tally, viewing: Viewing, measure: Measure, end: Int) {
  require has_gained(before, after, viewing, measure), 1 <= end < after.periods.edges.size
  claim after.total_before(measure, end)
    == before.total_before(measure, end)
      + viewing.amount(measure, after.periods.edges[0], after.periods.edges[end])

  if end > 1 {
    edges = after.periods.edges
    gains_add_up(before, after, viewing, measure, end - 1)
    parts_add_up(viewing, measure, edges[0], edges[end - 1], edges[end])
  }
}
