// Works out the quality figures for each of some periods.
import json { Json }
import ./periods { Periods, TimeSpent }
import ./playback { Activity }
import ./session { Times }
import ./viewing {
  StalledTime, Measure, SettledStartup, Stretch, Viewing, parts_add_up, stalls_begun,
  startups_begun, time_in,
}

pub data StallFigures { count: Int = 0, ended_in_leaving: Int = 0 }

pub data StartupFigures { count: Int, abandoned: Int, median_wait_ms: Int?, p95_wait_ms: Int? }
pub StartupFigures is Json { writes_null = true }

pub type Figures {
  pub readonly length_ms: Int,
  pub readonly times: Times,
  pub readonly stall_ppm: Int?,
  pub readonly stalls: StallFigures,
  pub readonly stalled_players: Int,
  pub readonly startups: StartupFigures,
}
  claim @times.starting_ms
      + @times.playing_ms
      + @times.paused_ms
      + @times.seeking_ms
      + @times.stalled_ms
    == @length_ms

pub Figures is Json { writes_null = true }

// What began in one period.
data Counts { stalls: StallFigures = StallFigures {}, waits_ms: List<Int> = [], abandoned: Int = 0 }

// Takes players one at a time, so that a report never holds all their sessions.
pub type Tally {
  pub readonly periods: Periods,
  times: List<TimeSpent>,  // for each activity
  counts: List<Counts>,    // for each period
  // How many more players were stalled in each period than in the one before.
  stalled_changes: List<Int>,
}
  claim @counts.size == @periods.edges.size - 1 and @times.size == Activity.all.size

pub fn Tally.new(periods: Periods) -> Tally {
  claim result.periods == periods
  claim every measure: Measure { result.total(measure) == 0 }

  Tally {
    periods,
    times: List.filled(Activity.all.size, TimeSpent(periods)),
    counts: List.filled(periods.count(), Counts {}),
    stalled_changes: List.filled(periods.count(), 0),
  }
}

pub fn Tally.add(edit self, viewing: Viewing) {
  claim @periods == old @periods
  claim every measure: Measure { has_gained(old self, self, viewing, measure) }

  // Together, the periods get just what falls in the range.
  claim every measure: Measure {
    @total(measure)
      == (old self).total(measure) + viewing.amount(measure, @periods.from_ms(), @periods.to_ms())
  } by {
    gains_add_up(old self, self, viewing, measure, @counts.size)
  }

  count_time(edit @times, @periods, viewing.stretches)
  @add_waits(viewing.stalled_times, viewing.startups)
}

// Counts one player's stalls and startups, and none of its time.
pub fn Tally.add_waits(edit self, stalled_times: [StalledTime], startups: [SettledStartup]) {
  count_stalls(edit @counts, @periods, stalled_times)
  count_startups(edit @counts, @periods, startups)
  count_stalled_player(edit @stalled_changes, @periods, stalled_times)
}

fn count_time(edit times: List<TimeSpent>, periods: Periods, stretches: [Stretch]) {
  proved require times.size == Activity.all.size
  claim times.size == old times.size
  claim every activity: Activity {
    every i in 0..periods.edges.size - 1 {
      times[Int(activity)].ms_in(periods, i)
        == (old times)[Int(activity)].ms_in(periods, i)
          + time_in(stretches, activity, periods.edges[i], periods.edges[i + 1])
    }
  }

  for stretch in stretches {
    times[Int(stretch.activity)].add(periods, stretch.from_ms, stretch.to_ms)
  }
}

fn count_stalls(edit counts: List<Counts>, periods: Periods, stalled_times: [StalledTime]) {
  proved require counts.size == periods.edges.size - 1
  claim counts.size == old counts.size
  claim every measure: Measure {
    every i in 0..counts.size {
      counts[i].amount(measure)
        == (old counts)[i].amount(measure)
          + stalls_begun(stalled_times, measure, periods.edges[i], periods.edges[i + 1])
    }
  }

  for each in stalled_times {
    :stall(stall) = each else continue
    index = periods.index_of(stall.at.ms()) else continue
    counts[index].stalls.count += 1
    if stall.outcome is :left { counts[index].stalls.ended_in_leaving += 1 }
  }
}

fn count_startups(edit counts: List<Counts>, periods: Periods, startups: [SettledStartup]) {
  proved require counts.size == periods.edges.size - 1
  claim counts.size == old counts.size
  claim every measure: Measure {
    every i in 0..counts.size {
      counts[i].amount(measure)
        == (old counts)[i].amount(measure)
          + startups_begun(startups, measure, periods.edges[i], periods.edges[i + 1])
    }
  }

  for startup in startups {
    index = periods.index_of(startup.at_ms) else continue
    match startup.outcome {
      :completed(wait_ms) => counts[index].waits_ms.push(wait_ms)
      :abandoned => counts[index].abandoned += 1
    }
  }
}

// Counts one player in each period that its stalled times reach. They have to be in order.
fn count_stalled_player(edit changes: List<Int>, periods: Periods, stalled_times: [StalledTime]) {
  var counted_to_ms = periods.from_ms()
  for each in stalled_times {
    // A stall that took no time still counts where it began.
    (from_ms, to_ms) = each.bounds()
    last_ms = max(to_ms - 1, from_ms)
    if last_ms < counted_to_ms { continue }
    first = periods.index_of(max(from_ms, counted_to_ms)) else return
    changes[first] += 1

    last = periods.index_of(last_ms) else return
    if last + 1 < changes.size { changes[last + 1] -= 1 }
    counted_to_ms = periods.edges[last + 1]
  }
}

// Returns each period's figures, in order.
pub fn Tally.figures(self) -> List<Figures> {
  claim result.size == @periods.edges.size - 1
  claim every measure: Measure { result.sum(each => each.amount(measure)) == @total(measure) }

  starting = @ms_by_period(:starting)
  playing = @ms_by_period(:playing)
  paused = @ms_by_period(:paused)
  seeking = @ms_by_period(:seeking)
  stalled = @ms_by_period(:stalled)

  var figures = List<Figures>(), stalled_players = 0
  for index, counts in @counts {
    invariant every measure: Measure {
      figures.sum(each => each.amount(measure)) == @total_before(measure, index)
    }

    times = Times {
      starting_ms: starting[index],
      playing_ms: playing[index],
      paused_ms: paused[index],
      seeking_ms: seeking[index],
      stalled_ms: stalled[index],
    }

    stalled_players += @stalled_changes[index]
    figures.push(Figures.of(times, counts.stalls, stalled_players, counts.startups()))
  }

  figures
}

fn Tally.ms_by_period(self, activity: Activity) -> List<Int> {
  @times[Int(activity)].ms_by_period(@periods)
}

fn Figures.of(
  times: Times,
  stalls: StallFigures,
  stalled_players: Int,
  startups: StartupFigures,
) -> Figures {
  Times { starting_ms, playing_ms, paused_ms, seeking_ms, stalled_ms } = times
  Figures {
    length_ms: starting_ms + playing_ms + paused_ms + seeking_ms + stalled_ms,
    times,
    stall_ppm: stalled_ms.mul_div(1_000_000, playing_ms + stalled_ms, :floor),
    stalls,
    stalled_players,
    startups,
  }
}

pub fn Figures.with_times(self, times: Times) -> Figures {
  Figures.of(times, @stalls, @stalled_players, @startups)
}

fn Counts.startups(self) -> StartupFigures {
  ascending = @waits_ms.sorted()
  StartupFigures {
    count: ascending.size,
    abandoned: @abandoned,
    median_wait_ms: percentile(ascending, 50),
    p95_wait_ms: percentile(ascending, 95),
  }
}

fn percentile(ascending: [Int], percent: Int) -> Int? {
  if ascending.is_empty() { return none }
  ascending[(ascending.size * percent).ceil_div(100) - 1]
}

pub spec fn Figures.amount(self, measure: Measure) -> Int {
  match measure {
    :time(:starting) => @times.starting_ms
    :time(:playing) => @times.playing_ms
    :time(:paused) => @times.paused_ms
    :time(:seeking) => @times.seeking_ms
    :time(:stalled) => @times.stalled_ms
    :stalls => @stalls.count
    :stalls_left => @stalls.ended_in_leaving
    :startups => @startups.count
    :abandoned => @startups.abandoned
  }
}

spec fn Counts.amount(self, measure: Measure) -> Int {
  match measure {
    :time(_) => 0
    :stalls => @stalls.count
    :stalls_left => @stalls.ended_in_leaving
    :startups => @waits_ms.size
    :abandoned => @abandoned
  }
}

spec fn Tally.amount(self, measure: Measure, index: Int) -> Int {
  if measure is :time(activity) { return @times[Int(activity)].ms_in(@periods, index) }
  counts = @counts.get(index) else return 0
  counts.amount(measure)
}

pub spec fn Tally.total(self, measure: Measure) -> Int { @total_before(measure, @counts.size) }

spec fn Tally.total_before(self, measure: Measure, end: Int) -> Int {
  if end <= 0 { 0 } else { @total_before(measure, end - 1) + @amount(measure, end - 1) }
}

// Each period has got just what falls in it.
spec fn has_gained(before: Tally, after: Tally, viewing: Viewing, measure: Measure) -> Bool {
  edges = after.periods.edges
  every i in 0..edges.size - 1 {
    after.amount(measure, i)
      == before.amount(measure, i) + viewing.amount(measure, edges[i], edges[i + 1])
  }
}

proof fn gains_add_up(before: Tally, after: Tally, viewing: Viewing, measure: Measure, end: Int) {
  require has_gained(before, after, viewing, measure), 1 <= end < after.periods.edges.size
  claim after.total_before(measure, end)
    == before.total_before(measure, end)
      + viewing.amount(measure, after.periods.edges[0], after.periods.edges[end])

  if end > 1 {
    edges = after.periods.edges
    gains_add_up(before, after, viewing, measure, end - 1)
    parts_add_up(viewing, measure, edges[0], edges[end - 1], edges[end])
  }
}
