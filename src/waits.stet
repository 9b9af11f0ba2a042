// Counts the stalls and startups in each of some periods.
import json { Json }
import ./measures { Measure }
import ./periods { Periods }
import ./viewing { SettledStartup, StalledTime, stalls_begun, startups_begun }

pub data StallFigures { count: Int = 0, ended_in_leaving: Int = 0 }

pub data StartupFigures { count: Int, abandoned: Int, median_wait_ms: Int?, p95_wait_ms: Int? }
pub StartupFigures is Json { writes_null = true }

pub data WaitFigures { stalls: StallFigures, stalled_players: Int, startups: StartupFigures }

// What began in one period.
data Counts { stalls: StallFigures = StallFigures {}, waits_ms: List<Int> = [], abandoned: Int = 0 }

pub type WaitTally {
  counts: List<Counts>,  // for each period
  // How many more players were stalled in each period than in the one before.
  stalled_changes: List<Int>,
}

pub fn WaitTally.new(periods: Periods) -> WaitTally {
  WaitTally {
    counts: List.filled(periods.count(), Counts {}),
    stalled_changes: List.filled(periods.count(), 0),
  }
}

// Adds one player's waits.
pub fn WaitTally.add(
  edit self,
  periods: Periods,
  stalled_times: [StalledTime],
  startups: [SettledStartup],
) {
  proved require @period_count() == periods.edges.size - 1

  count_stalls(edit @counts, periods, stalled_times)
  count_startups(edit @counts, periods, startups)
  count_stalled_player(edit @stalled_changes, periods, stalled_times)
}

fn count_stalls(edit counts: List<Counts>, periods: Periods, stalled_times: [StalledTime]) {
  proved require counts.size == periods.edges.size - 1
  claim counts.size == old counts.size
  claim every measure: Measure {
    every i in 0..counts.size {
      counts[i].amount(measure)
        == (old counts)[i].amount(measure)
          + stalls_begun(stalled_times, measure, periods.edges[i], periods.edges[i + 1])
    }
  }

  for each in stalled_times {
    :stall(stall) = each else continue
    index = periods.index_of(stall.at.ms()) else continue
    counts[index].stalls.count += 1
    if stall.outcome is :left { counts[index].stalls.ended_in_leaving += 1 }
  }
}

fn count_startups(edit counts: List<Counts>, periods: Periods, startups: [SettledStartup]) {
  proved require counts.size == periods.edges.size - 1
  claim counts.size == old counts.size
  claim every measure: Measure {
    every i in 0..counts.size {
      counts[i].amount(measure)
        == (old counts)[i].amount(measure)
          + startups_begun(startups, measure, periods.edges[i], periods.edges[i + 1])
    }
  }

  for startup in startups {
    index = periods.index_of(startup.at_ms) else continue
    match startup.outcome {
      :completed(wait_ms) => counts[index].waits_ms.push(wait_ms)
      :abandoned => counts[index].abandoned += 1
    }
  }
}

// Counts one player in each period that its stalled times reach. They have to be in order.
fn count_stalled_player(edit changes: List<Int>, periods: Periods, stalled_times: [StalledTime]) {
  var counted_to_ms = periods.from_ms()
  for each in stalled_times {
    // A stall that took no time still counts where it began.
    (from_ms, to_ms) = each.bounds()
    last_ms = max(to_ms - 1, from_ms)
    if last_ms < counted_to_ms { continue }
    first = periods.index_of(max(from_ms, counted_to_ms)) else return
    changes[first] += 1

    last = periods.index_of(last_ms) else return
    if last + 1 < changes.size { changes[last + 1] -= 1 }
    counted_to_ms = periods.edges[last + 1]
  }
}

// Returns each period's figures, in order.
pub fn WaitTally.figures(self) -> List<WaitFigures> {
  claim result.size == @period_count()
  claim every index, each in result {
    each.stalls.count == @amount(:stalls, index)
      and each.stalls.ended_in_leaving == @amount(:stalls_left, index)
      and each.startups.count == @amount(:startups, index)
      and each.startups.abandoned == @amount(:abandoned, index)
  }

  var figures = List<WaitFigures>(), stalled_players = 0
  for index, counts in @counts {
    stalled_players += @stalled_changes[index]
    figures.push(WaitFigures {
      stalls: counts.stalls,
      stalled_players,
      startups: counts.startups(),
    })
  }

  figures
}

fn Counts.startups(self) -> StartupFigures {
  ascending = @waits_ms.sorted()
  StartupFigures {
    count: ascending.size,
    abandoned: @abandoned,
    median_wait_ms: percentile(ascending, 50),
    p95_wait_ms: percentile(ascending, 95),
  }
}

fn percentile(ascending: [Int], percent: Int) -> Int? {
  if ascending.is_empty() { return none }
  ascending[(ascending.size * percent).ceil_div(100) - 1]
}

pub spec fn WaitTally.period_count(self) -> Int { @counts.size }

pub spec fn WaitTally.amount(self, measure: Measure, index: Int) -> Int {
  counts = @counts.get(index) else return 0
  counts.amount(measure)
}

spec fn Counts.amount(self, measure: Measure) -> Int {
  match measure {
    :time(_) => 0
    :stalls => @stalls.count
    :stalls_left => @stalls.ended_in_leaving
    :startups => @waits_ms.size
    :abandoned => @abandoned
  }
}
