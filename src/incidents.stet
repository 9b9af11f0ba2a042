// Finds the times when playback went wrong, and what happened in each.
import ./device_stalls { devices_with_most_stall_time }
import ./figures { Figures }
import ./losses { devices_with_most_losses, losses_in }
import ./periods { Periods }
import ./session { Times }
import ./survey { QualityPoint }
import ./viewing { PlayerWaits }
import ./waits { WaitFigures, WaitTally }

pub type Threshold = Int where 1 <= it <= 1_000_000
pub data Thresholds { stall_ppm: Threshold, players: Threshold }

fn is_bad(point: QualityPoint, least: Thresholds) -> Bool {
  has_much_stall_time(point.figures, least) or has_many_losses(point.figures, least)
}

fn has_much_stall_time(figures: Figures, least: Thresholds) -> Bool {
  stall_ppm = figures.stall_ppm else return false
  stall_ppm >= least.stall_ppm and figures.stalled_players >= least.players
}

fn has_many_losses(figures: Figures, least: Thresholds) -> Bool {
  losses = losses_in(figures)
  waits = figures.stalls.count + figures.startups.count + figures.startups.abandoned
  losses >= least.players and 4 * losses >= waits
}

// The points from number `first` up to, but not including, number `end`.
data Run { first: Int, end: Int }

fn bad_runs(points: [QualityPoint], least: Thresholds) -> List<Run> {
  claim are_bad_runs(result, points, points.size, least)

  var runs = List<Run>()
  for index, point in points {
    if not is_bad(point, least) { continue }
    if edit runs.last() is some(run) and run.end == index {
      run.end += 1
    } else {
      runs.push(Run { first: index, end: index + 1 })
    }
  }

  runs
}

// The runs are apart and in order, and cover just the bad ones of the first `count` points.
spec fn are_bad_runs(runs: [Run], points: [QualityPoint], count: Int, least: Thresholds) -> Bool {
  (every run in runs { 0 <= run.first < run.end <= count })
    and (every j in 0..runs.size {
      every i in 0..j { runs[i].end < runs[j].first }
    })
    and every index, point in points {
      (any run in runs { run.first <= index < run.end })
        == (index < count and should_be_in_incident(point, least))
    }
}

pub data Incident { from: Moment, to: Moment, figures: Figures, worst_device: Text }

pub fn find_incidents(
  steps: Periods,
  points: [QualityPoint],
  least: Thresholds,
  players: [PlayerWaits],
) -> List<Incident> {
  claim are_apart(result)
  claim cover_the_bad_points(result, steps, points, least)

  runs = bad_runs(points, least)
  if runs.is_empty() { return [] }

  periods = periods_of(runs, steps)
  by_period = findings_by_period(periods, players)
  List.filled_by(runs.size, index => {
    run = runs[index]
    (from_ms, to_ms) = (steps.edges[run.first], steps.edges[run.end])
    bad_points = points[run.first..run.end]
    findings = by_period[periods.index_of(from_ms) else panic("each run has a period")]
    Incident {
      from: Moment.from_ms(from_ms),
      to: Moment.from_ms(to_ms),
      figures: Figures.of(total_times(bad_points), findings.waits),
      worst_device: findings.worst_device(bad_points, least),
    }
  })
}

// A period for each run. Periods can't skip any time, so there's also one between each two runs.
fn periods_of(runs: [Run], steps: Periods) -> Periods {
  var edges = List<Int>()
  for run in runs { edges += [steps.edges[run.first], steps.edges[run.end]] }
  Periods(edges, steps.step_ms)
}

// What the players' waits come to in one period, and which devices had the most of each harm.
data Findings { waits: WaitFigures, most_stall_time: Text?, most_losses: Text? }

fn findings_by_period(periods: Periods, players: [PlayerWaits]) -> List<Findings> {
  var tally = WaitTally(periods)
  for player in players { tally.add(periods, player.stalled_times, player.startups) }
  waits = tally.figures()
  most_stall_time = devices_with_most_stall_time(periods, players)
  most_losses = devices_with_most_losses(periods, players)

  List.filled_by(periods.count(), index => Findings {
    waits: waits[index],
    most_stall_time: most_stall_time[index],
    most_losses: most_losses[index],
  })
}

// Stall time decides if it made any of the incident's points bad, and otherwise losses do.
fn Findings.worst_device(self, bad_points: [QualityPoint], least: Thresholds) -> Text {
  is_stalling = bad_points.any(point => has_much_stall_time(point.figures, least))
  worst = if is_stalling { @most_stall_time } else { @most_losses }
  worst else panic("a bad point has stall time or losses")
}

fn total_times(points: [QualityPoint]) -> Times {
  var times = Times {}
  for point in points { times = times.plus(point.figures.times) }
  times
}

// The incidents are in order of time, and no two overlap or touch.
pub spec fn are_apart(incidents: [Incident]) -> Bool {
  (every incident in incidents { incident.from < incident.to }) and every j in 0..incidents.size {
    every i in 0..j { incidents[i].to < incidents[j].from }
  }
}

// The whole of each bad point is in an incident, and no part of any other point is.
pub spec fn cover_the_bad_points(
  incidents: [Incident],
  steps: Periods,
  points: [QualityPoint],
  least: Thresholds,
) -> Bool {
  every index in 0..min(points.size, steps.edges.size - 1) {
    if should_be_in_incident(points[index], least) {
      any each in incidents {
        each.from.ms() <= steps.edges[index] and steps.edges[index + 1] <= each.to.ms()
      }
    } else {
      every each in incidents {
        each.to.ms() <= steps.edges[index] or steps.edges[index + 1] <= each.from.ms()
      }
    }
  }
}

// The rule for a bad point. It's kept apart from `is_bad`, so that one slip can't change both.
spec fn should_be_in_incident(point: QualityPoint, least: Thresholds) -> Bool {
  losses = point.figures.amount(:stalls_left) + point.figures.amount(:abandoned)
  waits = point.figures.amount(:stalls)
    + point.figures.amount(:startups)
    + point.figures.amount(:abandoned)
  if least.players <= losses and waits <= 4 * losses { return true }

  point.figures.stall_ppm is some(ppm)
    and least.stall_ppm <= ppm
    and least.players <= point.figures.stalled_players
}
