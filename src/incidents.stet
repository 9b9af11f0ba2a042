// Finds the times when playback went wrong, and what happened in each.
import ./device_stalls { DeviceStalls }
import ./figures { Figures, Tally }
import ./periods { Periods }
import ./session { Times }
import ./stalls { Stall }
import ./survey { Point }
import ./viewing { Start }

pub type Threshold = Int where 1 <= it <= 1_000_000
pub data Thresholds { stall_ppm: Threshold, stalled_players: Threshold }

fn is_bad(point: Point, least: Thresholds) -> Bool {
  stall_ppm = point.figures.stall_ppm else return false
  stall_ppm >= least.stall_ppm and point.figures.stalled_players >= least.stalled_players
}

// The points from number `first` up to, but not including, number `end`.
data Run { first: Int, end: Int }

fn bad_runs(points: [Point], least: Thresholds) -> List<Run> {
  claim are_bad_runs(result, points, points.size, least)

  var runs = List<Run>()
  for index, point in points {
    invariant are_bad_runs(runs, points, index, least)

    if not is_bad(point, least) { continue }
    if edit runs.last() is some(run) and run.end == index {
      run.end += 1
    } else {
      runs.push(Run { first: index, end: index + 1 })
    }
  }

  runs
}

// The runs are apart and in order, and cover just the bad ones of the first `count` points.
spec fn are_bad_runs(runs: [Run], points: [Point], count: Int, least: Thresholds) -> Bool {
  (every run in runs { 0 <= run.first < run.end <= count })
    and (every j in 0..runs.size {
      every i in 0..j { runs[i].end < runs[j].first }
    })
    and every index, point in points {
      (any run in runs { run.first <= index < run.end })
        == (index < count and reaches(point, least))
    }
}

pub data Incident { from: Moment, to: Moment, figures: Figures, worst_device: Text }

// What an incident needs of each player, since the points can't be added up to give a median, a
// count of different players or a device's share.
pub data PlayerWaits { device: Text, stalls: List<Stall>, starts: List<Start> }

pub fn find_incidents(
  steps: Periods,
  points: [Point],
  least: Thresholds,
  players: [PlayerWaits],
) -> List<Incident> {
  claim are_apart(result)
  claim cover_the_bad_points(result, steps, points, least)

  runs = bad_runs(points, least)
  if runs.is_empty() { return [] }

  // The periods are the incidents and the gaps between them, in turn.
  var edges = List<Int>()
  for run in runs { edges += [steps.edges[run.first], steps.edges[run.end]] }
  periods = Periods(edges, steps.step_ms)
  figures = figures_of_waits(periods, players)
  worst = worst_devices(periods, players)

  List.filled_by(runs.size, index => {
    Run { first, end } = runs[index]
    Incident {
      from: Moment.from_ms(steps.edges[first]),
      to: Moment.from_ms(steps.edges[end]),
      figures: figures[2 * index].with_times(total_times(points[first..end])),
      worst_device: worst[2 * index] else panic("a bad point has stall time"),
    }
  })
}

fn figures_of_waits(periods: Periods, players: [PlayerWaits]) -> List<Figures> {
  var tally = Tally(periods)
  for player in players { tally.add_waits(player.stalls, player.starts) }
  tally.figures()
}

fn worst_devices(periods: Periods, players: [PlayerWaits]) -> List<Text?> {
  var names = Set<Text>()
  for player in players { names.add(player.device) }
  var by_device = DeviceStalls(periods, names.keys())
  for player in players { by_device.add(player.device, player.stalls) }
  by_device.worst_by_period()
}

fn total_times(points: [Point]) -> Times {
  var times = Times {}
  for point in points { times = times.plus(point.figures.times) }
  times
}

// The incidents are in order of time, and no two overlap or touch.
pub spec fn are_apart(incidents: [Incident]) -> Bool {
  (every incident in incidents { incident.from < incident.to }) and every j in 0..incidents.size {
    every i in 0..j { incidents[i].to < incidents[j].from }
  }
}

// The whole of each bad point is in an incident, and no part of any other point is.
pub spec fn cover_the_bad_points(
  incidents: [Incident],
  steps: Periods,
  points: [Point],
  least: Thresholds,
) -> Bool {
  every index in 0..min(points.size, steps.edges.size - 1) {
    if reaches(points[index], least) {
      any each in incidents {
        each.from.ms() <= steps.edges[index] and steps.edges[index + 1] <= each.to.ms()
      }
    } else {
      every each in incidents {
        each.to.ms() <= steps.edges[index] or steps.edges[index + 1] <= each.from.ms()
      }
    }
  }
}

spec fn reaches(point: Point, least: Thresholds) -> Bool {
  losses = point.figures.amount(:stalls_left) + point.figures.amount(:abandoned)
  waits = point.figures.amount(:stalls)
    + point.figures.amount(:startups)
    + point.figures.amount(:abandoned)
  if least.stalled_players <= losses and waits <= 4 * losses { return true }

  point.figures.stall_ppm is some(ppm)
    and least.stall_ppm <= ppm
    and least.stalled_players <= point.figures.stalled_players
}
