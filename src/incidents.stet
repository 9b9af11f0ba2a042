// Finds the times when playback went wrong, and what happened in each.
import ./device_stalls { DeviceStalls }
import ./figures { Figures, Tally }
import ./periods { Periods }
import ./survey { Point }
import ./viewing { Viewing }

pub type Threshold = Int where 1 <= it <= 1_000_000
pub data Thresholds { stall_ppm: Threshold, stalled_players: Threshold }

fn is_bad(point: Point, least: Thresholds) -> Bool {
  stall_ppm = point.figures.stall_ppm else return false
  stall_ppm >= least.stall_ppm and point.figures.stalled_players >= least.stalled_players
}

// The points from number `first` up to, but not including, number `end`.
pub data Run { first: Int, end: Int }

pub fn bad_runs(points: [Point], least: Thresholds) -> List<Run> {
  var runs = List<Run>()
  for index, point in points {
    if not is_bad(point, least) { continue }
    if edit runs.last() is some(run) and run.end == index {
      run.end += 1
    } else {
      runs.push(Run { first: index, end: index + 1 })
    }
  }

  runs
}

pub data Incident { from: Moment, to: Moment, figures: Figures, worst_device: Text }

// Different players and medians can't be added up from the points, so this takes the players again.
// Its periods are the incidents and the gaps between them, in turn.
pub type Inquiry { tally: Tally, by_device: DeviceStalls }

pub fn Inquiry.new(runs: [Run], steps: Periods, devices: [Text]) -> Inquiry {
  require not runs.is_empty()

  var edges = List<Int>()
  for run in runs { edges += [steps.edges[run.first], steps.edges[run.end]] }
  periods = Periods(edges, steps.step_ms)
  Inquiry { tally: Tally(periods), by_device: DeviceStalls(periods, devices) }
}

pub fn Inquiry.add(edit self, device: Str, viewing: Viewing) {
  @tally.add(viewing)
  @by_device.add(device, viewing.stalls)
}

pub fn Inquiry.incidents(self) -> List<Incident> {
  edges = @tally.periods.edges
  figures = @tally.figures()
  worst = @by_device.worst_by_period()
  List.filled_by(edges.size / 2, index => Incident {
    from: Moment.from_ms(edges[2 * index]),
    to: Moment.from_ms(edges[2 * index + 1]),
    figures: figures[2 * index],
    worst_device: worst[2 * index] else panic("a bad point has stall time"),
  })
}
