// Cuts the same players' figures three ways: over the whole range, by step and by device.
import ./figures { Figures, Tally }
import ./periods { Periods }
import ./viewing { Viewing }

pub data Point { at: Moment, figures: Figures }
pub data DeviceFigures { device: Text, figures: Figures }

pub type Survey { whole: Tally, by_step: Tally, by_device: Map<Text, Tally> = Map() }

pub fn Survey.new(steps: Periods) -> Survey {
  range = Periods([steps.from_ms(), steps.to_ms()], step_ms: steps.to_ms() - steps.from_ms())
  Survey { whole: Tally(range), by_step: Tally(steps) }
}

pub fn Survey.add(edit self, device: Str, viewing: Viewing) {
  @whole.add(viewing)
  @by_step.add(viewing)
  @by_device.get_or_insert_by(device, () => Tally(@whole.periods)).add(viewing)
}

pub fn Survey.overall(self) -> Figures { @whole.figures()[0] }

pub fn Survey.points(self) -> List<Point> {
  figures = @by_step.figures()
  List.filled_by(figures.size, index => Point {
    at: Moment.from_ms(@by_step.periods.edges[index]),
    figures: figures[index],
  })
}

// The devices with the most stall time come first.
pub fn Survey.devices(self) -> List<DeviceFigures> {
  var devices =
    @by_device.map((device, tally) => DeviceFigures { device, figures: tally.figures()[0] })
  devices.sort_by(each => (-each.figures.times.stalled_ms, each.device[..]))
  devices
}
