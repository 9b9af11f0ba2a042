// Cuts the same players' figures three ways: over the whole range, by step and by device.
import ./figures { Figures, Tally }
import ./measures { Measure }
import ./periods { Periods }
import ./viewing { Viewing }

pub data QualityPoint { at: Moment, figures: Figures }
pub data DeviceFigures { device: Text, figures: Figures }

pub type Survey { whole: Tally, by_step: Tally, by_device: Map<Text, Tally> = Map() }
  claim @whole.periods.edges == [@by_step.periods.from_ms(), @by_step.periods.to_ms()]
  claim every _, tally in @by_device { tally.periods == @whole.periods }
  claim every measure: Measure { @by_step.total(measure) == @whole.total(measure) }
  claim every measure: Measure {
    @by_device.values().sum(tally => tally.total(measure)) == @whole.total(measure)
  }

pub spec fn Survey.steps(self) -> Periods { @by_step.periods }
pub spec fn Survey.total(self, measure: Measure) -> Int { @whole.total(measure) }

pub fn Survey.new(steps: Periods) -> Survey {
  range = Periods([steps.from_ms(), steps.to_ms()], step_ms: steps.to_ms() - steps.from_ms())
  Survey { whole: Tally(range), by_step: Tally(steps) }
}

pub fn Survey.add(edit self, device: Str, viewing: Viewing) {
  @whole.add(viewing)
  @by_step.add(viewing)
  @by_device.get_or_insert_by(device, () => Tally(@whole.periods)).add(viewing)
}

pub fn Survey.overall(self) -> Figures {
  claim every measure: Measure { result.amount(measure) == @total(measure) }

  @whole.figures()[0]
}

pub fn Survey.points(self) -> List<QualityPoint> {
  claim every measure: Measure {
    result.sum(each => each.figures.amount(measure)) == @total(measure)
  }

  figures = @by_step.figures()
  List.filled_by(figures.size, index => QualityPoint {
    at: Moment.from_ms(@by_step.periods.edges[index]),
    figures: figures[index],
  })
}

// The devices with the most stall time come first.
pub fn Survey.devices(self) -> List<DeviceFigures> {
  claim every measure: Measure {
    result.sum(each => each.figures.amount(measure)) == @total(measure)
  }

  var devices =
    @by_device.map((device, tally) => DeviceFigures { device, figures: tally.figures()[0] })
  prove every measure: Measure {
    devices.map(each => each.figures.amount(measure))
      == @by_device.values().map(tally => tally.total(measure))
  }

  prove every measure: Measure {
    devices.sum(each => each.figures.amount(measure)) == @total(measure)
  }

  devices.sort_by(each => (-each.figures.times.stalled_ms, each.device[..]))
  devices
}
