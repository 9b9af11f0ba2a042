import ./examples { Step, Tick }
import ./stalls { Stall }

fn stall(from_ms: Int, to_ms: Int) -> StalledTime {
  :stall(Stall { at: Moment.from_ms(from_ms), ms: to_ms - from_ms, outcome: :stayed })
}

test "a device can be the worst in a period where none of its stalls begins or ends" {
  var found = DeviceStalls(Periods.steps(0, 50, 10), ["tv", "phone"])
  found.add("tv", [stall(5, 40)])
  found.add("phone", [stall(0, 6), stall(11, 19), stall(30, 40)])
  expect found.worst_by_period() == ["phone", "tv", "tv", "phone", none]
}

// With so few moments and devices, there are many ties.
type Name = tv | phone | tablet | laptop

test "the worst devices agree with a count at each millisecond" (
  stalls: List<(Name, Tick, Tick)>,
  step_ms: Step,
) {
  periods = Periods.steps(3, 17, step_ms)
  var found = DeviceStalls(periods, Name.all.map(each => copy each.name))
  var counted = List.filled(periods.count(), Map<Text, Int>())
  for (device, a, b) in stalls {
    found.add(device.name, [stall(min(a, b), max(a, b))])
    for ms in 3..17 {
      if min(a, b) <= ms < max(a, b) { counted[(ms - 3) / step_ms].increment(device.name) }
    }
  }

  expected =
    counted.map(times => times.map((name, ms) => (-ms, copy name)).min().map(each => copy each.1))
  expect found.worst_by_period() == expected
}
