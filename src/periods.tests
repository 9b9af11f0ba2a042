import ./examples { Step, Tick }

test "the last step stops at the end of the range" {
  expect Periods.steps(10, 40, 20).edges == [10, 30, 40]
  expect Periods.steps(10, 50, 20).edges == [10, 30, 50]
  expect Periods.steps(10, 11, 20).edges == [10, 11]
}

test "an edge belongs to the period that it begins" {
  periods = Periods.steps(10, 40, 20)
  expect [9, 10, 29, 30, 39, 40].map(ms => periods.index_of(ms)) == [none, 0, 0, 1, 1, none]
}

// With so few moments, stretches often begin and end on an edge, or outside the range.
test "the time in each period agrees with a count at each millisecond" (
  pairs: List<(Tick, Tick)>,
  step_ms: Step,
) {
  periods = Periods.steps(3, 17, step_ms)
  var spent = TimeSpent(periods), expected = List.filled(periods.count(), 0)
  for (a, b) in pairs {
    spent.add(periods, min(a, b), max(a, b))
    for ms in 3..17 {
      if min(a, b) <= ms < max(a, b) { expected[(ms - 3) / step_ms] += 1 }
    }
  }

  expect spent.ms_by_period(periods) == expected
}
