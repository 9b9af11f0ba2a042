import ./examples { Step, Tick }

// With so few moments, stays often begin and end together, and on a point of the curve.
test "a curve agrees with a count of the viewers at each millisecond" (
  pairs: List<(Tick, Tick)>,
  from_ms: Tick,
  to_ms: Tick,
  step_ms: Step,
) {
  stays = pairs.map(((a, b)) => Stay { from_ms: min(a, b), to_ms: max(a, b) })
  counts = List.filled_by(21, ms => stays.count(stay => stay.from_ms <= ms < stay.to_ms))

  var expected = List<AudiencePoint>()
  for ms in from_ms..to_ms {
    if (ms - from_ms) % step_ms == 0 {
      expected.push(AudiencePoint { at: Moment.from_ms(ms), viewers: counts[ms], peak_viewers: 0 })
    }

    edit point = expected[expected.size - 1]
    point.peak_viewers = max(point.peak_viewers, counts[ms])
  }

  expect Audience.of(stays).curve(from_ms, to_ms, step_ms) == expected
}

test "the peak is the first moment with the most viewers" {
  audience =
    Audience.of([(0, 9), (2, 4), (4, 6), (7, 7)].map(((from_ms, to_ms)) => Stay { from_ms, to_ms }))
  expect audience.peak(0, 10) == Peak { at: Moment.from_ms(2), viewers: 2 }
  expect audience.peak(6, 10) == Peak { at: Moment.from_ms(6), viewers: 1 }
  expect Audience.of([]).peak(3, 10) == Peak { at: Moment.from_ms(3), viewers: 0 }
}
