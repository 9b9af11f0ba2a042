import ./event { Kind, UnixMs }
import ./examples { history_of }

test "an address that has used its share waits for the next period, and nobody else does" {
  var spending: Spending = store.Table()
  charge(edit spending, 1, Moment.from_ms(1000), 124_900)
  charge(edit spending, 1, Moment.from_ms(1050), 99)
  charge(edit spending, 1, Moment.from_ms(1050), 99)
  charge(edit spending, 2, Moment.from_ms(1100), 500)
  expect has_room(spending, 1, Moment.from_ms(1249))

  charge(edit spending, 1, Moment.from_ms(1249), 100)
  expect not has_room(spending, 1, Moment.from_ms(1249))
  expect has_room(spending, 2, Moment.from_ms(1249))
  expect has_room(spending, 1, Moment.from_ms(1250))
}

test "other periods are forgotten, even if the clock is set back" {
  var spending: Spending = store.Table()
  charge(edit spending, 1, Moment.from_ms(1000), 200_000)
  charge(edit spending, 2, Moment.from_ms(each(999, 1250)), 500)
  expect spending.size() == 1
}

test "30,000 viewers can share an address, five hours in, with half of their posts late" {
  // Each has paused after every 20 heartbeats.
  events: List<(UnixMs, Kind)> = List.filled_by(600, i => {
    kind: Kind = if i % 20 == 19 { :pause } else if i % 20 == 0 { :play } else { :heartbeat }
    (UnixMs(i * 30_000), kind)
  })

  history = history_of(events)
  var spending: Spending = store.Table()
  for viewer in 0..30_000 {
    now = Moment.from_ms(viewer)
    expect has_room(spending, 1, now)
    charge(edit spending, 1, now, work_of(1, if viewer % 2 == 0 { 600 } else { 0 }, history))
  }
}
