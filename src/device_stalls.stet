// Finds the device with the most stall time in each of some periods. There may be thousands of
// both, so a device is only looked at in the periods where one of its stalls begins or ends.
import sorted { SortedMap }
import ./periods { Change, Periods }
import ./viewing { PlayerWaits, StalledTime }

pub fn devices_with_most_stall_time(periods: Periods, players: [PlayerWaits]) -> List<Text?> {
  // There may be a million names, so only those of players that stalled are sorted.
  var names = Set<Text>()
  for player in players {
    if not player.stalled_times.is_empty() { names.add(player.device) }
  }

  var by_device = DeviceStalls(periods, names.keys())
  for player in players {
    if not player.stalled_times.is_empty() { by_device.add(player.device, player.stalled_times) }
  }

  by_device.worst_by_period()
}

// A device's number is its place in `names`, so the lower number wins a tie.
type DeviceStalls {
  periods: Periods,
  names: List<Text>,
  changes: List<Map<Int, Change>>,  // for each period, by the device's number
}

fn DeviceStalls.new(periods: Periods, devices: [Text]) -> DeviceStalls {
  DeviceStalls { periods, names: devices.sorted(), changes: List.filled(periods.count(), Map()) }
}

fn DeviceStalls.add(edit self, device: Str, stalled_times: [StalledTime]) {
  number = @names.partition_point(name => name < device)
  if @names.get(number) != device { panic("the device is one of those that were named") }

  for each in stalled_times {
    (from_ms, to_ms) = each.bounds()
    @note(number, from_ms, 1)
    @note(number, to_ms, -1)
  }
}

fn DeviceStalls.note(edit self, number: Int, at_ms: Int, count: Int) {
  (index, change) = @periods.change_at(at_ms, count) else return
  @changes[index].get_or_insert(number, Change {}).add(change)
}

// A period with no stall time has no worst device.
fn DeviceStalls.worst_by_period(self) -> List<Text?> {
  var worst = List<Text?>(), stalled = StalledPlayers { counts: List.filled(@names.size, 0) }
  for index, changes in @changes {
    length_ms = @periods.length_ms(index)
    var stall_times =
      changes.map((number, change) => (number, stalled.counts[number] * length_ms + change.ms))

    // Nothing changed for the other devices, so the worst of them has the most stalled players.
    if stalled.most_apart_from(changes) is some(number) {
      stall_times.push((number, stalled.counts[number] * length_ms))
    }

    stall_times.retain(((_, ms)) => ms > 0)
    most = stall_times.min_by(((number, ms)) => (-ms, number))
    worst.push(most.map(((number, _)) => copy @names[number]))
    for number, change in changes { stalled.add(number, change.count) }
  }

  worst
}

// How many of each device's players are stalled as a period begins.
type StalledPlayers {
  counts: List<Int>,
  // by the negated count, and then the number
  ranking: SortedMap<(Int, Int), ()> = SortedMap.new(),
}

fn StalledPlayers.add(edit self, number: Int, count: Int) {
  if count == 0 { return }
  _ = @ranking.remove((-@counts[number], number))
  @counts[number] += count
  _ = @ranking.put((-@counts[number], number), ())
}

fn StalledPlayers.most_apart_from(self, changed: Map<Int, Change>) -> Int? {
  for entry in @ranking.iter() {
    (_, number) = entry.key
    if not changed.has(number) { return number }
  }

  none
}
