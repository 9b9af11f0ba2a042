// A loss is a wait that its viewer gave up on: a stall that ended in leaving, or an abandoned
// startup. It counts where the wait began. An outage may cause losses and no stall time at all.
import ./figures { Figures }
import ./periods { Periods }
import ./viewing { PlayerWaits }

pub fn losses_in(figures: Figures) -> Int {
  figures.stalls.ended_in_leaving + figures.startups.abandoned
}

// When each of a player's losses began.
fn loss_times(player: PlayerWaits) -> List<Int> {
  left = player.stalled_times.filter_map(each => {
    if each is :stall(stall) and stall.outcome is :left { some(stall.at.ms()) } else { none }
  })

  left + player.startups.filter(each => each.outcome is :abandoned).map(each => each.at_ms)
}

// A tie goes by name, and a period with no losses has no such device.
pub fn devices_with_most_losses(periods: Periods, players: [PlayerWaits]) -> List<Text?> {
  var losses = List.filled(periods.count(), Map<Text, Int>())
  for player in players {
    for at_ms in loss_times(player) {
      index = periods.index_of(at_ms) else continue
      losses[index].increment(player.device)
    }
  }

  losses.map(by_device => {
    most = try by_device.entry_list().min_by(each => (-each.value, each.key[..]))
    some(copy most.key)
  })
}
