// Saves a player's events, and keeps its sessions up to date with them.
import uuid { Uuid }
import ./event { Event }
import ./history { History }
import ./state { Device, Events, Player, State }

pub fn record(
  edit state: State,
  broadcast: Str,
  id: Uuid,
  device: Device,
  batch: [Event],
) -> Player {
  var player = state.players.get((broadcast, id)) else unheard(device)

  // If a player names two devices, the choice can't depend on which came first.
  if device < player.device { player.device = device }

  // An event that comes after all the others is added to the sessions as they are. A late one may
  // change anything after it, so they're rebuilt.
  var has_late_event = false
  for event in batch.sorted_by(each => each.seq) {
    if not keep(edit state.events, broadcast, id, event) { continue }
    if event.seq > player.last_seq { advance(edit player, event) } else { has_late_event = true }
  }

  if has_late_event {
    player = unheard(player.device)
    for row in state.events.all().under((broadcast, id)) { advance(edit player, row.value()) }
  }

  state.players.put((broadcast, id), player)
  player
}

// Returns false if the event is a repeat, or is outranked by the one that has its number.
fn keep(edit events: Events, broadcast: Str, id: Uuid, event: Event) -> Bool {
  key = (broadcast, id, event.seq)
  if events.get(key) is some(held) and not event.outranks(held) { return false }
  events.put(key, event)
  true
}

fn unheard(device: Device) -> Player {
  Player { device, history: History(), event_count: 0, last_seq: 0, next_seq: 1 }
}

fn advance(edit player: Player, event: Event) {
  require event.seq > player.last_seq

  player.history.add(event)
  player.event_count += 1
  player.last_seq = event.seq
  if event.seq == player.next_seq { player.next_seq += 1 }
}
