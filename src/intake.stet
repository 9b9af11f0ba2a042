// Saves a player's events, and keeps its sessions up to date with them.
import uuid { Uuid }
import ./event { Event }
import ./history { History }
import ./state { Device, Events, Player, State }

pub fn record(
  edit state: State,
  broadcast: Str,
  id: Uuid,
  device: Device,
  batch: [Event],
) -> Player {
  for event in batch { keep(edit state.events, broadcast, id, event) }

  // If a player names two devices, the choice can't depend on which came first.
  named = state.players.get((broadcast, id))?.device else device
  events = state.events.all().under((broadcast, id)).values()
  player = player_of(if named < device { named } else { device }, events)
  state.players.put((broadcast, id), player)
  player
}

fn keep(edit events: Events, broadcast: Str, id: Uuid, event: Event) {
  if events.get((broadcast, id, event.seq)) is some(held) and not event.outranks(held) { return }
  events.put((broadcast, id, event.seq), event)
}

// `events` are in the order of their numbers.
fn player_of(device: Device, events: [Event]) -> Player {
  var last_seq = 0, next_seq = 1
  for event in events {
    last_seq = event.seq
    if event.seq == next_seq { next_seq += 1 }
  }

  Player { device, history: History.of(events), event_count: events.size, last_seq, next_seq }
}
