// Saves a player's events, and keeps its sessions up to date with them.
import uuid { Uuid }
import ./event { Event }
import ./history { History }
import ./state { Device, Events, Player, State }

pub fn record(
  edit state: State,
  broadcast: Str,
  id: Uuid,
  device: Device,
  batch: [Event],
) -> Player {
  claim takes_in((old state).events, state.events, broadcast, id, batch)

  // A post changes nothing of any other player, or in any other broadcast.
  claim leaves_others((old state).events, state.events, broadcast, id)
  claim state.players.differs_only_at((old state).players, (broadcast, id))
  claim identical(state, State { ..old state, players: state.players, events: state.events })

  var player = state.players.get((broadcast, id)) else unheard(device)

  // If a player names two devices, the choice can't depend on which came first.
  if device < player.device { player.device = device }

  // An event that comes after all the others is added to the sessions as they are. A late one may
  // change anything after it, so they're rebuilt.
  var has_late_event = false
  for event in keep(edit state.events, broadcast, id, batch).sorted_by(each => each.seq) {
    if event.seq > player.last_seq { advance(edit player, event) } else { has_late_event = true }
  }

  if has_late_event {
    player = unheard(player.device)
    for row in state.events.all().under((broadcast, id)) { advance(edit player, row.value()) }
  }

  state.players.put((broadcast, id), player)
  player
}

// Returns those that were stored, which leaves out repeats and any that are outranked.
fn keep(edit events: Events, broadcast: Str, id: Uuid, batch: [Event]) -> List<Event> {
  claim takes_in(old events, events, broadcast, id, batch)
  claim leaves_others(old events, events, broadcast, id)

  var stored = List<Event>()
  for at, event in batch {
    invariant takes_in(old events, events, broadcast, id, batch[..at])
    invariant leaves_others(old events, events, broadcast, id)

    key = (broadcast, id, event.seq)
    if events.get(key) is some(held) and not event.outranks(held) { continue }
    events.put(key, event)
    stored.push(event)
  }

  stored
}

fn unheard(device: Device) -> Player {
  Player { device, history: History(), event_count: 0, last_seq: 0, next_seq: 1 }
}

fn advance(edit player: Player, event: Event) {
  require event.seq > player.last_seq

  player.history.add(event)
  player.event_count += 1
  player.last_seq = event.seq
  if event.seq == player.next_seq { player.next_seq += 1 }
}

// Only this player's events, in this broadcast, may differ.
spec fn leaves_others(before: Events, after: Events, broadcast: Str, id: Uuid) -> Bool {
  every key: (Text, Uuid, Int) {
    (key.0 == broadcast and key.1 == id) or after.row(key) == before.row(key)
  }
}

// If `before` held what it should for the events that had arrived, `after` does with `batch` too.
spec fn takes_in(before: Events, after: Events, broadcast: Str, id: Uuid, batch: [Event]) -> Bool {
  every arrived: [Event] {
    every seq: Int {
      if is_kept_of(arrived, seq, before.row((broadcast, id, seq))) {
        is_kept_of(arrived + batch, seq, after.row((broadcast, id, seq)))
      }
    }
  }
}

// Whether `kept` is what should be stored under a number, once these events have arrived.
spec fn is_kept_of(arrived: [Event], seq: Int, kept: Event?) -> Bool {
  best = kept else return every event in arrived { event.seq != seq }
  best.seq == seq
    and arrived.has(best)
    and every event in arrived { event.seq != seq or not event.outranks(best) }
}

// The same events are stored, whatever their order and however often each arrived.
pub proof fn arrival_order_is_ignored(
  some_order: [Event],
  other_order: [Event],
  seq: Int,
  a: Event?,
  b: Event?,
) {
  require every event in some_order { other_order.has(event) }
  require every event in other_order { some_order.has(event) }
  require is_kept_of(some_order, seq, a), is_kept_of(other_order, seq, b)
  claim a == b
}
