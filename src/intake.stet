// Saves a player's events, and keeps its sessions up to date with them.
import uuid { Uuid }
import ./event { Event }
import ./history { History }
import ./replay {
  describes, events_of, is_ascending, is_filed_by_number, is_up_to_date, only_one_list,
  stays_up_to_date,
}
import ./state { Device, Events, Player, State }

pub data Recorded { player: Player, replayed_events: Int }

pub fn record(
  edit state: State,
  broadcast: Str,
  id: Uuid,
  device: Device,
  batch: [Event],
) -> Recorded {
  claim takes_in((old state).events, state.events, broadcast, id, batch)

  // The player's row follows from its events, whether they were appended or it was rebuilt.
  claim stays_up_to_date(old state, state)
  claim state.players.row((broadcast, id)) == result.player
  claim result.player.device
    == if (old state).players.row((broadcast, id)) is some(was) and was.device <= device {
      was.device
    } else {
      device
    }

  // A post changes nothing of any other player, or in any other broadcast.
  claim leaves_others((old state).events, state.events, broadcast, id)
  claim state.players.differs_only_at((old state).players, (broadcast, id))
  claim identical(state, State { ..old state, players: state.players, events: state.events })

  var player = state.players.get((broadcast, id)) else unheard(device)

  // If a player names two devices, the choice can't depend on which came first.
  if device < player.device { player.device = device }

  // An event that comes after all the others is added to the sessions as they are. A late one may
  // change anything after it, so they're rebuilt.
  spec was_up_to_date = is_up_to_date(state, broadcast, id)
  spec earlier = events_of(state.events, broadcast, id)
  stored = keep(edit state.events, broadcast, id, batch).sorted_by(each => each.seq)
  var replayed_events = 0
  if append(edit player, stored) {
    prove if was_up_to_date { describes(player, earlier + stored) }
    prove if was_up_to_date { earlier + stored == events_of(state.events, broadcast, id) } by {
      appended_events_come_last(stored, (old state).events, state.events, broadcast, id)
    }
  } else {
    player = rebuilt(state.events, broadcast, id, player.device)
    replayed_events = player.event_count
  }

  state.players.put((broadcast, id), player)
  Recorded { player, replayed_events }
}

// Works a player's row out again from its events, whatever it held.
pub fn rebuild(edit state: State, broadcast: Str, id: Uuid) -> Player {
  claim if is_filed_by_number(state.events, broadcast, id) { is_up_to_date(state, broadcast, id) }
  claim (old state).players.row((broadcast, id))?.device
    == state.players.row((broadcast, id))?.device
  claim state.players.differs_only_at((old state).players, (broadcast, id))
  claim identical(state, State { ..old state, players: state.players })

  stored = state.players.get((broadcast, id)) else panic("the player has posted")
  player = rebuilt(state.events, broadcast, id, stored.device)
  if player != stored { state.players.put((broadcast, id), player) }
  player
}

// Returns those that were stored, which leaves out repeats and any that are outranked.
fn keep(edit events: Events, broadcast: Str, id: Uuid, batch: [Event]) -> List<Event> {
  claim takes_in(old events, events, broadcast, id, batch)
  claim leaves_others(old events, events, broadcast, id)
  claim are_changes(result, old events, events, broadcast, id)

  var stored = List<Event>()
  for at, event in batch {
    invariant takes_in(old events, events, broadcast, id, batch[..at])

    key = (broadcast, id, event.seq)
    if events.get(key) is some(held) and not event.outranks(held) { continue }
    events.put(key, event)
    stored.push(event)
  }

  stored
}

// Returns false if it meets an event that's late, and the player is then only partly advanced.
fn append(edit player: Player, events: [Event]) -> Bool {
  claim every earlier: [Event] {
    if result and describes(old player, earlier) { describes(player, earlier + events) }
  }

  for at, event in events {
    invariant every earlier: [Event] {
      if describes(old player, earlier) { describes(player, earlier + events[..at]) }
    }

    if event.seq <= player.last_seq { return false }
    advance(edit player, event)
  }

  true
}

fn rebuilt(events: Events, broadcast: Str, id: Uuid, device: Device) -> Player {
  claim result.device == device
  claim if is_filed_by_number(events, broadcast, id) {
    describes(result, events_of(events, broadcast, id))
  }

  var player = unheard(device)
  spec var seen: [Event] = []
  for row in events.all().under((broadcast, id)) {
    invariant describes(player, seen) and player.device == device
    invariant every key: (Text, Uuid, Int) {
      if _rest.rows_left().get(key) is some(left) {
        key.0 == broadcast and key.1 == id and events.row(key) == left
      }
    }

    invariant if is_filed_by_number(events, broadcast, id) {
      every event: Event {
        seen.has(event)
          == (events.row((broadcast, id, event.seq)) == event
            and not _rest.rows_left().has((broadcast, id, event.seq)))
      }
    }

    event = row.value()
    advance(edit player, event)
    spec seen = seen + [event]
  }

  prove if is_filed_by_number(events, broadcast, id) {
    seen == events_of(events, broadcast, id)
  } by {
    only_one_list(seen, events, broadcast, id)
  }

  player
}

fn unheard(device: Device) -> Player {
  claim describes(result, [])

  Player { device, history: History(), event_count: 0, last_seq: 0, next_seq: 1 }
}

fn advance(edit player: Player, event: Event) {
  require event.seq > player.last_seq
  claim every earlier: [Event] {
    if describes(old player, earlier) { describes(player, earlier + [event]) }
  }

  player.history.add(event)
  player.event_count += 1
  if event.kind is :unknown { player.unknown_events += 1 }
  player.last_seq = event.seq
  if event.seq == player.next_seq { player.next_seq += 1 }
}

// Each of `stored` has a row under its number, and each row that changed is one of them.
spec fn are_changes(
  stored: [Event],
  before: Events,
  after: Events,
  broadcast: Str,
  id: Uuid,
) -> Bool {
  (every event in stored {
    after.row((broadcast, id, event.seq)) is some(kept)
      and kept.seq == event.seq
      and stored.has(kept)
  })
    and every seq: Int {
      after.row((broadcast, id, seq)) == before.row((broadcast, id, seq))
        or (after.row((broadcast, id, seq)) is some(kept) and kept.seq == seq and stored.has(kept))
    }
}

proof fn appended_events_come_last(
  stored: [Event],
  before: Events,
  after: Events,
  broadcast: Str,
  id: Uuid,
) {
  require are_changes(stored, before, after, broadcast, id)
  require is_ascending(events_of(before, broadcast, id) + stored)
  claim events_of(before, broadcast, id) + stored == events_of(after, broadcast, id)

  only_one_list(events_of(before, broadcast, id) + stored, after, broadcast, id)
}

// Only this player's events, in this broadcast, may differ.
spec fn leaves_others(before: Events, after: Events, broadcast: Str, id: Uuid) -> Bool {
  every key: (Text, Uuid, Int) {
    (key.0 == broadcast and key.1 == id) or after.row(key) == before.row(key)
  }
}

// If `before` held what it should for the events that had arrived, `after` does with `batch` too.
pub spec fn takes_in(
  before: Events,
  after: Events,
  broadcast: Str,
  id: Uuid,
  batch: [Event],
) -> Bool {
  every arrived: [Event] {
    every seq: Int {
      if is_kept_of(arrived, seq, before.row((broadcast, id, seq))) {
        is_kept_of(arrived + batch, seq, after.row((broadcast, id, seq)))
      }
    }
  }
}

// Whether `kept` is what should be stored under a number, once these events have arrived.
pub spec fn is_kept_of(arrived: [Event], seq: Int, kept: Event?) -> Bool {
  best = kept else return every event in arrived { event.seq != seq }
  best.seq == seq
    and arrived.has(best)
    and every event in arrived { event.seq != seq or not event.outranks(best) }
}

// The same events are stored, whatever their order and however often each arrived.
pub proof fn arrival_order_is_ignored(
  some_order: [Event],
  other_order: [Event],
  seq: Int,
  a: Event?,
  b: Event?,
) {
  require every event in some_order { other_order.has(event) }
  require every event in other_order { some_order.has(event) }
  require is_kept_of(some_order, seq, a), is_kept_of(other_order, seq, b)
  claim a == b
}
