// What a player's stored row has to be, given its stored events. Only claims use this.
import uuid { Uuid }
import ./event { Event, max_seq }
import ./history { History }
import ./state { Events, Player, State }

// Whether the row that reports read is what a replay of the player's events would give.
pub spec fn is_up_to_date(state: State, broadcast: Str, id: Uuid) -> Bool {
  if not is_filed_by_number(state.events, broadcast, id) { return false }
  events = events_of(state.events, broadcast, id)
  player = state.players.row((broadcast, id)) else return events.size == 0
  describes(player, events)
}

pub spec fn stays_up_to_date(before: State, after: State) -> Bool {
  every broadcast: Text {
    every id: Uuid {
      if is_up_to_date(before, broadcast, id) { is_up_to_date(after, broadcast, id) }
    }
  }
}

pub proof fn new_state_is_up_to_date(broadcast: Str, id: Uuid) {
  claim is_up_to_date(State {}, broadcast, id)
}

// A receipt names the lowest number that isn't stored.
pub proof fn next_seq_is_first_missing(state: State, broadcast: Str, id: Uuid, seq: Int) {
  require is_up_to_date(state, broadcast, id)
  claim if state.players.row((broadcast, id)) is some(player) and 1 <= seq <= player.next_seq {
    (state.events.row((broadcast, id, seq)) is none) == (seq == player.next_seq)
  }
}

// This fixes every field but the device, which no event holds.
pub spec fn describes(player: Player, events: [Event]) -> Bool {
  opaque

  Player { device: _, history, event_count, last_seq, next_seq, unknown_events } = player
  is_ascending(events)
    and replayed(events) == history
    and event_count == events.size
    and last_seq == (events.last()?.seq else 0)
    and is_first_missing(next_seq, events)
    and unknown_events == events.count(event => event.kind is :unknown)
}

spec fn is_first_missing(seq: Int, events: [Event]) -> Bool {
  seq >= 1 and not has_number(events, seq) and every lower in 1..seq { has_number(events, lower) }
}

spec fn has_number(events: [Event], seq: Int) -> Bool {
  any event in events { event.seq == seq }
}

// This is none if the replay wouldn't return, since `State.rules` needs a value in every case.
spec fn replayed(events: [Event]) -> History? {
  last = events.last() else return History()
  earlier = try replayed(events[..events.size - 1])
  if with_event(earlier, last) returns history { return history }
  none
}

fn with_event(history: History, event: Event) -> History {
  var next = copy history
  next.add(event)
  next
}

pub spec fn is_ascending(events: [Event]) -> Bool {
  every j in 0..events.size {
    every i in 0..j { events[i].seq < events[j].seq }
  }
}

pub spec fn is_filed_by_number(events: Events, broadcast: Str, id: Uuid) -> Bool {
  every seq: Int {
    if events.row((broadcast, id, seq)) is some(event) { event.seq == seq }
  }
}

// Whether `list` has just this player's stored events, in the order of their numbers.
pub spec fn lists(list: [Event], events: Events, broadcast: Str, id: Uuid) -> Bool {
  is_ascending(list) and every event: Event {
    list.has(event) == (events.row((broadcast, id, event.seq)) == event)
  }
}

pub spec fn events_of(events: Events, broadcast: Str, id: Uuid) -> [Event] {
  opaque

  claim lists(result, events, broadcast, id) and result.size <= max_seq

  events_through(events, broadcast, id, max_seq)
}

spec fn events_through(events: Events, broadcast: Str, id: Uuid, last: u16) -> [Event] {
  claim every event in result { event.seq <= last }
  claim is_ascending(result) and result.size <= last
  claim every event: Event {
    result.has(event) == (event.seq <= last and events.row((broadcast, id, event.seq)) == event)
  }

  if last == 0 { return [] }
  earlier = events_through(events, broadcast, id, last - 1)
  if events.row((broadcast, id, last)) is some(event) and event.seq == last {
    earlier + [event]
  } else {
    earlier
  }
}

pub proof fn only_one_list(list: [Event], events: Events, broadcast: Str, id: Uuid) {
  require lists(list, events, broadcast, id)
  claim list == events_of(events, broadcast, id)
}

// A player's list doesn't depend on anyone else's rows.
pub proof fn same_rows_give_same_list(a: Events, b: Events, broadcast: Str, id: Uuid) {
  about events_of(a, broadcast, id), events_of(b, broadcast, id)
  claim if every seq: Int { a.row((broadcast, id, seq)) == b.row((broadcast, id, seq)) } {
    events_of(a, broadcast, id) == events_of(b, broadcast, id)
  }
}
