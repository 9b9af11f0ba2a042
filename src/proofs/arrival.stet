// The same events give the same figures in any order of arrival. The server doesn't call this.
import uuid { Uuid }
import ../event { Event }
import ../intake { is_kept_of, record, takes_in }
import ../replay { events_of, is_filed_by_number, is_up_to_date }
import ../state { Device, Events, State }

pub data Post { broadcast: Text, id: Uuid, device: Device, batch: List<Event> }

// Two new servers that get the same events and device names from a player store the same row for
// it, and that row is all that a report reads. The order, the batches and the repeats may differ,
// and so may all that other players post.
pub fn same_events_give_same_player(
  some_posts: [Post],
  other_posts: [Post],
  broadcast: Str,
  id: Uuid,
) -> Bool {
  proved require says_no_more(some_posts, other_posts, broadcast, id)
  proved require says_no_more(other_posts, some_posts, broadcast, id)
  claim result

  one = state_after(some_posts, broadcast, id)
  other = state_after(other_posts, broadcast, id)

  // Both have stored the same events, and each row is a replay of those.
  prove events_of(one.events, broadcast, id) == events_of(other.events, broadcast, id)
  one.players.get((broadcast, id)) == other.players.get((broadcast, id))
}

// Whether each event and device name that the player sent in `posts` is in `others` too.
spec fn says_no_more(posts: [Post], others: [Post], broadcast: Str, id: Uuid) -> Bool {
  (every event: Event {
    if has_sent(posts, broadcast, id, event) { has_sent(others, broadcast, id, event) }
  })
    and every device: Device {
      if has_named(posts, broadcast, id, device) { has_named(others, broadcast, id, device) }
    }
}

spec fn has_sent(posts: [Post], broadcast: Str, id: Uuid, event: Event) -> Bool {
  any post in posts {
    post.broadcast == broadcast and post.id == id and post.batch.has(event)
  }
}

spec fn has_named(posts: [Post], broadcast: Str, id: Uuid, device: Device) -> Bool {
  any post in posts {
    post.broadcast == broadcast and post.id == id and post.device == device
  }
}

// `broadcast` and `id` only say which player the claims are about.
fn state_after(posts: [Post], broadcast: Str, id: Uuid) -> State {
  claim is_up_to_date(result, broadcast, id)
  claim holds_best_events(result.events, posts, broadcast, id)
  claim holds_first_device(result, posts, broadcast, id)

  var state = State {}
  for at, post in posts {
    invariant is_up_to_date(state, broadcast, id)
    invariant holds_best_events(state.events, posts[..at], broadcast, id)
    invariant holds_first_device(state, posts[..at], broadcast, id)

    spec before = state.events
    _ = record(edit state, post.broadcast, post.id, post.device, post.batch)
    proof keeps_best(before, state.events, post.broadcast, post.id, post.batch)
  }

  state
}

// Each stored event was sent, and each that was sent is stored, unless it's outranked.
spec fn holds_best_events(events: Events, posts: [Post], broadcast: Str, id: Uuid) -> Bool {
  (every seq: Int {
    if events.row((broadcast, id, seq)) is some(kept) {
      kept.seq == seq and has_sent(posts, broadcast, id, kept)
    }
  })
    and every event: Event {
      if has_sent(posts, broadcast, id, event) {
        events.row((broadcast, id, event.seq)) is some(kept) and not event.outranks(kept)
      }
    }
}

// The player's device is the one that sorts first of those that it has named.
spec fn holds_first_device(state: State, posts: [Post], broadcast: Str, id: Uuid) -> Bool {
  row = state.players.row((broadcast, id))
  (if row is some(player) { has_named(posts, broadcast, id, player.device) })
    and every device: Device {
      if has_named(posts, broadcast, id, device) { row is some(player) and player.device <= device }
    }
}

// What a post leaves under each number is the best of what was there and what's in its batch.
proof fn keeps_best(before: Events, after: Events, broadcast: Str, id: Uuid, batch: [Event]) {
  require takes_in(before, after, broadcast, id, batch)
  claim if is_filed_by_number(before, broadcast, id) {
    every seq: Int {
      is_best(after.row((broadcast, id, seq)), before.row((broadcast, id, seq)), batch, seq)
    }
  }

  if is_filed_by_number(before, broadcast, id) {
    prove every seq: Int {
      is_best(after.row((broadcast, id, seq)), before.row((broadcast, id, seq)), batch, seq)
    } by {
      held = before.row((broadcast, id, seq))
      arrived: [Event] = if held is some(event) { [event] } else { [] }
      prove is_kept_of(arrived, seq, held)
    }
  }
}

spec fn is_best(kept: Event?, held: Event?, batch: [Event], seq: Int) -> Bool {
  best = kept else return held is none and every event in batch { event.seq != seq }
  best.seq == seq
    and (held == best or batch.has(best))
    and not (held is some(was) and was.outranks(best))
    and every event in batch { event.seq != seq or not event.outranks(best) }
}
