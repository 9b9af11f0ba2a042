// A player that's waiting for `play` isn't watching. The server doesn't call this.
import ../event { Event }
import ../history { History }

// Once event 1 has arrived, a player has no session until its first `play`, and none of its
// sessions begins before the time of that, whatever follows.
pub fn time_before_play_is_never_counted(unplayed: [Event], play: Event, later: [Event]) -> Bool {
  proved require has_no_play(unplayed) and play.kind is :play
  proved require (unplayed.first() else play).seq == 1
  claim result

  var history = History()
  for at, event in unplayed {
    invariant history.sessions.is_empty() and (at == 0 or history.is_stopped)

    history.add(event)
  }

  had_no_session = history.sessions.is_empty()
  history.add(play)
  for event in later { history.add(event) }

  had_no_session and history.sessions.all(session => play.at_ms <= session.first_ms)
}

// Either kind of wait adds nothing to the sessions, and its `play` adds one. That's playing, with a
// completed startup that took no time, if the player has preloaded. Otherwise it's starting.
pub fn play_begins_as_the_buffer_allows(
  before: History,
  unplayed: [Event],
  play: Event,
) -> ProofOnly<Bool> {
  proved require is_wait(before, unplayed) and play.kind is :play
  claim result

  var history = copy before
  history.add(unplayed[0])
  earlier = copy history.sessions
  for at in 1..unplayed.size {
    invariant history.is_stopped and history.sessions == earlier
    invariant history.is_buffered == has_preloaded(unplayed[..at])

    history.add(unplayed[at])
  }

  history.add(play)
  proof_only(
    history.sessions.last() is some(begun)
      and history.sessions == earlier + [begun]
      and begun.length_ms() == 0
      and if has_preloaded(unplayed) {
        begun.playback.activity() is :playing and begun.startup is :done
      } else {
        begun.playback.activity() is :starting and begun.startup is :waiting
      }
  )
}

// Whether the latest event that tells of the buffer is a `buffer_ready`.
spec fn has_preloaded(events: [Event]) -> Bool {
  last = events.last() else return false
  if last.kind is :buffer_ready | :buffer_empty | :seek | :end { return last.kind is :buffer_ready }
  has_preloaded(events[..events.size - 1])
}

// A wait begins with an `end`, or with a new player's event 1.
spec fn is_wait(before: History, events: [Event]) -> Bool {
  first = events.first() else return false
  has_no_play(events) and (first.kind is :end or (first.seq == 1 and before == History()))
}

spec fn has_no_play(events: [Event]) -> Bool {
  every event in events { event.kind is not :play }
}
