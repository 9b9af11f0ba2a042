// A player that's waiting for `play` isn't watching. The server doesn't call this.
import ../event { Event }
import ../history { History }

// Once event 1 has arrived, a player has no session until its first `play`, and none of its
// sessions begins before the time of that, whatever follows.
pub fn time_before_play_is_never_counted(unplayed: [Event], play: Event, later: [Event]) -> Bool {
  proved require has_no_play(unplayed) and play.kind is :play
  proved require (unplayed.first() else play).seq == 1
  claim result

  var history = History()
  if not unplayed.is_empty() { wait(edit history, unplayed) }
  had_no_session = history.sessions.is_empty()

  history.add(play)
  for event in later {
    invariant not history.sessions.is_empty()
    invariant every session in history.sessions { play.at_ms <= session.first_ms }

    history.add(event)
  }

  had_no_session and history.sessions.all(session => play.at_ms <= session.first_ms)
}

// After either kind of wait, `play` adds one session. It's playing, with a completed startup that
// took no time, if the last word on the buffer was `buffer_ready`. Otherwise it's starting.
pub fn play_begins_as_the_buffer_allows(before: History, unplayed: [Event], play: Event) -> Bool {
  proved require is_wait(before, unplayed) and play.kind is :play
  claim result

  var history = copy before
  wait(edit history, unplayed)
  earlier = copy history.sessions
  history.add(play)

  begun = history.sessions.last() else return false
  latest = unplayed.last_where(each => each.kind is :buffer_ready | :buffer_empty | :seek | :end)
  history.sessions[..history.sessions.size - 1] == earlier
    and begun.length_ms() == 0
    and if latest is some(event) and event.kind is :buffer_ready {
      begun.playback.activity() is :playing and begun.startup is :done
    } else {
      begun.playback.activity() is :starting and begun.startup is :waiting
    }
}

fn wait(edit history: History, unplayed: [Event]) {
  proved require is_wait(history, unplayed)
  claim history.is_stopped
  claim if unplayed[0].seq == 1 and old history == History() { history.sessions.is_empty() }

  for event in unplayed { history.add(event) }
}

// A wait begins with an `end`, or with a new player's event 1.
spec fn is_wait(before: History, events: [Event]) -> Bool {
  first = events.first() else return false
  has_no_play(events) and (first.kind is :end or (first.seq == 1 and before == History()))
}

spec fn has_no_play(events: [Event]) -> Bool {
  every event in events { event.kind is not :play }
}
