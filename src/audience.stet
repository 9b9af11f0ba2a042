// Counts simultaneous viewers.
import json { Json }
import uuid { Uuid }
import ./history { History }
import ./session { Session }
import ./state { Player, State }

// A viewer is there from the first moment of their session, and gone at its last. So one who ends a
// session and begins another in the same millisecond counts once.
pub data Stay { from_ms: Int, to_ms: Int } where from_ms <= to_ms

pub fn add_stays(edit stays: List<Stay>, history: History) {
  // A player adds one viewer while it's in a session, and never two.
  claim every at_ms: Int {
    present(stays, at_ms)
      == present(old stays, at_ms) + if is_watching(history.sessions, at_ms) { 1 } else { 0 }
  }

  for done, session in history.sessions {
    invariant every i in 0..done {
      history.sessions[i].last_ms <= history.sessions[done - 1].last_ms
    }

    stays.push(Stay { from_ms: session.first_ms, to_ms: session.last_ms })
  }
}

spec fn present(stays: [Stay], at_ms: Int) -> Int {
  stays.count(stay => stay.from_ms <= at_ms < stay.to_ms)
}

pub spec fn is_watching(sessions: [Session], at_ms: Int) -> Bool {
  any session in sessions { session.first_ms <= at_ms < session.last_ms }
}

pub type Audience { arrivals: List<Int>, departures: List<Int> }
  claim @arrivals.is_sorted() and @departures.is_sorted()

pub fn Audience.of(stays: [Stay]) -> Audience {
  claim every at_ms: Int {
    result.arrivals.count(ms => ms <= at_ms) == stays.count(stay => stay.from_ms <= at_ms)
  }

  claim every at_ms: Int {
    result.departures.count(ms => ms <= at_ms) == stays.count(stay => stay.to_ms <= at_ms)
  }

  Audience {
    arrivals: stays.map(stay => stay.from_ms).sorted(),
    departures: stays.map(stay => stay.to_ms).sorted(),
  }
}

// The audience of a broadcast's stored players, or of just those on one device.
pub fn Audience.of_broadcast(state: State, broadcast: Str, device: Text?) -> Audience {
  claim every at_ms: Int {
    result.viewers_at(at_ms) == watching(state.players.contents(), broadcast, device, at_ms)
  }

  var stays = List<Stay>()
  spec var unread = state.players.contents()
  for row in state.players.all().under(broadcast) {
    invariant every key: (Text, Uuid) {
      if key.0 == broadcast { identical(unread.get(key), _rest.rows_left().get(key)) }
    }

    invariant every at_ms: Int {
      present(stays, at_ms) + watching(unread, broadcast, device, at_ms)
        == watching(state.players.contents(), broadcast, device, at_ms)
    }

    player = row.value()
    prove identical(unread.get(row.key()), some(player))
    spec unread = unread.without(row.key())
    if not player.is_on(device) { continue }
    add_stays(edit stays, player.history)
  }

  prove every row in unread.entry_list() { row.key.0 != broadcast }
  prove every at_ms: Int {
    Audience.of(stays).viewers_at(at_ms) == present(stays, at_ms)
  } by {
    counts_those_present(stays, at_ms)
  }

  Audience.of(stays)
}

// How many of a broadcast's players are in a session at this moment, on `device` if it's given.
pub spec fn watching(
  players: SpecMap<(Text, Uuid), Player>,
  broadcast: Str,
  device: Text?,
  at_ms: Int,
) -> Int {
  players.entry_list().count(row => {
    row.key.0 == broadcast
      and (device is none or device == row.value.device)
      and is_watching(row.value.history.sessions, at_ms)
  })
}

pub fn Audience.viewers_at(self, at_ms: Int) -> Int {
  count_through(@arrivals, at_ms) - count_through(@departures, at_ms)
}

fn count_through(times: [Int], last_ms: Int) -> Int {
  proved require times.is_sorted()
  claim result == times.count(ms => ms <= last_ms)

  times.partition_point(ms => ms <= last_ms)
}

pub data Peak is Json { at: Moment, viewers: Int }

// Returns the first moment with the most viewers, from `from_ms` up to but not including `to_ms`.
pub fn Audience.peak(self, from_ms: Int, to_ms: Int) -> Peak {
  require from_ms < to_ms

  // The count only rises when someone arrives.
  var best_ms = from_ms, most = @viewers_at(from_ms)
  for index in count_through(@arrivals, from_ms)..count_through(@arrivals, to_ms - 1) {
    viewers = @viewers_at(@arrivals[index])
    if viewers > most {
      best_ms = @arrivals[index]
      most = viewers
    }
  }

  Peak { at: Moment.from_ms(best_ms), viewers: most }
}

// `peak_viewers` is the most at any moment from this point until the next.
pub data AudiencePoint is Json { at: Moment, viewers: Int, peak_viewers: Int }

pub fn Audience.curve(self, from_ms: Int, to_ms: Int, step_ms: Int) -> List<AudiencePoint> {
  require step_ms > 0

  // The range alone decides the points, and each has the viewers at its moment.
  claim if from_ms < to_ms { result.size == (to_ms - from_ms).ceil_div(step_ms) }
  claim every index, point in result { point.at.ms() == from_ms + index * step_ms }
  claim every point in result { point.viewers == @viewers_at(point.at.ms()) }

  var points = List<AudiencePoint>(), at_ms = from_ms
  while at_ms < to_ms {
    invariant if from_ms < to_ms { at_ms == min(from_ms + points.size * step_ms, to_ms) }

    next_ms = min(at_ms + step_ms, to_ms)
    points.push(AudiencePoint {
      at: Moment.from_ms(at_ms),
      viewers: @viewers_at(at_ms),
      peak_viewers: @peak(at_ms, next_ms).viewers,
    })

    at_ms = next_ms
  }

  points
}

// The number of viewers at a moment is the number of stays that include it.
pub proof fn counts_those_present(stays: [Stay], at_ms: Int) {
  claim Audience.of(stays).viewers_at(at_ms)
    == stays.count(stay => stay.from_ms <= at_ms < stay.to_ms)
}
