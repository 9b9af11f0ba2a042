import json
import random
import ./examples { event_at, history_of, random_events }
import ./model { ModelPlayer, model_player, model_sessions, model_totals }
import ./playback { Activity }
import ./stalls { stalls_with }
import ./totals { Totals }

fn after_posts(posts: [(Device, List<Event>)]) -> Player {
  var state = State {}
  for (device, batch) in posts { _ = record(edit state, "gala", uuid.nil, device, batch) }
  state.players.get(("gala", uuid.nil)) else panic("the player has posted")
}

test "a late seek turns a stall into seeking" {
  early = [
    event_at(1, 0, :play),
    event_at(2, 0, :buffer_ready),
    event_at(4, 110, :buffer_empty),
    event_at(5, 500, :end),
  ]
  before = after_posts([("tv", early)])
  expect before.history.sessions[0].times().stalled_ms == 390
  expect before.next_seq == 3 and before.missing_events() == 1

  after = after_posts([("tv", early), ("tv", [event_at(3, 100, :seek)])])
  expect after.history.sessions[0].times().stalled_ms == 0
  expect after.next_seq == 6 and after.missing_events() == 0
}

test "a late heartbeat joins two sessions" {
  early = [event_at(1, 0, :play), event_at(3, 120_000, :heartbeat)]
  expect after_posts([("tv", early)]).history.sessions.size == 2
  joined = after_posts([("tv", early), ("tv", [event_at(2, 60_000, :heartbeat)])])
  expect joined.history.sessions.size == 1
}

test "a number or a device that's given twice comes out the same either way" {
  one: (Device, List<Event>) = ("tv", [event_at(1, 5, :play)])
  other: (Device, List<Event>) = ("phone", [event_at(1, each(5, 9), :pause)])
  player = after_posts([one, other])
  expect player == after_posts([other, one])
  expect player.device == "phone" and player.history == history_of([(5, :play)])
}

test "a known event is kept over an unknown one with its number, whatever their times" {
  known = event_at(1, 5, :play)
  unknown = event_at(1, each(4, 5, 6), :unknown)
  alone = after_posts([("tv", [known])])
  expect after_posts([("tv", [known]), ("tv", [unknown])]) == alone
  expect after_posts([("tv", [unknown]), ("tv", [known])]) == alone
  expect after_posts([("tv", [unknown, known])]) == alone
}

fn posted_in_batches(edit rng: random.Rng, events: [Event]) -> Player {
  var posts = List<(Device, List<Event>)>()
  for event in events {
    if posts.is_empty() or rng.below(3) == 0 { posts.push(("tv", [])) }
    posts[posts.size - 1].1.push(event)
  }

  after_posts(posts)
}

test "the same events give the same player in any order and any batches" (seed: u64) {
  var rng = random.new(seed), events = random_events(edit rng)
  at_once = after_posts([("tv", events)])
  expect posted_in_batches(edit rng, events) == at_once
  rng.shuffle(edit events)
  expect posted_in_batches(edit rng, events) == at_once

  numbers = Set.of(events.map(event => Int(event.seq)))
  expect at_once.event_count == numbers.size and at_once.last_seq == numbers.keys().max()
  expect not numbers.has(at_once.next_seq)
  for seq in 1..at_once.next_seq { expect numbers.has(seq) }
}

test "sessions and stalls agree with a plain model" (seed: u64) {
  var rng = random.new(seed), events = random_events(edit rng)
  rng.shuffle(edit events)
  player = posted_in_batches(edit rng, events)
  model = model_sessions(events)

  expect player.history.sessions.size == model.size
  for index, session in player.history.sessions {
    expect session.first_ms == model[index].first_ms and session.last_ms == model[index].last_ms
    for activity in Activity.all {
      expect session.ms_in(activity) == model[index].ms_in(activity)
    }
  }

  var totals = Totals()
  totals.add_player(player, Moment.epoch() + 24h)
  expect totals.stalls.count == model.sum(each => each.stalls(86_400_000).size)
  expect totals.stalls.ended_in_leaving == model.count(each => each.ends_in_stall())
}

test "all the totals and stalls of several players agree with a plain model" (seed: u64) {
  var rng = random.new(seed), players = List<Player>(), models = List<ModelPlayer>()
  for _ in 0..1 + rng.below(4) {
    var events = random_events(edit rng)
    rng.shuffle(edit events)
    players.push(posted_in_batches(edit rng, events))
    models.push(model_player(["tv"], events))
  }

  // Look just before each player falls silent, and just after.
  for last_ms in models.filter_map(each => each.last_ms()) {
    for gap_ms in [90_000, 90_001] {
      now = Moment.from_ms(last_ms + gap_ms)
      var totals = Totals()
      for index, player in players {
        totals.add_player(player, now)
        expect stalls_with(none, player.history, now) == models[index].stalls(now.ms())
      }

      expect json.encode(totals) == json.encode(model_totals(models, now.ms()))
    }
  }
}
