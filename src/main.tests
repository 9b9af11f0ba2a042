// These tests run the real server on a simulated network, disk and clock.
import json
import random
import tasks
import server/rules
import server/scenarios { anonymous, becomes_true, move_clock, power_loss, start }
import ./event { Event, Kind, PostedEvent, UnixMs }
import ./examples {
  add_outdated_player, add_player_with_history, history_of, player_id, random_events,
}
import ./history { History }
import ./incidents { Thresholds }
import ./model { ModelPlayer, model_curve, model_player, model_quality, model_totals }
import ./stalls { Outcome }
import ./state { Rebuild, State }
import ./totals { Totals }
import ./scenes/helpers/reading { gala_report, listed_stalls, stall_at }
import ./scenes/helpers/samples {
  dozing_stall, expect_preloaded_viewing, one_second_stall, paused_in_a_stall, preloaded_viewing,
  slow_startup,
}
import ./scenes/helpers/sending { as_sent, batch_of, numbered, player_path, post }
import ./scenes/helpers/serving {
  add_gala, editor, engineer, gala, moment, nine_oclock, range, token_settings, with_server,
}

with scenarios

fn events_of(sent: [(Int, Int, Str)]) -> List<Event> {
  sent.map(
    ((seq, ms, type_name)) => PostedEvent { seq, at_ms: nine_oclock + ms, type_name }.event()
  )
}

type OldRules = version_1 | version_3 | version_4

// Starts the server on players that were stored under older rules.
fn with_old_players(old_rules: OldRules, scene: fn()) {
  scenarios.run(() => main_on_old_players(old_rules), settings: token_settings, scene)
}

fn main_on_old_players(old_rules: OldRules) -> u8 {
  store_old_players(old_rules) catch _ { return 1 }
  main()
}

fn store_old_players(old_rules: OldRules) {
  with saved_state.Store = saved_state_disk.open(database) {
    database.change(rules.no_caller(), (state, _) => {
      // A scene may restart the server, which then has to find what it saved.
      if state.players.size() > 0 { return }
      match old_rules {
        :version_1 => add_version_1_players(edit state)
        :version_3 => add_version_3_player(edit state)
        :version_4 => add_version_4_players(edit state)
      }
    })
  }
}

// Version 3 of the rules saw a minute of playing in `preloaded_viewing`.
fn add_version_3_player(edit state: State) {
  // Those rules read every player as today's do one whose event 1 is missing.
  events = events_of(preloaded_viewing)
  var history = History()
  for event in events { history.add(Event { ..event, seq: event.seq + 1 }) }
  expect history.sessions[0].ms_in(:playing) == 60_000

  add_player_with_history(edit state, "gala", 1, events, history)
  state.rebuild = Rebuild { rules_version: 3 }
}

test "preloading that version 3 stored as playing is taken back, with no further post" {
  with_old_players(:version_3, () => {
    _ = add_gala()
    expect becomes_true(1m, () => gala_report("totals").int_at("times.playing_ms") == 10_000)
    expect_preloaded_viewing()
  })
}

fn add_version_1_players(edit state: State) {
  for number in 0..150 { add_outdated_player(edit state, "gala", number) }
}

test "stalls that older rules stored are taken back once the server has started" {
  with_old_players(:version_1, () => {
    _ = add_gala()
    statuses = tasks.map_index(3, i => post(i * 70, "tv", [(9, 0, "heartbeat")]).status())
    expect statuses.all(status => status == 200)
    power_loss()
    start([])

    totals = "/broadcasts/gala/totals"
    expect becomes_true(1m, () => editor().get(totals).int_at("stalls.count") == 0)
    expect editor().get(totals).int_at("times.seeking_ms") == 150 * 3000
    expect post(140, "tv", [(10, 0, "heartbeat")]).int_at("next_seq") == 11
  })
}

data Viewer { broadcast: Text, number: Int, model: ModelPlayer }

const device_names: List<Text> = ["phone", "tablet", "tv"]

// Two broadcasts' players share their ids, and a few name a second device. All post at once.
fn post_a_random_night(edit rng: random.Rng) -> List<Viewer> {
  var viewers = List<Viewer>(), posts = List<(Text, Text)>()
  for broadcast in ["gala", "gala-2"] {
    _ = editor().put("/broadcasts/{broadcast}", gala)
    for number in 0..2 + rng.below(4) {
      var events = random_events(edit rng, from_ms: nine_oclock), named = List<Text>()
      if rng.below(2) == 0 { rng.shuffle(edit events) }
      usual = rng.below(3)
      for batch in events.chunks(6 + rng.below(10)) {
        device = device_names[if rng.below(6) == 0 { rng.below(3) } else { usual }]
        named.push(device)
        posts.push(("{player_path(number, broadcast)}/events", batch_of(device, as_sent(batch))))
      }

      viewers.push(Viewer { broadcast, number, model: model_player(named, events) })
    }
  }

  rng.shuffle(edit posts)
  statuses = tasks.map_index(posts.size, i => anonymous().post(posts[i].0, posts[i].1).status())
  expect statuses.all(status => status == 200)
  viewers
}

test "every report on a random night agrees with a plain model" (seed: u64) {
  set_time_limit(120s)
  with_server(() => {
    var rng = random.new(seed)
    everyone = post_a_random_night(edit rng)
    move_clock(Duration.from_seconds(rng.below(600)))

    // Requests take a little time, so don't ask just as a session falls silent.
    last_times = everyone.filter_map(each => each.model.last_ms())
    while last_times.any(last_ms => 0 <= last_ms + 90_000 - Clock.now().ms() < 1000) {
      move_clock(1s)
    }

    now_ms = Clock.now().ms()
    for broadcast, viewers in everyone.group_by(each => copy each.broadcast) {
      (path, models) = ("/broadcasts/{broadcast}", viewers.map(each => each.model))
      expect editor().get("{path}/totals").body == json.encode(model_totals(models, now_ms))
      expect_devices(path, models, now_ms)
      expect_audience(path, models)
      expect_quality(path, models, now_ms)
      expect_stalls(path, viewers, now_ms, device: none)
      expect_stalls(path, viewers, now_ms, device: viewers[0].model.device)
    }
  })
}

fn expect_devices(path: Str, models: [ModelPlayer], now_ms: Int) {
  expected = models
    .group_by(each => copy each.device)
    .map((device, group) => (copy device, model_totals(group, now_ms)))
    .sorted_by(each => (-each.1.times.stalled_ms, each.0[..]))

  reply = engineer().get("{path}/devices")
  expect reply.int_at("devices.size") == expected.size
    and reply.int_at("device_count") == expected.size
  for index, (device, totals) in expected {
    expect reply.text_at("devices.{index}.device") == device
    expect reply.json_at("devices.{index}.totals") == json.encode(totals)
  }
}

// The model counts players and not sessions, so this would notice one that's counted twice.
fn expect_audience(path: Str, models: [ModelPlayer]) {
  query = "{path}/audience?step_seconds=30"
  curves = device_names.map(device => engineer().get("{query}&device={device}"))
  for index, device in device_names {
    kept = models.filter(each => each.device == device)
    expect curves[index].body
      == json.encode(model_curve(kept, nine_oclock, nine_oclock + 300_000, 30_000))
  }

  whole = editor().get(query)
  expect whole.body == json.encode(model_curve(models, nine_oclock, nine_oclock + 300_000, 30_000))
  for point in 0..10 {
    field = "points.{point}.viewers"
    expect curves.sum(curve => curve.int_at(field)) == whole.int_at(field)
  }
}

fn expect_quality(path: Str, models: [ModelPlayer], now_ms: Int) {
  least = Thresholds { stall_ppm: 10_000, players: 1 }
  expect engineer().get("{path}/quality?step_seconds=45&min_players=1").body
    == json.encode(model_quality(models, nine_oclock, nine_oclock + 300_000, 45_000, least, now_ms))
}

fn expect_stalls(path: Str, viewers: [Viewer], now_ms: Int, device: Text?) {
  for outcome in Outcome.all {
    reply = engineer().get("{path}/stalls?outcome={outcome.name}&device={device else ""}")
    var listed = 0
    for viewer in viewers {
      expected = viewer.model.stalls(now_ms).filter(stall => stall.outcome == outcome)
      if expected.is_empty() or (device is some(name) and name != viewer.model.device) { continue }
      expect reply.text_at("players.{listed}.id") == "{player_id(viewer.number)}"
      expect reply.json_at("players.{listed}.stalls") == json.encode(expected)
      listed += 1
    }

    expect reply.int_at("players.size") == listed
  }
}

// Version 4 of the rules saw no gaps, and counted a wait anew after any silence, as `play` does
// now.
fn version_4_history(events: [Event]) -> History {
  var timed = List<(UnixMs, Kind)>()
  for event in events {
    if timed.last() is some((ms, _)) and event.at_ms - ms > 90_000 {
      timed.push((event.at_ms, :play))
    }

    timed.push((event.at_ms, event.kind))
  }

  history_of(timed)
}

fn version_4_players() -> List<List<(Int, Int, Str)>> {
  [
    numbered(one_second_stall).filter(((seq, _, _)) => seq != 4),
    numbered(paused_in_a_stall("buffer_ready")),
    numbered(dozing_stall),
    numbered(slow_startup),
  ]
}

fn add_version_4_players(edit state: State) {
  for number, sent in version_4_players() {
    events = events_of(sent)
    add_player_with_history(edit state, "gala", number, events, version_4_history(events))
  }

  var totals = Totals()
  for player in state.players.all().values() { totals.add_player(player, moment(600_000)) }
  expect (totals.stalls.count, totals.stalls.longest_ms, totals.startups.count) == (6, 80_000, 4)
  state.rebuild = Rebuild { rules_version: 4 }
}

test "players that version 4 stored get today's stalls and startups, with no further post" {
  with_old_players(:version_4, () => {
    _ = add_gala()
    move_clock(10m)
    expect becomes_true(1m, () => gala_report("totals").int_at("startups.count") == 3)
    expect gala_report("totals").int_at("startups.abandoned") == 1
    expect listed_stalls("") == [
      [stall_at(10_000, 20_000, :stayed)],
      [stall_at(5000, 500, :stayed)],
      [stall_at(5000, 0, :left)],
    ]

    // Every answer is the one that the same events would get if they were posted now.
    _ = editor().put("/broadcasts/fresh", gala)
    for number, sent in version_4_players() {
      _ = post(number, "tv", sent, broadcast: "fresh")
      expect engineer().get(player_path(number)).body
        == engineer().get(player_path(number, "fresh")).body
    }

    for name in ["totals", "devices", "audience", "quality?min_players=1&{range(0, 420_000)}"] {
      expect gala_report(name).body == engineer().get("/broadcasts/fresh/{name}").body
    }
  })
}
