// These tests run the real server on a simulated network, disk and clock.
import json
import random
import tasks
import server/rules
import server/scenarios { anonymous, becomes_true, move_clock, power_loss, start }
import ./event { Event, Kind, PostedEvent, UnixMs }
import ./examples {
  add_outdated_player, add_player_with_history, history_of, player_id, random_events,
}
import ./history { History }
import ./incidents { Thresholds }
import ./model { ModelPlayer, model_curve, model_player, model_quality, model_totals }
import ./stalls { Outcome }
import ./state { Rebuild, State }
import ./totals { Totals }
import ./scenes/helpers/reading {
  column, compact, figure_row, figure_rows, gala_report, incident_rows, listed_stalls, quality,
  stall_at,
}
import ./scenes/helpers/samples {
  dozing_stall, expect_preloaded_viewing, one_second_stall, paused_in_a_stall, post_a_rough_night,
  post_all_but_the_seek, post_the_seek, preloaded_viewing, slow_startup,
}
import ./scenes/helpers/sending {
  as_sent, batch_of, numbered, player_path, post, post_alike, post_in_order,
}
import ./scenes/helpers/serving {
  add_gala, editor, engineer, gala, moment, nine_oclock, range, token_settings, with_server,
  with_short_gala,
}

with scenarios

fn events_of(sent: [(Int, Int, Str)]) -> List<Event> {
  sent.map(
    ((seq, ms, type_name)) => PostedEvent { seq, at_ms: nine_oclock + ms, type_name }.event()
  )
}

type OldRules = version_1 | version_3 | version_4

// Starts the server on players that were stored under older rules.
fn with_old_players(old_rules: OldRules, scene: fn()) {
  scenarios.run(() => main_on_old_players(old_rules), settings: token_settings, scene)
}

fn main_on_old_players(old_rules: OldRules) -> u8 {
  store_old_players(old_rules) catch _ { return 1 }
  main()
}

fn store_old_players(old_rules: OldRules) {
  with saved_state.Store = saved_state_disk.open(database) {
    database.change(rules.no_caller(), (state, _) => {
      // A scene may restart the server, which then has to find what it saved.
      if state.players.size() > 0 { return }
      match old_rules {
        :version_1 => add_version_1_players(edit state)
        :version_3 => add_version_3_player(edit state)
        :version_4 => add_version_4_players(edit state)
      }
    })
  }
}

// Version 3 of the rules saw a minute of playing in `preloaded_viewing`.
fn add_version_3_player(edit state: State) {
  // Those rules read every player as today's do one whose event 1 is missing.
  events = events_of(preloaded_viewing)
  var history = History()
  for event in events { history.add(Event { ..event, seq: event.seq + 1 }) }
  expect history.sessions[0].ms_in(:playing) == 60_000

  add_player_with_history(edit state, "gala", 1, events, history)
  state.rebuild = Rebuild { rules_version: 3 }
}

test "preloading that version 3 stored as playing is taken back, with no further post" {
  with_old_players(:version_3, () => {
    _ = add_gala()
    expect becomes_true(1m, () => gala_report("totals").int_at("times.playing_ms") == 10_000)
    expect_preloaded_viewing()
  })
}

fn add_version_1_players(edit state: State) {
  for number in 0..150 { add_outdated_player(edit state, "gala", number) }
}

test "stalls that older rules stored are taken back once the server has started" {
  with_old_players(:version_1, () => {
    _ = add_gala()
    statuses = tasks.map_index(3, i => post(i * 70, "tv", [(9, 0, "heartbeat")]).status())
    expect statuses.all(status => status == 200)
    power_loss()
    start([])

    totals = "/broadcasts/gala/totals"
    expect becomes_true(1m, () => editor().get(totals).int_at("stalls.count") == 0)
    expect editor().get(totals).int_at("times.seeking_ms") == 150 * 3000
    expect post(140, "tv", [(10, 0, "heartbeat")]).int_at("next_seq") == 11
  })
}

data Viewer { broadcast: Text, number: Int, model: ModelPlayer }

const device_names: List<Text> = ["phone", "tablet", "tv"]

// Two broadcasts' players share their ids, and a few name a second device. All post at once.
fn post_a_random_night(edit rng: random.Rng) -> List<Viewer> {
  var viewers = List<Viewer>(), posts = List<(Text, Text)>()
  for broadcast in ["gala", "gala-2"] {
    _ = editor().put("/broadcasts/{broadcast}", gala)
    for number in 0..2 + rng.below(4) {
      var events = random_events(edit rng, from_ms: nine_oclock), named = List<Text>()
      if rng.below(2) == 0 { rng.shuffle(edit events) }
      usual = rng.below(3)
      for batch in events.chunks(6 + rng.below(10)) {
        device = device_names[if rng.below(6) == 0 { rng.below(3) } else { usual }]
        named.push(device)
        posts.push(("{player_path(number, broadcast)}/events", batch_of(device, as_sent(batch))))
      }

      viewers.push(Viewer { broadcast, number, model: model_player(named, events) })
    }
  }

  rng.shuffle(edit posts)
  statuses = tasks.map_index(posts.size, i => anonymous().post(posts[i].0, posts[i].1).status())
  expect statuses.all(status => status == 200)
  viewers
}

test "every report on a random night agrees with a plain model" (seed: u64) {
  set_time_limit(120s)
  with_server(() => {
    var rng = random.new(seed)
    everyone = post_a_random_night(edit rng)
    move_clock(Duration.from_seconds(rng.below(600)))

    // Requests take a little time, so don't ask just as a session falls silent.
    last_times = everyone.filter_map(each => each.model.last_ms())
    while last_times.any(last_ms => 0 <= last_ms + 90_000 - Clock.now().ms() < 1000) {
      move_clock(1s)
    }

    now_ms = Clock.now().ms()
    for broadcast, viewers in everyone.group_by(each => copy each.broadcast) {
      (path, models) = ("/broadcasts/{broadcast}", viewers.map(each => each.model))
      expect editor().get("{path}/totals").body == json.encode(model_totals(models, now_ms))
      expect_devices(path, models, now_ms)
      expect_audience(path, models)
      expect_quality(path, models, now_ms)
      expect_stalls(path, viewers, now_ms, device: none)
      expect_stalls(path, viewers, now_ms, device: viewers[0].model.device)
    }
  })
}

fn expect_devices(path: Str, models: [ModelPlayer], now_ms: Int) {
  expected = models
    .group_by(each => copy each.device)
    .map((device, group) => (copy device, model_totals(group, now_ms)))
    .sorted_by(each => (-each.1.times.stalled_ms, each.0[..]))

  reply = engineer().get("{path}/devices")
  expect reply.int_at("devices.size") == expected.size
    and reply.int_at("device_count") == expected.size
  for index, (device, totals) in expected {
    expect reply.text_at("devices.{index}.device") == device
    expect reply.json_at("devices.{index}.totals") == json.encode(totals)
  }
}

// The model counts players and not sessions, so this would notice one that's counted twice.
fn expect_audience(path: Str, models: [ModelPlayer]) {
  query = "{path}/audience?step_seconds=30"
  curves = device_names.map(device => engineer().get("{query}&device={device}"))
  for index, device in device_names {
    kept = models.filter(each => each.device == device)
    expect curves[index].body
      == json.encode(model_curve(kept, nine_oclock, nine_oclock + 300_000, 30_000))
  }

  whole = editor().get(query)
  expect whole.body == json.encode(model_curve(models, nine_oclock, nine_oclock + 300_000, 30_000))
  for point in 0..10 {
    field = "points.{point}.viewers"
    expect curves.sum(curve => curve.int_at(field)) == whole.int_at(field)
  }
}

fn expect_quality(path: Str, models: [ModelPlayer], now_ms: Int) {
  least = Thresholds { stall_ppm: 10_000, players: 1 }
  expect engineer().get("{path}/quality?step_seconds=45&min_players=1").body
    == json.encode(model_quality(models, nine_oclock, nine_oclock + 300_000, 45_000, least, now_ms))
}

fn expect_stalls(path: Str, viewers: [Viewer], now_ms: Int, device: Text?) {
  for outcome in Outcome.all {
    reply = engineer().get("{path}/stalls?outcome={outcome.name}&device={device else ""}")
    var listed = 0
    for viewer in viewers {
      expected = viewer.model.stalls(now_ms).filter(stall => stall.outcome == outcome)
      if expected.is_empty() or (device is some(name) and name != viewer.model.device) { continue }
      expect reply.text_at("players.{listed}.id") == "{player_id(viewer.number)}"
      expect reply.json_at("players.{listed}.stalls") == json.encode(expected)
      listed += 1
    }

    expect reply.int_at("players.size") == listed
  }
}

fn expect_rough_night() {
  report = quality()
  expect report.json_at("overall") == compact("""
    \{"length_ms":282000,
      "times":\{"starting_ms":7000,"playing_ms":211000,"paused_ms":0,"seeking_ms":4000,"stalled_ms":60000},
      "stall_ppm":221402,"stalls":\{"count":2,"ended_in_leaving":1},"stalled_players":2,
      "startups":\{"count":3,"abandoned":0,"median_wait_ms":2000,"p95_wait_ms":4000}}
    """)

  expect column(report, "points", "at") == [0, 60_000, 120_000].map(ms => "{moment(ms)}")
  expect figure_rows(report, "points") == [
    "3000 49000 0 10000 169491 1 0 1 2 1000 4000",
    "2000 78000 0 40000 338983 1 1 2 0 null null",
    "2000 84000 4000 10000 106382 0 0 1 1 2000 2000",
  ]

  expect report.int_at("device_count") == 2 and report.json_at("incidents") == "[]"
  expect column(report, "devices", "device") == ["android", "tv"]
  expect figure_rows(report, "devices") == [
    "4000 28000 0 40000 588235 1 1 1 1 4000 4000",
    "3000 183000 4000 20000 98522 1 0 1 2 1000 2000",
  ]
}

test "the quality report gives a night's figures as a whole, by step and by device" {
  with_short_gala(() => {
    post_a_rough_night()
    expect_rough_night()

    tv = quality("device=tv")
    expect tv.json_at("overall") == quality().json_at("devices.1.figures")
    expect tv.int_at("device_count") == 1
  })
}

test "a range that cuts through a stall has its time, and doesn't count it" {
  with_short_gala(() => {
    post_a_rough_night()
    query = "{range(60_000, 90_000)}&step_seconds=20"
    report = quality(query)
    expect column(report, "points", "figures.length_ms") == ["40000", "20000"]
    expect column(report, "points", "figures.stall_ppm") == ["263157", "0"]
    expect figure_row(report, "overall") == "2000 48000 0 10000 172413 0 0 1 0 null null"
    expect column(report, "devices", "device") == ["tv", "android"]
    expect quality("{query}&limit=1").body
      == report.body.replace(",{report.json_at("devices.1")}", "")

    // Neither device has anything in this range.
    expect column(quality(range(-9, 0)), "devices", "device") == ["android", "tv"]
  })
}

test "a late seek takes its stall out of the quality report" {
  with_short_gala(() => {
    post_all_but_the_seek()
    early = quality()
    expect early.int_at("points.2.figures.times.stalled_ms") == 13_000
    expect early.int_at("points.2.figures.stalls.count") == 1
    expect early.int_at("points.2.figures.stalled_players") == 2

    post_the_seek()
    expect_rough_night()
  })
}

test "a stall that takes no time counts where it began, even if an unknown event has its number" {
  subtitles = each("never", "before", "after")
  with_short_gala(() => {
    if subtitles == "before" { _ = post(1, "tv", [(3, 30_000, "subtitles_on")]) }
    _ = post_in_order(1, [(0, "play"), (1000, "buffer_ready"), (60_000, "buffer_empty")])
    _ = post_in_order(2, [(59_000, "play"), (65_000, "end")])
    if subtitles == "after" { _ = post(1, "tv", [(3, 30_000, "subtitles_on")]) }

    report = quality()
    expect figure_rows(report, "points")[..2]
      == ["2000 59000 0 0 0 0 0 0 1 1000 1000", "5000 0 0 0 null 1 1 1 0 null null"]
    expect column(report, "points", "figures.length_ms") == ["61000", "5000", "0"]
    expect column(report, "points", "figures.startups.abandoned") == ["1", "0", "0"]
    expect incident_rows("min_players=1") == ["0 120000 0 1 tv"]
    expect gala_report("totals").int_at("unknown_events") == 0
  })
}

test "the median and the p95 are real waits, and an unknown device has none" {
  with_short_gala(() => {
    for player in 1..=20 {
      _ = post_in_order(player, [(0, "play"), (player * 100, "buffer_ready"), (10_000, "end")])
    }

    expect quality().json_at("overall.startups")
      == `{"count":20,"abandoned":0,"median_wait_ms":1000,"p95_wait_ms":1900}`

    empty = quality("device=nothing")
    expect empty.status() == 200
    expect figure_rows(empty, "points") == List.filled(3, "0 0 0 0 null 0 0 0 0 null null")
    expect empty.int_at("device_count") == 0 and empty.json_at("devices") == "[]"
  })
}

test "the quality report is for engineers, and has at most 10,000 points" {
  with_short_gala(() => {
    expect anonymous().get("/broadcasts/gala/quality").status() == 401
    expect editor().get("/broadcasts/gala/quality").status() == 403
    expect engineer().get("/broadcasts/news/quality").status() == 404

    expect quality("{range(0, 10_000_000)}&step_seconds=1").status() == 200
    too_long = quality("{range(0, 10_000_001)}&step_seconds=1")
    expect too_long.status() == 400 and too_long.text_at("error") == "too_many_points"
    expect quality(range(5, 5)).status() == 400
    for bad in ["from=soon", "step_seconds=0", "step_seconds=86401", "limit=0", "limit=10001"] {
      expect quality(bad).status() == 400
    }
  })
}

test "an incident is a run of points that reach both thresholds" {
  with_short_gala(() => {
    post_a_rough_night()
    expect incident_rows("min_players=1&threshold_ppm=169491") == ["0 120000 282485 2 android"]
    for query in ["min_players=1&threshold_ppm=169492", "min_players=2"] {
      expect incident_rows(query) == ["60000 120000 338983 2 android"]
    }

    expect incident_rows("device=tv&min_players=1") == ["0 120000 168067 1 tv"]
    expect incident_rows("min_players=1&step_seconds=10&to={moment(95_000)}")
      == ["50000 70000 714285 1 tv", "90000 95000 500000 1 android"]

    for name in ["threshold_ppm", "min_players"] {
      statuses = ["0", "1", "1000000", "1000001", "1.5"].map(n => quality("{name}={n}").status())
      expect statuses == [400, 200, 200, 400, 400]
    }
  })
}

test "by default, an incident takes ten stalled players and a hundredth of the time" {
  with_short_gala(() => {
    // Ten players stall in each of the first two minutes, and nine in the third.
    for player in 0..10 {
      _ = post_in_order(player, [
        (0, "play"),
        (0, "buffer_ready"),
        (1000, "buffer_empty"),
        (1600, "buffer_ready"),
        (61_000, "buffer_empty"),
        (if player == 0 { 61_599 } else { 61_600 }, "buffer_ready"),
        (121_000, if player == 0 { "heartbeat" } else { "buffer_empty" }),
        (180_000, "end"),
      ])
    }

    expect incident_rows("") == ["0 60000 10000 10 tv"]
  })
}

const calm_viewing: List<(Int, Str)> = [
  (0, "play"),
  (1000, "buffer_ready"),
  (60_000, "heartbeat"),
  (120_000, "heartbeat"),
  (180_000, "end"),
]

test "viewers who go silent as they stall are an incident" {
  with_short_gala(() => {
    post_alike(0, 20, "tv", calm_viewing)
    post_alike(20, 10, "android", [(0, "play"), (1000, "buffer_ready"), (70_000, "buffer_empty")])
    expect incident_rows("") == ["60000 120000 0 10 android"]
    expect incident_rows("threshold_ppm=1000000") == incident_rows("")
    expect incident_rows("min_players=11").is_empty()

    // Once one of its points is bad for its stall time, the worst device goes by that.
    post_alike(30, 10, "web", [
      (0, "play"),
      (1000, "buffer_ready"),
      (60_000, "heartbeat"),
      (120_000, "buffer_empty"),
      (130_000, "buffer_ready"),
      (180_000, "end"),
    ])

    expect incident_rows("") == ["60000 180000 27027 20 web"]
  })
}

test "viewers who never get a first frame are an incident, if they're a quarter of the waits" {
  with_short_gala(() => {
    post_alike(0, 28, "tv", calm_viewing)
    brief_stall: List<(Int, Str)> = [(10_000, "buffer_empty"), (10_100, "buffer_ready")]
    post_alike(28, 1, "tv", calm_viewing[..2] + brief_stall + calm_viewing[2..])
    post_alike(29, 10, "web", [(0, "play"), (60_000, "heartbeat"), (100_000, "end")])
    expect incident_rows("") == ["0 60000 58 1 web"]

    post_alike(39, 1, "tv", calm_viewing)
    expect incident_rows("").is_empty()
    expect incident_rows("device=web") == ["0 60000 null 0 web"]
  })
}

// Version 4 of the rules saw no gaps, and counted a wait anew after any silence, as `play` does
// now.
fn version_4_history(events: [Event]) -> History {
  var timed = List<(UnixMs, Kind)>()
  for event in events {
    if timed.last() is some((ms, _)) and event.at_ms - ms > 90_000 {
      timed.push((event.at_ms, :play))
    }

    timed.push((event.at_ms, event.kind))
  }

  history_of(timed)
}

fn version_4_players() -> List<List<(Int, Int, Str)>> {
  [
    numbered(one_second_stall).filter(((seq, _, _)) => seq != 4),
    numbered(paused_in_a_stall("buffer_ready")),
    numbered(dozing_stall),
    numbered(slow_startup),
  ]
}

fn add_version_4_players(edit state: State) {
  for number, sent in version_4_players() {
    events = events_of(sent)
    add_player_with_history(edit state, "gala", number, events, version_4_history(events))
  }

  var totals = Totals()
  for player in state.players.all().values() { totals.add_player(player, moment(600_000)) }
  expect (totals.stalls.count, totals.stalls.longest_ms, totals.startups.count) == (6, 80_000, 4)
  state.rebuild = Rebuild { rules_version: 4 }
}

test "players that version 4 stored get today's stalls and startups, with no further post" {
  with_old_players(:version_4, () => {
    _ = add_gala()
    move_clock(10m)
    expect becomes_true(1m, () => gala_report("totals").int_at("startups.count") == 3)
    expect gala_report("totals").int_at("startups.abandoned") == 1
    expect listed_stalls("") == [
      [stall_at(10_000, 20_000, :stayed)],
      [stall_at(5000, 500, :stayed)],
      [stall_at(5000, 0, :left)],
    ]

    // Every answer is the one that the same events would get if they were posted now.
    _ = editor().put("/broadcasts/fresh", gala)
    for number, sent in version_4_players() {
      _ = post(number, "tv", sent, broadcast: "fresh")
      expect engineer().get(player_path(number)).body
        == engineer().get(player_path(number, "fresh")).body
    }

    for name in ["totals", "devices", "audience", "quality?min_players=1&{range(0, 420_000)}"] {
      expect gala_report(name).body == engineer().get("/broadcasts/fresh/{name}").body
    }
  })
}
