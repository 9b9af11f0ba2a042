// Compares the server's reports with the model's.
import json
import random
import tasks
import server/scenarios { anonymous, move_clock }
import ../examples { player_id, random_events }
import ../incidents { Thresholds }
import ../model { ModelPlayer, model_curve, model_player, model_quality, model_totals }
import ../stalls { Outcome }
import ./helpers/sending { as_sent, batch_of, player_path }
import ./helpers/serving { editor, engineer, gala, nine_oclock, with_server }

with scenarios

data Viewer { broadcast: Text, number: Int, model: ModelPlayer }

const device_names: List<Text> = ["phone", "tablet", "tv"]

// Two broadcasts' players share their ids, and a few name a second device. All post at once.
fn post_a_random_night(edit rng: random.Rng) -> List<Viewer> {
  var viewers = List<Viewer>(), posts = List<(Text, Text)>()
  for broadcast in ["gala", "gala-2"] {
    _ = editor().put("/broadcasts/{broadcast}", gala)
    for number in 0..2 + rng.below(4) {
      var events = random_events(edit rng, from_ms: nine_oclock), named = List<Text>()
      if rng.below(2) == 0 { rng.shuffle(edit events) }
      usual = rng.below(3)
      for batch in events.chunks(6 + rng.below(10)) {
        device = device_names[if rng.below(6) == 0 { rng.below(3) } else { usual }]
        named.push(device)
        posts.push(("{player_path(number, broadcast)}/events", batch_of(device, as_sent(batch))))
      }

      viewers.push(Viewer { broadcast, number, model: model_player(named, events) })
    }
  }

  rng.shuffle(edit posts)
  statuses = tasks.map_index(posts.size, i => anonymous().post(posts[i].0, posts[i].1).status())
  expect statuses.all(status => status == 200)
  viewers
}

test "every report on a random night agrees with a plain model" (seed: u64) {
  set_time_limit(120s)
  with_server(() => {
    var rng = random.new(seed)
    everyone = post_a_random_night(edit rng)
    move_clock(Duration.from_seconds(rng.below(600)))

    // Requests take a little time, so don't ask just as a session falls silent.
    last_times = everyone.filter_map(each => each.model.last_ms())
    while last_times.any(last_ms => 0 <= last_ms + 90_000 - Clock.now().ms() < 1000) {
      move_clock(1s)
    }

    now_ms = Clock.now().ms()
    for broadcast, viewers in everyone.group_by(each => copy each.broadcast) {
      (path, models) = ("/broadcasts/{broadcast}", viewers.map(each => each.model))
      expect editor().get("{path}/totals").body == json.encode(model_totals(models, now_ms))
      expect_devices(path, models, now_ms)
      expect_audience(path, models)
      expect_quality(path, models, now_ms)
      expect_stalls(path, viewers, now_ms, device: none)
      expect_stalls(path, viewers, now_ms, device: viewers[0].model.device)
    }
  })
}

fn expect_devices(path: Str, models: [ModelPlayer], now_ms: Int) {
  expected = models
    .group_by(each => copy each.device)
    .map((device, group) => (copy device, model_totals(group, now_ms)))
    .sorted_by(each => (-each.1.times.stalled_ms, each.0[..]))

  reply = engineer().get("{path}/devices")
  expect reply.int_at("devices.size") == expected.size
    and reply.int_at("device_count") == expected.size
  for index, (device, totals) in expected {
    expect reply.text_at("devices.{index}.device") == device
    expect reply.json_at("devices.{index}.totals") == json.encode(totals)
  }
}

// The model counts players and not sessions, so this would notice one that's counted twice.
fn expect_audience(path: Str, models: [ModelPlayer]) {
  query = "{path}/audience?step_seconds=30"
  curves = device_names.map(device => engineer().get("{query}&device={device}"))
  for index, device in device_names {
    kept = models.filter(each => each.device == device)
    expect curves[index].body
      == json.encode(model_curve(kept, nine_oclock, nine_oclock + 300_000, 30_000))
  }

  whole = editor().get(query)
  expect whole.body == json.encode(model_curve(models, nine_oclock, nine_oclock + 300_000, 30_000))
  for point in 0..10 {
    field = "points.{point}.viewers"
    expect curves.sum(curve => curve.int_at(field)) == whole.int_at(field)
  }
}

fn expect_quality(path: Str, models: [ModelPlayer], now_ms: Int) {
  least = Thresholds { stall_ppm: 10_000, players: 1 }
  expect engineer().get("{path}/quality?step_seconds=45&min_players=1").body
    == json.encode(model_quality(models, nine_oclock, nine_oclock + 300_000, 45_000, least, now_ms))
}

fn expect_stalls(path: Str, viewers: [Viewer], now_ms: Int, device: Text?) {
  for outcome in Outcome.all {
    reply = engineer().get("{path}/stalls?outcome={outcome.name}&device={device else ""}")
    var listed = 0
    for viewer in viewers {
      expected = viewer.model.stalls(now_ms).filter(stall => stall.outcome == outcome)
      if expected.is_empty() or (device is some(name) and name != viewer.model.device) { continue }
      expect reply.text_at("players.{listed}.id") == "{player_id(viewer.number)}"
      expect reply.json_at("players.{listed}.stalls") == json.encode(expected)
      listed += 1
    }

    expect reply.int_at("players.size") == listed
  }
}
