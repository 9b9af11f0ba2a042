// The audience curve, whole and by device.
import server/scenarios
import ./helpers/reading { compact, gala_report }
import ./helpers/samples { post_a_night, post_a_night_on_two_devices }
import ./helpers/sending { post, post_in_order }
import ./helpers/serving {
  editor, engineer, moment, range, with_past_gala, with_server, with_short_gala,
}

with scenarios

test "an editor reads the audience curve, over the broadcast or a part of it" {
  with_server(() => {
    post_a_night()
    audience = "/broadcasts/gala/audience"
    whole = editor().get(audience)
    expect whole.int_at("points.size") == 5
    expect whole.json_at("peak") == `{"at":"2027-03-01T09:00:40.000Z","viewers":3}`
    expect whole.json_at("points.0")
      == `{"at":"2027-03-01T09:00:00.000Z","viewers":1,"peak_viewers":3}`
    expect whole.int_at("points.1.viewers") == 2 and whole.int_at("points.2.peak_viewers") == 0

    window = "from=2027-03-01T11:01:00%2B02:00&to=2027-03-01T09:01:12Z"
    part = editor().get("{audience}?{window}&step_seconds=5")
    expect List.filled_by(3, i => part.int_at("points.{i}.viewers")) == [2, 1, 0]

    for bad in [
      "step_seconds=0", "to=2027-03-01T09:00:00Z", "from=1970-01-01T00:00:00Z", "from=soon",
    ] {
      expect editor().get("{audience}?{bad}").status() == 400
    }
  })
}

test "a paused viewer is part of the audience" {
  with_past_gala(() => {
    _ = post_in_order(1, [
      (0, "play"),
      (500, "buffer_ready"),
      (900, "pause"),
      (70_000, "heartbeat"),
    ])
    expect gala_report("audience").int_at("points.1.viewers") == 1
  })
}

// Each point is its milliseconds after 09:00, its `viewers` and its `peak_viewers`.
fn expect_curve(query: Str, points: [(Int, Int, Int)], peak: Int, peak_ms: Int) {
  items = points.map(((ms, viewers, peak_viewers)) => {
    "\{\"at\":\"{moment(ms)}\",\"viewers\":{viewers},\"peak_viewers\":{peak_viewers}}"
  })

  reply = gala_report("audience?{query}")
  expect reply.status() == 200
  expect reply.body == compact("""
    \{"peak":\{"at":"{moment(peak_ms)}","viewers":{peak}},"points":[{items.join(",")}]}
    """)
}

fn expect_the_whole_curve() {
  for query in ["", "device="] {
    expect_curve(query, [(0, 1, 2), (60_000, 2, 3), (120_000, 3, 3)], peak: 3, peak_ms: 70_000)
  }
}

test "a device's curve has its own points and its own peak" {
  with_short_gala(() => {
    post_a_night_on_two_devices()
    expect_the_whole_curve()
    expect_curve(
      "device=tv",
      [(0, 1, 1), (60_000, 1, 1), (120_000, 2, 2)],
      peak: 2,
      peak_ms: 120_000,
    )
    expect_curve(
      "device=android",
      [(0, 0, 1), (60_000, 1, 2), (120_000, 1, 1)],
      peak: 2,
      peak_ms: 70_000,
    )

    part = "device=android&{range(100_000, 150_000)}&step_seconds=30"
    expect_curve(part, [(100_000, 1, 1), (130_000, 0, 0)], peak: 1, peak_ms: 100_000)
  })
}

test "a name that isn't exactly a device's has a curve of zeros" {
  with_short_gala(() => {
    post_a_night_on_two_devices()
    for name in ["nothing", "TV", "t", "tv%20", "%20", "x".repeat(65)] {
      expect_curve(
        "device={name}",
        [(0, 0, 0), (60_000, 0, 0), (120_000, 0, 0)],
        peak: 0,
        peak_ms: 0,
      )
    }
  })
}

test "a player that names a second device is in just one device's curve" {
  with_short_gala(() => {
    post_a_night_on_two_devices()
    expect post(3, "android", [(3, 150_000, "end")]).status() == 200
    expect_curve("device=tv", [(0, 1, 1), (60_000, 1, 1), (120_000, 1, 1)], peak: 1, peak_ms: 0)
    expect_curve(
      "device=android",
      [(0, 0, 1), (60_000, 1, 2), (120_000, 2, 2)],
      peak: 2,
      peak_ms: 70_000,
    )
    expect_the_whole_curve()
  })
}

test "a device's curve is refused where the whole curve is" {
  with_short_gala(() => {
    expect engineer().get("/broadcasts/news/audience?device=tv").status() == 404
    for bad in ["step_seconds=0", range(5, 5), "{range(0, 100_000_001)}&step_seconds=1"] {
      reply = gala_report("audience?device=tv&{bad}")
      expect reply.status() == 400
      expect reply.text_at("error") == gala_report("audience?{bad}").text_at("error")
    }
  })
}
