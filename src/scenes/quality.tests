// The quality report's figures and options.
import server/scenarios { anonymous }
import ./helpers/reading {
  column, compact, figure_row, figure_rows, gala_report, incident_rows, quality,
}
import ./helpers/samples { post_a_rough_night, post_all_but_the_seek, post_the_seek }
import ./helpers/sending { post, post_in_order }
import ./helpers/serving { editor, engineer, moment, range, with_short_gala }

with scenarios

fn expect_rough_night() {
  report = quality()
  expect report.json_at("overall") == compact("""
    \{"length_ms":282000,
      "times":\{"starting_ms":7000,"playing_ms":211000,"paused_ms":0,"seeking_ms":4000,"stalled_ms":60000},
      "stall_ppm":221402,"stalls":\{"count":2,"ended_in_leaving":1},"stalled_players":2,
      "startups":\{"count":3,"abandoned":0,"median_wait_ms":2000,"p95_wait_ms":4000}}
    """)

  expect column(report, "points", "at") == [0, 60_000, 120_000].map(ms => "{moment(ms)}")
  expect figure_rows(report, "points") == [
    "3000 49000 0 10000 169491 1 0 1 2 1000 4000",
    "2000 78000 0 40000 338983 1 1 2 0 null null",
    "2000 84000 4000 10000 106382 0 0 1 1 2000 2000",
  ]

  expect report.int_at("device_count") == 2 and report.json_at("incidents") == "[]"
  expect column(report, "devices", "device") == ["android", "tv"]
  expect figure_rows(report, "devices") == [
    "4000 28000 0 40000 588235 1 1 1 1 4000 4000",
    "3000 183000 4000 20000 98522 1 0 1 2 1000 2000",
  ]
}

test "the quality report gives a night's figures as a whole, by step and by device" {
  with_short_gala(() => {
    post_a_rough_night()
    expect_rough_night()

    tv = quality("device=tv")
    expect tv.json_at("overall") == quality().json_at("devices.1.figures")
    expect tv.int_at("device_count") == 1
  })
}

test "a range that cuts through a stall has its time, and doesn't count it" {
  with_short_gala(() => {
    post_a_rough_night()
    query = "{range(60_000, 90_000)}&step_seconds=20"
    report = quality(query)
    expect column(report, "points", "figures.length_ms") == ["40000", "20000"]
    expect column(report, "points", "figures.stall_ppm") == ["263157", "0"]
    expect figure_row(report, "overall") == "2000 48000 0 10000 172413 0 0 1 0 null null"
    expect column(report, "devices", "device") == ["tv", "android"]
    expect quality("{query}&limit=1").body
      == report.body.replace(",{report.json_at("devices.1")}", "")

    // Neither device has anything in this range.
    expect column(quality(range(-9, 0)), "devices", "device") == ["android", "tv"]
  })
}

test "a late seek takes its stall out of the quality report" {
  with_short_gala(() => {
    post_all_but_the_seek()
    early = quality()
    expect early.int_at("points.2.figures.times.stalled_ms") == 13_000
    expect early.int_at("points.2.figures.stalls.count") == 1
    expect early.int_at("points.2.figures.stalled_players") == 2

    post_the_seek()
    expect_rough_night()
  })
}

test "a stall that takes no time counts where it began, even if an unknown event has its number" {
  subtitles = each("never", "before", "after")
  with_short_gala(() => {
    if subtitles == "before" { _ = post(1, "tv", [(3, 30_000, "subtitles_on")]) }
    _ = post_in_order(1, [(0, "play"), (1000, "buffer_ready"), (60_000, "buffer_empty")])
    _ = post_in_order(2, [(59_000, "play"), (65_000, "end")])
    if subtitles == "after" { _ = post(1, "tv", [(3, 30_000, "subtitles_on")]) }

    report = quality()
    expect figure_rows(report, "points")[..2]
      == ["2000 59000 0 0 0 0 0 0 1 1000 1000", "5000 0 0 0 null 1 1 1 0 null null"]
    expect column(report, "points", "figures.length_ms") == ["61000", "5000", "0"]
    expect column(report, "points", "figures.startups.abandoned") == ["1", "0", "0"]
    expect incident_rows("min_players=1") == ["0 120000 0 1 tv"]
    expect gala_report("totals").int_at("unknown_events") == 0
  })
}

test "the median and the p95 are real waits, and an unknown device has none" {
  with_short_gala(() => {
    for player in 1..=20 {
      _ = post_in_order(player, [(0, "play"), (player * 100, "buffer_ready"), (10_000, "end")])
    }

    expect quality().json_at("overall.startups")
      == `{"count":20,"abandoned":0,"median_wait_ms":1000,"p95_wait_ms":1900}`

    empty = quality("device=nothing")
    expect empty.status() == 200
    expect figure_rows(empty, "points") == List.filled(3, "0 0 0 0 null 0 0 0 0 null null")
    expect empty.int_at("device_count") == 0 and empty.json_at("devices") == "[]"
  })
}

test "the quality report is for engineers, and has at most 10,000 points" {
  with_short_gala(() => {
    expect anonymous().get("/broadcasts/gala/quality").status() == 401
    expect editor().get("/broadcasts/gala/quality").status() == 403
    expect engineer().get("/broadcasts/news/quality").status() == 404

    expect quality("{range(0, 10_000_000)}&step_seconds=1").status() == 200
    too_long = quality("{range(0, 10_000_001)}&step_seconds=1")
    expect too_long.status() == 400 and too_long.text_at("error") == "too_many_points"
    expect quality(range(5, 5)).status() == 400
    for bad in ["from=soon", "step_seconds=0", "step_seconds=86401", "limit=0", "limit=10001"] {
      expect quality(bad).status() == 400
    }
  })
}
