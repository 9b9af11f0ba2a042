// The quality report's incidents.
import server/scenarios
import ./helpers/reading { incident_rows, quality }
import ./helpers/samples { calm_viewing, post_a_rough_night }
import ./helpers/sending { post_alike, post_in_order }
import ./helpers/serving { moment, with_short_gala }

with scenarios

test "an incident is a run of points that reach both thresholds" {
  with_short_gala(() => {
    post_a_rough_night()
    expect incident_rows("min_players=1&threshold_ppm=169491") == ["0 120000 282485 2 android"]
    for query in ["min_players=1&threshold_ppm=169492", "min_players=2"] {
      expect incident_rows(query) == ["60000 120000 338983 2 android"]
    }

    expect incident_rows("device=tv&min_players=1") == ["0 120000 168067 1 tv"]
    expect incident_rows("min_players=1&step_seconds=10&to={moment(95_000)}")
      == ["50000 70000 714285 1 tv", "90000 95000 500000 1 android"]

    for name in ["threshold_ppm", "min_players"] {
      statuses = ["0", "1", "1000000", "1000001", "1.5"].map(n => quality("{name}={n}").status())
      expect statuses == [400, 200, 200, 400, 400]
    }
  })
}

test "by default, an incident takes ten stalled players and a hundredth of the time" {
  with_short_gala(() => {
    // Ten players stall in each of the first two minutes, and nine in the third.
    for player in 0..10 {
      _ = post_in_order(player, [
        (0, "play"),
        (0, "buffer_ready"),
        (1000, "buffer_empty"),
        (1600, "buffer_ready"),
        (61_000, "buffer_empty"),
        (if player == 0 { 61_599 } else { 61_600 }, "buffer_ready"),
        (121_000, if player == 0 { "heartbeat" } else { "buffer_empty" }),
        (180_000, "end"),
      ])
    }

    expect incident_rows("") == ["0 60000 10000 10 tv"]
  })
}

test "viewers who go silent as they stall are an incident" {
  with_short_gala(() => {
    post_alike(0, 20, "tv", calm_viewing)
    post_alike(20, 10, "android", [(0, "play"), (1000, "buffer_ready"), (70_000, "buffer_empty")])
    expect incident_rows("") == ["60000 120000 0 10 android"]
    expect incident_rows("threshold_ppm=1000000") == incident_rows("")
    expect incident_rows("min_players=11").is_empty()

    // Once one of its points is bad for its stall time, the worst device goes by that.
    post_alike(30, 10, "web", [
      (0, "play"),
      (1000, "buffer_ready"),
      (60_000, "heartbeat"),
      (120_000, "buffer_empty"),
      (130_000, "buffer_ready"),
      (180_000, "end"),
    ])

    expect incident_rows("") == ["60000 180000 27027 20 web"]
  })
}

test "viewers who never get a first frame are an incident, if they're a quarter of the waits" {
  with_short_gala(() => {
    post_alike(0, 28, "tv", calm_viewing)
    brief_stall: List<(Int, Str)> = [(10_000, "buffer_empty"), (10_100, "buffer_ready")]
    post_alike(28, 1, "tv", calm_viewing[..2] + brief_stall + calm_viewing[2..])
    post_alike(29, 10, "web", [(0, "play"), (60_000, "heartbeat"), (100_000, "end")])
    expect incident_rows("") == ["0 60000 58 1 web"]

    post_alike(39, 1, "tv", calm_viewing)
    expect incident_rows("").is_empty()
    expect incident_rows("device=web") == ["0 60000 null 0 web"]
  })
}

test "both kinds of loss count alike for the worst device, and a tie goes by name" {
  never_started: List<(Int, Str)> = [(0, "play"), (5000, "end")]
  left_in_a_stall: List<(Int, Str)> = [
    (0, "play"),
    (1000, "buffer_ready"),
    (4000, "buffer_empty"),
    (5000, "end"),
  ]

  with_short_gala(() => {
    post_alike(0, 5, "android", never_started)
    post_alike(5, 5, "web", left_in_a_stall)
    expect incident_rows("") == ["0 60000 250000 5 android"]

    post_alike(10, 1, "web", never_started)
    expect incident_rows("") == ["0 60000 250000 5 web"]
  })
}
