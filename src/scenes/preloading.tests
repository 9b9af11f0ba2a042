// What a player does before `play`.
import server/scenarios
import ./helpers/reading { gala_report, timelines }
import ./helpers/samples { expect_preloaded_viewing, preloaded_viewing }
import ./helpers/sending { player_path, post, post_in_order }
import ./helpers/serving { engineer, with_past_gala }

with scenarios

test "a player that has preloaded is watching from play, with no startup wait" {
  with_past_gala(() => {
    _ = post(1, "tv", preloaded_viewing)
    expect_preloaded_viewing()
  })
}

test "a player that only preloads has no session" {
  with_past_gala(() => {
    _ = post_in_order(1, [(0, "buffer_ready"), (30_000, "heartbeat"), (60_000, "heartbeat")])
    totals = gala_report("totals")
    expect totals.int_at("players") == 1
    for name in ["sessions", "length_ms", "startups.count", "startups.abandoned"] {
      expect totals.int_at(name) == 0
    }

    expect gala_report("audience").int_at("peak.viewers") == 0
    expect engineer().get(player_path(1)).status() == 200 and timelines(1).is_empty()
    _ = post(1, "tv", [(5, 90_000, "heartbeat")])
    expect gala_report("totals").int_at("missing_events") == 1 and timelines(1).is_empty()
  })
}

test "until event 1 arrives, the first event that has arrived begins a session" {
  with_past_gala(() => {
    _ = post(1, "tv", preloaded_viewing[1..])
    expect timelines(1) == ["starting 30000"]
      and gala_report("totals").int_at("missing_events") == 1
    expect engineer().get(player_path(1)).text_at("sessions.0.first_event_at")
      == "2027-03-01T09:00:30.000Z"

    _ = post(1, "tv", preloaded_viewing[..1])
    expect_preloaded_viewing()
  })
}

test "a buffer that's filled after an end counts at the next play" {
  with_past_gala(() => {
    _ = post_in_order(1, [
      (0, "play"),
      (1000, "buffer_ready"),
      (9000, "end"),
      (10_000, "seek"),
      (10_500, "buffer_ready"),
      (11_000, "play"),
      (12_000, "buffer_empty"),
      (13_000, "buffer_ready"),
      (40_000, "end"),
    ])

    expect timelines(1)
      == ["starting 1000, playing 8000", "playing 1000, seeking 1000, playing 27000"]
    expect engineer().get(player_path(1)).text_at("sessions.1.first_event_at")
      == "2027-03-01T09:00:11.000Z"
    totals = gala_report("totals")
    expect totals.int_at("stalls.count") == 0
    expect totals.json_at("startups")
      == `{"count":2,"wait_ms":1000,"longest_wait_ms":1000,"abandoned":0}`
  })
}

test "a buffer that's lost before play has to be filled again" {
  lost_by = each("seek", "buffer_empty", "end")
  with_past_gala(() => {
    _ = post_in_order(1, [
      (0, "buffer_ready"),
      (5000, lost_by),
      (6000, "play"),
      (8000, "buffer_ready"),
      (20_000, "end"),
    ])

    expect timelines(1) == ["starting 2000, playing 12000"]
    expect engineer().get(player_path(1)).text_at("sessions.0.first_event_at")
      == "2027-03-01T09:00:06.000Z"
  })
}
