// Players whose events have numbers missing.
import server/scenarios
import ./helpers/reading { column, gala_report, listed_stalls, stall_at, timelines }
import ./helpers/samples { calm_viewing, one_second_stall }
import ./helpers/sending { player_path, post, post_in_order, post_without }
import ./helpers/serving { engineer, moment, with_short_gala }

with scenarios

test "a stall whose buffer_ready is missing lasts until the next event, or until that arrives" {
  with_short_gala(() => {
    expect post_without(1, one_second_stall, [4]).int_at("next_seq") == 4
    expect timelines(1) == ["starting 1000, playing 9000, stalled 20000, playing 60000"]
    expect listed_stalls("") == [[stall_at(10_000, 20_000, :stayed)]]
    expect gala_report("totals").int_at("missing_events") == 1

    expect post(1, "tv", [(4, 11_000, "buffer_ready")]).int_at("next_seq") == 8
    expect listed_stalls("") == [[stall_at(10_000, 1000, :stayed)]]
  })
}

test "a startup ends at the event after a gap in the numbers" {
  with_short_gala(() => {
    _ = post_without(1, one_second_stall, [2, 3, 4])
    expect timelines(1) == ["starting 30000, playing 60000"] and listed_stalls("").is_empty()
    expect gala_report("totals").json_at("startups")
      == `{"count":1,"wait_ms":30000,"longest_wait_ms":30000,"abandoned":0}`
  })
}

test "a gap in the numbers doesn't land a seek" {
  seeking: List<(Int, Str)> = [
    (0, "play"),
    (1000, "buffer_ready"),
    (10_000, "seek"),
    (10_500, "heartbeat"),
    (11_000, "quality_changed"),
    (14_000, "buffer_empty"),
    (16_000, "buffer_ready"),
    (20_000, "end"),
  ]

  with_short_gala(() => {
    _ = post_without(1, seeking, [4])
    _ = post_in_order(2, seeking)
    expect timelines(1) == ["starting 1000, playing 9000, seeking 6000, playing 4000"]
    expect timelines(2) == timelines(1) and listed_stalls("").is_empty()
  })
}

test "a gap in the numbers doesn't preload a player that's waiting for play" {
  events: List<(Int, Str)> = [
    (0, "heartbeat"),
    (1000, "buffer_ready"),
    (5000, "play"),
    (8000, "buffer_ready"),
    (20_000, "end"),
  ]

  with_short_gala(() => {
    _ = post_without(1, events, [2])
    expect timelines(1) == ["starting 3000, playing 12000"]
    expect engineer().get(player_path(1)).text_at("sessions.0.first_event_at") == "{moment(5000)}"
  })
}

test "a gap can turn a startup into a stall, until the missing event arrives" {
  events: List<(Int, Str)> = [
    (0, "play"),
    (1000, "heartbeat"),
    (2000, "buffer_empty"),
    (5000, "buffer_ready"),
    (10_000, "end"),
  ]

  with_short_gala(() => {
    _ = post_without(1, events, [2])
    expect timelines(1) == ["starting 2000, stalled 3000, playing 5000"]
    expect listed_stalls("") == [[stall_at(2000, 3000, :stayed)]]

    _ = post(1, "tv", [(2, 1000, "heartbeat")])
    expect timelines(1) == ["starting 5000, playing 5000"] and listed_stalls("").is_empty()
  })
}

test "a seek whose buffer_ready is missing goes on, and is no stall" {
  events: List<(Int, Str)> = [
    (0, "play"),
    (1000, "buffer_ready"),
    (10_000, "seek"),
    (11_000, "buffer_ready"),
    (30_000, "heartbeat"),
    (60_000, "end"),
  ]

  with_short_gala(() => {
    _ = post_without(1, events, [4])
    expect timelines(1) == ["starting 1000, playing 9000, seeking 50000"]
    expect listed_stalls("").is_empty()
  })
}

test "an end after a silence has a session of its own only if numbers are missing" {
  with_short_gala(() => {
    _ = post_without(1, calm_viewing, [3, 4])
    with_gap = engineer().get(player_path(1))
    expect timelines(1) == ["starting 1000", ""]
    expect column(with_gap, "sessions", "status") == ["fell_silent", "ended"]
    expect column(with_gap, "sessions", "length_ms") == ["1000", "0"]
    expect with_gap.text_at("sessions.1.startup") == "not_needed"

    _ = post_in_order(2, [(0, "play"), (1000, "buffer_ready"), (180_000, "end")])
    expect engineer().get(player_path(2)).json_at("sessions")
      == "[{with_gap.json_at("sessions.0")}]"
  })
}

test "a play after a silence doesn't count the startup again if numbers are missing" {
  events: List<(Int, Str)> = [
    (0, "play"),
    (100_000, "heartbeat"),
    (200_000, "play"),
    (203_000, "buffer_ready"),
    (210_000, "end"),
  ]

  with_short_gala(() => {
    _ = post_without(1, events, [2])
    expect gala_report("totals").json_at("startups")
      == `{"count":0,"wait_ms":0,"longest_wait_ms":0,"abandoned":1}`
    expect timelines(1) == ["", "playing 10000"]
    expect engineer().get(player_path(1)).text_at("sessions.1.startup") == "not_needed"
  })
}
