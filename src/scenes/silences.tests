// Players that fall silent, and may be heard again.
import server/scenarios { move_clock }
import ./helpers/reading {
  column, compact, figure_row, gala_report, incident_rows, listed_stalls, quality, stall_at,
}
import ./helpers/samples { dozing_stall, post_a_night, slow_startup }
import ./helpers/sending { player_path, post_in_order }
import ./helpers/serving { editor, engineer, gala, with_past_gala, with_server, with_short_gala }

with scenarios

test "an engineer sees a session, which closes when it falls silent" {
  with_server(() => {
    post_a_night()
    live = engineer().get(player_path(2))
    expect live.text_at("sessions.0.status") == "open" and live.int_at("missing_events") == 1
    expect live.text_at("sessions.0.stalls.0.outcome") == "undecided"

    move_clock(3m)
    expect engineer().get(player_path(2)).json_at("sessions") == compact("""
      [\{"status":"fell_silent",
        "first_event_at":"2027-03-01T09:00:30.000Z","last_event_at":"2027-03-01T09:01:05.000Z",
        "length_ms":35000,
        "times":\{"starting_ms":3000,"playing_ms":27000,"paused_ms":0,"seeking_ms":0,"stalled_ms":5000},
        "startup":"done","quality_changes":0,
        "timeline":[\{"state":"starting","ms":3000},\{"state":"playing","ms":27000},
          \{"state":"stalled","ms":5000}],
        "stalls":[\{"at":"2027-03-01T09:01:00.000Z","ms":5000,"outcome":"left"}]}]
      """)

    expect engineer().get(player_path(9)).status() == 404
  })
}

test "a stall that crosses silences counts once, and all of its time counts" {
  with_past_gala(() => {
    _ = editor().put("/broadcasts/gala", gala.replace("09:05", "09:07"))
    _ = post_in_order(1, dozing_stall)
    totals = gala_report("totals")
    expect totals.int_at("sessions") == 4 and totals.int_at("times.stalled_ms") == 5000
    expect totals.json_at("stalls") == `{"count":1,"longest_ms":0,"ended_in_leaving":1}`
    expect listed_stalls("") == [[stall_at(5000, 0, :left)]]
    expect column(engineer().get(player_path(1)), "sessions", "stalls.size") == ["1", "0", "0", "0"]

    expect column(quality(), "points", "figures.stalled_players")
      == ["1", "0", "0", "0", "0", "0", "1"]
    expect figure_row(quality(), "points.6.figures") == "0 30000 0 5000 142857 0 0 1 0 null null"
    expect incident_rows("min_players=1") == ["0 60000 0 1 tv", "360000 420000 142857 1 tv"]
  })
}

test "a stall that begins after a silence counts" {
  with_short_gala(() => {
    _ = post_in_order(1, [
      (0, "play"),
      (1000, "buffer_ready"),
      (200_000, "buffer_empty"),
      (205_000, "end"),
    ])
    expect listed_stalls("") == [[stall_at(200_000, 5000, :left)]]
  })
}

test "a startup that crosses a silence counts once" {
  given_up: List<(Int, Str)> = [
    (0, "play"),
    (30_000, "heartbeat"),
    (200_000, "pause"),
    (200_000, "end"),
  ]
  events = each(slow_startup, given_up)
  with_short_gala(() => {
    _ = post_in_order(1, events)
    expect gala_report("totals").json_at("startups")
      == `{"count":0,"wait_ms":0,"longest_wait_ms":0,"abandoned":1}`
    expect column(engineer().get(player_path(1)), "sessions", "startup")
      == ["waiting", "not_needed"]
  })
}

test "a startup counts again if the first event after a silence is play" {
  with_short_gala(() => {
    _ = post_in_order(1, [
      (0, "play"),
      (200_000, "play"),
      (203_000, "buffer_ready"),
      (210_000, "end"),
    ])
    expect gala_report("totals").json_at("startups")
      == `{"count":1,"wait_ms":3000,"longest_wait_ms":3000,"abandoned":1}`
  })
}
