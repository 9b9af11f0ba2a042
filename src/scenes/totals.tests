// A broadcast's totals, whole and by device.
import server/scenarios { move_clock }
import ./helpers/reading { compact }
import ./helpers/samples { post_a_night }
import ./helpers/serving { editor, engineer, with_server }

with scenarios

test "a broadcast's totals count a silent viewer as gone only once their session has closed" {
  with_server(() => {
    post_a_night()
    live = editor().get("/broadcasts/gala/totals")
    expect live.int_at("open_sessions") == 1 and live.int_at("stalls.ended_in_leaving") == 0

    move_clock(3m)
    expect editor().get("/broadcasts/gala/totals").body == compact("""
      \{"players":3,"sessions":3,"open_sessions":0,"length_ms":113000,
        "times":\{"starting_ms":12000,"playing_ms":94000,"paused_ms":0,"seeking_ms":0,"stalled_ms":7000},
        "startups":\{"count":2,"wait_ms":4000,"longest_wait_ms":3000,"abandoned":1},
        "stalls":\{"count":2,"longest_ms":5000,"ended_in_leaving":1},
        "quality_changes":1,"missing_events":1,"unknown_events":0}
      """)
  })
}

test "devices are listed by stall time, the worst first" {
  with_server(() => {
    post_a_night()
    all = engineer().get("/broadcasts/gala/devices")
    expect all.text_at("devices.0.device") == "tv" and all.int_at("devices.0.totals.sessions") == 2
    expect all.int_at("devices.0.totals.times.stalled_ms") == 5000
    expect all.int_at("devices.1.totals.times.stalled_ms") == 2000

    worst = engineer().get("/broadcasts/gala/devices?limit=1")
    expect worst.int_at("devices.size") == 1 and worst.int_at("device_count") == 2
  })
}
