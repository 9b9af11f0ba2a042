// The viewings that the scenes of several subjects share.
import ./reading { compact, gala_report, timelines }
import ./sending { player_path, post, post_in_order }
import ./serving { add_gala, engineer }

// Three viewers. The first ends normally, the second goes silent in a stall, and the third gives up
// before the first frame.
pub fn post_a_night() {
  _ = add_gala()
  _ = post(1, "phone", [
    (1, 0, "play"),
    (2, 1000, "buffer_ready"),
    (3, 20_000, "buffer_empty"),
    (4, 22_000, "buffer_ready"),
    (5, 23_000, "quality_changed"),
    (6, 70_000, "end"),
  ])

  _ = post(2, "tv", [
    (1, 30_000, "play"),
    (2, 33_000, "buffer_ready"),
    (4, 60_000, "buffer_empty"),
    (5, 65_000, "heartbeat"),
  ])

  _ = post(3, "tv", [(1, 40_000, "play"), (2, 48_000, "end")])
}

// Two viewers on tv and two on android. The whole audience peaks before the tv's does.
pub fn post_a_night_on_two_devices() {
  _ = post_in_order(1, [
    (0, "play"),
    (1000, "buffer_ready"),
    (60_000, "heartbeat"),
    (120_000, "heartbeat"),
    (180_000, "end"),
  ])

  _ = post(2, "android", [
    (1, 58_000, "play"),
    (2, 62_000, "buffer_ready"),
    (3, 90_000, "buffer_empty"),
    (4, 130_000, "end"),
  ])

  _ = post_in_order(3, [(120_000, "play"), (122_000, "buffer_ready"), (150_000, "end")])
  _ = post(4, "android", [(1, 70_000, "play"), (2, 71_000, "buffer_ready"), (3, 100_000, "end")])
}

// The first viewer sits out a stall, the second leaves in one, and the third buffers after a seek.
pub fn post_a_rough_night() {
  post_all_but_the_seek()
  post_the_seek()
}

pub fn post_the_seek() { _ = post(3, "tv", [(3, 130_000, "seek")]) }

pub fn post_all_but_the_seek() {
  _ = post_in_order(1, [
    (0, "play"),
    (1000, "buffer_ready"),
    (50_000, "buffer_empty"),
    (70_000, "buffer_ready"),
    (120_000, "heartbeat"),
    (180_000, "end"),
  ])

  _ = post(2, "android", [
    (1, 58_000, "play"),
    (2, 62_000, "buffer_ready"),
    (3, 90_000, "buffer_empty"),
    (4, 130_000, "end"),
  ])

  _ = post(3, "tv", [
    (1, 120_000, "play"),
    (2, 122_000, "buffer_ready"),
    (4, 131_000, "buffer_ready"),
    (5, 132_000, "buffer_empty"),
    (6, 135_000, "buffer_ready"),
    (7, 150_000, "end"),
  ])
}

pub const preloaded_viewing: List<(Int, Int, Str)> = [
  (1, 0, "buffer_ready"),
  (2, 30_000, "heartbeat"),
  (3, 50_000, "play"),
  (4, 60_000, "end"),
]

pub fn expect_preloaded_viewing() {
  expect timelines(1) == ["playing 10000"]
  expect engineer().get(player_path(1)).text_at("sessions.0.first_event_at")
    == "2027-03-01T09:00:50.000Z"
  expect gala_report("totals").body == compact("""
    \{"players":1,"sessions":1,"open_sessions":0,"length_ms":10000,
      "times":\{"starting_ms":0,"playing_ms":10000,"paused_ms":0,"seeking_ms":0,"stalled_ms":0},
      "startups":\{"count":1,"wait_ms":0,"longest_wait_ms":0,"abandoned":0},
      "stalls":\{"count":0,"longest_ms":0,"ended_in_leaving":0},
      "quality_changes":0,"missing_events":0,"unknown_events":0}
    """)

  expect gala_report("devices").json_at("devices.0.totals") == gala_report("totals").body
  curve = gala_report("audience?step_seconds=10")
  expect curve.int_at("points.4.viewers") == 0 and curve.int_at("points.5.viewers") == 1
}

pub const calm_viewing: List<(Int, Str)> = [
  (0, "play"),
  (1000, "buffer_ready"),
  (60_000, "heartbeat"),
  (120_000, "heartbeat"),
  (180_000, "end"),
]

pub const one_second_stall: List<(Int, Str)> = [
  (0, "play"),
  (1000, "buffer_ready"),
  (10_000, "buffer_empty"),
  (11_000, "buffer_ready"),
  (30_000, "heartbeat"),
  (60_000, "heartbeat"),
  (90_000, "end"),
]

// The viewer pauses in a stall, and closes the player much later.
pub fn paused_in_a_stall(fifth: Str) -> List<(Int, Str)> {
  [
    (0, "play"),
    (1000, "buffer_ready"),
    (5000, "buffer_empty"),
    (5500, "pause"),
    (6000, fifth),
    (30_000, "heartbeat"),
    (60_000, "end"),
  ]
}

// The device wakes every two minutes, during one long stall.
pub const dozing_stall: List<(Int, Str)> = [
  (0, "play"),
  (1000, "buffer_ready"),
  (5000, "buffer_empty"),
  (125_000, "heartbeat"),
  (245_000, "heartbeat"),
  (365_000, "heartbeat"),
  (370_000, "buffer_ready"),
  (400_000, "end"),
]

pub const slow_startup: List<(Int, Str)> = [
  (0, "play"),
  (100_000, "buffer_ready"),
  (130_000, "end"),
]
