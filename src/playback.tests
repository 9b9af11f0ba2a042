// Returns the activity after each of these events, for a player that showed its first frame at 0.
fn activities(events: [(UnixMs, Kind)]) -> List<Activity> {
  var playback = Playback {}.after(:buffer_ready, 0), seen = List<Activity>()
  for (at_ms, kind) in events {
    playback = playback.after(kind, at_ms)
    seen.push(playback.activity())
  }

  seen
}

test "a player is starting until its first frame, even if it seeks or buffers" {
  playback = Playback {}.after(each(Kind.play, Kind.seek, Kind.buffer_empty), 0)
  expect playback.activity() == :starting
  expect playback.after(:buffer_ready, 900).activity() == :playing
}

test "an empty buffer is a stall until it's refilled" {
  expect activities([(10, :buffer_empty), (20, :heartbeat), (30, :buffer_ready)])
    == [:stalled, :stalled, :playing]
}

test "buffering during a seek is seeking, however long it takes" {
  expect activities([(10, :seek), (60_000, :buffer_empty)]) == [:seeking, :seeking]
}

test "buffering is part of a seek for exactly 2 seconds after it lands" {
  expect activities([(10, :seek), (5000, :buffer_ready), (7000, :buffer_empty)])[2] == :seeking
  expect activities([(10, :seek), (5000, :buffer_ready), (7001, :buffer_empty)])[2] == :stalled
}

test "buffering after a seek doesn't excuse later buffering" {
  seen = activities([
    (0, :seek),
    (100, :buffer_ready),
    (2000, :buffer_empty),
    (2500, :buffer_ready),
    (2600, :buffer_empty),
  ])

  expect seen == [:seeking, :playing, :seeking, :playing, :stalled]
}

test "the player's own seek excuses nothing" {
  expect activities([(10, :player_seek), (20, :buffer_empty)]) == [:playing, :stalled]
}

test "a seek ends a stall" {
  expect activities([(10, :buffer_empty), (20, :seek)]) == [:stalled, :seeking]
}

test "a pause hides a wait, which shows again if the viewer plays too soon" {
  expect activities([(10, :pause), (20, :buffer_empty), (30, :play)])
    == [:paused, :paused, :stalled]
  expect activities([(10, :pause), (20, :seek), (30, :play)]) == [:paused, :paused, :seeking]
  expect activities([(10, :seek), (20, :pause), (30, :buffer_ready), (40, :play)])
    == [:seeking, :paused, :paused, :playing]
}

test "the 2 seconds after a seek run through a pause" {
  (empty_ms, expected) = each((3000, Activity.seeking), (3001, Activity.stalled))
  seen = activities([
    (10, :pause),
    (20, :seek),
    (1000, :buffer_ready),
    (2900, :play),
    (empty_ms, :buffer_empty),
  ])
  expect seen[4] == expected
}
