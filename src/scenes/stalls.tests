// The list of stalls, and how each one ended.
import server/scenarios { move_clock }
import ../stalls { Outcome, Stall }
import ./helpers/reading { gala_report, listed_stalls, quality, stall_at }
import ./helpers/samples { paused_in_a_stall, post_a_night, post_a_rough_night }
import ./helpers/sending { post_in_order }
import ./helpers/serving { engineer, moment, range, with_server, with_short_gala }

with scenarios

test "stalls are listed in pages, by outcome and by device" {
  with_server(() => {
    post_a_night()
    move_clock(3m)
    stalls = "/broadcasts/gala/stalls"
    first = engineer().get("{stalls}?limit=1")
    expect first.int_at("players.size") == 1 and first.int_at("players.0.stalls.0.ms") == 2000
    second = engineer().get("{stalls}?limit=1&cursor={first.text_at("next")}")
    expect second.int_at("players.0.stalls.0.ms") == 5000 and second.json_at("next") == "null"

    expect engineer().get("{stalls}?outcome=left").body == second.body
    expect engineer().get("{stalls}?device=phone").json_at("players") == first.json_at("players")
    expect engineer().get("{stalls}?device=phone&outcome=left").int_at("players.size") == 0
    expect engineer().get("/broadcasts/news/stalls").status() == 404
  })
}

test "a range keeps the stalls that began in it, whole" {
  with_short_gala(() => {
    post_a_rough_night()
    first = Stall { at: moment(50_000), ms: 20_000, outcome: :stayed }
    second = Stall { at: moment(90_000), ms: 40_000, outcome: :left }
    expect listed_stalls(range(50_000, 90_000)) == [[first]]
    expect listed_stalls("to={moment(60_000)}") == [[first]]
    expect listed_stalls("from={moment(90_000)}") == [[second]]
    expect listed_stalls(range(50_001, 90_000)).is_empty()
    expect listed_stalls("{range(0, 90_001)}&outcome=left") == [[second]]
    for to_ms in [50_000, 49_999] {
      expect gala_report("stalls?{range(50_000, to_ms)}").status() == 400
    }
  })
}

test "a viewer who pauses in a stall stayed, if the buffer fills" {
  (fifth, outcome) = each(("buffer_ready", Outcome.stayed), ("heartbeat", Outcome.left))
  with_short_gala(() => {
    _ = post_in_order(1, paused_in_a_stall(fifth))
    expect listed_stalls("") == [[stall_at(5000, 500, outcome)]]
    expect gala_report("totals").int_at("stalls.ended_in_leaving") == Int(outcome is :left)
  })
}

test "a stream that runs out as it ends isn't a stall" {
  emptied: List<(Int, Str)> = [(0, "play"), (1000, "buffer_ready"), (60_000, "buffer_empty")]
  with_short_gala(() => {
    _ = post_in_order(1, emptied + [(60_000, "end")])
    expect listed_stalls("").is_empty()
    expect gala_report("totals").int_at("stalls.count") == 0
    expect quality().int_at("overall.stalled_players") == 0

    _ = post_in_order(2, emptied + [(60_001, "end")])
    _ = post_in_order(3, emptied)
    expect listed_stalls("") == [[stall_at(60_000, 1, :left)], [stall_at(60_000, 0, :left)]]
  })
}
