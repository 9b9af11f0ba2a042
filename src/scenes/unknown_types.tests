// Events of a type that this server doesn't know.
import random
import server/scenarios { move_clock }
import ../event { Event }
import ../examples { random_events }
import ./helpers/reading { gala_report, timelines }
import ./helpers/sending { player_path, post }
import ./helpers/serving { add_gala, engineer, with_past_gala, with_server }

with scenarios

fn all_answers(player: Int) -> List<Text> {
  reports = ["totals", "devices", "audience?step_seconds=10", "stalls"]
  reports.map(name => gala_report(name).body) + [engineer().get(player_path(player)).body]
}

test "an event of an unknown type keeps its session going, and is counted until it's replaced" {
  with_past_gala(() => {
    batch: List<(Int, Int, Str)> = [
      (1, 0, "play"),
      (2, 1000, "buffer_ready"),
      (3, 60_000, "subtitles_on"),
      (4, 120_000, "buffer_empty"),
      (5, 125_000, "end"),
    ]

    for _ in 0..2 {
      reply = post(1, "tv", batch)
      expect reply.status() == 200 and reply.int_at("next_seq") == 6
      expect gala_report("totals").int_at("unknown_events") == 1
      expect gala_report("devices").int_at("devices.0.totals.unknown_events") == 1
    }

    expect timelines(1) == ["starting 1000, playing 119000, stalled 5000"]
    expect engineer().get(player_path(1)).text_at("sessions.0.stalls.0.outcome") == "left"

    before = all_answers(1)
    expect post(1, "tv", [(3, 60_000, "heartbeat")]).status() == 200
    expect all_answers(1)
      == before.map(body => body.replace(`"unknown_events":1`, `"unknown_events":0`))
  })
}

const known_types: List<Text> = [
  "play", "pause", "seek", "player_seek", "buffer_empty", "buffer_ready", "quality_changed",
  "heartbeat", "end",
]

// One player sends heartbeats. The other sends unknown types in their place, and also gives some of
// its other events' numbers to unknown types, dated earlier, the same or later.
test "no unknown type costs a player anything, wherever it comes" (name: Text, seed: u64) {
  set_time_limit(120s)
  var rng = random.new(seed), names: List<Text> = [name, "", "unknown", "Play", "end ", "ä\"\n"]
  names.retain(each => not known_types.has(each))
  var events = random_events(edit rng)
  events = events.group_by(each => each.seq).map((_, same) => same[0])

  var plain = List<(Int, Int, Str)>(), mixed = List<(Int, Int, Str)>()
  for Event { seq, at_ms, kind } in events {
    is_unknown = not known_types.has(kind.name) or rng.below(4) == 0
    plain.push((seq, at_ms, if is_unknown { "heartbeat" } else { kind.name }))
    if not is_unknown { mixed.push((seq, at_ms, kind.name)) }
    sent_ms = if is_unknown { at_ms } else { at_ms + 500 * (rng.below(3) - 1) }
    if is_unknown or rng.below(3) == 0 { mixed.push((seq, sent_ms, names[rng.below(names.size)])) }
  }

  rng.shuffle(edit mixed)
  with_server(() => {
    _ = add_gala()
    move_clock(2h)
    receipt = post(1, "tv", plain)
    for batch in mixed.chunks(15) { expect post(2, "tv", batch).status() == 200 }
    expect post(2, "tv", mixed).body == receipt.body
    expect engineer().get(player_path(2)).body == engineer().get(player_path(1)).body
    expect gala_report("totals").int_at("unknown_events")
      == plain.size - mixed.count(each => known_types.has(each.2))
  })
}
