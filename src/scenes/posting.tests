// What a post may hold, and what its receipt promises.
import tasks
import server/scenarios { Reply, anonymous, power_loss, start }
import ./helpers/sending { player_path, post }
import ./helpers/serving { add_gala, editor, nine_oclock, with_server }

with scenarios

test "a receipt names the first missing event, and what it covers outlasts a power failure" {
  with_server(() => {
    _ = add_gala()
    expect post(1, "tv", [(3, 900, "heartbeat"), (1, 0, "play")]).int_at("next_seq") == 2
    power_loss()
    start([])
    expect post(1, "tv", [(2, 500, "buffer_ready")]).int_at("next_seq") == 4
  })
}

test "a batch with a bad event is refused whole" {
  with_server(() => {
    expect post(1, "tv", [(1, 0, "play")]).status() == 404
    _ = add_gala()
    expect post(1, "tv", []).status() == 400 and post(1, " ", [(1, 0, "play")]).status() == 400
    for bad in [(0, 0, "play"), (25_001, 0, "play"), (2, -nine_oclock - 1, "end")] {
      expect post(1, "tv", [(1, 0, "play"), bad]).status() == 400
    }

    for bad_type in [`,"type":7`, `,"type":null`, `,"type":["play"]`, ""] {
      events = `{"seq":1,"at_ms":5,"type":"play"},{"seq":2,"at_ms":5` + bad_type + "}"
      reply =
        anonymous().post("{player_path(1)}/events", `{"device":"tv","events":[` + events + "]}")
      expect reply.status() == 400 and reply.text_at("field") == "events[1].type"
    }

    tomorrow = post(1, "tv", [(1, 0, "play"), (2, 25 * 3_600_000, "end")])
    expect tomorrow.status() == 400 and tomorrow.text_at("error") == "future_event"
    expect post(1, "tv", [(2, 0, "end")]).int_at("next_seq") == 1
  })
}

test "a player on any site can post, with fields of its own" {
  with_server(() => {
    _ = add_gala()
    body = `{"device":"tv","events":[{"seq":1,"at_ms":5,"type":"quality_changed","height":720}]}`
    page = anonymous().with_header("origin", "https://news.example")
    reply = page.post("{player_path(1)}/events", body)
    expect reply.status() == 200 and reply.header("access-control-allow-origin") == "*"
  })
}

// A seek and the buffering after it, in three posts. Without the second, it would be a stall.
fn post_part(part: Int) -> Reply {
  match part {
    0 => post(1, "tv", [(1, 0, "play"), (2, 400, "buffer_ready")])
    1 => post(1, "tv", [(3, 1000, "seek")])
    else => post(1, "tv", [(4, 1010, "buffer_empty"), (5, 1700, "end")])
  }
}

fn has_all_parts() -> Bool {
  totals = editor().get("/broadcasts/gala/totals")
  totals.int_at("sessions") == 1
    and totals.int_at("missing_events") == 0
    and totals.json_at("times")
      == `{"starting_ms":400,"playing_ms":600,"paused_ms":0,"seeking_ms":700,"stalled_ms":0}`
}

test "posts and their repeats that arrive together give the same totals" {
  with_server(() => {
    _ = add_gala()
    statuses = simulate(only: [], () => tasks.map_index(5, i => post_part(i % 3).status()))
    expect statuses.all(status => status == 200) and has_all_parts()
  })
}

test "whatever fails, a player has to repeat only the posts that weren't acknowledged" {
  set_time_limit(120s)
  with_server(() => {
    _ = add_gala()
    _ = post_part(0)
    replies = simulate(() => [post_part(2), post_part(1)])
    for index, reply in replies {
      if reply.end is not :status(200) { expect post_part(2 - index).status() == 200 }
    }

    power_loss()
    start([])
    expect has_all_parts()
  })
}
