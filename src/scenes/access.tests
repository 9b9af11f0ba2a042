// Who may ask for what, and what a reply may give away.
import server/scenarios { Reply, anonymous }
import server/two_worlds
import ./helpers/reading { gala_report }
import ./helpers/samples { post_a_night, post_a_night_on_two_devices }
import ./helpers/sending { player_path, post }
import ./helpers/serving {
  add_gala, editor, engineer, gala, with_server, with_short_gala, with_token,
}

with scenarios

test "only staff can register a broadcast" {
  with_server(() => {
    expect anonymous().put("/broadcasts/gala", gala).status() == 401
    expect with_token("eve", "a-token-that-nobody-has").put("/broadcasts/gala", gala).status()
      == 401
  })
}

test "only engineers can see single viewers" {
  with_server(() => {
    post_a_night()
    for path in [player_path(1), "/broadcasts/gala/stalls"] {
      expect anonymous().get(path).status() == 401 and editor().get(path).status() == 403
    }
  })
}

test "the totals by device are for engineers, and editors keep the totals and the curve" {
  with_server(() => {
    post_a_night()
    devices = "/broadcasts/gala/devices"
    expect anonymous().get(devices).status() == 401
    expect editor().get(devices).status() == 403
    expect engineer().get(devices).status() == 200
    for report in ["totals", "audience"] {
      expect editor().get("/broadcasts/gala/{report}").status() == 200
    }
  })
}

test "a report is for staff, and covers only its own broadcast" {
  with_server(() => {
    post_a_night()
    _ = editor().put("/broadcasts/gal", gala)
    expect editor().get("/broadcasts/gal/totals").int_at("players") == 0
    expect engineer().get("/broadcasts/gal/devices").int_at("device_count") == 0
    expect editor().get("/broadcasts/gal/audience").int_at("peak.viewers") == 0
    for report in ["totals", "devices", "audience"] {
      expect anonymous().get("/broadcasts/gala/{report}").status() == 401
      expect engineer().get("/broadcasts/news/{report}").status() == 404
      expect editor().get("/broadcasts/news/{report}").status()
        == if report == "devices" { 403 } else { 404 }
    }
  })
}

test "a device's curve is for engineers, and editors keep the whole curve" {
  with_short_gala(() => {
    post_a_night_on_two_devices()
    audience = "/broadcasts/gala/audience"
    expect anonymous().get("{audience}?device=tv").status() == 401
    for path in [
      "{audience}?device=tv",
      "{audience}?device=nothing",
      "/broadcasts/news/audience?device=tv",
    ] {
      reply = editor().get(path)
      expect reply.status() == 403 and reply.text_at("error") == "forbidden"
    }

    for query in ["", "?device="] {
      expect editor().get("{audience}{query}").body == gala_report("audience").body
    }
  })
}

fn post_a_stall(player: Int, device: Str = "tv") -> Reply {
  post(player, device, [
    (1, 0, "play"),
    (2, 0, "buffer_ready"),
    (3, 900, "buffer_empty"),
    (4, 4000, "end"),
  ])
}

test "a stranger can't tell that someone has watched, even from their own receipt" {
  two_worlds.run(with_server, worlds => {
    _ = add_gala()
    _ = worlds.secretly(owner: engineer(), outsiders: [anonymous()], () => post_a_stall(1))
    _ = post(2, "tv", [(1, 0, "play")])
    worlds.also_get([player_path(1)])
  })
}

// A player's id is its only credential, so a post does tell whoever has that (see README.md).
test "an editor can't tell from the reports which player a session was on" {
  two_worlds.run(
    with_server,
    worlds => {
      _ = add_gala()
      _ = worlds.secretly_either(
        owner: engineer(),
        outsiders: [editor()],
        () => post_a_stall(1),
        () => post_a_stall(2),
      )

      worlds.also_get([player_path(1), player_path(2)])
    },
    except: ["POST /broadcasts/:broadcast/players/:id/events"],
  )
}

// This tries every route, with the names of both devices in each input.
test "only an engineer can tell which device a session was on" {
  set_time_limit(120s)
  two_worlds.run(with_server, worlds => {
    _ = add_gala()
    _ = post(1, "tv", [(1, 0, "play"), (2, 300, "end")])
    _ = post(2, "phone", [(1, 0, "play"), (2, 500, "end")])
    _ = worlds.secretly_either(
      owner: engineer(),
      outsiders: [editor(), anonymous()],
      () => post_a_stall(3, "tv"),
      () => post_a_stall(3, "phone"),
    )
  })
}
