// Players that were stored under older rules are rebuilt once the server starts.
import tasks
import server/rules
import server/saved_state
import server/saved_state_disk
import server/scenarios { becomes_true, move_clock, power_loss, start }
import ../event { Event, Kind, PostedEvent, UnixMs }
import ../examples { add_outdated_player, add_player_with_history, history_of }
import ../history { History }
import ../main
import ../state { database, Rebuild, State }
import ../totals { Totals }
import ./helpers/reading { gala_report, listed_stalls, stall_at }
import ./helpers/samples {
  dozing_stall, expect_preloaded_viewing, one_second_stall, paused_in_a_stall, preloaded_viewing,
  slow_startup,
}
import ./helpers/sending { numbered, player_path, post }
import ./helpers/serving {
  add_gala, editor, engineer, gala, moment, nine_oclock, range, token_settings,
}

with scenarios

type OldRules = version_1 | version_3 | version_4

// Starts the server on players that were stored under older rules.
fn with_old_players(old_rules: OldRules, scene: fn()) {
  scenarios.run(() => main_on_old_players(old_rules), settings: token_settings, scene)
}

fn main_on_old_players(old_rules: OldRules) -> u8 {
  store_old_players(old_rules) catch _ { return 1 }
  main.main()
}

fn store_old_players(old_rules: OldRules) {
  with saved_state.Store = saved_state_disk.open(database) {
    database.change(rules.no_caller(), (state, _) => {
      // A scene may restart the server, which then has to find what it saved.
      if state.players.size() > 0 { return }
      match old_rules {
        :version_1 => add_version_1_players(edit state)
        :version_3 => add_version_3_player(edit state)
        :version_4 => add_version_4_players(edit state)
      }
    })
  }
}

fn events_of(sent: [(Int, Int, Str)]) -> List<Event> {
  sent.map(
    ((seq, ms, type_name)) => PostedEvent { seq, at_ms: nine_oclock + ms, type_name }.event()
  )
}

fn add_version_1_players(edit state: State) {
  for number in 0..150 { add_outdated_player(edit state, "gala", number) }
}

test "stalls that older rules stored are taken back once the server has started" {
  with_old_players(:version_1, () => {
    _ = add_gala()
    statuses = tasks.map_index(3, i => post(i * 70, "tv", [(9, 0, "heartbeat")]).status())
    expect statuses.all(status => status == 200)
    power_loss()
    start([])

    totals = "/broadcasts/gala/totals"
    expect becomes_true(1m, () => editor().get(totals).int_at("stalls.count") == 0)
    expect editor().get(totals).int_at("times.seeking_ms") == 150 * 3000
    expect post(140, "tv", [(10, 0, "heartbeat")]).int_at("next_seq") == 11
  })
}

// Version 3 of the rules saw a minute of playing in `preloaded_viewing`.
fn add_version_3_player(edit state: State) {
  // Those rules read every player as today's do one whose event 1 is missing.
  events = events_of(preloaded_viewing)
  var history = History()
  for event in events { history.add(Event { ..event, seq: event.seq + 1 }) }
  expect history.sessions[0].ms_in(:playing) == 60_000

  add_player_with_history(edit state, "gala", 1, events, history)
  state.rebuild = Rebuild { rules_version: 3 }
}

test "preloading that version 3 stored as playing is taken back, with no further post" {
  with_old_players(:version_3, () => {
    _ = add_gala()
    expect becomes_true(1m, () => gala_report("totals").int_at("times.playing_ms") == 10_000)
    expect_preloaded_viewing()
  })
}

// Version 4 of the rules saw no gaps, and counted a wait anew after any silence, as `play` does
// now.
fn version_4_history(events: [Event]) -> History {
  var timed = List<(UnixMs, Kind)>()
  for event in events {
    if timed.last() is some((ms, _)) and event.at_ms - ms > 90_000 {
      timed.push((event.at_ms, :play))
    }

    timed.push((event.at_ms, event.kind))
  }

  history_of(timed)
}

fn version_4_players() -> List<List<(Int, Int, Str)>> {
  [
    numbered(one_second_stall).filter(((seq, _, _)) => seq != 4),
    numbered(paused_in_a_stall("buffer_ready")),
    numbered(dozing_stall),
    numbered(slow_startup),
  ]
}

fn add_version_4_players(edit state: State) {
  for number, sent in version_4_players() {
    events = events_of(sent)
    add_player_with_history(edit state, "gala", number, events, version_4_history(events))
  }

  var totals = Totals()
  for player in state.players.all().values() { totals.add_player(player, moment(600_000)) }
  expect (totals.stalls.count, totals.stalls.longest_ms, totals.startups.count) == (6, 80_000, 4)
  state.rebuild = Rebuild { rules_version: 4 }
}

test "players that version 4 stored get today's stalls and startups, with no further post" {
  with_old_players(:version_4, () => {
    _ = add_gala()
    move_clock(10m)
    expect becomes_true(1m, () => gala_report("totals").int_at("startups.count") == 3)
    expect gala_report("totals").int_at("startups.abandoned") == 1
    expect listed_stalls("") == [
      [stall_at(10_000, 20_000, :stayed)],
      [stall_at(5000, 500, :stayed)],
      [stall_at(5000, 0, :left)],
    ]

    // Every answer is the one that the same events would get if they were posted now.
    _ = editor().put("/broadcasts/fresh", gala)
    for number, sent in version_4_players() {
      _ = post(number, "tv", sent, broadcast: "fresh")
      expect engineer().get(player_path(number)).body
        == engineer().get(player_path(number, "fresh")).body
    }

    for name in ["totals", "devices", "audience", "quality?min_players=1&{range(0, 420_000)}"] {
      expect gala_report(name).body == engineer().get("/broadcasts/fresh/{name}").body
    }
  })
}
