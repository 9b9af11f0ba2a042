import ./event { Event }
import ./examples { add_outdated_player, player_id }

fn outdated_players(state: State) -> Int {
  state.players.all().values().count(player => player.history.sessions[1].ms_in(:stalled) > 0)
}

test "each round goes on from the last, until every player has been rebuilt" {
  var state = State {}
  for number in 0..250 {
    add_outdated_player(edit state, ["gala", "news"][number % 2], number)
  }

  var left = List<Int>()
  while not is_done(state.rebuild) {
    run_round(edit state)
    left.push(outdated_players(state))
  }

  expect left == [150, 50, 0, 0]
}

test "a round ends once it has read enough events" {
  var state = State {}
  for number in 0..5 { add_outdated_player(edit state, "gala", number) }
  run_round(edit state, max_events: 10)
  expect outdated_players(state) == 3 and not is_done(state.rebuild)
}

test "a rebuild that was under way for other rules starts again" {
  var state = State { rebuild: Rebuild { rules_version: 1, resume_after: ("gala", player_id(1)) } }
  for number in 0..3 { add_outdated_player(edit state, "gala", number) }
  run_round(edit state)
  expect outdated_players(state) == 0
}

test "a post between two rounds is kept, whether or not its player has been rebuilt" {
  var state = State {}
  for number in 0..2 { add_outdated_player(edit state, "gala", number) }
  run_round(edit state, max_events: 1)
  for number in 0..2 {
    _ = intake.record(edit state, "gala", player_id(number), "tv", [
      Event { seq: 8, at_ms: 20_000, kind: :play },
    ])
  }

  expect outdated_players(state) == 1
  run_round(edit state)
  players = state.players.all().values()
  expect outdated_players(state) == 0 and players[0] == players[1]
  expect players[1].history.sessions.size == 3
}
