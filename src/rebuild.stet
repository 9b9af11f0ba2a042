// Rebuilds the sessions that were stored under older rules, while the server goes on serving.
import server/http
import server/rules
import ./intake
import ./replay { stays_up_to_date }
import ./state { database, Rebuild, State }

// Raise this whenever the same stored events would give a player another row. A test checks that.
const rules_version = 6

// Posts wait for a round, so it ends at whichever of these it reaches first.
const players_per_round = 100
const events_per_round = 2000

pub fn add_job(edit router: http.Router<Text>) {
  router.background(() => {
    while not is_done(database.state().rebuild) {
      database.change(rules.no_caller(), (state, _) => run_round(edit state))
    }
  })
}

fn is_done(rebuild: Rebuild) -> Bool { rebuild == Rebuild { rules_version, resume_after: none } }

fn run_round(edit state: State, max_events: Int = events_per_round) {
  claim stays_up_to_date(old state, state)
  claim identical(state, State { ..old state, players: state.players, rebuild: state.rebuild })

  if state.rebuild.rules_version != rules_version { state.rebuild = Rebuild { rules_version } }
  keys = state.players.all().after(state.rebuild.resume_after).limit(players_per_round).keys()
  if keys.is_empty() { state.rebuild.resume_after = none }

  var event_count = 0
  for (broadcast, id) in keys {
    event_count += intake.rebuild(edit state, broadcast, id).event_count
    state.rebuild.resume_after = (broadcast, id)
    if event_count >= max_events { break }
  }
}
