// The routes by which engineers look at single viewers.
import error
import json { Json }
import uuid { Uuid }
import server/http { Request }
import server/verbs { Verbs }
import ./history { Status }
import ./playback { Activity }
import ./queries { PageSize, check_range }
import ./session { Session, Startup, Times }
import ./staff { Engineer }
import ./stalls { Outcome, Stall, stalls_in, stalls_with }
import ./state { database, BroadcastId }

pub fn add_routes(edit router: http.Router<Text>) {
  router.read("GET /broadcasts/:broadcast/players/:id", show_player)
  router.with(http.Options { cpu: 10s }, group => {
    group.read("GET /broadcasts/:broadcast/stalls", list_stalls)
  })
}

data SpanView { state: Activity, ms: Int }

data SessionView {
  status: Status,
  first_event_at: Moment,
  last_event_at: Moment,
  length_ms: Int,
  times: Times,
  startup: Startup,
  quality_changes: Int,
  timeline: List<SpanView>,
  stalls: List<Stall>,
}

fn view(session: Session, status: Status) -> SessionView {
  SessionView {
    status,
    first_event_at: Moment.from_ms(session.first_ms),
    last_event_at: Moment.from_ms(session.last_ms),
    length_ms: session.length_ms(),
    times: session.times(),
    startup: session.startup,
    quality_changes: session.quality_changes,
    timeline: session.spans.map(span => SpanView { state: span.activity, ms: span.ms }),
    stalls: stalls_in(session, status).own,
  }
}

data PlayerView is Json { device: Text, missing_events: Int, sessions: List<SessionView> }

fn show_player(_: Engineer, request: Request, broadcast: BroadcastId, id: Uuid) -> PlayerView {
  now = Clock.now()
  database.read(request, state => {
    player = error.found(state.players.get((broadcast, id)))
    var sessions = List<SessionView>()
    for index, session in player.history.sessions {
      sessions.push(view(session, player.history.status(index, now)))
    }

    PlayerView { device: player.device, missing_events: player.missing_events(), sessions }
  })
}

data StallFilter is http.Query {
  outcome: Outcome?,
  device: Text?,
  from: Moment?,
  to: Moment?,
  cursor: Text = "",
  limit: PageSize = 100,
}

// A stall is in the range if it began there, however long it went on.
fn StallFilter.is_in_range(self, stall: Stall) -> Bool {
  is_early = @from is some(from) and stall.at.ms() < from.ms()
  is_late = @to is some(to) and stall.at.ms() >= to.ms()
  not is_early and not is_late
}

data StalledPlayer { id: Uuid, device: Text, stalls: List<Stall> }
data StallPage { players: List<StalledPlayer>, next: Text? }
StallPage is Json { writes_null = true }

fn list_stalls(
  _: Engineer,
  request: Request,
  broadcast: BroadcastId,
  filter: StallFilter,
) -> StallPage {
  now = Clock.now()
  database.read(request, state => {
    if not state.broadcasts.has(broadcast) { fail error.not_found() }
    if filter.from is some(from) and filter.to is some(to) { check_range(from, to) }

    page = state.players.all()
      .under(broadcast)
      .page(filter.cursor, filter.limit, ((_, id), player) => {
        if not player.is_on(filter.device) { return none }
        var found = stalls_with(filter.outcome, player.history, now)
        found.retain(stall => filter.is_in_range(stall))
        if found.is_empty() { return none }
        some(StalledPlayer { id, device: player.device, stalls: found })
      })

    StallPage { players: page.items, next: page.next }
  })
}
