// The route to which players post their events.
import error
import json { Json }
import uuid { Uuid }
import server/http { Anyone, Request, Response }
import server/rate
import server/rules
import server/verbs { Verbs }
import ./event { PostedEvent }
import ./intake { Recorded }
import ./quota
import ./state { database, BroadcastId, Device }

pub fn add_routes(edit router: http.Router<Text>) {
  // Players run in many sites' pages, add fields of their own, and often close as they post.
  options = http.Options { max_body: 256 << 10, ignores_unknown_names: true, slow: :finish }
  router.any_origin(open => {
    open.with(options, group => {
      // allow(mass-assignment): A PostedEvent has only what its player says.
      group.write("POST /broadcasts/:broadcast/players/:id/events", receive)
    })
  })
}

// A mobile network can put tens of thousands of viewers behind one address.
type Posts {}
Posts is http.Limit { rate = rate.Rate { name: "posts", n: 5000, per: 1s } }

// A session that's dated in the future stays open until then. This allows for a wrong time zone.
const max_clock_lead = 24h

type BatchEvents = List<PostedEvent> where 1 <= it.size <= 1000, "must have 1 to 1000 events"
data Batch is Json { device: Device, events: BatchEvents }
data Receipt is Json { next_seq: Int }

fn receive(
  _: Anyone<Posts>,
  request: Request,
  broadcast: BroadcastId,
  id: Uuid,
  batch: Batch,
) -> Response {
  address = request.source()
  events = batch.events.map(posted => posted.event())

  // The events' numbers already make a repeat harmless.
  database.write(request, rules.no_caller().ignore_idempotency_key(), (state, tx) => {
    if not state.broadcasts.has(broadcast) { fail error.not_found() }
    if events.any(event => event.at_ms > (tx.now + max_clock_lead).ms()) {
      fail error.bad_request("An event is dated more than a day ahead.", code: "future_event")
    }

    if not quota.has_room(state.spending, address, tx.now) {
      fail error.with_retry_after(error.new(429, "too_many"), 1s)
    }

    Recorded { player, replayed_events } =
      intake.record(edit state, broadcast, id, batch.device, events)
    work = quota.work_of(events.size, replayed_events, player.history)
    quota.charge(edit state.spending, address, tx.now, work)
    http.json_of(200, Receipt { next_seq: player.next_seq })
  })
}
