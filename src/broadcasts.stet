// The routes by which staff register and list broadcasts.
import error
import json { Json }
import server/http { Request, Response }
import server/verbs { Verbs }
import ./queries { PageSize }
import ./staff { Staff }
import ./state { database, Broadcast, BroadcastId, Title }

pub fn add_routes(edit router: http.Router<Text>) {
  router.read("GET /broadcasts", list)
  router.write("PUT /broadcasts/:id", save)
}

data BroadcastView is Json { id: Text, title: Text, starts_at: Moment, ends_at: Moment }

fn view(id: Str, broadcast: Broadcast) -> BroadcastView {
  BroadcastView {
    id,
    title: broadcast.title,
    starts_at: broadcast.starts_at,
    ends_at: broadcast.ends_at,
  }
}

data Wanted is http.Query { cursor: Text = "", limit: PageSize = 100 }

data BroadcastPage { broadcasts: List<BroadcastView>, next: Text? }
BroadcastPage is Json { writes_null = true }

fn list(_: Staff, request: Request, wanted: Wanted) -> BroadcastPage {
  database.read(request, state => {
    page =
      state.broadcasts.all().page(wanted.cursor, wanted.limit, (id, each) => some(view(id, each)))
    BroadcastPage { broadcasts: page.items, next: page.next }
  })
}

data Listing is Json { title: Title, starts_at: Moment, ends_at: Moment }

fn save(caller: Staff, request: Request, id: BroadcastId, listing: Listing) -> Response {
  Listing { title, starts_at, ends_at } = listing
  if ends_at <= starts_at { fail error.bad_request("ends_at has to be after starts_at") }
  broadcast = Broadcast { title, starts_at, ends_at }

  database.write(request, caller, (state, _) => {
    status: u16 = if state.broadcasts.has(id) { 200 } else { 201 }
    state.broadcasts.put(id, broadcast)
    http.json_of(status, view(id, broadcast))
  })
}
