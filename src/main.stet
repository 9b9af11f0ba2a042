// A service that rebuilds viewing sessions from video players' events, and totals them for each
// broadcast. NOTES.md has the rules that must always hold, and README.md says what checks each.

import cores
import settings
import system
import server/config
import server/http
import server/saved_state
import server/saved_state_disk
import ./broadcasts
import ./inspect
import ./players
import ./rebuild
import ./reports
import ./staff
import ./state { database }

fn add_routes(edit router: http.Router<Text>) {
  // Every other route needs a token, and only staff have those.
  claim before http.Router.adds(_, route, _) {
    route.entry is :staff | :credential
      or route.text == "POST /broadcasts/:broadcast/players/:id/events"
      or route.text == "GET /healthz"
  }

  broadcasts.add_routes(edit router)
  players.add_routes(edit router)
  reports.add_routes(edit router)
  inspect.add_routes(edit router)
  rebuild.add_job(edit router)
  router.health("/healthz", () => true)
}

fn main() {
  system.private_file_modes()  // so that this machine's other users can't read what it saves
  host = settings.host("HOST") else "127.0.0.1"
  port = settings.port("PORT") else 8080
  tokens = staff.Tokens.from_env()
  http_config = http.Config {
    max_body: 65_536,
    staff_role: staff.editor_role,
    audit_public_writes: false,  // or the log would be all heartbeats
  }

  // Check the settings first, since opening the data may upgrade it, and that can't be undone.
  http_config.validate(host)
  with saved_state.Store = saved_state_disk.open(database) {
    cores.each(config.core_count(port), _ => {
      http.serve(
        host,
        port,
        http_config,
        request => tokens.sign_in(request),
        http.coded_errors,
        add_routes,
        store: database.upkeep(),
      )
    })
  }
}
