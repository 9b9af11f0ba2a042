// Runs the real server on a simulated network, disk and clock, with a broadcast called gala.
import server/scenarios { Reply, TestClient, as_user, move_clock }
import ../../main

const editor_token = "editor-token-for-the-tests"
const engineer_token = "engineer-token-for-the-tests"

pub const token_settings: List<Text> = [
  "EDITOR_TOKENS=aino:{editor_token}",
  "ENGINEER_TOKENS=eero:{engineer_token}",
]

pub fn with_server(scene: fn()) { scenarios.run(main.main, settings: token_settings, scene) }

pub fn with_token(name: Str, token: Str) -> TestClient {
  as_user(name).with_header("authorization", "Bearer {token}")
}

pub fn editor() -> TestClient { with_token("aino", editor_token) }
pub fn engineer() -> TestClient { with_token("eero", engineer_token) }

// A scene's clock begins just after 09:00 on this day.
pub const gala =
  `{"title":"Linnan juhlat","starts_at":"2027-03-01T09:00:00Z","ends_at":"2027-03-01T09:05:00Z"}`

pub fn add_gala() -> Reply { editor().put("/broadcasts/gala", gala) }

pub fn with_past_gala(scene: fn()) {
  with_server(() => {
    _ = add_gala()
    move_clock(10m)
    scene()
  })
}

// The gala is over, and lasted three minutes.
pub fn with_short_gala(scene: fn()) {
  with_past_gala(() => {
    _ = editor().put("/broadcasts/gala", gala.replace("09:05", "09:03"))
    scene()
  })
}

pub const nine_oclock = 1_803_891_600_000

pub fn moment(ms_after_nine: Int) -> Moment { Moment.from_ms(nine_oclock + ms_after_nine) }
pub fn range(from_ms: Int, to_ms: Int) -> Text { "from={moment(from_ms)}&to={moment(to_ms)}" }
