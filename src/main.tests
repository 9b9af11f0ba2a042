// These tests run the real server on a simulated network, disk and clock.
import server/scenarios { Reply, TestClient, anonymous, as_user, kill, start }

with scenarios

const editor_token = "editor-token-for-the-tests"
const engineer_token = "engineer-token-for-the-tests"

fn with_server(scene: fn()) {
  tokens: List<Text> = [
    "EDITOR_TOKENS=aino:{editor_token}",
    "ENGINEER_TOKENS=eero:{engineer_token}",
  ]
  scenarios.run(main, settings: tokens, scene)
}

fn with_token(name: Str, token: Str) -> TestClient {
  as_user(name).with_header("authorization", "Bearer {token}")
}

fn editor() -> TestClient { with_token("aino", editor_token) }
fn engineer() -> TestClient { with_token("eero", engineer_token) }

// A scene's clock begins just after 09:00 on this day.
const gala =
  `{"title":"Linnan juhlat","starts_at":"2027-03-01T09:00:00Z","ends_at":"2027-03-01T09:05:00Z"}`

fn add_gala() -> Reply { editor().put("/broadcasts/gala", gala) }

test "a broadcast survives a crash, and can be corrected" {
  with_server(() => {
    expect add_gala().status() == 201
    kill()
    start([])
    corrected = engineer().put("/broadcasts/gala", gala.replace("Linnan juhlat", "Jatkot"))
    expect corrected.status() == 200 and corrected.text_at("title") == "Jatkot"
  })
}

test "only staff can register a broadcast" {
  with_server(() => {
    expect anonymous().put("/broadcasts/gala", gala).status() == 401
    expect with_token("eve", "a-token-that-nobody-has").put("/broadcasts/gala", gala).status()
      == 401
  })
}

test "a broadcast needs a plain id, a title and an end after its start" {
  with_server(() => {
    expect editor().put("/broadcasts/Gala!", gala).status() == 404
    expect editor().put("/broadcasts/gala", gala.replace("Linnan juhlat", " ")).status() == 400
    expect editor().put("/broadcasts/gala", gala.replace("09:05", "09:00")).status() == 400
  })
}
