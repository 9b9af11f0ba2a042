// Registering and listing broadcasts.
import server/scenarios { anonymous, kill, start }
import ./helpers/serving { add_gala, editor, engineer, gala, with_server }

with scenarios

test "a broadcast survives a crash, and can be corrected" {
  with_server(() => {
    expect add_gala().status() == 201
    kill()
    start([])
    corrected = engineer().put("/broadcasts/gala", gala.replace("Linnan juhlat", "Jatkot"))
    expect corrected.status() == 200 and corrected.text_at("title") == "Jatkot"
  })
}

test "a broadcast needs a plain id, a title and an end after its start" {
  with_server(() => {
    expect editor().put("/broadcasts/Gala!", gala).status() == 404
    expect editor().put("/broadcasts/gala", gala.replace("Linnan juhlat", " ")).status() == 400
    expect editor().put("/broadcasts/gala", gala.replace("09:05", "09:00")).status() == 400
  })
}

test "staff can list the broadcasts, in pages" {
  with_server(() => {
    for id in ["news", "gala"] { _ = editor().put("/broadcasts/{id}", gala) }
    first = editor().get("/broadcasts?limit=1")
    second = editor().get("/broadcasts?limit=1&cursor={first.text_at("next")}")
    expect first.text_at("broadcasts.0.id") == "gala"
      and second.text_at("broadcasts.0.id") == "news"
    expect anonymous().get("/broadcasts").status() == 401
  })
}
