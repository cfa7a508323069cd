import server/scenarios { anonymous, kill, start }
import /src/scenes { admin, dispatcher, staff, with_server }

with scenarios

test "an admin adds a station, and it survives a crash" {
  with_server(() => {
    expect admin().put("/stations/ueno", `{"platforms":["1","2"]}`).status() == 201
    kill()
    start([])
    replaced = admin().put("/stations/ueno", `{"platforms":["1","2","12A"]}`)
    expect replaced.status() == 200
    expect replaced.body == `{"id":"ueno","platforms":["1","2","12A"]}`
    expect staff().get("/stations").json_at("items.0") == replaced.body
  })
}

test "nobody else can add a station" {
  with_server(() => {
    body = `{"platforms":["1"]}`
    expect anonymous().put("/stations/ueno", body).status() == 401
    expect staff().put("/stations/ueno", body).status() == 403
    expect dispatcher().put("/stations/ueno", body).status() == 403
  })
}

test "badly written names are refused" {
  with_server(() => {
    expect admin().put("/stations/Ueno", `{"platforms":["1"]}`).status() == 404
    for platforms in [`["1","1"]`, `[""]`, `["１"]`, `["12345"]`] {
      expect admin().put("/stations/ueno", `{"platforms":` + platforms + "}").status() == 400
    }
  })
}
