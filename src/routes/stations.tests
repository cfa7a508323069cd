import tasks
import server/scenarios { anonymous, kill, start }
import /src/samples { train }
import /src/scenes { admin, dispatcher, enter, staff, with_server, with_ueno }

with scenarios

test "an admin adds a station, and it survives a crash" {
  with_server(() => {
    expect admin().put("/stations/ueno", `{"platforms":["1","2"]}`).status() == 201
    kill()
    start([])
    replaced = admin().put("/stations/ueno", `{"platforms":["1","2","12A"]}`)
    expect replaced.status() == 200
    expect replaced.body == `{"id":"ueno","platforms":["1","2","12A"],"suspended":[]}`
    expect staff().get("/stations").json_at("items.0") == replaced.body
  })
}

test "nobody else can add a station" {
  with_server(() => {
    body = `{"platforms":["1"]}`
    expect anonymous().put("/stations/ueno", body).status() == 401
    expect staff().put("/stations/ueno", body).status() == 403
    expect dispatcher().put("/stations/ueno", body).status() == 403
  })
}

test "badly written names are refused" {
  with_server(() => {
    expect admin().put("/stations/Ueno", `{"platforms":["1"]}`).status() == 404
    for platforms in [`["1","1"]`, `[""]`, `["１"]`, `["12345"]`] {
      expect admin().put("/stations/ueno", `{"platforms":` + platforms + "}").status() == 400
    }
  })
}

//// Suspensions

fn suspended_after(verb: Str, body: Str) -> Text {
  dispatcher().post("/stations/ueno/{verb}", body).json_at("suspended")
}

fn suspended() -> Text { staff().get("/stations").json_at("items.0.suspended") }

fn held_count() -> Int {
  staff().get("/stations/ueno/departures?held=true").int_at("items.size")
}

test "platforms are suspended and resumed by name or all at once, and listed in the station's order" {
  with_ueno(() => {
    expect suspended_after("suspend", `{"platforms":["3"]}`) == `["3"]`
    expect suspended_after("suspend", `{"platforms":["3","1"]}`) == `["1","3"]`
    expect suspended_after("resume", `{"platforms":["2","3"]}`) == `["1"]`
    expect suspended_after("suspend", "\{}") == `["1","2","3"]`

    expect admin().put("/stations/ueno", `{"platforms":["3","4","2","1"]}`).status() == 200
    expect suspended() == `["3","2","1"]`
    expect admin().put("/stations/ueno", `{"platforms":["1","2"]}`).status() == 409
    expect suspended_after("resume", "\{}") == "[]"
    expect admin().put("/stations/ueno", `{"platforms":["1","2"]}`).status() == 200
  })
}

test "a refused suspension or resumption changes nothing" {
  with_ueno(() => {
    expect suspended_after("suspend", `{"platforms":["1"]}`) == `["1"]`
    verb = each("suspend", "resume")
    for body in [
      `{"platforms":["1","2","9"]}`,
      `{"platforms":[]}`,
      `{"platforms":null}`,
      `{"platform":"2"}`,
    ] {
      expect dispatcher().post("/stations/ueno/{verb}", body).status() == 400
    }

    expect staff().post("/stations/ueno/{verb}", "\{}").status() == 403
    expect dispatcher().post("/stations/oji/{verb}", "\{}").status() == 404
    expect suspended() == `["1"]`
  })
}

test "whatever fails, a suspension holds all of its trains or none" {
  with_ueno(() => {
    for platform in ["1", "2", "3"] { _ = enter(train("20:30", platform)) }
    reply = simulate(() => dispatcher().post("/stations/ueno/suspend", "\{}"))
    outcome = (suspended(), held_count())
    expect outcome == (`["1","2","3"]`, 3)
      or (outcome == ("[]", 0) and reply.end is not :status(200))
  })
}

test "trains that are entered and moved while their platform is being suspended are held" {
  with_ueno(() => {
    path = enter(train("18:30", "2"))
    _ = simulate(only: [], () => tasks.map_index(4, i => match i {
      0 => dispatcher().post("/stations/ueno/suspend", `{"platforms":["1"]}`)
      1 => dispatcher().post("/stations/ueno/suspend", `{"platforms":["3"]}`)
      2 => dispatcher().patch(path, `{"platform":"3"}`)
      else =>
        dispatcher().post("/stations/ueno/departures", json.encode(train("18:40", "1").details))
    }))

    expect suspended() == `["1","3"]` and held_count() == 2
  })
}
