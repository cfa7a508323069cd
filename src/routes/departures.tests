import tasks
import server/scenarios { hour, move_clock, wait }
import /src/samples { bilingual, haneda, narita, train }
import /src/scenes {
  admin, body_with, dispatcher, enter, install, poll, staff, with_platforms, with_ueno,
}

with scenarios

const departures = "/stations/ueno/departures"

test "departures are listed by time, amended and deleted" {
  with_ueno(() => {
    _ = enter(train("18:30", "2"))
    path = enter(train("18:05", "1"))
    amended = dispatcher().patch(path, `{"platform":"3","delay_minutes":4}`)
    expect amended.json_at("former_platforms") == `["1"]`
    expect amended.text_at("platform") == "3" and amended.text_at("destination.ja.long") == "東京"
    expect staff().get(departures).json_at("items.0") == amended.body

    expect dispatcher().delete(path).status() == 204
    expect dispatcher().delete(path).status() == 404
    expect staff().get(departures).int_at("items.size") == 1
  })
}

test "a train that's dated last year is accepted and then deleted" {
  with_ueno(() => {
    var mistyped = train("18:30", "1")
    mistyped.details.time -= 24h * 365
    _ = enter(mistyped)
    wait(5s)
    expect staff().get(departures).int_at("items.size") == 0
  })
}

test "a bad amendment changes nothing" {
  with_ueno(() => {
    path = enter(train("18:05", "1"))
    before = staff().get(departures).body
    for patch in [
      `{"platform":"9"}`,
      `{"former_platforms":[]}`,
      `{"delay_minutes":-1}`,
      `{"delay_minutes":1441}`,
      `{"time":"18:05"}`,
      `{"cancelled":null}`,
      `{"held":null}`,
      `{"departed":null}`,
      `{"destination":null}`,
      `{"destination":{"en":{"short":""}}}`,
      `{"destination":{"ja":{"long":"大井","short":"大井"},"en":{"long":"Oi","short":""}}}`,
    ] {
      expect dispatcher().patch(path, patch).status() == 400
    }

    expect staff().patch(path, `{"cancelled":true}`).status() == 403
    expect staff().get(departures).body == before
  })
}

test "a destination is changed whole or not at all, so displays of all sizes agree" {
  with_ueno(() => {
    (small, big) = (install("small", ["1"]), install("big", ["1"], columns: 48))
    path = enter(train("18:30", "1", narita()))
    before = staff().get(departures).body

    long_ones = `{"ja":{"long":"羽田空港第3ターミナル"},"en":{"long":"Haneda Airport Terminal 3"}}`
    refused = dispatcher().patch(path, `{"delay_minutes":5,"destination":` + long_ones + "}")
    expect refused.status() == 400 and refused.text_at("field").starts_with("destination.")
    expect staff().get(departures).body == before

    whole = json.object().put("destination", haneda()).finish()
    expect dispatcher().patch(path, whole).status() == 200
    expect poll(small).pages.flat_map(page => page.rows)
      == ["18:30 羽田空港", "18:30 Haneda Airport"]
    expect poll(big).pages.flat_map(page => page.rows)
      == ["18:30 羽田空港第3ターミナル", "18:30 Haneda Airport Terminal 3"]
  })
}

test "a service is changed whole, left out or removed" {
  with_ueno(() => {
    path = enter(train("18:30", "1"))
    rapid = bilingual("快速", "快速", "Rapid", "Rapid")
    expect dispatcher().patch(path, json.object().put("service", rapid).finish()).status() == 200

    refused = dispatcher().patch(path, `{"service":{"en":{"long":"Local","short":"Local"}}}`)
    expect refused.status() == 400 and refused.text_at("field") == "service.ja"
    expect dispatcher().patch(path, `{"delay_minutes":5}`).json_at("service") == json.encode(rapid)

    expect dispatcher().patch(path, `{"service":null}`).status() == 200
    expect not staff().get(departures).body.contains("service")
  })
}

test "a departure with an extreme time can still be listed and amended" {
  with_ueno(() => {
    path = enter(train("18:05", "1"))
    time = each("9999-12-31T23:59:59Z", "9999-12-31T23:59:59-09:00", "0000-01-01T00:00:00+09:00")
    reply = dispatcher().patch(path, json.object().put("time", time).finish())
    expect reply.status() == if time.ends_with("Z") { 200 } else { 400 }
    expect dispatcher().patch(path, `{"delay_minutes":1440}`).status() == 200
    expect staff().get(departures).int_at("items.size") == 1
  })
}

test "amendments made at the same time are all kept" {
  with_ueno(() => {
    path = enter(train("18:05", "1"))
    patches = [`{"platform":"2"}`, `{"delay_minutes":7}`, `{"platform":"3"}`]
    _ = simulate(only: [], () => tasks.map_index(3, i => dispatcher().patch(path, patches[i])))
    saved = staff().get(departures)
    expect saved.int_at("items.0.delay_minutes") == 7
    expect (saved.text_at("items.0.platform"), saved.json_at("items.0.former_platforms")) is (
      "3",
      `["1","2"]`,
    ) | ("2", `["1","3"]`)
  })
}

test "whatever fails, an acknowledged departure is kept and a retry doesn't enter it twice" {
  with_ueno(() => {
    client = dispatcher().with_header("idempotency-key", "k")
    body = json.encode(train("23:05", "1").details)
    reply = simulate(() => client.post(departures, body))
    if reply.end is :status(201) { expect staff().get(departures).contains(reply.text_at("id")) }

    expect client.post(departures, body).status() == 201
    expect staff().get(departures).int_at("items.size") == 1
  })
}

test "a platform can't be removed until its trains are forgotten, a day after they leave" {
  with_ueno(() => {
    _ = enter(train("18:05", "3"))
    wait(24 * hour)
    expect admin().put("/stations/ueno", `{"platforms":["1","2"]}`).status() == 409
    wait(hour)
    expect staff().get(departures).int_at("items.size") == 0
    expect admin().put("/stations/ueno", `{"platforms":["1","2"]}`).status() == 200
  })
}

test "a bad field in a new departure is named" {
  with_ueno(() => {
    (field, value) = each(("departed", "null"), ("left", "true"), ("service", "3"))
    refused = dispatcher().post(departures, body_with("18:05", "\"{field}\":{value}"))
    expect refused.status() == 400 and refused.text_at("field") == field
  })
}

test "a train that has departed has gone at once, until that's undone" {
  with_ueno(() => {
    display = install("one", ["1"])
    early = dispatcher().post(departures, body_with("18:10", `"departed":true`))
    expect early.json_at("departed") == "true"
    path = enter(train("18:30", "1"))
    expect poll(display).pages[0].rows == ["18:30 東京"]

    expect dispatcher().patch(path, `{"departed":true}`).json_at("departed") == "true"
    expect dispatcher().patch(path, `{"delay_minutes":0}`).json_at("departed") == "true"
    move_clock(-10m)
    expect poll(display).pages[0].kind is :no_departures

    expect dispatcher().patch(path, `{"departed":false}`).json_at("departed") == "false"
    expect poll(display).pages[0].rows == ["18:30 東京"]
  })
}

test "a train is forgotten a day after it was first said to have departed" {
  with_ueno(() => {
    path = enter(train("23:00", "1"))
    for _ in 0..2 {
      expect dispatcher().patch(path, `{"departed":true}`).status() == 200
      wait(11 * hour)
    }

    expect staff().get(departures).int_at("items.size") == 1
    wait(3 * hour)
    expect staff().get(departures).int_at("items.size") == 0
  })
}

test "held trains are listed apart, a page at a time, until their day is up" {
  with_ueno(() => {
    for clock in ["17:30", "17:50"] {
      expect dispatcher().post(departures, body_with(clock, `"held":true`)).json_at("held")
        == "true"
    }

    _ = enter(train("17:40", "1"))
    first = staff().get("{departures}?held=true&limit=1")
    second = staff().get("{departures}?held=true&limit=1&from={first.text_at("next")}")
    expect second.text_at("items.0.time").contains("08:50") and second.json_at("next") == "null"
    expect staff().get("{departures}?held=false").int_at("items.size") == 1
    expect staff().get("{departures}?held=yes,please").status() == 400

    wait(24 * hour)
    expect staff().get("{departures}?held=true").int_at("items.size") == 0
    expect staff().get(departures).int_at("items.size") == 2
    wait(24 * hour)
    expect staff().get(departures).int_at("items.size") == 0
  })
}

test "a refused hold or release changes nothing" {
  with_ueno(() => {
    id = dispatcher().post(departures, body_with("17:30", `"held":true`)).text_at("id")
    before = staff().get(departures).body
    for patch in [`{"held":false,"platform":"2"}`, `{"held":true,"cancelled":true}`] {
      expect dispatcher().patch("{departures}/{id}", patch).status() == 409
    }

    both = body_with("18:30", `"held":true,"departed":true`)
    expect dispatcher().post(departures, both).status() == 409
    expect staff().get(departures).body == before
  })
}

test "an empty amendment leaves a held train as it was" {
  with_platforms(["1", "2"], () => {
    entered = dispatcher().post(departures, body_with("18:30", `"held":true`))
    amended = dispatcher().patch("{departures}/{entered.text_at("id")}", "\{}")
    expect amended.status() == 200 and amended.body == entered.body
    expect amended.json_at("held") == "true"
  })
}
