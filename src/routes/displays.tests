import tasks
import server/scenarios { Reply, kill, start }
import /src/samples { bilingual, narita, train }
import /src/scenes {
  admin, dispatcher, enter, install, poll, shown_on, staff, with_platforms, with_ueno,
}

with scenarios

const east = "/stations/ueno/displays/east"

test "an admin registers, changes and removes a display" {
  with_ueno(() => {
    expect dispatcher().put(east, `{"columns":24,"rows":2}`).status() == 403
    added = admin().put(east, `{"columns":24,"rows":2}`)
    expect added.status() == 201 and added.json_at("languages") == `["ja","en"]`
    expect admin().put(east, `{"columns":32,"rows":3,"platforms":["3"]}`).status() == 200
    expect admin().put("/stations/ueno", `{"platforms":["1","2"]}`).status() == 409
    expect admin().delete(east).status() == 204
    expect admin().delete(east).status() == 404
  })
}

test "an impossible display is refused" {
  with_ueno(() => {
    for body in [
      `{"columns":9,"rows":2}`,
      `{"columns":24,"rows":0}`,
      `{"columns":24,"rows":2,"platforms":["9"]}`,
      `{"columns":24,"rows":2,"languages":[]}`,
      `{"columns":24,"rows":2,"languages":["ja","ja"]}`,
      `{"columns":24,"rows":2,"languages":["fr"]}`,
    ] {
      expect admin().put(east, body).status() == 400
    }
  })
}

fn put_with_walk(minutes: Str) -> Reply {
  admin().put(east, `{"columns":24,"rows":2,"walk_minutes":` + minutes + "}")
}

fn listed_walk() -> Text { staff().get("/displays").json_at("items.0.walk_minutes") }

test "a display's walk is 0 to 30 whole minutes, survives a crash, and is 0 if it's left out" {
  with_ueno(() => {
    for minutes in ["0", "30"] {
      expect put_with_walk(minutes).json_at("walk_minutes") == minutes
    }

    for minutes in ["-1", "31", "1.5", `"3"`, "null", "true"] {
      expect put_with_walk(minutes).status() == 400
    }

    kill()
    start([])
    expect listed_walk() == "30"
    expect admin().put(east, `{"columns":24,"rows":2}`).json_at("walk_minutes") == "0"
    expect listed_walk() == "0"
  })
}

fn add_small_display() -> Reply {
  admin().put(east, `{"columns":16,"rows":1,"platforms":["2"]}`)
}

fn add_long_destination() -> Reply {
  dispatcher().post("/stations/ueno/departures", json.encode(train("18:05", "1", narita()).details))
}

test "of a small display and a destination that it would cut short, the second is refused" {
  with_ueno(() => {
    replies = simulate(only: [], () => {
      tasks.map_index(2, i => if i == 0 { add_small_display() } else { add_long_destination() })
    })

    expect replies.count(reply => reply.status() == 201) == 1
    expect replies.count(reply => reply.contains("destination_too_long")) == 1
  })
}

test "a destination can't be amended to one that a display would cut short" {
  with_ueno(() => {
    expect add_small_display().status() == 201
    path = enter(train("18:05", "1"))
    refused = dispatcher().patch(path, json.object().put("destination", narita()).finish())
    expect refused.status() == 400 and refused.contains("16 by 1")
  })
}

test "a display needs room for a train only in its own languages" {
  with_platforms(["1", "2"], () => {
    display = install("east", ["1"], columns: 14, rows: 1, languages: [:ja])
    destination = bilingual("成田空港", "成田空港", "Narita Airport", "Narita Airport")
    _ = enter(train("18:30", "1", destination))
    expect shown_on(display) == ["18:30 成田空港"]
    before = poll(display).version

    refused = admin().put(east, `{"platforms":["1"],"columns":14,"rows":1}`)
    expect refused.status() == 400 and refused.text_at("error") == "destination_too_long"
    expect shown_on(display) == ["18:30 成田空港"] and poll(display).version == before
  })
}
