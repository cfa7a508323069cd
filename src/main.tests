// Tests of the whole server. Each route's own are beside it in routes/.
import json
import server/access_test { Customer }
import server/request_search
import server/scenarios { TestClient, wait }
import ./samples { lift_closed, notice_of, train }
import ./scenes {
  admin, announce, body_with, catch_up, dispatcher, enter, install, poll, staff, with_ueno,
}

with scenarios

// Sends each kind of request once, for the two tests below to copy. Everyone works for one railway,
// so they share everything, and it's the roles that are kept apart.
fn set_up(name: Str) -> Customer {
  display = install(name, ["1"])
  _ = dispatcher().patch(enter(train("18:30", "1")), `{"platform":"2"}`)
  _ = dispatcher().post("/stations/ueno/departures", body_with("17:50", `"held":true`))
  _ = admin()
    .put("/stations/ueno/displays/{name}", `{"columns":32,"rows":3,"languages":["en","ja"]}`)
  _ = admin().put("/stations/oji", `{"platforms":["1","2"]}`)
  _ = dispatcher().post("/stations/ueno/suspend", `{"platforms":["2","3"]}`)
  _ = dispatcher().post("/stations/ueno/resume", `{"platforms":["3"]}`)
  notice = announce(notice_of(lift_closed(), urgent: false))
  _ = dispatcher().patch(notice, `{"urgent":true,"places":[{"station":"ueno"},{"station":"oji"}]}`)
  _ = catch_up(display)
  Customer {
    people: [admin(), dispatcher(), staff(), display],
    refused: [
      (dispatcher(), "PUT /stations/:station"),
      (dispatcher(), "POST PUT DELETE /stations/:station/displays/*"),
      (staff(), "POST PUT PATCH DELETE /*"),
      (display, "/* except /poll /healthz"),
    ],
  }
}

test "each role is kept to its own routes" {
  set_time_limit(5m)
  access_test.run(with_ueno, set_up, [:shared("/*")])
}

test "no sequence of requests breaks a rule or gets a 500" (seed: request_search.Seed) {
  set_time_limit(5m)
  request_search.run(with_ueno, seed, set_up)
}

// Plays a display as README.md says to, polling before each page. Returns the rows that it showed.
fn watch(display: TestClient, length: Duration) -> Set<Text> {
  var last_reply = poll(display), next = 0, seen = Set<Text>()
  until = Clock.now() + length
  while Clock.now() < until {
    fresh = poll(display, last_reply)
    if fresh.urgent_version != last_reply.urgent_version or next >= fresh.pages.size { next = 0 }
    last_reply = fresh

    page = last_reply.pages[next]
    expect Clock.now() < page.expires_at
    seen.add(page.rows.join("|"))
    wait(1s * page.seconds)
    next += 1
  }

  seen
}

test "every urgent notice gets its turn, though trains leave faster than the cycle goes round" {
  set_time_limit(2m)
  with_ueno(() => {
    display = install("one", ["1"])
    for i in 0..5 { _ = enter(train("18:0{i}", "1")) }
    for i in 0..10 {
      text = samples.bilingual("警報{i}", "警報{i}", "Alert {i}", "Alert {i}")
      _ = announce(notice_of(text, urgent: true))
    }

    seen = watch(display, 1s * poll(display).cycle_seconds)
    for i in 0..10 { expect seen.has("警報{i}") and seen.has("Alert {i}") }
  })
}

// A text with just some of its four wordings, one for each bit of `given`. Each says that number.
fn some_wordings(given: Int) -> json.Writer {
  var text = json.object()
  for i, language in ["ja", "en"] {
    lengths = (given >> (2 * i)) & 3
    var wording = json.object()
    if lengths & 1 != 0 { wording = wording.put("long", "{given}") }
    if lengths & 2 != 0 { wording = wording.put("short", "{given}") }
    if lengths != 0 { text = text.object(language, wording) }
  }

  text
}

test "a text's four wordings always come from one request" {
  with_ueno(() => {
    field = each("destination", "service", "text")
    (list, path) = if field == "text" {
      ("/notices", announce(notice_of(lift_closed(), urgent: true)))
    } else {
      ("/stations/ueno/departures", enter(train("18:30", "1")))
    }

    all_four = 0b1111
    for given in reverse 0..=all_four {
      reply = dispatcher().patch(path, json.object().object(field, some_wordings(given)).finish())
      expect staff().get(list).json_at("items.0.{field}") == some_wordings(all_four).finish()
      expect reply.status() == if given == all_four { 200 } else { 400 }
      if given != all_four { expect reply.text_at("field").starts_with("{field}.") }
    }
  })
}
