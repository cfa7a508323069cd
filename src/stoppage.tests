// A morning on which the line stops, followed on three displays from the first hold to the last.
import json
import server/scenarios { Reply, TestClient, kill, start }
import ./departure { Details }
import ./samples { morning, takasaki }
import ./scenes {
  admin, catch_up, dispatcher, install, poll, staff, status_of, wait_until, with_server,
}

with scenarios

const departures = "/stations/ueno/departures"

// The trains have one destination, so their times tell them apart.
table Train | clock: Str | platform: Str {
  z         | "09:55"    | "1"
  a         | "10:02"    | "1"
  b         | "10:10"    | "1"
  c         | "10:20"    | "1"
  d         | "10:40"    | "1"
  e         | "10:30"    | "2"
  f         | "10:50"    | "1"
  g         | "10:55"    | "1"
  h         | "10:33"    | "1"
}

data Ueno { one: TestClient, narrow: TestClient, two: TestClient, ids: Map<Train, Text> = Map() }

fn Ueno.enter(edit self, train: Train) -> Reply {
  details = Details {
    time: morning(train.clock),
    platform: train.platform,
    destination: takasaki(),
  }

  reply = dispatcher().post(departures, json.encode(details))
  @ids[train] = reply.text_at("id")
  reply
}

fn Ueno.patch(self, train: Train, body: Str) -> Reply {
  dispatcher().patch("{departures}/{@ids.get(train) else panic("it wasn't entered")}", body)
}

fn Ueno.held(self) -> List<Train> {
  reply = staff().get("{departures}?held=true")
  List.filled_by(reply.int_at("items.size"), i => {
    id = reply.text_at("items.{i}.id")
    Train.all.first_where(train => @ids.get(train) == id) else panic("that's no train of ours")
  })
}

// Each train that a display lists, with its remarks in Japanese and in English.
fn board(display: TestClient) -> List<(Train, Text, Text)> {
  pages = poll(display).pages
  ja = pages.filter(page => page.language is :ja).flat_map(page => page.rows)
  en = pages.filter(page => page.language is :en).flat_map(page => page.rows)
  List.filled_by(ja.size, i => {
    train = Train.all.first_where(it => ja[i].starts_with(it.clock)) else panic("that's no train")
    (
      train,
      copy ja[i].trim_prefix("{train.clock} 高崎").trim(),
      copy en[i].trim_prefix("{train.clock} Takasaki").trim(),
    )
  })
}

fn listed(display: TestClient) -> List<Train> { board(display).map(line => line.0) }

fn on_hold(train: Train) -> (Train, Text, Text) { (train, "発車時刻未定", "Delayed, time unknown") }

fn Ueno.hold_a_train(self) {
  wait_until(morning("10:00"))
  expect @patch(:a, `{"held":true}`).json_at("held") == "true"
  for clock in ["10:00", "10:05"] {
    wait_until(morning(clock))
    expect board(@one) == [(:b, "", ""), (:c, "", ""), on_hold(:a)]

    cycle = poll(@narrow)
    expect cycle.pages[2..].map(page => page.rows)
      == [["10:02 高崎    時刻未定"], ["10:02 Takasaki Delayed"]]
    expect cycle.pages[2..].all(page => page.expires_at == cycle.issued_at + 3m)
  }
}

fn Ueno.release_it(self) {
  expect @patch(:a, `{"held":false}`).status() == 409
  expect @patch(:a, `{"held":false,"delay_minutes":6}`).status() == 200
  expect board(@one) == [(:a, "6分遅れ", "6 min late"), (:b, "", "")]
}

fn Ueno.suspend_a_platform(edit self) {
  wait_until(morning("10:06"))
  for display in [@one, @narrow, @two] { _ = catch_up(display) }
  expect staff().get("/displays?status=current").int_at("items.size") == 3

  suspend = "/stations/ueno/suspend"
  expect staff().post(suspend, `{"platforms":["1"]}`).status() == 403
  expect dispatcher().post(suspend, `{"platforms":["1","9"]}`).status() == 400
  expect @held() == []
  for _ in 0..2 {
    reply = dispatcher().post(suspend, `{"platforms":["1"]}`)
    expect reply.status() == 200 and reply.body == `{"suspended":["1"]}`
  }

  expect @held() == [:a, :b, :c, :d]
  expect status_of("one") == "superseded" and status_of("two") == "current"
  expect board(@one) == [on_hold(:a), on_hold(:b)]
  expect @patch(:d, `{"held":false}`).status() == 409
  expect @enter(:f).json_at("held") == "true"
  expect @patch(:f, `{"held":true}`).status() == 200
}

fn Ueno.restart_and_see_a_train_off(self) {
  kill()
  start([])
  wait_until(morning("10:25"))
  expect staff().get("/stations").json_at("items.0.suspended") == `["1"]`
  expect listed(@one) == [:a, :b]

  expect @patch(:a, `{"departed":true}`).json_at("held") == "false"
  expect listed(@one) == [:b, :c]
  expect @patch(:a, `{"departed":false}`).json_at("held") == "true"
  expect listed(@one) == [:a, :b]
  expect @patch(:a, `{"departed":true}`).status() == 200
}

fn Ueno.move_two_trains(self) {
  expect @patch(:c, `{"platform":"2"}`).json_at("held") == "true"
  expect @patch(:d, `{"platform":"2"}`).json_at("held") == "false"
  expect listed(@two) == [:e, :d, :c] and listed(@one) == [:d, :b, :c, :f]
  for display in [@one, @two] {
    expect board(display)[2] == (:c, "2番線に変更 発車時刻未定", "Now Plat.2 Delayed")
  }
}

fn Ueno.cancel_a_train(self) {
  wait_until(morning("10:26"))
  expect @patch(:b, `{"cancelled":true}`).json_at("held") == "false"
  took = Clock.now() - morning("10:26")
  expect @patch(:b, `{"held":true}`).status() == 409

  wait_until(morning("10:30") + 59s)
  expect board(@one)[0] == (:b, "運休", "Cancelled")
  pages = poll(@one).pages
  end = pages[0].expires_at
  expect morning("10:31") <= end <= morning("10:31") + took and pages[1].expires_at == end
  wait_until(end)
  expect not listed(@one).has(:b)
}

fn Ueno.resume(edit self) {
  wait_until(morning("10:32"))
  expect @enter(:g).json_at("held") == "true" and @enter(:h).json_at("held") == "true"

  wait_until(morning("10:35"))
  expect dispatcher().post("/stations/ueno/resume", "\{}").body == `{"suspended":[]}`
  expect @held() == [:c, :h, :f] and listed(@one) == [:d, :g, :c, :h, :f]
}

fn Ueno.forget_a_train(self) {
  wait_until(morning("10:19") + 24h)
  expect listed(@two) == [:c]
  wait_until(morning("10:20") + 24h)
  expect poll(@two).pages.all(page => page.kind is :no_departures)
  expect @held() == [:h, :f]
}

test "passengers are told of each train until it has really gone" {
  set_time_limit(2m)
  with_server(() => {
    expect admin().put("/stations/ueno", `{"platforms":["1","2"]}`).status() == 201
    var ueno = Ueno {
      one: install("one", ["1"], columns: 48),
      narrow: install("narrow", ["1"], columns: 22),
      two: install("two", ["2"], columns: 48),
    }

    for train in [Train.z, :a, :b, :c, :d, :e] {
      reply = ueno.enter(train)
      expect reply.json_at("held") == "false" and reply.json_at("departed") == "false"
    }

    ueno.hold_a_train()
    ueno.release_it()
    ueno.suspend_a_platform()
    ueno.restart_and_see_a_train_off()
    ueno.move_two_trains()
    ueno.cancel_a_train()
    ueno.resume()
    ueno.forget_a_train()
  })
}
