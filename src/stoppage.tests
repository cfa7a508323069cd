// A morning on which the line stops, followed on three displays from the first hold to the last.
import server/scenarios { kill, start }
import ./samples { morning }
import ./scenes { catch_up, dispatcher, staff, status_of, wait_until, with_platforms }
import ./ueno { Ueno, departures, rows_in }

with scenarios

fn Ueno.held(self) -> List<Text> { @trains_in_list(staff().get("{departures}?held=true")) }

// Each train that a display lists, with its remarks in Japanese and in English.
fn Ueno.board(self, display: Str) -> List<(Text, Text, Text)> {
  cycle = @poll(display)
  (trains, ja, en) = (@trains_in(cycle), rows_in(cycle, :ja), rows_in(cycle, :en))
  List.filled_by(trains.size, i => {
    (
      trains[i],
      copy ja[i].trim_prefix("{trains[i]} 高崎").trim(),
      copy en[i].trim_prefix("{trains[i]} Takasaki").trim(),
    )
  })
}

fn on_hold(train: Text) -> (Text, Text, Text) { (train, "発車時刻未定", "Delayed, time unknown") }

fn Ueno.hold_a_train(self) {
  wait_until(morning("10:00"))
  expect @patch("10:02", `{"held":true}`).json_at("held") == "true"
  for clock in ["10:00", "10:05"] {
    wait_until(morning(clock))
    expect @board("one") == [("10:10", "", ""), ("10:20", "", ""), on_hold("10:02")]

    cycle = @poll("narrow")
    expect cycle.pages[2..].map(page => page.rows)
      == [["10:02 高崎    時刻未定"], ["10:02 Takasaki Delayed"]]
    expect cycle.pages[2..].all(page => page.expires_at == cycle.issued_at + 3m)
  }
}

fn Ueno.release_it(self) {
  expect @patch("10:02", `{"held":false}`).status() == 409
  expect @patch("10:02", `{"held":false,"delay_minutes":6}`).status() == 200
  expect @board("one") == [("10:02", "6分遅れ", "6 min late"), ("10:10", "", "")]
}

fn Ueno.suspend_a_platform(edit self) {
  wait_until(morning("10:06"))
  for _, display in @displays { _ = catch_up(display) }
  expect staff().get("/displays?status=current").int_at("items.size") == 3

  suspend = "/stations/ueno/suspend"
  expect staff().post(suspend, `{"platforms":["1"]}`).status() == 403
  expect dispatcher().post(suspend, `{"platforms":["1","9"]}`).status() == 400
  expect @held() == []
  for _ in 0..2 {
    reply = dispatcher().post(suspend, `{"platforms":["1"]}`)
    expect reply.status() == 200 and reply.body == `{"suspended":["1"]}`
  }

  expect @held() == ["10:02", "10:10", "10:20", "10:40"]
  expect status_of("one") == "superseded" and status_of("two") == "current"
  expect @board("one") == [on_hold("10:02"), on_hold("10:10")]
  expect @patch("10:40", `{"held":false}`).status() == 409
  expect @enter("10:50", "1").json_at("held") == "true"
  expect @patch("10:50", `{"held":true}`).status() == 200
}

fn Ueno.restart_and_see_a_train_off(self) {
  kill()
  start([])
  wait_until(morning("10:25"))
  expect staff().get("/stations").json_at("items.0.suspended") == `["1"]`
  expect @listed("one") == ["10:02", "10:10"]

  expect @patch("10:02", `{"departed":true}`).json_at("held") == "false"
  expect @listed("one") == ["10:10", "10:20"]
  expect @patch("10:02", `{"departed":false}`).json_at("held") == "true"
  expect @listed("one") == ["10:02", "10:10"]
  expect @patch("10:02", `{"departed":true}`).status() == 200
}

fn Ueno.move_two_trains(self) {
  expect @patch("10:20", `{"platform":"2"}`).json_at("held") == "true"
  expect @patch("10:40", `{"platform":"2"}`).json_at("held") == "false"
  expect @listed("two") == ["10:30", "10:40", "10:20"]
  expect @listed("one") == ["10:40", "10:10", "10:20", "10:50"]
  for display in ["one", "two"] {
    expect @board(display)[2] == ("10:20", "2番線に変更 発車時刻未定", "Now Plat.2 Delayed")
  }
}

fn Ueno.cancel_a_train(self) {
  wait_until(morning("10:26"))
  expect @patch("10:10", `{"cancelled":true}`).json_at("held") == "false"
  took = Clock.now() - morning("10:26")
  expect @patch("10:10", `{"held":true}`).status() == 409

  wait_until(morning("10:30") + 59s)
  expect @board("one")[0] == ("10:10", "運休", "Cancelled")
  pages = @poll("one").pages
  end = pages[0].expires_at
  expect morning("10:31") <= end <= morning("10:31") + took and pages[1].expires_at == end
  wait_until(end)
  expect not @listed("one").has("10:10")
}

fn Ueno.resume(edit self) {
  wait_until(morning("10:32"))
  expect @enter("10:55", "1").json_at("held") == "true"
  expect @enter("10:33", "1").json_at("held") == "true"

  wait_until(morning("10:35"))
  expect dispatcher().post("/stations/ueno/resume", "\{}").body == `{"suspended":[]}`
  expect @held() == ["10:20", "10:33", "10:50"]
  expect @listed("one") == ["10:40", "10:55", "10:20", "10:33", "10:50"]
}

fn Ueno.forget_a_train(self) {
  wait_until(morning("10:19") + 24h)
  expect @listed("two") == ["10:20"]
  wait_until(morning("10:20") + 24h)
  expect @poll("two").pages.all(page => page.kind is :no_departures)
  expect @held() == ["10:33", "10:50"]
}

test "passengers are told of each train until it has really gone" {
  set_time_limit(2m)
  with_platforms(["1", "2"], () => {
    var ueno = Ueno {}
    ueno.install("one", ["1"])
    ueno.install("narrow", ["1"], columns: 22)
    ueno.install("two", ["2"])

    for train in ["09:55", "10:02", "10:10", "10:20", "10:40", "10:30"] {
      reply = ueno.enter(train, platform: if train == "10:30" { "2" } else { "1" })
      expect reply.json_at("held") == "false" and reply.json_at("departed") == "false"
    }

    ueno.hold_a_train()
    ueno.release_it()
    ueno.suspend_a_platform()
    ueno.restart_and_see_a_train_off()
    ueno.move_two_trains()
    ueno.cancel_a_train()
    ueno.resume()
    ueno.forget_a_train()
  })
}
