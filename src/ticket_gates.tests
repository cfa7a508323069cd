// A morning at the ticket gates, which are three minutes' walk from the trains, and at two displays
// that are nearer.
import json
import server/scenarios { Reply, kill, start }
import ./cycle { Cycle }
import ./samples { morning }
import ./scenes { admin, catch_up, dispatcher, staff, status_of, wait_until, with_platforms }
import ./ueno { Ueno, departures }

with scenarios

const displays = "/stations/ueno/displays"

fn put_display(id: Str, more: Str) -> Reply {
  admin().put("{displays}/{id}", `{"columns":48,"rows":2` + more + "}")
}

// The walks of the bridge, the gate and platform 1, as staff see them.
fn walks() -> List<Int> {
  reports = staff().get("/displays")
  List.filled_by(3, at => reports.int_at("items.{at}.walk_minutes"))
}

fn Ueno.expect_board(self, display: Str, trains: List<Text>, expires: Str) {
  cycle = @poll(display)
  expect @trains_in(cycle) == trains
  expect cycle.pages.all(page => page.expires_at == morning(expires))
}

fn refuse_impossible_walks() {
  for minutes in ["-1", "31", "1.5", `"3"`] {
    expect put_display("gate", `,"walk_minutes":` + minutes).status() == 400
  }

  expect walks() == [1, 3, 0]
}

fn Ueno.drop_a_train(self) {
  wait_until(morning("10:02") + 59s)
  @expect_board("gate", ["10:05", "10:07"], expires: "10:03")
  wait_until(morning("10:03"))
  @expect_board("gate", ["10:07", "10:12"], expires: "10:05")
  @expect_board("bridge", ["10:05", "10:12"], expires: "10:05")
  @expect_board("one", ["10:05", "10:12"], expires: "10:06")
  expect @trains_in_list(staff().get(departures))[0] == "10:05"
}

fn Ueno.delay_it(self) {
  wait_until(morning("10:04"))
  expect @patch("10:05", `{"delay_minutes":3}`).status() == 200
  expect @listed("gate") == ["10:07", "10:05"]
  wait_until(morning("10:05"))
  expect @listed("gate") == ["10:05", "10:12"]
  wait_until(morning("10:06"))
  expect @listed("gate") == ["10:12", "10:20"]
}

fn Ueno.change_the_walk(self) {
  for _, display in @displays { _ = catch_up(display) }
  expect ["gate", "bridge", "one"].map(id => status_of(id)) == ["current", "current", "current"]

  expect put_display("gate", "").int_at("walk_minutes") == 0
  expect ["gate", "bridge", "one"].map(id => status_of(id)) == ["superseded", "current", "current"]
  preview = json.decode<Cycle>(staff().get("{displays}/gate/cycle").body)
  expect @trains_in(preview) == ["10:07", "10:05"]

  expect put_display("gate", `,"walk_minutes":3`).status() == 200
  kill()
  start([])
  expect walks() == [1, 3, 0]
  expect @listed("gate") == ["10:12", "10:20"]
}

fn Ueno.cancel_a_train(self) {
  wait_until(morning("10:09"))
  expect @patch("10:12", `{"cancelled":true}`).status() == 200
  wait_until(morning("10:11"))
  @expect_board("gate", ["10:12", "10:20"], expires: "10:13")
  expect @poll("gate").pages[1].rows[0].ends_with("Cancelled")
}

fn Ueno.keep_the_last_train(edit self) {
  wait_until(morning("10:19"))
  @expect_board("gate", ["10:20"], expires: "10:21")
  _ = @enter("10:40", "2")
  expect @listed("gate") == ["10:40"]
  wait_until(morning("10:20"))
  expect @listed("bridge") == ["10:20"]
}

fn refuse_empty_selections() {
  for verb in ["suspend", "resume"] {
    expect dispatcher().post("/stations/ueno/{verb}", `{"platforms":[]}`).status() == 400
    expect staff().get("/stations").json_at("items.0.suspended") == "[]"
  }
}

test "passengers are told of the trains that they can catch, and of the last" {
  set_time_limit(2m)
  with_platforms(["1", "2"], () => {
    var ueno = Ueno {}
    ueno.install("gate", [], walk_minutes: 3)
    ueno.install("bridge", ["1"], walk_minutes: 1)
    ueno.install("one", ["1"])

    for (train, platform) in [("10:05", "1"), ("10:07", "2"), ("10:12", "1"), ("10:20", "1")] {
      _ = ueno.enter(train, platform)
    }

    refuse_impossible_walks()
    ueno.drop_a_train()
    ueno.delay_it()
    ueno.change_the_walk()
    ueno.cancel_a_train()
    ueno.keep_the_last_train()
    refuse_empty_selections()
  })
}
