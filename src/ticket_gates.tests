// A morning at the ticket gates, which are three minutes' walk from the trains, and at two displays
// that are nearer.
import json
import server/scenarios { Reply, TestClient, kill, start }
import ./cycle { Cycle }
import ./departure { Departure, Details }
import ./samples { morning, takasaki }
import ./scenes {
  admin, catch_up, dispatcher, enter, install, poll, staff, status_of, wait_until, with_server,
}

with scenarios

const displays = "/stations/ueno/displays"

// The trains have one destination, so their times tell them apart.
table Train | clock: Str | platform: Str {
  a         | "10:05"    | "1"
  b         | "10:07"    | "2"
  c         | "10:12"    | "1"
  d         | "10:20"    | "1"
  e         | "10:40"    | "2"
}

data Ueno { gate: TestClient, bridge: TestClient, one: TestClient, paths: Map<Train, Text> = Map() }

fn put_display(id: Str, more: Str) -> Reply {
  admin().put("{displays}/{id}", `{"columns":48,"rows":2` + more + "}")
}

// The walks of the bridge, the gate and platform 1, as staff see them.
fn walks() -> List<Int> {
  reports = staff().get("/displays")
  List.filled_by(3, at => reports.int_at("items.{at}.walk_minutes"))
}

fn Ueno.enter(edit self, train: Train) {
  details = Details {
    time: morning(train.clock),
    platform: train.platform,
    destination: takasaki(),
  }

  @paths[train] = enter(Departure { details })
}

fn Ueno.path(self, train: Train) -> Text { @paths.get(train) else panic("it wasn't entered") }

fn trains_in(cycle: Cycle) -> List<Train> {
  cycle.pages.filter(page => page.language is :en).flat_map(page => page.rows).map(row => {
    Train.all.first_where(train => row.starts_with(train.clock)) else panic("that's no train")
  })
}

fn listed(display: TestClient) -> List<Train> { trains_in(poll(display)) }

fn expect_board(display: TestClient, trains: List<Train>, expires: Str) {
  cycle = poll(display)
  expect trains_in(cycle) == trains
  expect cycle.pages.all(page => page.expires_at == morning(expires))
}

fn refuse_impossible_walks() {
  for minutes in ["-1", "31", "1.5", `"3"`] {
    expect put_display("gate", `,"walk_minutes":` + minutes).status() == 400
  }

  expect walks() == [1, 3, 0]
}

fn Ueno.drop_a_train(self) {
  wait_until(morning("10:02") + 59s)
  expect_board(@gate, [:a, :b], expires: "10:03")
  wait_until(morning("10:03"))
  expect_board(@gate, [:b, :c], expires: "10:05")
  expect_board(@bridge, [:a, :c], expires: "10:05")
  expect_board(@one, [:a, :c], expires: "10:06")
  expect @path(:a).ends_with(staff().get("/stations/ueno/departures").text_at("items.0.id"))
}

fn Ueno.delay_it(self) {
  wait_until(morning("10:04"))
  expect dispatcher().patch(@path(:a), `{"delay_minutes":3}`).status() == 200
  expect listed(@gate) == [:b, :a]
  wait_until(morning("10:05"))
  expect listed(@gate) == [:a, :c]
  wait_until(morning("10:06"))
  expect listed(@gate) == [:c, :d]
}

fn Ueno.change_the_walk(self) {
  for display in [@gate, @bridge, @one] { _ = catch_up(display) }
  expect ["gate", "bridge", "one"].map(id => status_of(id)) == ["current", "current", "current"]

  expect put_display("gate", "").int_at("walk_minutes") == 0
  expect ["gate", "bridge", "one"].map(id => status_of(id)) == ["superseded", "current", "current"]
  expect trains_in(json.decode<Cycle>(staff().get("{displays}/gate/cycle").body)) == [:b, :a]

  expect put_display("gate", `,"walk_minutes":3`).status() == 200
  kill()
  start([])
  expect walks() == [1, 3, 0]
  expect listed(@gate) == [:c, :d]
}

fn Ueno.cancel_a_train(self) {
  wait_until(morning("10:09"))
  expect dispatcher().patch(@path(:c), `{"cancelled":true}`).status() == 200
  wait_until(morning("10:11"))
  expect_board(@gate, [:c, :d], expires: "10:13")
  expect poll(@gate).pages[1].rows[0].ends_with("Cancelled")
}

fn Ueno.keep_the_last_train(edit self) {
  wait_until(morning("10:19"))
  expect_board(@gate, [:d], expires: "10:21")
  @enter(:e)
  expect listed(@gate) == [:e]
  wait_until(morning("10:20"))
  expect listed(@bridge) == [:d]
}

fn refuse_empty_selections() {
  for verb in ["suspend", "resume"] {
    expect dispatcher().post("/stations/ueno/{verb}", `{"platforms":[]}`).status() == 400
    expect staff().get("/stations").json_at("items.0.suspended") == "[]"
  }
}

test "passengers are told of the trains that they can catch, and of the last" {
  set_time_limit(2m)
  with_server(() => {
    expect admin().put("/stations/ueno", `{"platforms":["1","2"]}`).status() == 201
    var ueno = Ueno {
      gate: install("gate", [], columns: 48, walk_minutes: 3),
      bridge: install("bridge", ["1"], columns: 48, walk_minutes: 1),
      one: install("one", ["1"], columns: 48),
    }

    for train in [Train.a, :b, :c, :d] { ueno.enter(train) }
    refuse_impossible_walks()
    ueno.drop_a_train()
    ueno.delay_it()
    ueno.change_the_walk()
    ueno.cancel_a_train()
    ueno.keep_the_last_train()
    refuse_empty_selections()
  })
}
