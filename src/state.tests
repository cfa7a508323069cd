// These tests break each rule in `State.rules` on purpose. The routes never do, so nothing else
// would notice if a rule were weakened or removed.
import tasks
import ./access { admin_role, dispatcher_role, staff_role }
import ./display { Setup }
import ./samples { at, delayed, drawn, earthquake, held, moved, notice_of, train }

const key: Key = ("ueno", "a")

fn sample_state() -> State {
  var state = State {}
  state.stations.put("ueno", Station { platforms: ["1", "2", "3"] })
  state.departures.put(key, moved(train("18:05", "1"), "2"))
  state.notices.put("n", notice_of(earthquake(), urgent: true, ends_at: at("19:00")))
  state
}

fn is_allowed(
  role: Int,
  make_edit: fn(edit State),
  now: Moment = at("18:00"),
  who: Str = "someone",
) -> Bool {
  before = sample_state()
  var after = copy before, tx = saved_state.fake_tx(who, now, role)
  make_edit(edit after)
  saved_state.run_rules(before, after, edit tx)
  tx.broken_rule is none
}

test "only admins change stations and displays" {
  expect is_allowed(admin_role, state => state.stations.put("oji", Station { platforms: [] }))
  expect not is_allowed(dispatcher_role, state => state.stations.remove("ueno"))
  expect is_allowed(admin_role, state => add_displays(edit state, 1))
  expect not is_allowed(dispatcher_role, state => add_displays(edit state, 1))
}

fn add_displays(edit state: State, count: Int) {
  for i in 0..count {
    state.displays.put(("ueno", "{i}"), Display { setup: Setup { columns: 20, rows: 2 } })
  }
}

test "a station has at most 500 displays" {
  expect is_allowed(admin_role, state => add_displays(edit state, 500))
  expect not is_allowed(admin_role, state => add_displays(edit state, 501))
}

test "only dispatchers change departures, until they're forgotten" {
  expect is_allowed(dispatcher_role, state => state.departures.remove(key))
  expect not is_allowed(staff_role, state => state.departures.remove(key))
  expect is_allowed(0, state => state.departures.remove(key), at("18:06") + 24h)
}

test "only dispatchers suspend and resume platforms" {
  expect is_allowed(dispatcher_role, state => state.suspensions.put("ueno", ["3"]))
  expect not is_allowed(staff_role, state => state.suspensions.put("ueno", ["3"]))
}

test "a held train never just drops off" {
  var before = sample_state(), tx = saved_state.fake_tx("dai", at("18:30"), dispatcher_role)
  before.departures.put(key, held(train("18:05", "1")))

  var after = copy before
  delay = each(24, 25)
  after.departures.put(key, delayed(train("18:05", "1"), delay))
  saved_state.run_rules(before, after, edit tx)
  expect (tx.broken_rule is none) == (delay == 25)
}

test "a train remembers every platform that it has had" {
  forgetful = each(train("18:05", "2"), moved(train("18:05", "1"), "3"))
  expect not is_allowed(dispatcher_role, state => state.departures.put(key, forgetful))
}

test "a station has at most 10,000 departures" {
  count = each(9_999, 10_000)
  departure = train("18:05", "1")
  expect (count == 9_999) == is_allowed(dispatcher_role, state => {
    for i in 0..count { state.departures.put(("ueno", "{i}"), departure) }
  })
}

test "only dispatchers change notices, until they end" {
  expect is_allowed(dispatcher_role, state => state.notices.remove("n"))
  expect not is_allowed(staff_role, state => state.notices.remove("n"))
  expect is_allowed(0, state => state.notices.remove("n"), at("19:00"))
}

test "only a display says what it shows" {
  who = each("display:ueno/east", "display:ueno/west", "aki")
  latest = Contact { wall_polled_at: at("18:00"), showing: none, sent: "0".repeat(32) }
  expect (who == "display:ueno/east")
    == is_allowed(admin_role, state => state.contacts.put(("ueno", "east"), latest), who: who)
}

//// What a display's pages cost

// As many notices as ueno may have, each of them also for this many stations and platforms.
fn state_with_wide_notices(stations: Int, platforms: Int) -> State {
  var state = State {}, wide = notice_of(earthquake(), urgent: true)
  named: station.Platforms = List.filled_by(platforms, i => "{i}")
  elsewhere = List.filled_by(stations, i => notice.Place { station: "s{i}", platforms: named })
  wide.details.places.edit_value(places => { places = places + elsewhere })
  for i in 0..40 {
    wide.details.urgent = i < 20
    state.notices.put("{i}", wide)
  }

  state
}

fn pages_within_a_megabyte(state: State) -> List<Page> {
  setup = Setup { platforms: ["1"], columns: 24, rows: 2 }
  tasks.isolated(
    limits: tasks.Limits { memory: 1 << 20 },
    () => state.pages_for("ueno", setup, at("18:00")),
  )
}

test "notices for a whole line don't make a poll costly" {
  expect pages_within_a_megabyte(state_with_wide_notices(499, 10)).size == 82
}

type OtherStations = Int where 0 <= it <= 499
type PlatformCount = Int where 0 <= it <= 100

test "wherever else notices go, a display's pages are the same, and as cheap" (
  stations: OtherStations,
  platforms: PlatformCount,
) {
  set_time_limit(2m)
  expect pages_within_a_megabyte(state_with_wide_notices(stations, platforms))
    == pages_within_a_megabyte(state_with_wide_notices(0, 0))
}

test "a stored train that isn't shown yet can end the last train's page early" {
  var state = State {}
  state.departures.put(("ueno", "a"), train("18:02", "1"))
  state.departures.put(("ueno", "b"), train("21:01", "1"))
  setup = Setup { platforms: ["1"], columns: 24, rows: 2, walk_minutes: 3 }
  pages = state.pages_for("ueno", setup, at("18:00"))
  expect drawn(pages) == ["18:02 東京", "18:02 Tokyo"]
  expect pages.all(page => page.topic.ends_at == at("18:01"))
  expect drawn(state.pages_for("ueno", setup, at("18:01"))) == ["21:01 東京", "21:01 Tokyo"]
}
