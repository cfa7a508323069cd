// Helpers for the tests that run the real server on a simulated network, disk and clock.
import json
import server/scenarios { TestClient, as_user, wait }
import ./cycle { Cycle }
import ./departure { Departure }
import ./main
import ./notice { Notice }
import ./samples { train }
import ./version { Version }
import ./wording { Language }

const tokens: List<Text> = [
  "ADMIN_TOKENS=aki:aki-0123456789abcdef",
  "DISPATCHER_TOKENS=dai:dai-0123456789abcdef",
  "STAFF_TOKENS=sho:sho-0123456789abcdef",
]

pub fn with_server(scene: fn()) { scenarios.run(main.main, settings: tokens, scene) }

pub fn holder_of(name: Str, token: Str) -> TestClient {
  as_user(name).with_header("authorization", "Bearer {token}")
}

pub fn admin() -> TestClient { holder_of("aki", "aki-0123456789abcdef") }
pub fn dispatcher() -> TestClient { holder_of("dai", "dai-0123456789abcdef") }
pub fn staff() -> TestClient { holder_of("sho", "sho-0123456789abcdef") }

// Starts a server that has the station ueno, with platforms 1 to 3.
pub fn with_ueno(scene: fn()) { with_platforms(["1", "2", "3"], scene) }

pub fn with_platforms(platforms: List<Text>, scene: fn()) {
  with_server(() => {
    station = json.object().put("platforms", platforms).finish()
    expect admin().put("/stations/ueno", station).status() == 201
    scene()
  })
}

// A wait is cut to whole milliseconds, so it's rounded up here.
pub fn wait_until(moment: Moment) {
  if Clock.now() < moment { wait(moment - Clock.now() + 999us) }
}

// Enters a departure at ueno, and returns its path.
pub fn enter(departure: Departure) -> Text {
  reply = dispatcher().post("/stations/ueno/departures", json.encode(departure.details))
  expect reply.status() == 201
  "/stations/ueno/departures/{reply.text_at("id")}"
}

// The body of a new departure from platform 1, with more fields at its end.
pub fn body_with(clock: Str, more: Str) -> Text {
  json.encode(train(clock, "1").details).trim_suffix("}") + ",{more}}"
}

// Posts a notice, and returns its path.
pub fn announce(notice: Notice) -> Text {
  reply = dispatcher().post("/notices", json.encode(notice.details))
  expect reply.status() == 201
  "/notices/{reply.text_at("id")}"
}

// Registers a display at ueno, and returns a client with its token.
pub fn install(
  id: Str,
  platforms: List<Text>,
  columns: Int = 24,
  rows: Int = 2,
  walk_minutes: Int = 0,
  languages: List<Language>? = none,
) -> TestClient {
  var setup = json.object().put("columns", columns).put("rows", rows).put("platforms", platforms)
  if walk_minutes != 0 { setup = setup.put("walk_minutes", walk_minutes) }
  if languages is some(chosen) { setup = setup.put("languages", chosen.map(it => it.name)) }

  saved = admin().put("/stations/ueno/displays/{id}", setup.finish())
  expect saved.status() == 201 and saved.int_at("walk_minutes") == walk_minutes
  holder_of(id, admin().post("/stations/ueno/displays/{id}/token", "").text_at("token"))
}

// What staff are told of a display.
pub fn status_of(id: Str) -> Text {
  reports = staff().get("/displays")
  for at in 0..reports.int_at("items.size") {
    if reports.text_at("items.{at}.id") == id { return reports.text_at("items.{at}.status") }
  }

  panic("that display isn't listed")
}

// Polls as README.md says to.
pub fn poll(display: TestClient, last_reply: Cycle? = none) -> Cycle {
  poll_saying(display, last_reply?.version, last_reply?.issued_at)
}

// Polls twice, to fetch the pages and then to confirm them. Returns the second reply.
pub fn catch_up(display: TestClient, last_reply: Cycle? = none) -> Cycle {
  first = poll(display, last_reply)
  second = poll(display, first)
  expect second.version == first.version
  second
}

pub fn poll_saying(display: TestClient, showing: Version?, last_reply_at: Moment?) -> Cycle {
  body = json.object().put("showing", showing).put("last_reply_at", last_reply_at)
  reply = display.post("/poll", body.finish())
  expect reply.status() == 200
  json.try_decode<Cycle>(reply.body) else panic("the reply is not a cycle")
}

// The pages that a poll gets, with a bar between one row and the next.
pub fn shown_on(display: TestClient) -> List<Text> {
  poll(display).pages.map(page => page.rows.join("|"))
}
