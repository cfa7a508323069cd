// An evening on which several held trains are cancelled together.
import server/scenarios { TestClient }
import ./samples { at, train }
import ./scenes {
  body_with, dispatcher, enter, install, poll, shown_on, wait_until, with_platforms, with_ueno,
}
import ./wording { Language }

with scenarios

fn enter_held(clock: Str) -> Text {
  reply = dispatcher().post("/stations/ueno/departures", body_with(clock, `"held":true`))
  expect reply.json_at("held") == "true"
  "/stations/ueno/departures/{reply.text_at("id")}"
}

fn cancel(path: Str) {
  expect dispatcher().patch(path, `{"cancelled":true}`).status() == 200
}

// Expects the display to list just these trains, each as cancelled in both languages.
fn expect_cancelled(display: TestClient, clocks: [Str]) {
  pages = poll(display).pages
  for (language, words) in [(Language.ja, "東京運休"), (:en, "TokyoCancelled")] {
    rows = pages.filter(page => page.language == language).flat_map(page => page.rows)
    expect rows.map(row => row.replace(" ", "")) == clocks.map(clock => "{clock}{words}")
  }
}

test "those who wait for an overdue train are told that it's cancelled, however many others are" {
  with_ueno(() => {
    displays = [
      install("one", ["1"], columns: 48),
      install("hall", [], columns: 48, walk_minutes: 3),
    ]
    paths = ["17:30", "17:40", "17:50"].map(clock => enter_held(clock))

    // The five minutes count from a moment during each request.
    for path in paths[..2] { cancel(path) }
    first_two_go_by = Clock.now() + 5m
    wait_until(at("18:00") + 5s)
    cancel(paths[2])
    third_goes_by = Clock.now() + 5m
    for display in displays { expect_cancelled(display, ["17:30", "17:40", "17:50"]) }

    wait_until(first_two_go_by)
    for display in displays { expect_cancelled(display, ["17:50"]) }
    wait_until(third_goes_by)
    for display in displays {
      expect poll(display).pages.all(page => page.kind is :no_departures)
    }
  })
}

test "held trains that are cancelled before they're overdue are listed as other cancelled ones are" {
  with_ueno(() => {
    display = install("one", ["1"], columns: 48)
    paths = ["18:20", "18:30", "18:40"].map(clock => enter(train(clock, "1")))
    expect dispatcher().post("/stations/ueno/suspend", `{"platforms":["1"]}`).status() == 200
    wait_until(at("18:10"))
    for path in paths { cancel(path) }
    expect_cancelled(display, ["18:20", "18:30"])
  })
}

// The pages of a display of one row, with single spaces between their words.
fn lines_on(display: TestClient) -> List<Text> {
  shown_on(display).map(row => row.words().list().join(" "))
}

test "a cancelled held train is listed where it is or was, and is held again if it's reinstated" {
  with_platforms(["1", "2"], () => {
    one = install("one", ["1"], columns: 48, rows: 1, languages: [:en])
    two = install("two", ["2"], columns: 48, rows: 1, languages: [:en])
    clocks = ["17:20", "17:30", "17:40", "17:50"]
    paths = clocks.map(clock => enter_held(clock))
    expect dispatcher().patch(paths[3], `{"platform":"2"}`).status() == 200
    for path in paths { cancel(path) }

    cancelled = clocks.map(clock => "{clock} Tokyo Cancelled")
    expect lines_on(one) == cancelled and lines_on(two) == ["17:50 Tokyo Cancelled"]

    expect dispatcher().patch(paths[0], `{"cancelled":false}`).json_at("held") == "true"
    expect lines_on(one) == cancelled[1..] + ["17:20 Tokyo Delayed, time unknown"]
  })
}
