// What staff are told of a display when the service's clock is set.
import json
import server/scenarios { TestClient, kill, move_clock, start, wait }
import ./cycle { Cycle }
import ./samples { at, train }
import ./scenes { catch_up, enter, install, poll, staff, status_of, wait_until, with_ueno }

with scenarios

test "a silent display stays out of contact when the clock is set back" {
  with_ueno(() => {
    display = install("one", ["1"])
    _ = enter(train("18:40", "1"))
    wait_until(at("18:10"))
    last_reply = catch_up(display)
    expect status_of("one") == "current"

    wait_until(at("18:15"))
    move_clock(-10m)
    for _ in 0..=16 {
      expect status_of("one") == "out_of_contact"
      wait(30s)
    }

    _ = catch_up(display, last_reply)
    expect status_of("one") == "current"
  })
}

// Runs a scene from when a display has just become current, and gives it the display's last reply.
fn with_current_display(scene: fn(TestClient, Cycle)) {
  with_ueno(() => {
    display = install("one", ["1"])
    _ = enter(train("18:40", "1"))
    scene(display, catch_up(display))
  })
}

test "the minute of silence is a real one, whichever way the clock is set" {
  with_current_display((_, _) => {
    move_clock(each(-10m, -30s, 90s))
    wait(59s)
    expect status_of("one") == "current"
    wait(2s)
    expect status_of("one") == "out_of_contact"
  })
}

test "a display isn't current once the clock is set past its pages' expiry" {
  with_current_display((_, _) => {
    move_clock(3m)
    expect status_of("one") == "out_of_contact"
  })
}

test "setting the clock back doesn't bring back a page that the display has let expire" {
  with_current_display((display, last_reply) => {
    wait_until(at("18:40") + 50s)
    _ = catch_up(display, last_reply)
    move_clock(-10m)
    expect status_of("one") == "current"
    wait(10s)
    expect status_of("one") == "out_of_contact"
  })
}

test "setting the clock back doesn't make an old reply pass for a new one" {
  with_current_display((display, last_reply) => {
    wait(5m)
    move_clock(-5m)
    for _ in 0..3 {
      _ = poll(display, last_reply)
      expect status_of("one") == "out_of_contact"
      wait(5s)
    }
  })
}

test "a display that's silent for a minute after a restart is out of contact, whatever the clock reads" {
  with_current_display((_, _) => {
    kill()
    start([])
    wait(61s)
    move_clock(-61s)
    expect status_of("one") == "out_of_contact"
  })
}

test "setting the clock back doesn't change which displays have polled since the start" {
  with_ueno(() => {
    display = install("one", ["1"])
    last_reply = catch_up(display)
    kill()
    move_clock(-30s)
    start([])
    expect status_of("one") == "unconfirmed"

    move_clock(-1h)
    _ = catch_up(display, last_reply)
    expect status_of("one") == "current"
  })
}

table Span | length: Duration {
  brief    | 25s
  medium   | 50s
  long     | 200s
}

// `pass_unseen` lets time pass, and then sets the clock back by as much.
type Step =
  | poll
  | lose_reply
  | pass(Span)
  | pass_unseen(Span)
  | set_back(Span)
  | set_forward(Span)
  | restart

type Steps = List<Step> where it.size <= 12

// What has really happened, by a clock that nobody sets.
data Truth {
  last_reply: Cycle,
  received_at: MonotonicTime,
  polled_at: MonotonicTime,
  started_at: MonotonicTime,
}

fn Truth.expect_told(self) {
  clock = json.decode<Cycle>(staff().get("/stations/ueno/displays/one/cycle").body).issued_at
  now = Clock.monotonic()
  told = status_of("one")
  if now - @polled_at > 1m { expect told != "current" }
  if now - max(@polled_at, @started_at) > 1m { expect told is "out_of_contact" | "superseded" }
  if told != "current" { return }

  // No page has expired by the service's clock, or by the display's count from its last reply. The
  // service can't tell how old a reply from before it started really is.
  expect @last_reply.pages.all(page => clock < page.expires_at)
  if @started_at < @received_at {
    expect @last_reply.pages.all(
      page => @last_reply.issued_at + (now - @received_at) < page.expires_at
    )
  }
}

test "however the clock is set, a current display has polled lately and its pages haven't expired" (
  has_a_train: Bool,
  steps: Steps,
) {
  set_time_limit(2m)
  with_ueno(() => {
    started_at = Clock.monotonic()
    display = install("one", ["1"])
    if has_a_train { _ = enter(train("18:00", "1")) }
    last_reply = catch_up(display)
    now = Clock.monotonic()
    var truth = Truth { last_reply, received_at: now, polled_at: now, started_at }
    for step in steps {
      match step {
        :poll | :lose_reply => {
          reply = poll(display, truth.last_reply)
          truth.polled_at = Clock.monotonic()
          if step is :poll {
            (truth.last_reply, truth.received_at) = (reply, truth.polled_at)
          }
        }
        :pass(span) => wait(span.length)
        :pass_unseen(span) => {
          wait(span.length)
          move_clock(-span.length)
        }
        :set_back(span) => move_clock(-span.length)
        :set_forward(span) => move_clock(span.length)
        :restart => {
          kill()
          start([])
          truth.started_at = Clock.monotonic()
        }
      }

      truth.expect_told()
    }

    _ = catch_up(display, truth.last_reply)
    expect status_of("one") == "current"
  })
}
