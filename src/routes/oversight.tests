import tasks
import server/scenarios { TestClient, kill, minute, set_disk_fault, start, wait }
import /src/samples { earthquake, notice_of, train }
import /src/scenes { admin, announce, dispatcher, enter, install, poll, staff, with_ueno }

with scenarios

fn catch_up(display: TestClient) -> Version {
  version = poll(display).version
  expect poll(display, version).version == version
  version
}

fn first_status() -> Text { staff().get("/displays").text_at("items.0.status") }

test "a display is current only once it has confirmed what it was sent" {
  with_ueno(() => {
    display = install("one", ["1"])
    expect first_status() == "unconfirmed"
    first = poll(display).version
    expect first_status() == "unconfirmed"
    _ = poll(display, first)
    expect first_status() == "current"

    _ = enter(train("18:30", "1"))
    expect first_status() == "superseded"
    second = poll(display, first).version
    expect first_status() == "superseded"
    _ = poll(display, second)
    expect first_status() == "current"
    expect staff().get("/stations/ueno/displays/one/cycle").text_at("version") == second
  })
}

test "a change supersedes just the displays that it's for, and a restart doesn't hide them" {
  with_ueno(() => {
    path = enter(train("18:30", "1"))
    for platform in ["1", "2", "3"] { _ = catch_up(install("p{platform}", [platform])) }
    _ = dispatcher().patch(path, `{"platform":"3"}`)
    kill()
    start([])

    search = "/displays?station=ueno&status=superseded&limit=1"
    first = staff().get(search)
    expect first.text_at("items.0.id") == "p1"
    second = staff().get("{search}&from={first.text_at("next")}")
    expect second.text_at("items.0.id") == "p3" and second.json_at("next") == "null"
    expect staff().get("/displays?status=current").text_at("items.0.id") == "p2"
    expect staff().get("/displays?station=uneo").status() == 404
  })
}

test "a display that may have received a withdrawn notice isn't current" {
  with_ueno(() => {
    display = install("one", ["1"])
    calm = catch_up(display)
    path = announce(notice_of(earthquake(), urgent: true))
    _ = poll(display, calm)
    _ = dispatcher().delete(path)
    expect first_status() == "superseded"
  })
}

test "a silent display is out of contact, and superseded once its train has left" {
  with_ueno(() => {
    _ = enter(train("18:05", "1"))
    _ = catch_up(install("one", ["1"]))
    wait(2 * minute)
    expect first_status() == "out_of_contact"
    wait(5 * minute)
    expect first_status() == "superseded"
  })
}

test "a display whose replies are all lost isn't current once its pages have expired" {
  with_ueno(() => {
    display = install("one", ["1"])
    held = poll(display, poll(display).version)
    for _ in 0..40 {
      wait(5s)
      _ = poll(display, held.version)
    }

    expect held.pages.all(page => page.expires_at < Clock.now())
    expect first_status() != "current"
  })
}

test "a display still gets its pages when the disk fails" {
  with_ueno(() => {
    display = install("one", ["1"])
    _ = announce(notice_of(earthquake(), urgent: true))
    set_disk_fault(each(:full, :error))
    expect poll(display.with_timeout(5s)).pages[0].kind is :urgent
    set_disk_fault(:ok)
  })
}

test "a display that got a notice while the disk was failing isn't current once it's withdrawn" {
  with_ueno(() => {
    display = install("one", ["1"])
    calm = catch_up(display)
    path = announce(notice_of(earthquake(), urgent: true))
    set_disk_fault(each(:full, :error))
    expect poll(display, calm).pages[0].kind is :urgent
    set_disk_fault(:ok)
    wait(10s)

    expect dispatcher().delete(path).status() == 204
    expect first_status() == "superseded"
    wait(2 * minute)
    expect first_status() == "superseded"
  })
}

test "a new display never gets an earlier one's unsaved poll, however that one's removal went" {
  with_ueno(() => {
    display = install("one", ["1"])
    remover = admin().with_header("idempotency-key", "remove-display-one")
    set_disk_fault(:full)
    _ = catch_up(display)
    expect remover.delete("/stations/ueno/displays/one").status() == 507
    set_disk_fault(:ok)
    wait(10s)
    expect first_status() == "current"

    _ = simulate(() => {
      tasks.all(
        () => display.post("/poll", "\{}"),
        () => remover.delete("/stations/ueno/displays/one"),
      )
    })

    wait(10s)
    expect remover.delete("/stations/ueno/displays/one").status() == 204
    _ = install("one", ["1"])
    expect staff().get("/displays").json_at("items.0.last_poll_at") == "null"
  })
}

test "displays that poll together on a full disk are all remembered" {
  with_ueno(() => {
    displays = ["1", "2", "3"].map(platform => install("p{platform}", [platform]))
    set_disk_fault(:full)
    _ = simulate(only: [], () => tasks.map_index(3, i => catch_up(displays[i])))
    set_disk_fault(:ok)
    expect staff().get("/displays?status=current").int_at("items.size") == 3
  })
}

test "a poll that races a notice is current only if it got the notice" {
  with_ueno(() => {
    display = install("one", ["1"])
    calm = catch_up(display)
    (polled, _) = simulate(only: [], () => {
      tasks.all(() => poll(display, calm), () => announce(notice_of(earthquake(), urgent: true)))
    })

    _ = poll(display, polled.version)
    expect first_status() == if polled.pages[0].kind is :urgent { "current" } else { "superseded" }
  })
}

test "a poll that races its display's removal leaves nothing behind" {
  with_ueno(() => {
    display = install("one", ["1"])
    _ = simulate(only: [], () => {
      tasks.all(
        () => display.post("/poll", "\{}"),
        () => admin().delete("/stations/ueno/displays/one"),
      )
    })

    _ = install("one", ["1"])
    expect staff().get("/displays").json_at("items.0.last_poll_at") == "null"
  })
}
