import tasks
import server/scenarios {
  DiskFault, TestClient, kill, minute, power_loss, set_disk_fault, start, wait,
}
import /src/samples { earthquake, notice_of, train }
import /src/scenes {
  admin, announce, catch_up, dispatcher, enter, install, poll, poll_saying, staff, status_of,
  with_ueno,
}

with scenarios

test "a display is current only once it has confirmed what it was sent" {
  with_ueno(() => {
    display = install("one", ["1"])
    expect status_of("one") == "unconfirmed"
    wait(2 * minute)
    expect status_of("one") == "unconfirmed"
    first = poll(display)
    expect status_of("one") == "unconfirmed"
    _ = poll(display, first)
    expect status_of("one") == "current"

    _ = enter(train("18:30", "1"))
    expect status_of("one") == "superseded"
    second = poll(display, first)
    expect status_of("one") == "superseded"
    _ = poll(display, second)
    expect status_of("one") == "current"
    expect staff().get("/stations/ueno/displays/one/cycle").text_at("version") == second.version
  })
}

test "a change supersedes just the displays that it's for, and a restart doesn't hide them" {
  with_ueno(() => {
    path = enter(train("18:30", "1"))
    for platform in ["1", "2", "3"] { _ = catch_up(install("p{platform}", [platform])) }
    _ = dispatcher().patch(path, `{"platform":"3"}`)
    expect staff().get("/displays?status=current").text_at("items.0.id") == "p2"
    kill()
    start([])

    search = "/displays?station=ueno&status=superseded&limit=1"
    first = staff().get(search)
    expect first.text_at("items.0.id") == "p1"
    second = staff().get("{search}&from={first.text_at("next")}")
    expect second.text_at("items.0.id") == "p3" and second.json_at("next") == "null"
    expect staff().get("/displays?status=unconfirmed").text_at("items.0.id") == "p2"
    expect staff().get("/displays?station=uneo").status() == 404
  })
}

test "after a restart, a display is unconfirmed until it polls" {
  with_ueno(() => {
    (small, big) = (install("small", ["1"]), install("big", ["1"], columns: 48))
    _ = enter(train("18:30", "1"))
    (big_reply, small_reply) = (catch_up(big), catch_up(small))
    before = staff().get("/displays").body
    kill()
    start([])
    expect staff().get("/displays").body == before.replace(`"current"`, `"unconfirmed"`)
    expect staff().get("/displays?status=unconfirmed").int_at("items.size") == 2

    _ = poll(small, small_reply)
    expect staff().get("/displays?status=current").text_at("items.0.id") == "small"
    wait(big_reply.issued_at + 61s - Clock.now())
    expect staff().get("/displays?status=out_of_contact").text_at("items.0.id") == "big"
  })
}

test "a display that may have received a withdrawn notice isn't current" {
  with_ueno(() => {
    display = install("one", ["1"])
    calm = catch_up(display)
    path = announce(notice_of(earthquake(), urgent: true))
    _ = poll(display, calm)
    _ = dispatcher().delete(path)
    expect status_of("one") == "superseded"
  })
}

test "a silent display is out of contact, and superseded once its train has left" {
  with_ueno(() => {
    _ = enter(train("18:05", "1"))
    _ = catch_up(install("one", ["1"]))
    wait(2 * minute)
    expect status_of("one") == "out_of_contact"
    wait(5 * minute)
    expect status_of("one") == "superseded"
  })
}

test "a display whose replies are all lost isn't current once its pages have expired" {
  with_ueno(() => {
    display = install("one", ["1"])
    last_reply = catch_up(display)
    for _ in 0..40 {
      wait(5s)
      _ = poll(display, last_reply)
    }

    expect last_reply.pages.all(page => page.expires_at < Clock.now())
    expect status_of("one") == "out_of_contact"
  })
}

test "staff see when a display last had a reply, and it's unconfirmed if it doesn't say" {
  with_ueno(() => {
    (small, big) = (install("small", ["1"]), install("big", ["1"], columns: 48))
    _ = enter(train("18:30", "1"))
    first = poll(small)
    _ = poll(small, first)
    expect poll_saying(big, poll(big).version, last_reply_at: none).pages[0].kind is :departures

    reports = staff().get("/displays")
    expect reports.text_at("items.0.status") == "unconfirmed"
    expect reports.json_at("items.0.last_reply_at") == "null"
    expect reports.text_at("items.1.status") == "current"
    expect reports.json_at("items.1.last_reply_at") == json.encode(first.issued_at)

    for not_a_time in [`"soon"`, "0", `"9999-12-31T23:59:59-09:00"`] {
      expect small.post("/poll", `{"last_reply_at":` + not_a_time + "}").status() == 400
    }

    expect staff().get("/displays").body == reports.body
  })
}

test "a display is out of contact after a minute with no reply, and still gets its pages" {
  with_ueno(() => {
    display = install("one", ["1"])
    _ = enter(train("18:30", "1"))
    last_reply = catch_up(display)
    for seconds in 5..=65 by 5 {
      // A poll takes a moment to arrive. src/contact.tests has the exact minute.
      wait(last_reply.issued_at + 1s * seconds - 10ms - Clock.now())
      lost = poll(display, last_reply)
      expect lost.version == last_reply.version and lost.next_poll_at == lost.issued_at + 15s
      expect status_of("one") == if seconds <= 60 { "current" } else { "out_of_contact" }
    }

    _ = catch_up(display)
    expect status_of("one") == "current"
  })
}

test "a display whose last reply is in the future is out of contact, unless it's superseded" {
  with_ueno(() => {
    display = install("one", ["1"])
    path = enter(train("18:30", "1"))
    _ = poll_saying(display, poll(display).version, last_reply_at: Clock.now() + 1h)
    expect status_of("one") == "out_of_contact"
    _ = dispatcher().patch(path, `{"delay_minutes":5}`)
    expect status_of("one") == "superseded"
  })
}

test "a display still gets its pages when the disk fails" {
  with_ueno(() => {
    display = install("one", ["1"])
    _ = announce(notice_of(earthquake(), urgent: true))
    set_disk_fault(each(:full, :error))
    expect poll(display.with_timeout(5s)).pages[0].kind is :urgent
    set_disk_fault(:ok)
  })
}

test "a display that got a notice while the disk was failing isn't current once it's withdrawn" {
  with_ueno(() => {
    display = install("one", ["1"])
    calm = catch_up(display)
    path = announce(notice_of(earthquake(), urgent: true))
    set_disk_fault(each(:full, :error))
    expect poll(display, calm).pages[0].kind is :urgent
    set_disk_fault(:ok)
    wait(10s)

    expect dispatcher().delete(path).status() == 204
    expect status_of("one") == "superseded"
    wait(2 * minute)
    expect status_of("one") == "superseded"
  })
}

test "a display that got a notice while the disk was failing isn't current after a restart" {
  with_ueno(() => {
    display = install("one", ["1"])
    calm = catch_up(display)
    path = announce(notice_of(earthquake(), urgent: true))
    set_disk_fault(each(:full, :error))
    expect poll(display, calm).pages[0].kind is :urgent
    power_loss()
    set_disk_fault(:ok)
    start([])

    expect dispatcher().delete(path).status() == 204
    expect status_of("one") == "unconfirmed"
  })
}

test "a poll that was held up by the disk doesn't hide what the next one was sent" {
  with_ueno(() => {
    display = install("one", ["1"])
    var late = train("21:00", "1")
    late.details.time += 3s  // It appears between the two polls below.
    path = enter(late)
    calm = catch_up(display)

    fault: DiskFault = each(:full, :error)
    set_disk_fault(:slow(20s))
    (_, retried) = tasks.all(
      () => poll(display, calm),  // The display gives up on this one.
      () => {
        wait(5s)
        set_disk_fault(fault)
        poll(display, calm)
      },
    )

    expect retried.pages[0].kind is :departures
    set_disk_fault(:ok)
    wait(30s)

    expect dispatcher().delete(path).status() == 204
    expect status_of("one") == "superseded"
  })
}

test "whatever the disk does to a display's overlapping polls, staff see the last that was issued" {
  set_time_limit(2m)
  faults = List<DiskFault>.filled_by(3, _ => each(:ok, :slow(8s), :full, :error))
  with_ueno(() => {
    display = install("one", ["1"])
    issued = tasks.map_index(faults.size, i => {
      wait(3s * i)
      set_disk_fault(faults[i], optional: true)
      poll(display).issued_at
    })

    set_disk_fault(:ok)
    expect staff().get("/displays").json_at("items.0.last_poll_at") == json.encode(issued.max())
  })
}

test "a new display never gets an earlier one's poll that the disk held up" {
  with_ueno(() => {
    display = install("one", ["1"])
    set_disk_fault(:slow(20s))
    _ = tasks.all(
      () => poll(display),
      () => {
        wait(5s)
        set_disk_fault(:ok)
        expect admin().delete("/stations/ueno/displays/one").status() == 204
        install("one", ["1"])
      },
    )

    expect staff().get("/displays").json_at("items.0.last_poll_at") == "null"
  })
}

test "a new display never gets an earlier one's unsaved poll, however that one's removal went" {
  with_ueno(() => {
    display = install("one", ["1"])
    remover = admin().with_header("idempotency-key", "remove-display-one")
    set_disk_fault(:full)
    _ = catch_up(display)
    expect remover.delete("/stations/ueno/displays/one").status() == 507
    set_disk_fault(:ok)
    wait(10s)
    expect status_of("one") == "current"

    _ = simulate(() => {
      tasks.all(
        () => display.post("/poll", "\{}"),
        () => remover.delete("/stations/ueno/displays/one"),
      )
    })

    wait(10s)
    expect remover.delete("/stations/ueno/displays/one").status() == 204
    _ = install("one", ["1"])
    expect staff().get("/displays").json_at("items.0.last_poll_at") == "null"
  })
}

test "displays that poll together on a full disk are all remembered" {
  with_ueno(() => {
    displays = ["1", "2", "3"].map(platform => install("p{platform}", [platform]))
    set_disk_fault(:full)
    _ = simulate(only: [], () => tasks.map_index(3, i => catch_up(displays[i])))
    set_disk_fault(:ok)
    expect staff().get("/displays?status=current").int_at("items.size") == 3
  })
}

test "a poll that races a notice is current only if it got the notice" {
  with_ueno(() => {
    display = install("one", ["1"])
    calm = catch_up(display)
    (polled, _) = simulate(only: [], () => {
      tasks.all(() => poll(display, calm), () => announce(notice_of(earthquake(), urgent: true)))
    })

    _ = poll(display, polled)
    expect status_of("one")
      == if polled.pages[0].kind is :urgent { "current" } else { "superseded" }
  })
}

test "a poll that races its display's removal leaves nothing behind" {
  with_ueno(() => {
    display = install("one", ["1"])
    _ = simulate(only: [], () => {
      tasks.all(
        () => display.post("/poll", "\{}"),
        () => admin().delete("/stations/ueno/displays/one"),
      )
    })

    _ = install("one", ["1"])
    expect staff().get("/displays").json_at("items.0.last_poll_at") == "null"
  })
}
