// What staff are told of a display when the service's clock is set.
import server/scenarios { move_clock, wait }
import ./samples { at, train }
import ./scenes { enter, install, poll, staff, wait_until, with_ueno }

with scenarios

fn status() -> Text { staff().get("/displays").text_at("items.0.status") }

test "a silent display stays out of contact when the clock is set back" {
  with_ueno(() => {
    display = install("one", ["1"])
    _ = enter(train("18:40", "1"))
    wait_until(at("18:10"))
    held = poll(display, poll(display))
    expect status() == "current"

    wait_until(at("18:15"))
    move_clock(-10m)
    for _ in 0..=16 {
      expect status() == "out_of_contact"
      wait(30s)
    }

    _ = poll(display, poll(display, held))
    expect status() == "current"
  })
}
