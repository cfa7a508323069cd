import ./samples { at }

const wanted: Version = "0123456789abcdef0123456789abcdef"

// The status of a display that polled `silence` ago, when its last reply was `reply_age` old.
fn status_after(silence: Duration, reply_age: Duration?, showing: Version? = wanted) -> Status {
  wall_polled_at = at("18:00")
  last_reply_at: Time? = if reply_age is some(age) { wall_polled_at - age } else { none }
  contact = Contact { wall_polled_at, showing, sent: wanted, last_reply_at }
  elapsed = Elapsed { since_poll: silence, since_reply: silence + (reply_age else 0s) }
  latest = LatestPoll { contact, timing: :since_start(elapsed) }
  status(latest, wanted, wall_ends_at: none, wall_polled_at + silence)
}

test "a display's last reply may be from no time to exactly a minute before its poll" {
  expect status_after(0s, reply_age: each(0s, 1m)) is :current
  expect status_after(0s, reply_age: each(-1us, 1m + 1us)) is :out_of_contact
}

test "out of contact comes before unconfirmed" {
  expect status_after(1m, reply_age: none) is :unconfirmed
  expect status_after(61s, reply_age: none) is :out_of_contact
  expect status_after(0s, reply_age: 15s, showing: none) is :unconfirmed
  expect status_after(0s, reply_age: 61s, showing: none) is :out_of_contact
}
