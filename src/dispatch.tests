import ./samples { at, held, train }

// Applies each PATCH at its time, starting from this train.
fn after(
  take departure: Departure,
  patches: [(Str, Amendment)],
  suspended: List<Platform> = [],
) -> Departure {
  for (clock, asked) in patches { departure = amended(departure, asked, suspended, at(clock)) }
  departure
}

fn waiting() -> Departure { held(train("18:05", "1")) }

const cancel = Amendment { cancelled: true }
const reinstate = Amendment { cancelled: false }
const depart = Amendment { departed: true }
const come_back = Amendment { departed: false }
const let_go = Amendment { held: false }

test "holding a train that has dropped off brings it back, and a new time or delay leaves it held" {
  back = after(train("18:05", "1"), [("18:30", Amendment { held: true })])
  expect back.is_held(at("18:30")) and back.is_upcoming(at("18:30"))

  asked = each(Amendment { time: at("19:00") }, Amendment { delay_minutes: 60 })
  expect after(back, [("18:31", asked)]).is_held(at("23:00"))
}

test "a train can be released only if it's then not overdue" {
  expect amended(waiting(), let_go, [], at("18:06") - 1ms).gone_at() == at("18:06")
  expect amended(waiting(), let_go, [], at("18:06")) fails error.Error { status: 409, .. }

  late = after(waiting(), [("18:30", Amendment { held: false, delay_minutes: 25 })])
  expect not late.is_held(at("18:30")) and late.gone_at() == at("18:31")

  long_ago = Amendment { held: false, time: at("18:05") - 30h }
  expect amended(waiting(), long_ago, [], at("18:00")) fails error.Error { status: 409, .. }
}

test "releasing a train that isn't held changes nothing" {
  gone = each(train("18:05", "1"), after(waiting(), [("18:29", each(cancel, depart))]))
  expect after(gone, [("18:30", let_go)]) == gone
}

test "a cancelled or departed train can't be held" {
  ending = each(cancel, depart)
  both = Amendment { ..ending, held: true }
  expect after(waiting(), [("18:00", both)]) fails error.Error { status: 409, .. }
  expect after(waiting(), [
    ("18:00", ending),
    ("18:01", Amendment { held: true }),
  ]) fails error.Error { status: 409, .. }
}

test "a held train that's cancelled goes five minutes later, or when it's overdue" {
  asked = Amendment { cancelled: true, held: each(none, false) }
  expect after(waiting(), [("18:00", asked)]).gone_at() == at("18:06")
  expect after(waiting(), [("18:03", asked)]).gone_at() == at("18:08")
  expect after(waiting(), [("18:30", asked), ("18:33", asked)]).gone_at() == at("18:35")
  expect after(train("18:05", "1"), [("18:03", asked)]).gone_at() == at("18:06")
}

test "a held train that departs is kept for a day from then" {
  left = after(waiting(), [("23:00", Amendment { departed: true, held: each(none, false) })])
  expect not left.is_held(at("23:00")) and left.forgotten_at() == at("23:00") + 24h
}

test "undoing what ended a hold holds the train again just if it's overdue" {
  (ending, undoing) = each((cancel, reinstate), (depart, come_back))
  ended = after(waiting(), [("18:00", ending)])
  expect after(ended, [("18:05", undoing)]) == train("18:05", "1")
  expect after(ended, [("18:06", undoing)]) == waiting()
  expect after(ended, [("18:06", Amendment { ..undoing, held: false })]) fails error.Error {
    status: 409,
    ..,
  }

  expect after(train("18:05", "1"), [("18:00", ending), ("18:06", undoing)]).has_gone(at("18:06"))
}

test "a train that was both cancelled and departed is held again once both are undone" {
  (first, second) = each((reinstate, come_back), (come_back, reinstate))
  ended = after(waiting(), [("18:30", cancel), ("18:31", depart), ("18:32", first)])
  expect not ended.is_held(at("18:32")) and after(ended, [("18:40", second)]) == waiting()
}

test "once a held train's day is up, it isn't held again by a new time, or shown as cancelled" {
  now = at("18:05") + 24h
  expect amended(waiting(), each(cancel, let_go, Amendment { held: true }), [], now).gone_at()
    == now
  expect amended(waiting(), Amendment { time: now + 1h }, [], now).hold is none
}

//// With platform 1 suspended

fn while_suspended(departure: Departure, patches: [(Str, Amendment)]) -> Departure {
  after(departure, patches, suspended: ["1"])
}

fn stranded() -> Departure {
  while_suspended(train("18:05", "1"), [("18:00", Amendment {})])
}

const move_on = Amendment { platform: "1" }
const move_off = Amendment { platform: "2" }

test "a train that's moved, reinstated or delayed onto the platform is held, unless it has gone" {
  (departure, asked) = each(
    (train("18:05", "2"), move_on),
    (after(train("18:05", "1"), [("18:00", cancel)]), reinstate),
    (after(train("18:05", "1"), [("18:00", depart)]), come_back),
    (train("17:55", "1"), Amendment { delay_minutes: 10 }),
  )

  expect while_suspended(departure, [("18:05", asked)]).is_held(at("18:30"))
  expect while_suspended(departure, [("18:06", asked)]).has_gone(at("18:06"))
  expect while_suspended(departure, [
    ("18:05", Amendment { ..asked, held: false }),
  ]) fails error.Error { status: 409, .. }
}

test "moving a train off the platform releases it, unless it's overdue or a dispatcher held it" {
  expect while_suspended(stranded(), [("18:05", move_off)]).hold is none
  expect while_suspended(stranded(), [("18:06", Amendment { ..move_off, delay_minutes: 1 })]).hold
    is none
  expect while_suspended(stranded(), [("18:06", move_off)]).is_held(at("18:06"))

  pinned = while_suspended(stranded(), [("18:01", Amendment { held: true })])
  expect while_suspended(pinned, [("18:05", move_off)]).is_held(at("18:06"))
  expect while_suspended(pinned, [("18:05", Amendment { ..move_off, held: false })]).hold is none
}

test "a train that stayed held for being overdue isn't released by a later delay or move" {
  later = Amendment { delay_minutes: 30, platform: each("2", "3") }
  expect while_suspended(stranded(), [("18:06", move_off), ("18:07", later)]).is_held(at("19:00"))
}
