import ./departure { Departure }
import ./display { Setup }
import ./notice { Notice }
import ./plan { plan }
import ./samples { at, delayed, earthquake, lift_closed, notice_of, train }

const setup = Setup { platforms: ["1"], columns: 24, rows: 2 }

fn cycle_at(
  now: Moment,
  trains: [Departure],
  notices: [Notice],
  showing: Version? = none,
) -> Cycle {
  issue(setup.grid(), plan("ueno", setup, trains, notices, now), showing, now)
}

test "a page expires with its lease, or sooner with its train or its notice" {
  notices = [
    notice_of(earthquake(), urgent: true),
    notice_of(earthquake(), urgent: true, ends_at: at("18:10")),
    notice_of(lift_closed(), urgent: false),
  ]

  cycle = cycle_at(at("18:00"), [train("18:01", "1")], notices)
  expect cycle.cycle_seconds == 42
  expect cycle.pages.filter(page => page.language is :en).map(page => page.expires_at)
    == [at("18:30") + 42s, at("18:10"), at("18:02"), at("18:03")]
}

test "the version changes with what the pages say, and not with their lease" {
  (trains, notices) = ([train("18:30", "1")], [notice_of(earthquake(), urgent: true)])
  first = cycle_at(at("18:00"), trains, notices)
  expect cycle_at(at("18:05"), trains, notices).version == first.version

  late = cycle_at(at("18:00"), [delayed(trains[0], 2)], notices)
  expect late.version != first.version and late.urgent_version == first.urgent_version

  ending =
    cycle_at(at("18:00"), trains, [notice_of(earthquake(), urgent: true, ends_at: at("18:09"))])
  expect ending.version != first.version and ending.urgent_version != first.urgent_version
}

test "a display polls to confirm a new version, when a page ends, and otherwise every 15 seconds" {
  trains = [train("18:05", "1")]
  first = cycle_at(at("18:00"), trains, [])
  expect first.next_poll_at == at("18:00") + 1s
  expect cycle_at(at("18:01"), trains, [], first.version).next_poll_at == at("18:01") + 15s
  expect cycle_at(at("18:06") - 4s, trains, [], first.version).next_poll_at == at("18:06")
}

test "a page is sent until the instant that it ends, and never once it has" {
  (trains, notices) =
    ([train("18:05", "1")], [notice_of(earthquake(), urgent: true, ends_at: at("18:06"))])

  last = cycle_at(at("18:06") - 1us, trains, notices)
  expect last.pages.map(page => page.kind) == [:urgent, :urgent, :departures, :departures]
  expect last.pages.all(page => page.expires_at == at("18:06"))
  expect cycle_at(at("18:06"), trains, notices).pages.all(page => page.kind is :no_departures)
}
