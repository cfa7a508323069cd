import ./samples { at, cancelled, delayed, earthquake, held, moved, notice_of, train }
import ./station { Platforms }

fn two_rows_at(platforms: Platforms) -> Setup { Setup { platforms, columns: 24, rows: 2 } }

fn picked(platforms: Platforms, trains: [Departure]) -> Text {
  pick_trains(two_rows_at(platforms), trains, at("18:00"))
    .map(listed => listed.train.details.clock_time())
    .join(" ")
}

test "a display gets the next trains from its own platforms" {
  trains = [
    train("18:30", "1"),
    train("17:59", "1"),
    train("18:05", "2"),
    train("18:20", "1"),
    train("18:10", "1"),
    train("21:01", "3"),
  ]

  expect picked(["1"], trains) == "18:10 18:20"
  expect picked(["2", "3"], trains) == "18:05"
  expect picked([], trains) == "18:05 18:10"
  expect picked(["3"], trains) == "" and picked(["1"], []) == ""
}

test "a late train takes its place by when it will leave, and ties keep their order" {
  expect picked(["1"], [delayed(train("17:50", "1"), 25), train("18:10", "1")]) == "18:10 17:50"
  expect picked(["1"], [delayed(train("17:50", "1"), 20), train("18:10", "1")]) == "17:50 18:10"
}

test "cancelled trains don't hide those that run" {
  var trains = ["18:01", "18:02", "18:03", "18:50"].map(clock => cancelled(train(clock, "1")))
  trains += [train("18:30", "1"), train("18:40", "1")]
  expect picked(["1"], trains) == "18:01 18:02 18:30 18:40"
}

test "a platform change appears on each platform, however many trains come first" {
  var trains: List<Departure> = [moved(moved(train("20:00", "1"), "2"), "3")]
  for platform in ["1", "2", "3", "4"] {
    trains += ["18:10", "18:20", "18:30"].map(clock => train(clock, platform))
  }

  for platform in ["1", "2", "3"] { expect picked([platform], trains) == "18:10 18:20 20:00" }
  expect picked(["4"], trains) == "18:10 18:20"
}

test "trains that were moved away don't hide those that leave from here" {
  trains = [moved(train("18:01", "1"), "2"), moved(train("18:02", "1"), "2"), train("18:30", "1")]
  expect picked(["1"], trains) == "18:01 18:02 18:30"
}

test "held trains follow the others in timetable order, and neither kind hides the other" {
  trains = [
    held(train("17:50", "1")),
    held(delayed(train("17:30", "1"), 90)),
    held(train("17:40", "1")),
    held(train("21:01", "2")),
    train("18:30", "1"),
    train("18:40", "1"),
    train("18:50", "1"),
  ]

  expect picked(["1"], trains) == "18:30 18:40 17:30 17:40"
  expect picked(["2"], trains) == ""
}

test "every held train that has moved is listed, and counts only where it now is" {
  trains = [
    held(moved(train("17:10", "1"), "2")),
    held(train("17:20", "2")),
    held(train("17:25", "2")),
    held(train("17:30", "1")),
    held(train("17:40", "1")),
    held(moved(train("17:50", "1"), "2")),
  ]

  expect picked(["1"], trains) == "17:10 17:30 17:40 17:50"
  expect picked(["2"], trains) == "17:10 17:20 17:50"
}

test "a held train that's cancelled is listed once it's overdue, and takes a cancelled one's place" {
  var trains = ["17:50", "17:30", "17:59", "18:00", "18:05"].map(clock => {
    Departure { ..cancelled(train(clock, "1")), hold: :ended(:dispatcher, at("17:58")) }
  })

  trains += [train("18:30", "1"), train("18:40", "1")]
  expect picked(["1"], trains) == "17:30 17:50 17:59 18:30 18:40"
  expect picked([], trains) == picked(["1"], trains) and picked(["2"], trains) == ""
}

test "held trains with the same time keep their order" {
  trains = ["3", "1", "2"].map(platform => held(train("17:30", platform)))
  expect pick_trains(two_rows_at([]), trains, at("18:00")).map(listed => listed.train)
    == trains[..2]
}

//// A display that's three minutes from platform 1. At 18:00, the 18:02 is just out of reach.

const gate = Setup { platforms: ["1"], columns: 24, rows: 2, walk_minutes: 3 }

fn at_gate(trains: [Departure], now: Moment = at("18:00")) -> Text {
  pick_trains(gate, trains, now).map(listed => listed.train.details.clock_time()).join(" ")
}

fn running(clocks: [Str]) -> List<Departure> { clocks.map(clock => train(clock, "1")) }

test "a train that's out of reach gives its place to a later one, until it's delayed enough" {
  others = running(["18:20", "18:10"])
  expect at_gate(others + [train("18:02", "1")], at("18:00") - 1us) == "18:02 18:10"
  expect at_gate(others + [train("18:02", "1")]) == "18:10 18:20"
  expect at_gate(others + [delayed(train("18:01", "1"), 1)]) == "18:10 18:20"
  expect at_gate(others + [delayed(train("18:01", "1"), 2)]) == "18:01 18:10"
}

test "the last train stays, and so does one that leaves with it" {
  expect at_gate(running(["18:02", "18:00", "18:01"])) == "18:02"
  expect at_gate([train("18:02", "1"), delayed(train("17:52", "1"), 10)]) == "18:02 17:52"
  expect at_gate([train("18:01", "1"), delayed(train("17:52", "1"), 10)]) == "17:52"
}

test "only a running train on its own platforms and within three hours counts as later" {
  first = running(["18:01"])
  expect at_gate(first + [cancelled(train("18:10", "1"))]) == "18:01 18:10"
  expect at_gate(first + [held(train("18:10", "1"))]) == "18:01 18:10"
  expect at_gate(first + [moved(train("18:10", "1"), "2")]) == "18:01 18:10"
  expect at_gate(first + [Departure { ..train("18:10", "1"), departed_at: at("17:59") }]) == "18:01"
  expect at_gate(first + [train("18:10", "2")]) == "18:01"
  expect at_gate(first + [train("21:01", "1")]) == "18:01"
  expect at_gate(first + [train("21:00", "1")]) == "21:00"
  expect at_gate(first + [moved(train("18:10", "2"), "1")]) == "18:10"
}

test "cancelled, held and moved trains stay when they're out of reach, and hide no others" {
  others = running(["18:10", "18:20", "18:30"])
  expect at_gate(others + [cancelled(train("18:01", "1"))]) == "18:01 18:10 18:20"
  expect at_gate(others + [held(train("18:01", "1"))]) == "18:10 18:20 18:01"
  expect at_gate(others + [moved(train("18:01", "1"), "2")]) == "18:01 18:10 18:20"
  expect at_gate(others + [moved(train("18:01", "2"), "1")]) == "18:01 18:10 18:20"
}

fn first_listed_until(trains: [Departure]) -> Moment {
  pick_trains(gate, trains, at("18:00"))[0].until
}

test "a train is listed until it's due to be dropped, or else until it has gone" {
  (first, later) = (train("18:05", "1"), train("18:10", "1"))
  expect first_listed_until([first, later]) == at("18:03")
  expect first_listed_until([delayed(first, 2), later]) == at("18:05")
  expect first_listed_until([first]) == at("18:06")
  expect first_listed_until([first, cancelled(later)]) == at("18:06")
  expect first_listed_until([cancelled(first), later]) == at("18:06")
  expect first_listed_until([moved(train("18:05", "2"), "1"), later]) == at("18:06")
}

test "a last train is due to be dropped once a later one has come within three hours" {
  expect first_listed_until(running(["18:05", "21:01"])) == at("18:03")
  expect first_listed_until(running(["18:05", "21:05", "21:04"])) == at("18:04")
  expect first_listed_until(running(["18:05", "21:07"])) == at("18:06")

  // The 21:01 leaves before this one, and the 21:30 after it.
  late = delayed(train("18:05", "1"), 200)
  expect first_listed_until([late] + running(["21:01"])) == at("21:26")
  expect first_listed_until([late] + running(["21:01", "21:30"])) == at("21:23")
}

fn reaches(notice_platforms: Platforms, station: Str, platforms: Platforms) -> Bool {
  is_meant_for(notice_of(earthquake(), true, notice_platforms), station, two_rows_at(platforms))
}

test reaches {
  [], "ueno", ["1"]         => true
  [], "oji", []             => false
  ["1"], "ueno", []         => true
  ["1"], "ueno", ["1", "2"] => true
  ["1"], "ueno", ["2"]      => false
}
