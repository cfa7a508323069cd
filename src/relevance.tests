import ./samples { at, cancelled, delayed, earthquake, held, moved, notice_of, train }
import ./station { Platforms }

fn two_rows_at(platforms: Platforms) -> Setup { Setup { platforms, columns: 24, rows: 2 } }

fn picked(platforms: Platforms, trains: [Departure]) -> Text {
  pick_trains(two_rows_at(platforms), trains, at("18:00"))
    .map(train => train.details.clock_time())
    .join(" ")
}

test "a display gets the next trains from its own platforms" {
  trains = [
    train("18:30", "1"),
    train("17:59", "1"),
    train("18:05", "2"),
    train("18:20", "1"),
    train("18:10", "1"),
    train("21:01", "3"),
  ]

  expect picked(["1"], trains) == "18:10 18:20"
  expect picked(["2", "3"], trains) == "18:05"
  expect picked([], trains) == "18:05 18:10"
  expect picked(["3"], trains) == "" and picked(["1"], []) == ""
}

test "a late train takes its place by when it will leave, and ties keep their order" {
  expect picked(["1"], [delayed(train("17:50", "1"), 25), train("18:10", "1")]) == "18:10 17:50"
  expect picked(["1"], [delayed(train("17:50", "1"), 20), train("18:10", "1")]) == "17:50 18:10"
}

test "cancelled trains don't hide those that run" {
  var trains = ["18:01", "18:02", "18:03", "18:50"].map(clock => cancelled(train(clock, "1")))
  trains += [train("18:30", "1"), train("18:40", "1")]
  expect picked(["1"], trains) == "18:01 18:02 18:30 18:40"
}

test "a platform change appears on each platform, however many trains come first" {
  var trains: List<Departure> = [moved(moved(train("20:00", "1"), "2"), "3")]
  for platform in ["1", "2", "3", "4"] {
    trains += ["18:10", "18:20", "18:30"].map(clock => train(clock, platform))
  }

  for platform in ["1", "2", "3"] { expect picked([platform], trains) == "18:10 18:20 20:00" }
  expect picked(["4"], trains) == "18:10 18:20"
}

test "trains that were moved away don't hide those that leave from here" {
  trains = [moved(train("18:01", "1"), "2"), moved(train("18:02", "1"), "2"), train("18:30", "1")]
  expect picked(["1"], trains) == "18:01 18:02 18:30"
}

test "held trains follow the others in timetable order, and neither kind hides the other" {
  trains = [
    held(train("17:50", "1")),
    held(delayed(train("17:30", "1"), 90)),
    held(train("17:40", "1")),
    held(train("21:01", "2")),
    train("18:30", "1"),
    train("18:40", "1"),
    train("18:50", "1"),
  ]

  expect picked(["1"], trains) == "18:30 18:40 17:30 17:40"
  expect picked(["2"], trains) == ""
}

test "every held train that has moved is listed, and counts only where it now is" {
  trains = [
    held(moved(train("17:10", "1"), "2")),
    held(train("17:20", "2")),
    held(train("17:25", "2")),
    held(train("17:30", "1")),
    held(train("17:40", "1")),
    held(moved(train("17:50", "1"), "2")),
  ]

  expect picked(["1"], trains) == "17:10 17:30 17:40 17:50"
  expect picked(["2"], trains) == "17:10 17:20 17:50"
}

test "held trains with the same time keep their order" {
  trains = ["3", "1", "2"].map(platform => held(train("17:30", platform)))
  expect pick_trains(two_rows_at([]), trains, at("18:00")) == trains[..2]
}

fn reaches(notice_platforms: Platforms, station: Str, platforms: Platforms) -> Bool {
  is_meant_for(notice_of(earthquake(), true, notice_platforms), station, two_rows_at(platforms))
}

test reaches {
  [], "ueno", ["1"]         => true
  [], "oji", []             => false
  ["1"], "ueno", []         => true
  ["1"], "ueno", ["1", "2"] => true
  ["1"], "ueno", ["2"]      => false
}
