import ./samples { at, delayed, moved, train }

test "a train remembers each platform that it was moved from" {
  expect not moved(train("18:05", "1"), "1").has_moved()
  expect moved(moved(train("18:05", "1"), "2"), "3").former_platforms == ["1", "2"]

  back = moved(moved(train("18:05", "1"), "2"), "1")
  expect back.has_moved() and back.concerns("1") and back.concerns("2") and not back.concerns("3")
}

test "a train is upcoming from three hours before its time until a minute after it leaves" {
  late = delayed(train("18:05", "1"), 10)
  expect not late.is_upcoming(at("15:05") - 1ms) and late.is_upcoming(at("15:05"))
  expect late.is_upcoming(at("18:16") - 1ms) and not late.is_upcoming(at("18:16"))
}

test "times are shown as in Japan" {
  clock = each("00:00", "08:59", "09:00", "23:59")
  expect delayed(train(clock, "1"), 10).clock_time() == clock
}
