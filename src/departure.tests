import ./samples { at, delayed, held, moved, train }

test "a train remembers each platform that it was moved from" {
  expect not moved(train("18:05", "1"), "1").has_moved()
  expect moved(moved(train("18:05", "1"), "2"), "3").former_platforms == ["1", "2"]

  back = moved(moved(train("18:05", "1"), "2"), "1")
  expect back.has_moved() and back.concerns("1") and back.concerns("2") and not back.concerns("3")
}

test "a train is upcoming from three hours before its time until a minute after it leaves" {
  late = delayed(train("18:05", "1"), 10)
  expect not late.is_upcoming(at("15:05") - 1ms) and late.is_upcoming(at("15:05"))
  expect late.is_upcoming(at("18:16") - 1ms) and not late.is_upcoming(at("18:16"))
}

test "a held train is upcoming from three hours before its time until a day after it" {
  waiting = held(delayed(train("18:05", "1"), each(0, 1_440)))
  expect not waiting.is_upcoming(at("15:05") - 1ms) and waiting.is_upcoming(at("15:05"))

  end = at("18:05") + 24h
  expect waiting.is_upcoming(end - 1ms) and waiting.is_held(end - 1ms)
  expect waiting.has_gone(end) and not waiting.is_held(end)
  expect waiting.forgotten_at() == end + 24h
}

test "times are shown as in Japan" {
  clock = each("00:00", "08:59", "09:00", "23:59")
  expect delayed(train(clock, "1"), 10).details.clock_time() == clock
}
