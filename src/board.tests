import ./samples { at, drawn, moved, narita, train }

fn pages_until_gone(setup: Setup, trains: [Departure]) -> List<Page> {
  train_pages(setup, trains.map(it => Listed { train: it, until: it.gone_at() }))
}

test "each page of trains is followed by the same trains in the other language" {
  setup = Setup { platforms: ["1"], columns: 16, rows: 2 }
  trains = [
    train("18:05", "1"),
    train("18:10", "1"),
    train("18:15", "1", narita()),
    train("18:20", "1"),
  ]
  pages = pages_until_gone(setup, trains)
  expect drawn(pages) == [
    "18:05 東京|18:10 東京",
    "18:05 Tokyo|18:10 Tokyo",
    "18:15 成田空港",
    "18:15|Narita Airport",
    "18:20 東京",
    "18:20 Tokyo",
  ]

  // A page ends when the first of its trains has left.
  expect pages[1].topic.ends_at == at("18:06") and pages[2].topic.ends_at == at("18:16")
}

test "a display for several platforms names them, in its own languages" {
  setup = Setup { columns: 24, rows: 3, languages: [:en] }
  expect drawn(pages_until_gone(setup, [train("18:05", "1"), moved(train("18:10", "1"), "2")]))
    == ["18:05 Tokyo   Platform 1|18:10 Tokyo   Now Plat.2"]
}

test "remarks that need their own page come straight after their train" {
  setup = Setup { platforms: ["1"], columns: 16, rows: 1 }
  expect drawn(pages_until_gone(setup, [moved(train("18:05", "1"), "2")]))
    == ["18:05 東京", "18:05 →2番線", "18:05 Tokyo", "18:05 Now Plat.2"]
}
