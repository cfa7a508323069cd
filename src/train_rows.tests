import ./cells { Columns, RowCount }
import ./samples { bilingual, cancelled, delayed, held, moved, narita, train }

fn drawn(
  departure: Departure,
  columns: Columns,
  rows: RowCount,
  language: Language = :en,
  names_platform: Bool = false,
) -> Text {
  laid_out = lay_out(Grid { columns, rows }, departure, language, names_platform)
  laid_out.map(row => Text.from_chars(row)).join("|")
}

fn express() -> Departure {
  var departure = train("18:05", "1", narita())
  departure.details.service = bilingual("特別快速", "特快", "Special Rapid", "Rapid")
  departure
}

test "the wording gets shorter as the display gets narrower" {
  expect drawn(express(), 45, 2) == "18:05 Special Rapid Narita Airport Terminal 1"
  expect drawn(express(), 44, 2) == "18:05 Rapid Narita Airport Terminal 1"
  expect drawn(express(), 36, 2) == "18:05 Rapid Narita Airport"
  expect drawn(express(), 25, 2) == "18:05 Narita Airport"
  expect drawn(express(), 19, 2) == "18:05|Narita Airport"
  expect drawn(express(), 12, 2) == "18:05 Narita|Airport"
}

test "Japanese characters take two cells" {
  expect drawn(express(), 36, 1, :ja) == "18:05 特別快速 成田空港第1ターミナル"
  expect drawn(express(), 35, 1, :ja) == "18:05 特快 成田空港第1ターミナル"
  expect drawn(express(), 14, 2, :ja) == "18:05 成田空港"
  expect drawn(express(), 13, 2, :ja) == "18:05|特快 成田空港"
}

test "remarks go at the right edge" {
  plain = train("18:05", "1")
  expect drawn(plain, 24, 1, names_platform: true) == "18:05 Tokyo   Platform 1"
  expect drawn(delayed(plain, 5), 24, 1, :ja) == "18:05 東京       5分遅れ"
  expect drawn(moved(plain, "3"), 24, 1, :ja) == "18:05 東京   3番線に変更"
  expect drawn(delayed(moved(plain, "3"), 5), 28, 1) == "18:05 Tokyo Now Plat.3 +5min"
  expect drawn(cancelled(delayed(moved(plain, "3"), 5)), 24, 1) == "18:05 Tokyo    Cancelled"
}

test "remarks take another row, or else another page, and never the destination's room" {
  expect drawn(moved(train("18:05", "1"), "3"), 16, 2) == "18:05 Tokyo|      Now Plat.3"
  expect drawn(moved(express(), "3"), 16, 2) == "18:05 Now Plat.3|Narita Airport"
  expect drawn(moved(express(), "3"), 12, 3) == "18:05 Narita|Airport|Now Plat.3"
  expect drawn(moved(express(), "3"), 12, 2) == "18:05 Narita|Airport|18:05 Now|Plat.3"
  expect drawn(moved(train("18:05", "1"), "3"), 16, 1) == "18:05 Tokyo|18:05 Now Plat.3"
  expect drawn(delayed(moved(express(), "3"), 5), 12, 3)
    == "18:05 Narita|Airport||18:05 Now|Plat.3 +5min"
}

test "a held train keeps its platform remark, and says that its time is unknown" {
  waiting = held(delayed(train("18:05", "1"), each(0, 5)))
  expect drawn(waiting, 33, 1) == "18:05 Tokyo Delayed, time unknown"
  expect drawn(waiting, 23, 1, :ja) == "18:05 東京 発車時刻未定"
  expect drawn(waiting, 22, 1, :ja) == "18:05 東京    時刻未定"
  expect drawn(waiting, 26, 1, names_platform: true) == "18:05 Tokyo Plat.1 Delayed"
  expect drawn(moved(waiting, "3"), 30, 1) == "18:05 Tokyo Now Plat.3 Delayed"
  expect drawn(waiting, 14, 1) == "18:05 Tokyo|18:05 Delayed"
}

test "a page has to hold the time and the short destination" {
  expect can_show(Grid { columns: 20, rows: 1 }, express().details, :en)
  expect not can_show(Grid { columns: 19, rows: 1 }, express().details, :en)
  expect can_show(Grid { columns: 14, rows: 1 }, express().details, :ja)
  expect not can_show(Grid { columns: 13, rows: 1 }, express().details, :ja)
}

test "a destination that a page can hold only by breaking a word is shown" {
  departure =
    train("18:05", "1", bilingual("東松山", "東松山", "Higashimatsuyama", "Higashimatsuyama"))
  expect can_show(Grid { columns: 11, rows: 2 }, departure.details, :en)
  expect not can_show(Grid { columns: 10, rows: 2 }, departure.details, :en)
  expect drawn(departure, 12, 2) == "18:05 Higash|imatsuyama"
  expect drawn(departure, 12, 3) == "18:05|Higashimatsu|yama"
  expect drawn(moved(departure, "3"), 12, 2) == "18:05 Higash|imatsuyama|18:05 Now|Plat.3"
}
