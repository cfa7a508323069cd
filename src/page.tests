import ./cells { Columns, RowCount }
import ./samples { drawn, drawn_rows, earthquake, on_one_row, urgent_on }

fn earthquake_on(columns: Columns, rows: RowCount, language: Language) -> List<Page> {
  topic = Topic { kind: :urgent, language, ends_at: none }
  message_pages(Grid { columns, rows }, topic, earthquake().of(language))
}

test "a message is long if it fits on a page, and otherwise short but whole" {
  expect drawn(earthquake_on(32, 2, :ja))
    == ["地震が発生しました。係員の指示に|従って避難してください。"]
  expect drawn(earthquake_on(32, 2, :en)) == ["Earthquake. Leave the station."]
  expect drawn(earthquake_on(12, 2, :en)) == ["Earthquake.|Leave the", "station."]
}

test "a fuller page stays up for longer" {
  expect earthquake_on(32, 2, :en)[0].seconds() == 5
  expect earthquake_on(80, 2, :en)[0].seconds() == 8
}

fn fallback_on(columns: Columns, rows: RowCount, kind: Kind, language: Language) -> Text {
  drawn_rows(fallback(Grid { columns, rows }, Topic { kind, language, ends_at: none }))
}

test fallback_on {
  24, 2, :departures, :en => "Please ask staff for|train information"
  32, 1, :urgent, :ja     => "係員の案内に従ってください"
  10, 1, :urgent, :en     => "Ask staff"
  10, 1, :notice, :ja     => "係員に確認"
}

test "a full-width space is dropped where a row breaks, and takes two cells within one" {
  wording = Wording { long: "高崎線運転見合せ\u{3000}再開は未定です。", short: "運休" }
  expect urgent_on(Grid { columns: 16, rows: 2 }, wording) == "高崎線運転見合せ|再開は未定です。"
  expect on_one_row(16, "高崎線運転見合せ\u{3000}") == "高崎線運転見合せ"
  expect on_one_row(24, "運休\u{3000}高崎線") == "運休\u{3000}高崎線"
  expect on_one_row(11, "Take\u{3000}a train") == "Take\u{3000}a / train"
  expect on_one_row(11, "Trains\u{3000}late") == "Trains / late"
}

test "a hyphen between letters may end a row" {
  expect on_one_row(24, "Please use the Keihin-Tohoku Line")
    == "Please use the Keihin- / Tohoku Line"
}
