import ./cells { Columns, RowCount }
import ./samples { drawn, drawn_rows, earthquake }

fn earthquake_on(columns: Columns, rows: RowCount, language: Language) -> List<Page> {
  topic = Topic { kind: :urgent, language, ends_at: none }
  message_pages(Grid { columns, rows }, topic, earthquake().of(language))
}

test "a message is long if it fits on a page, and otherwise short but whole" {
  expect drawn(earthquake_on(32, 2, :ja))
    == ["地震が発生しました。係員の指示に|従って避難してください。"]
  expect drawn(earthquake_on(32, 2, :en)) == ["Earthquake. Leave the station."]
  expect drawn(earthquake_on(12, 2, :en)) == ["Earthquake.|Leave the", "station."]
}

test "a fuller page stays up for longer" {
  expect earthquake_on(32, 2, :en)[0].seconds() == 5
  expect earthquake_on(80, 2, :en)[0].seconds() == 8
}

fn fallback_on(columns: Columns, rows: RowCount, kind: Kind, language: Language) -> Text {
  drawn_rows(fallback(Grid { columns, rows }, Topic { kind, language, ends_at: none }))
}

test fallback_on {
  24, 2, :departures, :en => "Please ask staff for|train information"
  32, 1, :urgent, :ja     => "係員の案内に従ってください"
  10, 1, :urgent, :en     => "Ask staff"
  10, 1, :notice, :ja     => "係員に確認"
}

fn on_smallest_display(text: Text) -> Text {
  topic = Topic { kind: :urgent, language: :ja, ends_at: none }
  wording = Wording { long: text, short: text }
  drawn(message_pages(Grid { columns: 10, rows: 1 }, topic, wording)).join(" / ")
}

// A page with half of a number would send people to another platform, or at another time.
test on_smallest_display {
  "のりばは１２番線です" => "のりばは / １２番線で / す"
  "のりば二十三番線へ"   => "のりば / 二十三番線 / へ"
  "再開１０：３０頃"     => "再開 / １０：３０ / 頃"
  "Platform#12"          => "Platform# / 12"
}
