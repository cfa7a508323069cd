import ./cells { Columns, RowCount }
import ./samples { drawn, drawn_rows, earthquake }

fn earthquake_on(columns: Columns, rows: RowCount, language: Language) -> List<Page> {
  topic = Topic { kind: :urgent, language, ends_at: none }
  message_pages(Grid { columns, rows }, topic, earthquake().of(language))
}

test "a message is long if it fits on a page, and otherwise short but whole" {
  expect drawn(earthquake_on(32, 2, :ja))
    == ["地震が発生しました。係員の指示に|従って避難してください。"]
  expect drawn(earthquake_on(32, 2, :en)) == ["Earthquake. Leave the station."]
  expect drawn(earthquake_on(12, 2, :en)) == ["Earthquake.|Leave the", "station."]
}

test "a fuller page stays up for longer" {
  expect earthquake_on(32, 2, :en)[0].seconds() == 5
  expect earthquake_on(80, 2, :en)[0].seconds() == 8
}

fn fallback_on(columns: Columns, rows: RowCount, kind: Kind, language: Language) -> Text {
  drawn_rows(fallback(Grid { columns, rows }, Topic { kind, language, ends_at: none }))
}

test fallback_on {
  24, 2, :departures, :en => "Please ask staff for|train information"
  32, 1, :urgent, :ja     => "係員の案内に従ってください"
  10, 1, :urgent, :en     => "Ask staff"
  10, 1, :notice, :ja     => "係員に確認"
}

fn urgent_on(grid: Grid, wording: Wording) -> Text {
  topic = Topic { kind: :urgent, language: :ja, ends_at: none }
  drawn(message_pages(grid, topic, wording)).join(" / ")
}

fn on_one_row(columns: Columns, text: Text) -> Text {
  urgent_on(Grid { columns, rows: 1 }, Wording { long: text, short: text })
}

fn on_smallest_display(text: Text) -> Text { on_one_row(10, text) }

// A page with half of a number would send people to another platform, or at another time.
test on_smallest_display {
  "のりばは１２番線です" => "のりばは / １２番線で / す"
  "のりば二十三番線へ"   => "のりば / 二十三番線 / へ"
  "再開１０：３０頃"     => "再開 / １０：３０ / 頃"
  "Platform#12"          => "Platform# / 12"
}

test "a full-width space is dropped where a row breaks, and takes two cells within one" {
  wording = Wording { long: "高崎線運転見合せ\u{3000}再開は未定です。", short: "運休" }
  expect urgent_on(Grid { columns: 16, rows: 2 }, wording) == "高崎線運転見合せ|再開は未定です。"
  expect on_one_row(16, "高崎線運転見合せ\u{3000}") == "高崎線運転見合せ"
  expect on_one_row(24, "運休\u{3000}高崎線") == "運休\u{3000}高崎線"
  expect on_one_row(11, "Take\u{3000}a train") == "Take\u{3000}a / train"
  expect on_one_row(11, "Trains\u{3000}late") == "Trains / late"
}

test "a time stays on one row, in any numerals" {
  time = each("10時30分", "１０時３０分", "十時三十分")
  expect on_one_row(24, "高崎線の運転再開は{time}頃です") == "高崎線の運転再開は / {time}頃です"
}

test on_one_row {
  24, "高崎線の運転再開予定10時半です"   => "高崎線の運転再開予定 / 10時半です"
  24, "高崎線の遅れは最大1時間30分です"  => "高崎線の遅れは最大 / 1時間30分です"
  24, "高崎線の運転再開は午後10時です"   => "高崎線の運転再開は / 午後10時です"
  24, "高崎線の運転再開は午前零時です"   => "高崎線の運転再開は / 午前零時です"
  24, "Trains resume at 10:30 pm"        => "Trains resume at / 10:30 pm"
  24, "Trains will stop at 10 amid snow" => "Trains will stop at 10 / amid snow"
  24, "高崎線の快速は本日午後3本運休"    => "高崎線の快速は本日午後 / 3本運休"
  10, "再開午後１０時３０分"             => "再開 / 午後１０時 / ３０分"
  14, "１０：３０：４５"                 => "１０：３０： / ４５"
  10, "午後10時30分"                     => "午後 / 10時30分"
}

test "a sign is part of the number after it, and joins that to any before it" {
  expect on_one_row(24, "For help call 050-2016-1600") == "For help call / 050-2016-1600"
  expect on_one_row(20, "Points frozen at -12C") == "Points frozen at / -12C"
  expect on_one_row(20, "ホームの気温は現在－１２度です") == "ホームの気温は現在 / －１２度です"
}

test "a hyphen may end a row between letters, or in a number that's too wide for one" {
  expect on_one_row(24, "Please use the Keihin-Tohoku Line")
    == "Please use the Keihin- / Tohoku Line"
  expect on_one_row(10, "10:00-10:30") == "10:00- / 10:30"
  expect on_one_row(10, "050-2016-1600") == "050-2016- / 1600"
  expect on_one_row(12, "10:00-10:30 pm") == "10:00- / 10:30 pm"
}
