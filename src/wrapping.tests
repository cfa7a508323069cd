import unicode
import ./cells { width }
import ./samples { NarrowColumns, without_spaces }

fn wrapped(text: Str, columns: Columns) -> Text {
  wrap(text.char_list(), columns).map(row => Text.from_chars(row)).join("|")
}

test wrapped {
  "", 10                         => ""
  "Shin-Osaka", 10               => "Shin-Osaka"
  "Kagoshima-Chuo", 10           => "Kagoshima-|Chuo"
  "Please leave the station", 12 => "Please leave|the station"
  "  two   gaps   here ", 10     => "two   gaps|here"
  "Higashimatsuyama", 10         => "Higashimat|suyama"
  "地震のため運転を見合わせ", 11 => "地震のため|運転を見合|わせ"
  "運転を中止。避難を", 10       => "運転を中|止。避難を"
  "次の快速「あさま」", 10       => "次の快速|「あさま」"
}

test "rows fit, and only spaces are lost" (text: Text, columns: Columns) {
  neat = wrap(text.char_list(), columns)
  packed = pack(text.char_list(), Grid { columns, rows: 1 })
  expect packed.size <= neat.size
  for rows in [neat, packed] {
    expect rows.all(row => not row.is_empty() and width(row) <= columns)
    expect without_spaces(rows.map(row => Text.from_chars(row)).join("")) == without_spaces(text)
  }
}

// Words, marks that a row doesn't like to begin or end with, and spaces of both widths.
const scraps: List<Text> = [
  "Leave",
  "a",
  "運転見合せ",
  "線",
  "。",
  "「",
  "-",
  "10",
  " ",
  "\u{3000}",
]

test "no row begins with a space, and no wrapped one ends with one" (
  picks: List<u8>,
  columns: NarrowColumns,
) {
  chars = picks.map(pick => scraps[Int(pick) % scraps.size]).join("").char_list()
  for row in wrap(chars, columns).map(row => Text.from_chars(row)) {
    expect not row.is_empty() and row == unicode.trim(row)
  }

  expect pack(chars, Grid { columns, rows: 1 }).all(row => not row[0].is_space())
}
