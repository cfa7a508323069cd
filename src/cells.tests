import unicode

fn width_of(text: Str) -> Int { width(text.char_list()) }

test width_of {
  ""               => 0
  "Tokyo"          => 5
  "Tōkyō"          => 5
  "東京"           => 4
  "ﾄｳｷｮｳ"          => 5
  "のぞみ１号"     => 10
  "𠮷田"           => 4
  "→※○×"           => 8
  "£¢¬·½"          => 10
  "10:05 成田空港" => 14
}

// The proofs measure rows by `char_width`, so this checks it against Unicode's own tables.
test "nothing is narrow but ASCII, Latin letters and half-width katakana" {
  for code in 0x80..0x11_0000 {
    c = Char.of(u32(code)) else continue
    if char_width(c) < 2 {
      expect (code < 0x250 and unicode.is_letter(c)) or c is '｡'..='ﾟ'
      expect unicode.char_width(c) == 1
    }
  }
}

fn wrapped(text: Str, columns: Columns) -> Text {
  wrap(text.char_list(), columns).map(row => Text.from_chars(row)).join("|")
}

test wrapped {
  "", 10                         => ""
  "Shin-Osaka", 10               => "Shin-Osaka"
  "Kagoshima-Chuo", 10           => "Kagoshima-|Chuo"
  "Please leave the station", 12 => "Please leave|the station"
  "  two   gaps   here ", 10     => "two   gaps|here"
  "Higashimatsuyama", 10         => "Higashimat|suyama"
  "地震のため運転を見合わせ", 11 => "地震のため|運転を見合|わせ"
  "運転を中止。避難を", 10       => "運転を中|止。避難を"
  "のりばは12番線", 10           => "のりばは|12番線"
  "次の快速「あさま」", 10       => "次の快速|「あさま」"
}

fn without_spaces(text: Str) -> Text { text.replace(" ", "").replace("\u{3000}", "") }

test "rows fit, and only spaces are lost" (text: Text, columns: Columns) {
  neat = wrap(text.char_list(), columns)
  packed = pack(text.char_list(), Grid { columns, rows: 1 })
  expect packed.size <= neat.size
  for rows in [neat, packed] {
    expect rows.all(row => not row.is_empty() and width(row) <= columns)
    expect without_spaces(rows.map(row => Text.from_chars(row)).join("")) == without_spaces(text)
  }
}

// Words, marks that a row doesn't like to begin or end with, and spaces of both widths.
const scraps: List<Text> = [
  "Leave",
  "a",
  "運転見合せ",
  "線",
  "。",
  "「",
  "-",
  "10",
  " ",
  "\u{3000}",
]

test "no row begins with a space, and no wrapped one ends with one" (
  picks: List<u8>,
  columns: NarrowColumns,
) {
  chars = picks.map(pick => scraps[Int(pick) % scraps.size]).join("").char_list()
  for row in wrap(chars, columns).map(row => Text.from_chars(row)) {
    expect not row.is_empty() and row == unicode.trim(row)
  }

  expect pack(chars, Grid { columns, rows: 1 }).all(row => not row[0].is_space())
}

// What may stand beside a number, including marks that a row doesn't like to begin or end with.
const neighbours = "の線ー。「」）→Pa#/- ".char_list()

const numeral_sets: List<Text> = [
  "0123456789", "０１２３４５６７８９", "〇一二三四五六七八九十百千万零",
]

fn picked_from(choices: [Char], picks: [u8]) -> Text {
  Text.from_chars(picks.map(pick => choices[Int(pick) % choices.size]))
}

type NarrowColumns = Columns where it <= 16

test "a number that a row can hold is never split" (
  before: List<u8>,
  digits: (u8, u8, u8, u8),
  after: List<u8>,
  columns: NarrowColumns,
) {
  for numerals in numeral_sets {
    for mark in ["", ":", ".", ",", "：", "．", "，"] {
      number = picked_from(numerals.char_list(), [digits.0, digits.1])
        + mark
        + picked_from(numerals.char_list(), [digits.2, digits.3])
      text = picked_from(neighbours, before) + number + picked_from(neighbours, after)
      expect wrapped(text, columns).contains(number)
    }
  }
}

// A text in parts, on rows of some width.
data Sentence { parts: List<Text>, columns: Columns }

// Expects no row to end inside the parts from `first` to `last`, if one row can hold them.
fn Sentence.expect_whole(self, first: Int, last: Int) {
  if width_of(@parts[first..last + 1].join("")) > @columns { return }

  start = without_spaces(@parts[..first].join("")).char_count()
  end = without_spaces(@parts[..last + 1].join("")).char_count()
  var shown = 0
  for row in wrap(@parts.join("").char_list(), @columns) {
    shown += without_spaces(Text.from_chars(row)).char_count()
    expect not (start < shown < end)
  }
}

type Digits = List<u8> where 1 <= it.size <= 3
type ModestColumns = Columns where it <= 26

test "a time that a row can hold is never split, and nor is a shorter one within it" (
  before: List<u8>,
  digits: (Digits, Digits),
  after: List<u8>,
  columns: ModestColumns,
) {
  (lead, rest) = (picked_from(neighbours, before), "。" + picked_from(neighbours, after))
  for numerals in numeral_sets {
    h = picked_from(numerals.char_list(), digits.0)
    m = picked_from(numerals.char_list(), digits.1)
    forms: List<(Text, Text)> = [
      ("{h}時", ""),
      ("{h}時", "半"),
      ("{h}時", "{m}分"),
      ("{h}時間", ""),
      ("{h}時間", "半"),
      ("{h}時間", "{m}分"),
      ("{h}:{m}", ""),
      ("{h}：{m}", ""),
    ]

    for (hours, minutes) in forms {
      for half in ["", "午前", "午後"] {
        time = Sentence { parts: [lead, half, hours, minutes, rest], columns }
        for (first, last) in [(1, 3), (2, 3), (1, 1), (2, 2), (3, 3)] {
          time.expect_whole(first, last)
        }

        if width_of(hours + minutes) > columns { time.expect_whole(1, 2) }
      }
    }

    for clock in [h, "{h}:{m}", "{h}.{m}", "{h}時{m}分"] {
      for gap in ["", " ", "\u{3000}"] {
        for half in ["am", "pm", "AM", "PM"] {
          time = Sentence { parts: [lead, clock, gap, half, rest], columns }
          for (first, last) in [(1, 3), (1, 1), (3, 3)] { time.expect_whole(first, last) }
        }
      }
    }
  }
}

type Groups = List<Digits> where 1 <= it.size <= 4

test "a number with signs that a row can hold is never split, and nor is any of its groups" (
  before: List<u8>,
  groups: Groups,
  after: List<u8>,
  columns: ModestColumns,
) {
  for numerals in numeral_sets {
    for sign in ["-", "－", "−"] {
      for (minus, decimals) in [("", ""), (sign, ""), ("", ".5"), (sign, ".5")] {
        var parts: List<Text> = [picked_from(neighbours, before)]
        for at, group in groups {
          parts.push(if at == 0 { minus } else { sign })
          parts.push(picked_from(numerals.char_list(), group) + decimals)
        }

        // A hyphen that's drawn just before the number would be its sign.
        if parts[0].ends_with("-") { parts[0] += " " }
        number = Sentence { parts: parts + [picked_from(neighbours, after)], columns }
        number.expect_whole(1, parts.size - 1)
        number.expect_whole(1, 2)
        for at in 2..parts.size by 2 { number.expect_whole(at, at) }
      }
    }
  }
}
