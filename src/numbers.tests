// A page with half of a number would send people to another platform, or at another time.
import ./samples { NarrowColumns, on_one_row, without_spaces }
import ./wrapping { wrap }

test on_one_row {
  // A number stays whole, in any numerals.
  10, "のりばは12番線"                       => "のりばは / 12番線"
  10, "のりばは１２番線です"                 => "のりばは / １２番線で / す"
  10, "のりば二十三番線へ"                   => "のりば / 二十三番線 / へ"
  10, "再開１０：３０頃"                     => "再開 / １０：３０ / 頃"
  10, "Platform#12"                          => "Platform# / 12"

  // So does a time.
  24, "高崎線の運転再開は10時30分頃です"     => "高崎線の運転再開は / 10時30分頃です"
  24, "高崎線の運転再開は１０時３０分頃です" => "高崎線の運転再開は / １０時３０分頃です"
  24, "高崎線の運転再開は十時三十分頃です"   => "高崎線の運転再開は / 十時三十分頃です"
  24, "高崎線の運転再開予定10時半です"       => "高崎線の運転再開予定 / 10時半です"
  24, "高崎線の遅れは最大1時間30分です"      => "高崎線の遅れは最大 / 1時間30分です"
  24, "高崎線の運転再開は午後10時です"       => "高崎線の運転再開は / 午後10時です"
  24, "高崎線の運転再開は午前零時です"       => "高崎線の運転再開は / 午前零時です"
  24, "高崎線の運転再開予定午前9:15です"     => "高崎線の運転再開予定 / 午前9:15です"
  24, "Trains resume at 10:30 pm"            => "Trains resume at / 10:30 pm"

  // These aren't times.
  24, "Trains will stop at 10 amid snow"     => "Trains will stop at 10 / amid snow"
  24, "高崎線の快速は本日午後3本運休"        => "高崎線の快速は本日午後 / 3本運休"

  // A time with p.m. may break, and so may a date in kanji.
  24, "Trains resume at 10:30 p.m."          => "Trains resume at 10:30 / p.m."
  24, "高崎線の運転再開は1月18日です"        => "高崎線の運転再開は1月 / 18日です"

  // A sign is part of the number after it, and joins that to any before it.
  24, "For help call 050-2016-1600"          => "For help call / 050-2016-1600"
  20, "Points frozen at -12C"                => "Points frozen at / -12C"
  20, "ホームの気温は現在－１２度です"       => "ホームの気温は現在 / －１２度です"

  // One that's too wide for a row breaks between its parts.
  10, "再開午後１０時３０分"                 => "再開 / 午後１０時 / ３０分"
  14, "１０：３０：４５"                     => "１０：３０： / ４５"
  10, "午後10時30分"                         => "午後 / 10時30分"
  10, "10:00-10:30"                          => "10:00- / 10:30"
  10, "050-2016-1600"                        => "050-2016- / 1600"
  12, "10:00-10:30 pm"                       => "10:00- / 10:30 pm"
}

//// Generated texts

// What may stand beside a number, including marks that a row doesn't like to begin or end with.
const neighbours = "の線ー。「」）→Pa#/- ".char_list()

const numeral_sets: List<Text> = [
  "0123456789", "０１２３４５６７８９", "〇一二三四五六七八九十百千万零",
]

fn picked_from(choices: [Char], picks: [u8]) -> Text {
  Text.from_chars(picks.map(pick => choices[Int(pick) % choices.size]))
}

// A text in parts, on rows of some width.
data Sentence { parts: List<Text>, columns: Columns }

// Expects no row to end inside the parts from `first` to `last`, if one row can hold them.
fn Sentence.expect_whole(self, first: Int, last: Int) {
  if width(@parts[first..last + 1].join("").char_list()) > @columns { return }

  start = without_spaces(@parts[..first].join("")).char_count()
  end = without_spaces(@parts[..last + 1].join("")).char_count()
  var shown = 0
  for row in wrap(@parts.join("").char_list(), @columns) {
    shown += without_spaces(Text.from_chars(row)).char_count()
    expect not (start < shown < end)
  }
}

test "a number that a row can hold is never split" (
  before: List<u8>,
  digits: (u8, u8, u8, u8),
  after: List<u8>,
  columns: NarrowColumns,
) {
  for numerals in numeral_sets {
    for mark in ["", ":", ".", ",", "：", "．", "，"] {
      number = picked_from(numerals.char_list(), [digits.0, digits.1])
        + mark
        + picked_from(numerals.char_list(), [digits.2, digits.3])
      text = picked_from(neighbours, before) + number + picked_from(neighbours, after)
      expect wrap(text.char_list(), columns).any(row => Text.from_chars(row).contains(number))
    }
  }
}

type Digits = List<u8> where 1 <= it.size <= 3
type ModestColumns = Columns where it <= 26

test "a time that a row can hold is never split, and nor is a shorter one within it" (
  before: List<u8>,
  digits: (Digits, Digits),
  after: List<u8>,
  columns: ModestColumns,
) {
  (lead, rest) = (picked_from(neighbours, before), "。" + picked_from(neighbours, after))
  for numerals in numeral_sets {
    h = picked_from(numerals.char_list(), digits.0)
    m = picked_from(numerals.char_list(), digits.1)
    forms: List<(Text, Text)> = [
      ("{h}時", ""),
      ("{h}時", "半"),
      ("{h}時", "{m}分"),
      ("{h}時間", ""),
      ("{h}時間", "半"),
      ("{h}時間", "{m}分"),
      ("{h}:{m}", ""),
      ("{h}：{m}", ""),
    ]

    for (hours, minutes) in forms {
      for half in ["", "午前", "午後"] {
        time = Sentence { parts: [lead, half, hours, minutes, rest], columns }
        for (first, last) in [(1, 3), (2, 3), (1, 1), (2, 2), (3, 3)] {
          time.expect_whole(first, last)
        }

        if width((hours + minutes).char_list()) > columns { time.expect_whole(1, 2) }
      }
    }

    for clock in [h, "{h}:{m}", "{h}.{m}", "{h}時{m}分"] {
      for gap in ["", " ", "\u{3000}"] {
        for half in ["am", "pm", "AM", "PM"] {
          time = Sentence { parts: [lead, clock, gap, half, rest], columns }
          for (first, last) in [(1, 3), (1, 1), (3, 3)] { time.expect_whole(first, last) }
        }
      }
    }
  }
}

type Groups = List<Digits> where 1 <= it.size <= 4

test "a number with signs that a row can hold is never split, and nor is any of its groups" (
  before: List<u8>,
  groups: Groups,
  after: List<u8>,
  columns: ModestColumns,
) {
  for numerals in numeral_sets {
    for sign in ["-", "－", "−"] {
      for (minus, decimals) in [("", ""), (sign, ""), ("", ".5"), (sign, ".5")] {
        var parts: List<Text> = [picked_from(neighbours, before)]
        for at, group in groups {
          parts.push(if at == 0 { minus } else { sign })
          parts.push(picked_from(numerals.char_list(), group) + decimals)
        }

        // A hyphen that's drawn just before the number would be its sign.
        if parts[0].ends_with("-") { parts[0] += " " }
        number = Sentence { parts: parts + [picked_from(neighbours, after)], columns }
        number.expect_whole(1, parts.size - 1)
        number.expect_whole(1, 2)
        for at in 2..parts.size by 2 { number.expect_whole(at, at) }
      }
    }
  }
}
