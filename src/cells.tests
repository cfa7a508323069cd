import unicode

fn width_of(text: Str) -> Int { width(text.char_list()) }

test width_of {
  ""               => 0
  "Tokyo"          => 5
  "Tōkyō"          => 5
  "東京"           => 4
  "ﾄｳｷｮｳ"          => 5
  "のぞみ１号"     => 10
  "𠮷田"           => 4
  "→※○×"           => 8
  "£¢¬·½"          => 10
  "10:05 成田空港" => 14
}

// The proofs measure rows by `char_width`, so this checks it against Unicode's own tables.
test "nothing is narrow but ASCII, Latin letters and half-width katakana" {
  for code in 0x80..0x11_0000 {
    c = Char.of(u32(code)) else continue
    if char_width(c) < 2 {
      expect (code < 0x250 and unicode.is_letter(c)) or c is '｡'..='ﾟ'
      expect unicode.char_width(c) == 1
    }
  }
}
