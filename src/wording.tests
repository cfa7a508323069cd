fn is_phrase(text: Text) -> Bool { Phrase.of(text) is not none }

test is_phrase {
  "Tōkyō"                => true
  "東京　上野"           => true
  "ﾊﾞｽ"                  => true
  ""                     => false
  " \u{3000}"            => false
  "two\nlines"           => false
  "a\ttab"               => false
  "\u{1b}[2J"            => false
  "right\u{202e}to left" => false
  "か\u{3099}"           => false
}

expect is_phrase("駅".repeat(300)) and not is_phrase("駅".repeat(301))

// The proofs that no page of a notice is blank know of these two.
test "a wording has no spaces but the ASCII and the full-width one" {
  for code in 0..0x11_0000 {
    c = Char.of(u32(code)) else continue
    if c.is_space() { expect is_phrase("a{c}a") == (c is ' ' | '\u{3000}') }
  }
}
