// Finds the numbers and times in a text. Part of one, on a page by itself, would read as another
// platform or time.
import ./cells { is_space }

// Characters that belong on one row, along with whatever earlier ties have joined to them.
pub data Tie { start: Int, end: Int }

// The parts of a number or a time come before the ties that join them, so that those stay whole
// on a row that's too narrow for all of it.
pub fn ties_in(chars: [Char]) -> List<Tie> {
  var ties = List<Tie>(), at = 0
  while at < chars.size {
    if not is_numeral(chars[at]) {
      at += 1
      continue
    }

    start = at
    at = tie_time(edit ties, chars, start)
    while is_numeral(chars[at - 1]) and has_sign(chars, at) {
      at = tie_time(edit ties, chars, at + 1)
    }

    if is_time(chars[start..at]) { tie_half_of_day_before(edit ties, chars, start) }
    if has_sign(chars, start - 1) { ties.push(Tie { start: start - 1, end: start + 1 }) }

    // Signs that join numbers come last, so that a range breaks there and not inside either end.
    ties.push(Tie { start, end: at })
  }

  ties
}

// Ties a number and any hours, minutes, am or pm that go with it, and returns where they end.
fn tie_time(edit ties: List<Tie>, chars: [Char], start: Int) -> Int {
  var end = tie_amount(edit ties, chars, start)
  if chars[end - 1] is '時' | '間' {
    if chars.get(end) == '半' {
      end += 1
    } else if has_numeral(chars, end) and chars.get(number_end(chars, end)) == '分' {
      end = tie_amount(edit ties, chars, end)
    }

    ties.push(Tie { start, end })
  }

  var word = end
  while chars.get(word) is some(c) and is_space(c) { word += 1 }
  if not has_am_or_pm(chars, word) { return end }
  ties.push(Tie { start: word, end: word + 2 })
  ties.push(Tie { start: end - 1, end: word + 2 })
  word + 2
}

// Ties a number and any 時, 時間 or 分 after it, and returns where they end.
fn tie_amount(edit ties: List<Tie>, chars: [Char], start: Int) -> Int {
  unit = number_end(chars, start)
  var numerals_from = start
  for at in start..=unit {
    if has_numeral(chars, at) { continue }
    ties.push(Tie { start: numerals_from, end: at })
    numerals_from = at + 1
  }

  ties.push(Tie { start, end: unit })
  end = match chars[unit..] {
    ['時', '間', ..] => unit + 2
    ['時', ..] | ['分', ..] => unit + 1
    else => return unit
  }

  ties.push(Tie { start: unit, end })
  ties.push(Tie { start, end })
  end
}

fn tie_half_of_day_before(edit ties: List<Tie>, chars: [Char], time: Int) {
  if chars.get(time - 2) == '午' and chars[time - 1] is '前' | '後' {
    ties.push(Tie { start: time - 2, end: time })
    ties.push(Tie { start: time - 2, end: time + 1 })
  }
}

// Whether a number, with what was tied after it, has a colon, a 時, or the m of am or pm.
fn is_time(tied: [Char]) -> Bool { tied.any(c => c.lower_ascii() is ':' | '：' | '時' | 'm') }

fn has_am_or_pm(chars: [Char], at: Int) -> Bool {
  at + 2 <= chars.size
    and chars[at].lower_ascii() is 'a' | 'p'
    and chars[at + 1].lower_ascii() == 'm'
    and not (chars.get(at + 2) is some(next) and is_latin_letter(next))
}

fn is_latin_letter(c: Char) -> Bool {
  c.lower_ascii() is 'a'..='z' | 'À'..='\u{24f}' and c is not '×' | '÷'
}

fn number_end(chars: [Char], start: Int) -> Int {
  var end = start
  while is_in_number(chars, end) { end += 1 }
  end
}

const kanji_numerals = "〇零一二三四五六七八九十百千万".char_list()
const separators = ":.,：．，".char_list()

pub fn is_numeral(c: Char) -> Bool { c is '0'..='9' | '０'..='９' or kanji_numerals.has(c) }

// Whether the characters on both sides of `at` are in one number.
pub fn is_inside_number(chars: [Char], at: Size) -> Bool {
  is_in_number(chars, at - 1) and is_in_number(chars, at)
}

// Whether the character at `at` is a numeral, or separates two, as in 10:30.
fn is_in_number(chars: [Char], at: Int) -> Bool {
  if chars.get(at) is some(c) and separators.has(c) {
    has_numeral(chars, at - 1) and has_numeral(chars, at + 1)
  } else {
    has_numeral(chars, at)
  }
}

// Whether there's a hyphen or a minus sign at `at`, straight before a numeral.
fn has_sign(chars: [Char], at: Int) -> Bool {
  chars.get(at) is some('-' | '－' | '−') and has_numeral(chars, at + 1)
}

fn has_numeral(chars: [Char], at: Int) -> Bool { chars.get(at) is some(c) and is_numeral(c) }
