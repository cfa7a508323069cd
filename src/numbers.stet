// Keeps the numbers and times in a text on one row. Part of one, on a page by itself, would read as
// another platform or time.
import ./cells { Columns, is_space, width }

// `is_tied` says of each character whether it has to be on the same row as the one before it.
pub type Ties { chars: [Char], columns: Columns, is_tied: List<Bool> }
  where is_tied.size == chars.size

// The parts of a number or a time are tied before they're joined, so that they stay whole on a row
// that's too narrow for all of it.
pub fn Ties.new(chars: [Char], columns: Columns) -> Ties {
  claim never panics
  claim terminates

  var ties = Ties { chars, columns, is_tied: List.filled(chars.size, false) }, at = 0
  while at < ties.chars.size {
    at = if is_numeral(ties.chars[at]) { ties.tie_whole(at) } else { at + 1 }
  }

  ties
}

pub fn Ties.may_break(self, at: Size) -> Bool { @is_tied.get(at) != true }

// Ties these characters together, if a row can hold them and all that they're already tied to.
fn Ties.tie(edit self, start: Size, end: Size) {
  require start <= end <= @chars.size

  var first = start, past = end
  while first > 0 and not @may_break(first) { first -= 1 }
  while past < @chars.size and not @may_break(past) { past += 1 }
  if width(@chars[first..past]) > @columns { return }
  for at in start + 1..end { @is_tied[at] = true }
}

// Ties all that goes with the numeral at `start`. This and those below return where that ends.
fn Ties.tie_whole(edit self, start: Size) -> Size {
  require has_numeral(@chars, start)
  claim start < result <= @chars.size

  var end = @tie_time(start)
  while has_numeral(@chars, end - 1) and has_sign(@chars, end) { end = @tie_time(end + 1) }

  if is_time(@chars[start..end]) and @chars[..start] is [.., '午', '前' | '後'] {
    @tie(start - 2, start)
    @tie(start - 2, start + 1)
  }

  if has_sign(@chars, start - 1) { @tie(start - 1, start + 1) }

  // Signs that join numbers come last, so that a range breaks there and not inside either end.
  @tie(start, end)
  end
}

// Ties a number and any hours, minutes, am or pm that go with it.
fn Ties.tie_time(edit self, start: Size) -> Size {
  require has_numeral(@chars, start)
  claim start < result <= @chars.size

  var end = @tie_amount(start)
  if @chars[end - 1] is '時' | '間' {
    if @chars.get(end) == '半' {
      end += 1
    } else if has_numeral(@chars, end) and @chars.get(number_end(@chars, end)) == '分' {
      end = @tie_amount(end)
    }

    @tie(start, end)
  }

  var word = end
  while @chars.get(word) is some(c) and is_space(c) { word += 1 }
  if not has_am_or_pm(@chars, word) { return end }
  @tie(word, word + 2)
  @tie(end - 1, word + 2)
  word + 2
}

// Ties a number and any 時, 時間 or 分 after it.
fn Ties.tie_amount(edit self, start: Size) -> Size {
  require has_numeral(@chars, start)
  claim start < result <= @chars.size

  unit = number_end(@chars, start)
  var numerals_from = start
  for at in start..unit {
    if has_numeral(@chars, at) { continue }
    @tie(numerals_from, at)
    numerals_from = at + 1
  }

  @tie(numerals_from, unit)
  @tie(start, unit)
  end = match @chars[unit..] {
    ['時', '間', ..] => unit + 2
    ['時' | '分', ..] => unit + 1
    else => return unit
  }

  @tie(unit, end)
  @tie(start, end)
  end
}

// Whether a number, with what was tied after it, has a colon, a 時, or the m of am or pm.
fn is_time(tied: [Char]) -> Bool { tied.any(c => c.lower_ascii() is ':' | '：' | '時' | 'm') }

fn has_am_or_pm(chars: [Char], at: Size) -> Bool {
  at + 2 <= chars.size
    and chars[at].lower_ascii() is 'a' | 'p'
    and chars[at + 1].lower_ascii() == 'm'
    and not (chars.get(at + 2) is some(next) and is_latin_letter(next))
}

fn is_latin_letter(c: Char) -> Bool {
  c.lower_ascii() is 'a'..='z' | 'À'..='\u{24f}' and c is not '×' | '÷'
}

fn number_end(chars: [Char], start: Size) -> Size {
  require start < chars.size
  claim start < result <= chars.size

  var end = start + 1
  while end < chars.size and is_in_number(chars, end) { end += 1 }
  end
}

const separators = ":.,：．，".char_list()

pub fn is_numeral(c: Char) -> Bool {
  c is '0'..='9' | '０'..='９'
    or c is '一' | '二' | '三' | '四' | '五' | '六' | '七' | '八' | '九'
    or c is '〇' | '零' | '十' | '百' | '千' | '万'
}

// Whether the characters on both sides of `at` are in one number.
pub fn is_inside_number(chars: [Char], at: Size) -> Bool {
  is_in_number(chars, at - 1) and is_in_number(chars, at)
}

// Whether the character at `at` is a numeral, or separates two, as in 10:30.
fn is_in_number(chars: [Char], at: Int) -> Bool {
  if chars.get(at) is some(c) and separators.has(c) {
    has_numeral(chars, at - 1) and has_numeral(chars, at + 1)
  } else {
    has_numeral(chars, at)
  }
}

// Whether there's a hyphen or a minus sign at `at`, straight before a numeral.
fn has_sign(chars: [Char], at: Int) -> Bool {
  chars.get(at) is some('-' | '－' | '−') and has_numeral(chars, at + 1)
}

fn has_numeral(chars: [Char], at: Int) -> Bool { chars.get(at) is some(c) and is_numeral(c) }
