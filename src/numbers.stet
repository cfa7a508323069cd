// Keeps the numbers and times in a text on one row. Part of one, on a page by itself, would read as
// another platform or time.
import ./cells { Columns, is_space, width }

// How a character is held to the one before it.
pub type Tie =
  | free
  | loose  // They're in one number, but that's too wide for a row.
  | firm   // They're in a number or a time, or a part of one, that a row can hold.

// A text, with a tie for each of its characters.
pub type Ties { chars: [Char], columns: Columns, by_char: List<Tie> }
  where by_char.size == chars.size

// The parts of a number or a time are tied before they're joined, so that they stay whole on a row
// that's too narrow for all of it.
pub fn Ties.new(chars: [Char], columns: Columns) -> Ties {
  claim never panics
  claim terminates

  var ties = Ties { chars, columns, by_char: List.filled(chars.size, Tie.free) }, at = 0
  while at < ties.chars.size {
    at = if is_numeral(ties.chars[at]) { ties.tie_whole(at) } else { at + 1 }
  }

  ties
}

// The end of the text is free.
pub fn Ties.before(self, at: Size) -> Tie { @by_char.get(at) else :free }

// Ties these characters firmly, if a row can hold them and all that they're already tied to.
fn Ties.tie(edit self, start: Size, end: Size) {
  require start <= end <= @chars.size

  var first = start, past = end
  while first > 0 and @before(first) is :firm { first -= 1 }
  while past < @chars.size and @before(past) is :firm { past += 1 }
  if width(@chars[first..past]) > @columns { return }
  for at in start + 1..end { @by_char[at] = :firm }
}

// Joins the part that ends at `at` to the one that begins there, if a row can hold both.
fn Ties.join(edit self, at: Size) {
  require 0 < at < @chars.size

  @tie(at - 1, at + 1)
}

// Ties all that goes with the numeral at `start`. This and those below return where that ends.
fn Ties.tie_whole(edit self, start: Size) -> Size {
  require has_numeral(@chars, start)
  claim start < result <= @chars.size

  var end = @tie_hours_and_minutes(start)
  while has_numeral(@chars, end - 1) and has_sign(@chars, end) {
    end = @tie_hours_and_minutes(end + 1)
  }

  am_or_pm = find_am_or_pm(@chars, end)
  is_time = am_or_pm is not none or @chars[start..end].any(c => c is ':' | '：' | '時')
  if am_or_pm is some(word) {
    @tie(word, word + 2)
    @tie(end - 1, word + 2)
    end = word + 2
  }

  // 午前 is tied by itself first, so that it stays whole on a row that can't also hold the time.
  if is_time and @chars[..start] is [.., '午', '前' | '後'] {
    @tie(start - 2, start)
    @join(start)
  }

  if has_sign(@chars, start - 1) { @join(start) }

  // Signs that join numbers come last, so that a range breaks there and not inside either end.
  @tie(start, end)
  end
}

// Ties a number, and if it counts hours, any 半 or minutes after it.
fn Ties.tie_hours_and_minutes(edit self, start: Size) -> Size {
  require has_numeral(@chars, start)
  claim start < result <= @chars.size

  var end = @tie_amount(start)
  if @chars[end - 1] is not '時' | '間' { return end }

  if @chars.get(end) == '半' {
    end += 1
  } else if has_numeral(@chars, end) and @chars.get(number_end(@chars, end)) == '分' {
    end = @tie_amount(end)
  }

  @tie(start, end)
  end
}

// Ties a number and any 時, 時間 or 分 after it.
fn Ties.tie_amount(edit self, start: Size) -> Size {
  require has_numeral(@chars, start)
  claim start < result <= @chars.size

  unit = @tie_number(start)
  end = match @chars[unit..] {
    ['時', '間', ..] => unit + 2
    ['時' | '分', ..] => unit + 1
    else => return unit
  }

  @tie(unit, end)
  @tie(start, end)
  end
}

// A number that's too wide for a row is tied loosely. Each run of its numerals is still tied firmly
// if it can be, so that it breaks beside a separator.
fn Ties.tie_number(edit self, start: Size) -> Size {
  require has_numeral(@chars, start)
  claim start < result <= @chars.size

  end = number_end(@chars, start)
  tie: Tie = if width(@chars[start..end]) <= @columns { :firm } else { :loose }
  for at in start + 1..end { @by_char[at] = tie }
  if tie is :firm { return end }

  var numerals_from = start
  for at in start..end {
    if has_numeral(@chars, at) { continue }
    @tie(numerals_from, at)
    numerals_from = at + 1
  }

  @tie(numerals_from, end)
  end
}

// Returns where the word am or pm begins, if it's next after any spaces at `from`.
fn find_am_or_pm(chars: [Char], from: Size) -> Size? {
  claim if result is some(word) { from <= word and word + 2 <= chars.size }

  var word = from
  while chars.get(word) is some(c) and is_space(c) { word += 1 }
  if has_am_or_pm(chars, word) { word } else { none }
}

fn has_am_or_pm(chars: [Char], at: Size) -> Bool {
  at + 2 <= chars.size
    and chars[at].lower_ascii() is 'a' | 'p'
    and chars[at + 1].lower_ascii() == 'm'
    and not (chars.get(at + 2) is some(next) and is_latin_letter(next))
}

fn is_latin_letter(c: Char) -> Bool {
  c.lower_ascii() is 'a'..='z' | 'À'..='\u{24f}' and c is not '×' | '÷'
}

fn number_end(chars: [Char], start: Size) -> Size {
  require start < chars.size
  claim start < result <= chars.size

  var end = start + 1
  while end < chars.size and is_in_number(chars, end) { end += 1 }
  end
}

const separators = ":.,：．，".char_list()

pub fn is_numeral(c: Char) -> Bool {
  c is '0'..='9' | '０'..='９'
    or c is '一' | '二' | '三' | '四' | '五' | '六' | '七' | '八' | '九'
    or c is '〇' | '零' | '十' | '百' | '千' | '万'
}

// Whether the character at `at` is a numeral, or separates two, as in 10:30.
fn is_in_number(chars: [Char], at: Int) -> Bool {
  if chars.get(at) is some(c) and separators.has(c) {
    has_numeral(chars, at - 1) and has_numeral(chars, at + 1)
  } else {
    has_numeral(chars, at)
  }
}

// Whether there's a hyphen or a minus sign at `at`, straight before a numeral.
fn has_sign(chars: [Char], at: Int) -> Bool {
  chars.get(at) is some('-' | '－' | '−') and has_numeral(chars, at + 1)
}

fn has_numeral(chars: [Char], at: Int) -> Bool { chars.get(at) is some(c) and is_numeral(c) }
