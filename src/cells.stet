// Measures text in a display's cells, and wraps it into rows.
import ./numbers { Ties, is_inside_number, is_numeral }

// The narrowest display has room for a train's time, and for the shortest fallback.
pub type Columns = Int where 10 <= it <= 200
pub type RowCount = Int where 1 <= it <= 40

pub data Grid { columns: Columns, rows: RowCount }

// The characters of one row. Rows stay in this form until they're sent.
pub type Row = List<Char>

// A character that isn't known to be narrow counts as wide. That includes symbols such as → and ※,
// which are narrow in a terminal but wide in a Japanese font, so `unicode.char_width` won't do.
pub table char_width(c: Char) -> Int {
  ' '..='~'               => 1
  '×' or '÷'              => 2
  'À'..='\u{24f}'         => 1  // Latin letters, with the ō of Tōkyō
  '\u{ff61}'..='\u{ff9f}' => 1  // half-width katakana
  else                    => 2
}

// Kana, kanji, and Japanese and full-width punctuation take two cells.
claim every c: Char {
  if c is '\u{3000}'..='\u{faff}' | '\u{ff01}'..='\u{ff60}' | '\u{10000}'..='\u{3ffff}' {
    char_width(c) == 2
  }
}

// No character is free.
claim every c: Char { char_width(c) >= 1 }

pub spec fn cells_in(chars: [Char]) -> Int { chars.sum(c => char_width(c)) }

// What a passenger can read, which is everything but the spaces. A wording has no other kinds.
pub spec fn is_ink(c: Char) -> Bool { c != ' ' and c != '\u{3000}' }

pub spec fn ink(chars: [Char]) -> [Char] { chars.filter(c => is_ink(c)) }

pub spec fn begins_with_ink(row: [Char]) -> Bool { row.size > 0 and is_ink(row[0]) }

pub spec fn ink_of_rows(rows: [Row]) -> [Char] { rows.flat_map(row => ink(row)) }

// Whether the rows have all of `words`, in order, with nothing else in between.
pub spec fn shows(rows: [Row], words: [Char]) -> Bool {
  whole = ink_of_rows(rows)
  part = ink(words)
  any at in 0..=whole.size - part.size { whole[at..at + part.size] == part }
}

pub proof fn shown_between(rows: [Row], before: [Char], words: [Char], after: [Char]) {
  require ink_of_rows(rows) == ink(before) + ink(words) + ink(after)
  claim shows(rows, words)
}

pub spec fn all_within(rows: [Row], columns: Int) -> Bool {
  every row in rows { cells_in(row) <= columns }
}

pub spec fn fits(rows: [Row], grid: Grid) -> Bool {
  rows.size <= grid.rows and all_within(rows, grid.columns)
}

// A row that runs on to the next may leave one cell empty, if a wide character comes next.
pub spec fn has_cells_for(grid: Grid, chars: [Char]) -> Bool {
  cells_in(chars) <= grid.rows * grid.columns - (grid.rows - 1)
}

pub spec fn first_page(rows: [Row], grid: Grid) -> [Row] { rows[..min(grid.rows, rows.size)] }

pub fn width(chars: [Char]) -> Int {
  claim result == cells_in(chars)

  chars.sum(c => char_width(c))
}

pub fn Grid.holds(self, rows: [Row]) -> Bool {
  claim result == fits(rows, self)

  rows.size <= @rows and rows.all(row => width(row) <= @columns)
}

// A Japanese keyboard types the full-width one.
pub fn is_space(c: Char) -> Bool { c is ' ' | '\u{3000}' }

// Breaks text into rows, between words where it can. Only the spaces at a break are dropped.
pub fn wrap(chars: [Char], columns: Columns) -> List<Row> {
  claim all_within(result, columns)
  claim every row in result { begins_with_ink(row) }
  claim ink_of_rows(result) == ink(chars)

  ties = Ties(chars, columns)
  var rows = List<Row>(), start = 0
  while start < chars.size {
    invariant ink_of_rows(rows) == ink(chars[..start])

    if is_space(chars[start]) {
      start += 1
      continue
    }

    end = row_end(chars, ties, start, columns)
    rows.push(copy chars[start..end])
    start = end
  }

  rows
}

// Breaks text into as few rows as it can, by filling each one even if that splits a word.
pub fn pack(chars: [Char], grid: Grid) -> List<Row> {
  claim all_within(result, grid.columns)
  claim every row in result { begins_with_ink(row) }
  claim ink_of_rows(result) == ink(chars)
  claim if has_cells_for(grid, chars) { result.size <= grid.rows }

  var rows = List<Row>(), start = 0
  while start < chars.size {
    invariant ink_of_rows(rows) == ink(chars[..start])

    // Each row so far has wasted at most one cell, so there are few enough of them.
    invariant start == chars.size or rows.size * (grid.columns - 1) <= cells_in(chars[..start])
    invariant if has_cells_for(grid, chars) { rows.size <= grid.rows }

    // The last row was too full for the next character, so together they're wider than a row.
    invariant if rows.size > 0 and start < chars.size {
      rows.size * (grid.columns - 1) + 2 <= cells_in(chars[..start]) + char_width(chars[start])
    }

    if is_space(chars[start]) {
      start += 1
      continue
    }

    end = full_row_end(chars, start, grid.columns)
    prove cells_in(chars[..end]) == cells_in(chars[..start]) + cells_in(chars[start..end])
    rows.push(copy chars[start..end])
    start = end
  }

  rows
}

// Returns the end of the most characters from `start` on that one row can hold.
fn full_row_end(chars: [Char], start: Size, columns: Columns) -> Size {
  require start < chars.size
  claim start < result <= chars.size and cells_in(chars[start..result]) <= columns
  claim result == chars.size or cells_in(chars[start..result]) + char_width(chars[result]) > columns

  var end = start + 1, used = char_width(chars[start])
  while end < chars.size and used + char_width(chars[end]) <= columns {
    // `used` is the width of the row so far.
    invariant start < end <= chars.size and used == cells_in(chars[start..end]) <= columns

    used += char_width(chars[end])
    end += 1
  }

  end
}

// Returns where the row that begins at `start` ends. That's the last good break that fits. A word
// that's wider than the row is split as late as it can be, and inside a number only if that's wider
// too.
fn row_end(chars: [Char], ties: Ties, start: Size, columns: Columns) -> Size {
  require start < chars.size
  claim start < result <= chars.size and cells_in(chars[start..result]) <= columns

  full = full_row_end(chars, start, columns)
  for end in reverse start + 1..full + 1 {
    if ties.may_break(end) and is_good_break(chars, end) { return end }
  }

  for end in reverse start + 1..full + 1 {
    if ties.may_break(end) and not is_inside_number(chars, end) { return end }
  }

  for end in reverse start + 1..full + 1 {
    if ties.may_break(end) { return end }
  }

  full
}

// Japanese may break between any two characters, but not before a closing mark, a small kana or a
// long vowel, nor after an opening mark.
const never_first = "、。，．・：；？！）」』】〕〉》］\u{ff5d}ー～々ぁぃぅぇぉっゃゅょァィゥェォッャュョヶ｡､｣ｰﾞﾟ,.:;!?)".char_list()
const never_last = "（「『【〔〈《［\u{ff5b}｢(".char_list()

// Whether a row may end just before `at`, without splitting an English word or a number, or parting
// a number from what follows it, as in 3番.
fn is_good_break(chars: [Char], at: Size) -> Bool {
  require 0 < at <= chars.size

  last = chars[at - 1]
  if is_space(last) { return false }
  next = chars.get(at) else return true
  if is_space(next) or last == '-' { return true }
  if is_numeral(last) or is_inside_number(chars, at) { return false }
  if never_first.has(next) or never_last.has(last) { return false }
  last >= '\u{3000}' or next >= '\u{3000}'
}
