// Breaks text into a display's rows.
import ./cells {
  Columns, Grid, Row, all_within, begins_with_ink, cells_in, char_width, has_cells_for, ink,
  ink_of_rows, is_space,
}
import ./numbers { Ties, is_numeral }

// Breaks text into rows, between words where it can. Only the spaces at a break are dropped.
pub fn wrap(chars: [Char], columns: Columns) -> List<Row> {
  claim all_within(result, columns)
  claim every row in result { begins_with_ink(row) }
  claim ink_of_rows(result) == ink(chars)

  ties = Ties(chars, columns)
  var rows = List<Row>(), start = 0
  while start < chars.size {
    invariant ink_of_rows(rows) == ink(chars[..start])

    if is_space(chars[start]) {
      start += 1
      continue
    }

    end = row_end(chars, ties, start, columns)
    rows.push(copy chars[start..end])
    start = end
  }

  rows
}

// Breaks text into as few rows as it can, by filling each one even if that splits a word.
pub fn pack(chars: [Char], grid: Grid) -> List<Row> {
  claim all_within(result, grid.columns)
  claim every row in result { begins_with_ink(row) }
  claim ink_of_rows(result) == ink(chars)
  claim if has_cells_for(grid, chars) { result.size <= grid.rows }

  var rows = List<Row>(), start = 0
  while start < chars.size {
    invariant ink_of_rows(rows) == ink(chars[..start])

    // Each row so far has wasted at most one cell, so there are few enough of them.
    invariant start == chars.size or rows.size * (grid.columns - 1) <= cells_in(chars[..start])
    invariant if has_cells_for(grid, chars) { rows.size <= grid.rows }

    // The last row was too full for the next character, so together they're wider than a row.
    invariant if rows.size > 0 and start < chars.size {
      rows.size * (grid.columns - 1) + 2 <= cells_in(chars[..start]) + char_width(chars[start])
    }

    if is_space(chars[start]) {
      start += 1
      continue
    }

    end = full_row_end(chars, start, grid.columns)
    prove cells_in(chars[..end]) == cells_in(chars[..start]) + cells_in(chars[start..end])
    rows.push(copy chars[start..end])
    start = end
  }

  rows
}

// Returns the end of the most characters from `start` on that one row can hold.
fn full_row_end(chars: [Char], start: Size, columns: Columns) -> Size {
  require start < chars.size
  claim start < result <= chars.size and cells_in(chars[start..result]) <= columns
  claim result == chars.size or cells_in(chars[start..result]) + char_width(chars[result]) > columns

  var end = start + 1, used = char_width(chars[start])
  while end < chars.size and used + char_width(chars[end]) <= columns {
    // `used` is the width of the row so far.
    invariant start < end <= chars.size and used == cells_in(chars[start..end]) <= columns

    used += char_width(chars[end])
    end += 1
  }

  end
}

// What the end of a row can fall in, from the best to the worst.
type Break = clean | in_word | in_wide_number | in_tied_part

// Returns where the row that begins at `start` ends. That's the best break that fits, and the last
// of several that are as good. So `ties` keep a number or a time whole even if that splits a word.
fn row_end(chars: [Char], ties: Ties, start: Size, columns: Columns) -> Size {
  require start < chars.size
  claim start < result <= chars.size and cells_in(chars[start..result]) <= columns

  full = full_row_end(chars, start, columns)
  var best_end = full, best = Break.in_tied_part
  for end in reverse start + 1..full + 1 {
    here = break_before(chars, ties, end)
    if here is :clean { return end }
    if Int(here) < Int(best) { (best_end, best) = (end, here) }
  }

  best_end
}

fn break_before(chars: [Char], ties: Ties, at: Size) -> Break {
  require 0 < at <= chars.size

  match ties.before(at) {
    :firm => :in_tied_part
    :loose => :in_wide_number
    :free => if is_between_words(chars, at) { :clean } else { :in_word }
  }
}

// Japanese may break between any two characters, but not before a closing mark, a small kana or a
// long vowel, nor after an opening mark.
const never_first = "、。，．・：；？！）」』】〕〉》］\u{ff5d}ー～々ぁぃぅぇぉっゃゅょァィゥェォッャュョヶ｡､｣ｰﾞﾟ,.:;!?)".char_list()
const never_last = "（「『【〔〈《［\u{ff5b}｢(".char_list()

// Whether a row may end just before `at`, without splitting an English word or parting a number
// from what follows it, as in 3番.
fn is_between_words(chars: [Char], at: Size) -> Bool {
  require 0 < at <= chars.size

  last = chars[at - 1]
  if is_space(last) { return false }
  next = chars.get(at) else return true
  if is_space(next) or last == '-' { return true }
  if is_numeral(last) { return false }
  if never_first.has(next) or never_last.has(last) { return false }
  last >= '\u{3000}' or next >= '\u{3000}'
}
