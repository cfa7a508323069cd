// Measures text in a display's cells.

// The narrowest display has room for a train's time, and for the shortest fallback.
pub type Columns = Int where 10 <= it <= 200
pub type RowCount = Int where 1 <= it <= 40

pub data Grid { columns: Columns, rows: RowCount }

// The characters of one row. Rows stay in this form until they're sent.
pub type Row = List<Char>

// A character that isn't known to be narrow counts as wide. That includes symbols such as → and ※,
// which are narrow in a terminal but wide in a Japanese font, so `unicode.char_width` won't do.
pub table char_width(c: Char) -> Int {
  ' '..='~'               => 1
  '×' or '÷'              => 2
  'À'..='\u{24f}'         => 1  // Latin letters, with the ō of Tōkyō
  '\u{ff61}'..='\u{ff9f}' => 1  // half-width katakana
  else                    => 2
}

// Kana, kanji, and Japanese and full-width punctuation take two cells.
claim every c: Char {
  if c is '\u{3000}'..='\u{faff}' | '\u{ff01}'..='\u{ff60}' | '\u{10000}'..='\u{3ffff}' {
    char_width(c) == 2
  }
}

// No character is free.
claim every c: Char { char_width(c) >= 1 }

pub spec fn cells_in(chars: [Char]) -> Int { chars.sum(c => char_width(c)) }

// What a passenger can read, which is everything but the spaces. A wording has no other kinds.
pub spec fn is_ink(c: Char) -> Bool { c != ' ' and c != '\u{3000}' }

pub spec fn ink(chars: [Char]) -> [Char] { chars.filter(c => is_ink(c)) }

pub spec fn begins_with_ink(row: [Char]) -> Bool { row.size > 0 and is_ink(row[0]) }

pub spec fn ink_of_rows(rows: [Row]) -> [Char] { rows.flat_map(row => ink(row)) }

// Whether the rows have all of `words`, in order, with nothing else in between.
pub spec fn shows(rows: [Row], words: [Char]) -> Bool {
  whole = ink_of_rows(rows)
  part = ink(words)
  any at in 0..=whole.size - part.size { whole[at..at + part.size] == part }
}

pub proof fn shown_between(rows: [Row], before: [Char], words: [Char], after: [Char]) {
  require ink_of_rows(rows) == ink(before) + ink(words) + ink(after)
  claim shows(rows, words)
}

pub spec fn all_within(rows: [Row], columns: Int) -> Bool {
  every row in rows { cells_in(row) <= columns }
}

pub spec fn fits(rows: [Row], grid: Grid) -> Bool {
  rows.size <= grid.rows and all_within(rows, grid.columns)
}

// A row that runs on to the next may leave one cell empty, if a wide character comes next.
pub spec fn has_cells_for(grid: Grid, chars: [Char]) -> Bool {
  cells_in(chars) <= grid.rows * grid.columns - (grid.rows - 1)
}

pub spec fn first_page(rows: [Row], grid: Grid) -> [Row] { rows[..min(grid.rows, rows.size)] }

pub fn width(chars: [Char]) -> Int {
  claim result == cells_in(chars)

  chars.sum(c => char_width(c))
}

pub fn Grid.holds(self, rows: [Row]) -> Bool {
  claim result == fits(rows, self)

  rows.size <= @rows and rows.all(row => width(row) <= @columns)
}

// A Japanese keyboard types the full-width one.
pub fn is_space(c: Char) -> Bool { c is ' ' | '\u{3000}' }
