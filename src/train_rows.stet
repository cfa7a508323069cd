// Fits one train into a display's rows, in the fullest wording that there's room for.
import ./cells {
  Grid, Row, all_within, cells_in, first_page, has_cells_for, ink, ink_of_rows, shown_between,
  shows, width,
}
import ./departure { Departure, Details }
import ./wording { Language, Length }
import ./wrapping { pack, wrap }

// The neat ways to lay a train out, best first.
type Shape = one_row | remarks_below | destination_below

// The lengths of the service's name and of the destination, best first. The name may be left out.
const headings: List<(Length?, Length)> = [
  (:long, :long),
  (:short, :long),
  (:short, :short),
  (none, :short),
]

// One choice of wording.
data Words { time: [Char], service: [Char], destination: [Char], remarks: [Char] }

// Whether the remarks begin with just these words, so that Plat.12 doesn't pass for Plat.1.
spec fn begins_with(remarks: [Char], words: [Char]) -> Bool {
  words == remarks or (words + [' ']).is_prefix_of(remarks)
}

spec fn chars(text: Str) -> [Char] { text.chars.remaining() }

spec fn says_moved_to(remarks: [Char], platform: [Char], language: Language) -> Bool {
  match language {
    :ja => begins_with(remarks, platform + chars("番線に変更"))
      or begins_with(remarks, chars("→") + platform + chars("番線"))
    :en => begins_with(remarks, chars("Changed to platform ") + platform)
      or begins_with(remarks, chars("Now Plat.") + platform)
  }
}

spec fn says_time_unknown(words: [Char], language: Language) -> Bool {
  match language {
    :ja => words == chars("発車時刻未定") or words == chars("時刻未定")
    :en => words == chars("Delayed, time unknown") or words == chars("Delayed")
  }
}

// Whether the remarks say that the train is cancelled if it is, or else where it has moved to.
spec fn gives_the_news(remarks: [Char], train: Departure, language: Language) -> Bool {
  if train.details.cancelled {
    remarks == chars(if language is :ja { "運休" } else { "Cancelled" })
  } else {
    train.former_platforms.is_empty()
      or says_moved_to(remarks, chars(train.details.platform), language)
  }
}

// Whether the rows have all of the train's remarks, and those give its news.
pub spec fn shows_news(rows: [Row], train: Departure, language: Language) -> Bool {
  any remarks: Row {
    gives_the_news(remarks, train, language) and shows(rows, remarks)
  }
}

// Whether the rows have these words and nothing else. The time comes twice if the remarks are on a
// page of their own.
spec fn has_only(rows: [Row], time: [Char], name: [Char], remarks: [Char]) -> Bool {
  whole = ink_of_rows(rows)
  whole == ink(time) + ink(name) + ink(remarks)
    or whole == ink(time) + ink(remarks) + ink(name)
    or whole == ink(time) + ink(name) + ink(time) + ink(remarks)
}

// Whether the remarks are any about the platform, and then just that the time is unknown.
spec fn are_for_held(
  remarks: [Char],
  train: Departure,
  language: Language,
  names_platform: Bool,
) -> Bool {
  any length: Length {
    any words: Row {
      says_time_unknown(words, language)
        and ink(remarks)
          == ink(chars(platform_remark(train, language, length, names_platform))) + ink(words)
    }
  }
}

// Whether the rows say that the train's time is unknown, and besides that have only its timetabled
// time, its name and its platform.
pub spec fn shows_as_held(
  rows: [Row],
  train: Departure,
  language: Language,
  names_platform: Bool,
) -> Bool {
  any service: Length? {
    any destination: Length {
      any remarks: Row {
        name = service_name(train, language, service)
          + destination_name(train.details, language, destination)
        has_only(rows, chars(train.details.clock_time()), name, remarks)
          and are_for_held(remarks, train, language, names_platform)
      }
    }
  }
}

// Whether the rows have the train's time, and the whole of its long or short destination.
pub spec fn shows_heading(rows: [Row], train: Departure, language: Language) -> Bool {
  written = if language is :ja {
    train.details.destination.ja
  } else {
    train.details.destination.en
  }

  shows(rows, chars(train.details.clock_time()))
    and (shows(rows, chars(written.long)) or shows(rows, chars(written.short)))
}

// Whether a page has cells enough for the train's time, a space and its short destination.
pub spec fn has_cells_for_heading(grid: Grid, train: Details, language: Language) -> Bool {
  has_cells_for(
    grid,
    chars(train.clock_time()) + [' '] + chars(train.destination.of(language).short),
  )
}

// Whether a page can hold the train's time and destination. Nothing is stored that fails this.
pub fn can_show(grid: Grid, train: Details, language: Language) -> Bool {
  claim if has_cells_for_heading(grid, train, language) { result }

  time = train.clock_time().char_list()
  bare_heading(grid, time, destination_name(train, language, :short)).size <= grid.rows
}

// Returns a page's rows or fewer, unless the remarks need pages of their own after the first.
// `names_platform` is for a display that serves several platforms.
pub fn lay_out(
  grid: Grid,
  train: Departure,
  language: Language,
  names_platform: Bool,
) -> List<Row> {
  claim all_within(result, grid.columns)
  claim if can_show(grid, train.details, language) {
    shows_heading(first_page(result, grid), train, language)
  }

  claim shows_news(result, train, language)
  claim if train.is_held_unless_gone() { shows_as_held(result, train, language, names_platform) }
  claim any length: Length {
    shows(result, remarks_on(train, language, length, names_platform))
  }

  time = train.details.clock_time().char_list()
  for shape in Shape.all {
    for (service_length, destination_length) in headings {
      for remarks_length in Length.all {
        rows = arrange(shape, grid, Words {
          time,
          service: service_name(train, language, service_length),
          destination: destination_name(train.details, language, destination_length),
          remarks: remarks_on(train, language, remarks_length, names_platform),
        })

        if grid.holds(rows) { return rows }
      }
    }
  }

  wrapped(
    grid,
    time,
    destination_name(train.details, language, :short),
    remarks_on(train, language, :short, names_platform),
  )
}

fn arrange(shape: Shape, grid: Grid, words: Words) -> List<Row> {
  claim shows(result, words.time) and shows(result, words.destination)
  claim shows(result, words.remarks)
  claim has_only(result, words.time, words.service + words.destination, words.remarks)

  Words { time, service, destination, remarks } = words
  name = spaced(service, destination)
  rows: List<Row> = match shape {
    :one_row => [spread(grid, spaced(time, name), remarks)]
    :remarks_below => [spaced(time, name), spread(grid, [], remarks)]
    :destination_below => [spread(grid, time, remarks), name]
  }

  if shape is :destination_below {
    proof shown_between(rows, time, remarks, service + destination)
  }

  rows
}

// The last resort. If the remarks don't fit under the heading, they start a new page, and repeat
// the time so that nobody takes them for another train's.
fn wrapped(grid: Grid, time: [Char], destination: [Char], remarks: [Char]) -> List<Row> {
  claim all_within(result, grid.columns)
  claim if bare_heading(grid, time, destination).size <= grid.rows {
    shows(first_page(result, grid), time) and shows(first_page(result, grid), destination)
  }

  claim shows(result, remarks)
  claim has_only(result, time, destination, remarks)

  heading = bare_heading(grid, time, destination)
  below = wrap(remarks, grid.columns)
  fits_below = below.is_empty() or heading.size + below.size <= grid.rows
  rest = if fits_below {
    below
  } else {
    blanks = List.filled((-heading.size).floor_mod(grid.rows), Row())
    prove ink_of_rows(blanks) == []
    blanks + wrap(spaced(time, remarks), grid.columns)
  }

  rows = heading + rest
  proof shown_between(rows, time + destination + if fits_below { [] } else { time }, remarks, [])
  if heading.size <= grid.rows {
    spec page = first_page(rows, grid)
    spec more = page[heading.size..]
    prove page == heading + more
  }

  rows
}

// A word is split only if the page couldn't hold the heading otherwise.
fn bare_heading(grid: Grid, time: [Char], destination: [Char]) -> List<Row> {
  claim all_within(result, grid.columns) and ink_of_rows(result) == ink(time) + ink(destination)
  claim if has_cells_for(grid, time + [' '] + destination) { result.size <= grid.rows }

  heading = spaced(time, destination)
  neat = wrap(heading, grid.columns)
  if neat.size <= grid.rows { neat } else { pack(heading, grid) }
}

fn spaced(left: [Char], right: [Char]) -> Row {
  claim ink(result) == ink(left) + ink(right)
  claim cells_in(result) <= cells_in(left + [' '] + right)

  if left.is_empty() or right.is_empty() { left + right } else { left + [' '] + right }
}

// Moves `right` to the right edge. The row is too wide if there's no room for a space before it.
fn spread(grid: Grid, left: [Char], right: [Char]) -> Row {
  claim ink(result) == ink(left) + ink(right)

  if right.is_empty() { return copy left }
  gap = max(grid.columns - width(left) - width(right), if left.is_empty() { 0 } else { 1 })
  left + List.filled(gap, ' ') + right
}

fn destination_name(train: Details, language: Language, length: Length) -> Row {
  train.destination.of(language).of(length).char_list()
}

fn service_name(train: Departure, language: Language, length: Length?) -> Row {
  if train.details.service is some(service) and length is some(wanted) {
    service.of(language).of(wanted).char_list()
  } else {
    []
  }
}

// A platform change is worded to read correctly on the old platform and on the new one.
fn remarks_on(train: Departure, language: Language, length: Length, names_platform: Bool) -> Row {
  claim gives_the_news(result, train, language)
  claim if train.is_held_unless_gone() { are_for_held(result, train, language, names_platform) }

  if train.details.cancelled { return cancellation(language).char_list() }

  spaced(
    platform_remark(train, language, length, names_platform).char_list(),
    delay_remark(train, language, length).char_list(),
  )
}

fn platform_remark(
  train: Departure,
  language: Language,
  length: Length,
  names_platform: Bool,
) -> Text {
  if train.has_moved() {
    platform_change(language, length, train.details.platform)
  } else if names_platform {
    platform_name(language, length, train.details.platform)
  } else {
    ""
  }
}

fn delay_remark(train: Departure, language: Language, length: Length) -> Text {
  claim if train.is_held_unless_gone() { says_time_unknown(chars(result), language) }

  if train.is_held_unless_gone() { return time_unknown(language, length) }
  minutes = train.details.delay_minutes
  if minutes > 0 { lateness(language, length, minutes) } else { "" }
}

table cancellation(language: Language) -> Str {
  :ja => "運休"
  :en => "Cancelled"
}

table time_unknown(language: Language, length: Length) -> Str {
  :ja | :long  => "発車時刻未定"
  :ja | :short => "時刻未定"
  :en | :long  => "Delayed, time unknown"
  :en | :short => "Delayed"
}

fn platform_change(language: Language, length: Length, platform: Str) -> Text {
  match (language, length) {
    (:ja, :long) => "{platform}番線に変更"
    (:ja, :short) => "→{platform}番線"
    (:en, :long) => "Changed to platform {platform}"
    (:en, :short) => "Now Plat.{platform}"
  }
}

fn platform_name(language: Language, length: Length, platform: Str) -> Text {
  match (language, length) {
    (:ja, _) => "{platform}番線"
    (:en, :long) => "Platform {platform}"
    (:en, :short) => "Plat.{platform}"
  }
}

fn lateness(language: Language, length: Length, minutes: Int) -> Text {
  match (language, length) {
    (:ja, :long) => "{minutes}分遅れ"
    (:ja, :short) => "+{minutes}分"
    (:en, :long) => "{minutes} min late"
    (:en, :short) => "+{minutes}min"
  }
}
