// Puts trains on pages. Each page is followed by the same trains in the other language.
import ./cells { Grid, Row, all_within, first_page, fits }
import ./departure { Departure }
import ./display { Setup }
import ./page { Page, Topic, paginate, rows_of_pages }
import ./relevance { Listed }
import ./train_rows { shows_as_held, shows_heading, shows_news }
import ./wording { Language }

// A train as one display shows it.
pub fn rows_of(setup: Setup, train: Departure, language: Language) -> List<Row> {
  claim reads_right(result, setup, train, language)
  claim if train.is_held_unless_gone() {
    shows_as_held(result, train, language, setup.platforms.size != 1)
  }

  train_rows.lay_out(setup.grid(), train, language, names_platform: setup.platforms.size != 1)
}

// Whether the rows say where the train has moved to or that it's cancelled, and have its time and
// destination on their first page, provided that the display has room for those.
spec fn reads_right(rows: [Row], setup: Setup, train: Departure, language: Language) -> Bool {
  shows_news(rows, train, language)
    and if setup.has_room_for(train) and setup.languages.has(language) {
      shows_heading(first_page(rows, setup.grid()), train, language)
    }
}

// Whether a passenger can read all about the train, in each of the display's languages.
pub spec fn announces(pages: [Page], setup: Setup, listed: Listed) -> Bool {
  every language in setup.languages {
    any rows: List<Row> {
      has_train(pages, language, rows, setup.grid(), listed.until)
        and reads_right(rows, setup, listed.train, language)
    }
  }
}

// Whether each row of the page is one of these trains', and the page ends by the time that one is
// no longer listed.
pub spec fn lists_only(page: Page, setup: Setup, trains: [Listed]) -> Bool {
  every row in page.rows {
    any listed in trains {
      rows_of(setup, listed.train, page.topic.language).has(row) and page.ends_by(listed.until)
    }
  }
}

// Whether a run of pages has a train's rows in their order, with no other train's in between. They
// are together on one page, or else have the pages to themselves and start on the first.
spec fn carries(run: [Page], rows: [Row], grid: Grid) -> Bool {
  (run.size == 1 and has_together(run[0].rows, rows))
    or (run.size > 0 and rows_of_pages(run) == rows and run[0].rows == first_page(rows, grid))
}

spec fn has_together(whole: [Row], part: [Row]) -> Bool {
  any at in 0..=whole.size - part.size { whole[at..at + part.size] == part }
}

spec fn is_run_for(
  run: [Page],
  language: Language,
  rows: [Row],
  grid: Grid,
  until: Moment,
) -> Bool {
  carries(run, rows, grid) and every page in run {
    page.topic.kind is :departures and page.topic.language == language and page.ends_by(until)
  }
}

// Whether consecutive pages carry a train's rows, and all end by `until`.
pub spec fn has_train(
  pages: [Page],
  language: Language,
  rows: [Row],
  grid: Grid,
  until: Moment,
) -> Bool {
  rows.size == 0 or any end in 0..=pages.size {
    any start in 0..=end { is_run_for(pages[start..end], language, rows, grid, until) }
  }
}

proof fn train_in_run(
  pages: [Page],
  start: Int,
  end: Int,
  language: Language,
  rows: [Row],
  grid: Grid,
  until: Moment,
) {
  require 0 <= start <= end <= pages.size
  require is_run_for(pages[start..end], language, rows, grid, until)
  claim has_train(pages, language, rows, grid, until)
}

pub proof fn more_pages_keep_train(
  before: [Page],
  pages: [Page],
  after: [Page],
  language: Language,
  rows: [Row],
  grid: Grid,
  until: Moment,
) {
  require has_train(pages, language, rows, grid, until)
  claim has_train(before + pages + after, language, rows, grid, until)

  all = before + pages + after
  prove every end in 0..=pages.size {
    every start in 0..=end {
      if is_run_for(pages[start..end], language, rows, grid, until) {
        has_train(all, language, rows, grid, until)
      }
    }
  } by {
    prove all[before.size + start..before.size + end] == pages[start..end]
  }
}

// A train's rows in each language. They're empty in one that the display doesn't use.
data Entry { ja: List<Row>, en: List<Row>, until: Moment }

fn Entry.rows(self, language: Language) -> [Row] {
  match language {
    :ja => @ja
    :en => @en
  }
}

spec fn has_entry(pages: [Page], setup: Setup, entry: Entry) -> Bool {
  every language in setup.languages {
    has_train(pages, language, entry.rows(language), setup.grid(), entry.until)
  }
}

proof fn more_pages_keep_entries(
  before: [Page],
  pages: [Page],
  after: [Page],
  setup: Setup,
  entries: [Entry],
) {
  require every entry in entries { has_entry(pages, setup, entry) }
  claim every entry in entries { has_entry(before + pages + after, setup, entry) }

  prove every entry in entries {
    every language in setup.languages {
      has_train(before + pages + after, language, entry.rows(language), setup.grid(), entry.until)
    }
  } by {
    more_pages_keep_train(
      before,
      pages,
      after,
      language,
      entry.rows(language),
      setup.grid(),
      entry.until,
    )
  }
}

// Whether the page has only these entries' rows, and ends with the first of those that it shows.
spec fn is_made_of(page: Page, entries: [Entry]) -> Bool {
  (any entry in entries { page.topic.ends_at == entry.until }) and every row in page.rows {
    any entry in entries {
      entry.rows(page.topic.language).has(row) and page.ends_by(entry.until)
    }
  }
}

spec fn is_narrow(entry: Entry, grid: Grid) -> Bool {
  all_within(entry.ja, grid.columns) and all_within(entry.en, grid.columns)
}

pub fn train_pages(setup: Setup, trains: [Listed]) -> List<Page> {
  claim every page in result {
    page.topic.kind is :departures and fits(page.rows, setup.grid())
  }

  claim every page in result {
    any listed in trains { page.topic.ends_at == listed.until }
  }

  claim every page in result { lists_only(page, setup, trains) }

  claim every listed in trains {
    every language in setup.languages {
      has_train(
        result,
        language,
        rows_of(setup, listed.train, language),
        setup.grid(),
        listed.until,
      )
    }
  }

  entry_pages(setup, trains.map(listed => entry_for(setup, listed.train, listed.until)))
}

fn entry_for(setup: Setup, train: Departure, until: Moment) -> Entry {
  claim is_narrow(result, setup.grid()) and result.until == until
  claim every language in setup.languages {
    result.rows(language) == rows_of(setup, train, language)
  }

  claim every language: Language {
    setup.languages.has(language) or result.rows(language).is_empty()
  }

  Entry {
    ja: if setup.languages.has(:ja) { rows_of(setup, train, :ja) } else { [] },
    en: if setup.languages.has(:en) { rows_of(setup, train, :en) } else { [] },
    until,
  }
}

fn entry_pages(setup: Setup, entries: [Entry]) -> List<Page> {
  proved require every entry in entries { is_narrow(entry, setup.grid()) }
  claim every page in result {
    page.topic.kind is :departures and fits(page.rows, setup.grid())
  }

  claim every page in result { is_made_of(page, entries) }
  claim every entry in entries { has_entry(result, setup, entry) }

  var pages = List<Page>(), start = 0
  while start < entries.size {
    // The trains before `start` have their pages, and adding more pages takes none away.
    invariant 0 <= start <= entries.size
    invariant every entry in entries[..start] { has_entry(pages, setup, entry) }

    var end = start + 1
    while end < entries.size and share_a_page(entries[start..end + 1], setup.grid()) { end += 1 }

    group = entries[start..end]
    added = in_each_language(setup, group)
    proof more_pages_keep_entries(pages, added, [], setup, group)
    pages.append(added)
    start = end
  }

  pages
}

fn share_a_page(group: [Entry], grid: Grid) -> Bool {
  group.sum(entry => entry.ja.size) <= grid.rows and group.sum(entry => entry.en.size) <= grid.rows
}

fn in_each_language(setup: Setup, group: [Entry]) -> List<Page> {
  proved require every entry in group { is_narrow(entry, setup.grid()) }
  proved require group.size == 1 or share_a_page(group, setup.grid())
  claim every page in result {
    page.topic.kind is :departures and fits(page.rows, setup.grid()) and is_made_of(page, group)
  }

  claim every entry in group { has_entry(result, setup, entry) }

  first = group_pages(setup.grid(), group, setup.languages[0])
  second = group_pages(setup.grid(), group, setup.languages.get(1) else return first)
  prove every entry in group { has_entry(first + second, setup, entry) } by {
    more_pages_keep_train(
      first,
      second,
      [],
      setup.languages[1],
      entry.rows(setup.languages[1]),
      setup.grid(),
      entry.until,
    )
  }

  first + second
}

// That's one page, unless the group is a single train whose remarks need more.
fn group_pages(grid: Grid, group: [Entry], language: Language) -> List<Page> {
  proved require every entry in group { is_narrow(entry, grid) }
  proved require group.size == 1 or share_a_page(group, grid)
  claim every page in result { page.topic.kind is :departures and fits(page.rows, grid) }
  claim every page in result { is_made_of(page, group) }
  claim every entry in group {
    has_train(result, language, entry.rows(language), grid, entry.until)
  }

  ends_at = group.map(entry => entry.until).min()
  rows = group.flat_map(entry => copy entry.rows(language))
  prove every entry in group { ends_at is some(end) and end <= entry.until }
  prove group.size == 0 or any entry in group { ends_at == entry.until }
  prove rows.size == group.sum(entry => entry.rows(language).size)
  prove if group.size == 1 { rows == group[0].rows(language) } else { rows.size <= grid.rows }
  prove every at, entry in group { has_together(rows, entry.rows(language)) } by {
    together_in_group(group, at, language)
  }

  prove every row in rows {
    any entry in group { entry.rows(language).has(row) }
  }

  pages = paginate(grid, Topic { kind: :departures, language, ends_at }, rows)
  prove every entry in group {
    if entry.rows(language).size > 0 {
      has_train(pages, language, entry.rows(language), grid, entry.until)
    }
  } by {
    prove carries(pages, entry.rows(language), grid)
    train_in_run(pages, 0, pages.size, language, entry.rows(language), grid, entry.until)
  }

  pages
}

proof fn together_in_group(group: [Entry], at: Int, language: Language) {
  require 0 <= at < group.size
  claim has_together(group.flat_map(entry => entry.rows(language)), group[at].rows(language))

  // The entry's rows start just after those of the entries before it.
  before = group[..at].flat_map(entry => entry.rows(language))
  after = group[at + 1..].flat_map(entry => entry.rows(language))
  rows = group[at].rows(language)
  prove (before + rows + after)[before.size..before.size + rows.size] == rows
}
