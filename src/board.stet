// Puts trains on pages. Each page is followed by the same trains in the other language.
import ./cells { Grid, Row, all_within, first_page, fits }
import ./departure { Departure }
import ./display { Setup }
import ./page { Page, Topic, paginate }
import ./train_rows
import ./wording { Language }

// A train as one display shows it.
pub fn rows_of(setup: Setup, train: Departure, language: Language) -> List<Row> {
  train_rows.lay_out(setup.grid(), train, language, names_platform: setup.platforms.size != 1)
}

// Whether the pages have all of a train's rows, and its first page of them together, on a page that
// ends by the time that the train has gone.
pub spec fn has_train(
  pages: [Page],
  language: Language,
  rows: [Row],
  grid: Grid,
  gone_at: Moment,
) -> Bool {
  (every row in rows {
    any page in pages { page.topic.language == language and page.rows.has(row) }
  })
    and (rows.size == 0 or any page in pages {
      page.topic.language == language
        and (page.topic.ends_at is some(end) and end <= gone_at)
        and every row in first_page(rows, grid) { page.rows.has(row) }
    })
}

// A train's rows in each language. They're empty in one that the display doesn't use.
data Entry { ja: List<Row>, en: List<Row>, gone_at: Moment }

fn Entry.rows(self, language: Language) -> [Row] {
  match language {
    :ja => @ja
    :en => @en
  }
}

spec fn has_entry(pages: [Page], setup: Setup, entry: Entry) -> Bool {
  every language in setup.languages {
    has_train(pages, language, entry.rows(language), setup.grid(), entry.gone_at)
  }
}

spec fn ends_with_one_of(page: Page, entries: [Entry]) -> Bool {
  any entry in entries { page.topic.ends_at == entry.gone_at }
}

spec fn is_narrow(entry: Entry, grid: Grid) -> Bool {
  all_within(entry.ja, grid.columns) and all_within(entry.en, grid.columns)
}

pub fn train_pages(setup: Setup, trains: [Departure]) -> List<Page> {
  claim every page in result {
    page.topic.kind is :departures and fits(page.rows, setup.grid())
  }

  claim every page in result {
    any train in trains { page.topic.ends_at == train.gone_at() }
  }

  claim every train in trains {
    every language in setup.languages {
      has_train(result, language, rows_of(setup, train, language), setup.grid(), train.gone_at())
    }
  }

  entry_pages(setup, trains.map(train => entry_for(setup, train)))
}

fn entry_for(setup: Setup, train: Departure) -> Entry {
  claim is_narrow(result, setup.grid()) and result.gone_at == train.gone_at()
  claim every language in setup.languages {
    result.rows(language) == rows_of(setup, train, language)
  }

  Entry {
    ja: if setup.languages.has(:ja) { rows_of(setup, train, :ja) } else { [] },
    en: if setup.languages.has(:en) { rows_of(setup, train, :en) } else { [] },
    gone_at: train.gone_at(),
  }
}

fn entry_pages(setup: Setup, entries: [Entry]) -> List<Page> {
  proved require every entry in entries { is_narrow(entry, setup.grid()) }
  claim every page in result {
    page.topic.kind is :departures and fits(page.rows, setup.grid())
  }

  claim every page in result { ends_with_one_of(page, entries) }
  claim every entry in entries { has_entry(result, setup, entry) }

  var pages = List<Page>(), start = 0
  while start < entries.size {
    invariant 0 <= start <= entries.size
    invariant every page in pages { ends_with_one_of(page, entries) }
    invariant every entry in entries[..start] { has_entry(pages, setup, entry) }

    var end = start + 1
    while end < entries.size and share_a_page(entries[start..end + 1], setup.grid()) {
      invariant end == start + 1 or share_a_page(entries[start..end], setup.grid())

      end += 1
    }

    group = entries[start..end]
    pages.append(setup.languages.flat_map(language => group_pages(setup.grid(), group, language)))
    start = end
  }

  pages
}

fn share_a_page(group: [Entry], grid: Grid) -> Bool {
  group.sum(entry => entry.ja.size) <= grid.rows and group.sum(entry => entry.en.size) <= grid.rows
}

// That's one page, unless the group is a single train whose remarks need more.
fn group_pages(grid: Grid, group: [Entry], language: Language) -> List<Page> {
  proved require every entry in group { is_narrow(entry, grid) }
  proved require group.size == 1 or share_a_page(group, grid)
  claim every page in result { page.topic.kind is :departures and fits(page.rows, grid) }
  claim every page in result { ends_with_one_of(page, group) }
  claim every entry in group {
    has_train(result, language, entry.rows(language), grid, entry.gone_at)
  }

  ends_at = group.map(entry => entry.gone_at).min()
  rows = group.flat_map(entry => copy entry.rows(language))
  prove every entry in group { ends_at is some(end) and end <= entry.gone_at }
  prove group.size == 0 or any entry in group { ends_at == entry.gone_at }
  prove rows.size == group.sum(entry => entry.rows(language).size)
  prove if group.size == 1 { rows == group[0].rows(language) } else { rows.size <= grid.rows }
  prove every entry in group {
    every row in entry.rows(language) { rows.has(row) }
  }

  prove every entry in group {
    every row in first_page(entry.rows(language), grid) { first_page(rows, grid).has(row) }
  }

  paginate(grid, Topic { kind: :departures, language, ends_at }, rows)
}
