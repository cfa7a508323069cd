// A page is what a display shows at one time.
import ./cells { Grid, Row, all_within, begins_with_ink, first_page, fits, ink, ink_of_rows, width }
import ./wording { Language, Wording }
import ./wrapping { wrap }

pub type Kind = urgent | departures | no_departures | notice

// What the pages of one message, or of one group of trains, have in common. `ends_at` is when what
// they say stops being true, if that's known.
pub data Topic { kind: Kind, language: Language, ends_at: Moment? }

pub data Page { topic: Topic, rows: List<Row> }

pub spec fn Page.is_true_at(self, now: Moment) -> Bool {
  if @topic.ends_at is some(end) { now < end } else { true }
}

pub spec fn Page.ends_by(self, limit: Moment) -> Bool {
  @topic.ends_at is some(end) and end <= limit
}

pub spec fn Page.has_no_blank_row(self) -> Bool {
  @rows.size > 0 and every row in @rows { begins_with_ink(row) }
}

pub spec fn urgent_among(pages: [Page]) -> [Page] {
  pages.filter(page => page.topic.kind is :urgent)
}

// Whether the cycle begins with all of its urgent pages.
pub spec fn urgent_come_first(pages: [Page]) -> Bool { urgent_among(pages).is_prefix_of(pages) }

pub spec fn rows_of_pages(pages: [Page]) -> [Row] { pages.flat_map(page => page.rows) }

pub spec fn ink_of_pages(pages: [Page]) -> [Char] { pages.flat_map(page => ink_of_rows(page.rows)) }

// Deals the rows out to as many pages as they need.
pub fn paginate(grid: Grid, topic: Topic, rows: [Row]) -> List<Page> {
  proved require all_within(rows, grid.columns)
  claim every page in result { page.topic == topic and fits(page.rows, grid) }
  claim ink_of_pages(result) == ink_of_rows(rows)
  claim rows_of_pages(result) == rows
  claim every page in result {
    page.rows.size > 0 and every row in page.rows { rows.has(row) }
  }

  claim if 0 < rows.size <= grid.rows { result.size == 1 }
  claim if rows.size > 0 { result.size > 0 and result[0].rows == first_page(rows, grid) }

  var pages = List<Page>(), start = 0
  while start < rows.size {
    invariant if start == 0 {
      pages.size == 0
    } else {
      pages.size > 0 and pages[0].rows == first_page(rows, grid)
    }

    end = min(start + grid.rows, rows.size)
    pages.push(Page { topic, rows: copy rows[start..end] })
    start = end
  }

  pages
}

// Uses the long wording if one page holds it. The short one runs on over as many as it needs.
pub fn message_pages(grid: Grid, topic: Topic, wording: Wording) -> List<Page> {
  claim every page in result { page.topic == topic and fits(page.rows, grid) }
  claim every page in result { page.has_no_blank_row() }
  claim ink_of_pages(result) == ink(wording.long.char_list())
    or ink_of_pages(result) == ink(wording.short.char_list())

  long = wrap(wording.long.char_list(), grid.columns)
  if long.size <= grid.rows { return paginate(grid, topic, long) }
  paginate(grid, topic, wrap(wording.short.char_list(), grid.columns))
}

// Trains are taken in at a glance, but a notice has to be read through.
pub fn Page.seconds(self) -> Int {
  claim result >= 5

  match @topic.kind {
    :departures | :no_departures => 6
    :urgent | :notice => max(5, @rows.sum(row => width(row)).ceil_div(10))
  }
}

// What's shown in the page's place once it has expired. It says nothing that can go out of date.
pub fn fallback(grid: Grid, topic: Topic) -> List<Row> {
  claim fits(result, grid) and result.size > 0

  long = wrap(long_fallback(topic.kind, topic.language).char_list(), grid.columns)
  if 0 < long.size <= grid.rows { return long }

  short: Row = match topic.language {
    :ja => ['係', '員', 'に', '確', '認']
    :en => ['A', 's', 'k', ' ', 's', 't', 'a', 'f', 'f']
  }

  [short]
}

table long_fallback(kind: Kind, language: Language) -> Str {
  :urgent | :ja => "係員の案内に従ってください"
  :urgent | :en => "Please follow staff instructions"
  _       | :ja => "運行情報は係員にご確認ください"
  _       | :en => "Please ask staff for train information"
}
