// What a display is sent: its pages, when each expires, and what to do without contact.
import json { Json }
import ./cells { Grid, Row, cells_in, fits }
import ./page { Kind, Page, fallback, urgent_among }
import ./version { Content, Version }
import ./wording { Language }

pub const poll_interval = 15s

// How long a page may be shown without word from the service. A warning lasts longer, since
// whatever it warns of may be what cut the line.
pub const ordinary_lease = 3m
const urgent_lease = 30m

pub data TimedPage is Json {
  kind: Kind,
  language: Language,
  seconds: Int,
  rows: List<Text>,
  expires_at: Moment,
  fallback: List<Text>,
}

pub data LostContact is Json {
  retry_seconds: Int = 5,
  until_a_page_expires: Text = "keep_cycling",
  once_a_page_expires: Text = "show_its_fallback",
}

// A display starts from the first page only when `urgent_version` changes, and otherwise keeps its
// place. If each new version restarted it, a busy board would never finish its urgent notices.
pub data Cycle is Json {
  version: Version,
  urgent_version: Version,
  issued_at: Moment,
  next_poll_at: Moment,
  cycle_seconds: Int,
  pages: List<TimedPage>,
  lost_contact: LostContact = LostContact {},
}

spec fn texts_fit(rows: [Text], grid: Grid) -> Bool {
  rows.size <= grid.rows and every row in rows { cells_in(row.chars.remaining()) <= grid.columns }
}

spec fn says_the_same(texts: [Text], rows: [Row]) -> Bool {
  texts.size == rows.size and every i in 0..rows.size { texts[i].chars.remaining() == rows[i] }
}

// Without contact, a page lasts for three minutes, or an urgent one for 30 and a whole cycle. It
// expires sooner only if what it says ends sooner.
spec fn expires_on_time(sent: TimedPage, page: Page, now: Moment, cycle_length: Duration) -> Bool {
  limit = now + if page.topic.kind is :urgent { cycle_length + 30m } else { 3m }
  sent.expires_at == if page.topic.ends_at is some(end) and end < limit { end } else { limit }
}

spec fn is_sent_as(page: Page, sent: TimedPage, grid: Grid) -> Bool {
  sent.kind == page.topic.kind
    and sent.language == page.topic.language
    and sent.seconds >= 5
    and says_the_same(sent.rows, page.rows)
    and texts_fit(sent.rows, grid)
    and texts_fit(sent.fallback, grid)
    and sent.fallback.size > 0
}

// Whether the cycle is just these pages, in their order, each with its fallback and its expiry.
pub spec fn delivers(cycle: Cycle, pages: [Page], grid: Grid, now: Moment) -> Bool {
  cycle.issued_at == now
    and cycle.cycle_seconds == cycle.pages.sum(sent => sent.seconds)
    and cycle.pages.size == pages.size
    and every i, sent in cycle.pages {
      is_sent_as(pages[i], sent, grid)
        and expires_on_time(sent, pages[i], now, 1s * cycle.cycle_seconds)
    }
}

// Whether no page has expired yet, and the display is told to poll again by the time that one does.
pub spec fn is_fresh(cycle: Cycle) -> Bool {
  cycle.issued_at < cycle.next_poll_at <= cycle.issued_at + 15s
    and every sent in cycle.pages { cycle.next_poll_at <= sent.expires_at }
}

// A Moment stops at its upper limit, some 18,000 years from now, so nothing can expire after that.
pub spec fn is_before_end_of_time(now: Moment) -> Bool { now < now + 1s }

// `showing` is the version that the display says it has.
pub fn issue(grid: Grid, pages: [Page], showing: Version?, now: Moment) -> Cycle {
  proved require every page in pages { fits(page.rows, grid) }
  claim delivers(result, pages, grid, now)
  claim result.version == Content { grid, pages }.version()
  claim result.urgent_version == Content { grid, pages: urgent_among(pages) }.version()
  claim if is_before_end_of_time(now) and every page in pages { page.is_true_at(now) } {
    is_fresh(result)
  }

  cycle_seconds = pages.sum(page => page.seconds())
  timed = pages.map(page => time_page(grid, page, now, 1s * cycle_seconds))
  version = Content { grid, pages }.version()

  // A display with a new version reports back at once, so that staff know that it arrived.
  var next_poll_at = now + if showing == version { poll_interval } else { 1s }
  for page in timed { next_poll_at = min(next_poll_at, page.expires_at) }

  Cycle {
    version,
    urgent_version: Content {
      grid,
      pages: pages.filter(page => page.topic.kind is :urgent),
    }.version(),
    issued_at: now,
    next_poll_at,
    cycle_seconds,
    pages: timed,
  }
}

fn time_page(grid: Grid, page: Page, now: Moment, cycle_length: Duration) -> TimedPage {
  proved require fits(page.rows, grid)
  claim is_sent_as(page, result, grid) and result.seconds == page.seconds()
  claim expires_on_time(result, page, now, cycle_length)

  // However long the cycle is, an urgent page gets its turn before its lease runs out.
  lease = if page.topic.kind is :urgent { cycle_length + urgent_lease } else { ordinary_lease }
  TimedPage {
    kind: page.topic.kind,
    language: page.topic.language,
    seconds: page.seconds(),
    rows: to_texts(page.rows),
    expires_at: min(now + lease, page.topic.ends_at else now + lease),
    fallback: to_texts(fallback(grid, page.topic)),
  }
}

fn to_texts(rows: [Row]) -> List<Text> {
  claim says_the_same(result, rows)

  rows.map(row => to_text(row))
}

fn to_text(row: Row) -> Text {
  claim result.chars.remaining() == row

  text = Text.from_chars(row)
  spec read_back = text.char_list()
  prove read_back.map(c => Int(u32(c))) == row.map(c => Int(u32(c)))
  text
}
