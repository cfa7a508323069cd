// Plans one display's cycle: urgent notices, then trains, then the other notices.
import ./board { announces, has_train, lists_only, more_pages_keep_train, rows_of, train_pages }
import ./cells { fits, ink }
import ./departure { Departure }
import ./display { Setup }
import ./notice { Notice }
import ./page { Page, Topic, ink_of_pages, message_pages, urgent_among, urgent_come_first }
import ./relevance {
  is_awaited_in_vain, is_meant_for, is_or_was_here, leaves_from_here, pick_trains, until_gone,
}
import ./wording { Bilingual, Language, Wording }

const no_departures = Bilingual {
  ja: Wording { long: "3時間以内に発車する列車はありません", short: "発車なし" },
  en: Wording { long: "No departures in the next 3 hours", short: "No trains" },
}

spec fn is_from(page: Page, notice: Notice) -> Bool {
  page.topic.kind == (if notice.details.urgent { :urgent } else { :notice })
    and page.topic.ends_at == notice.details.ends_at
}

// Whether these pages say the whole of one of the notice's wordings in that language.
spec fn spell_out(pages: [Page], notice: Notice, language: Language) -> Bool {
  written = if language is :ja { notice.details.text.ja } else { notice.details.text.en }
  (every page in pages { is_from(page, notice) and page.topic.language == language })
    and (ink_of_pages(pages) == ink(written.long.chars.remaining())
      or ink_of_pages(pages) == ink(written.short.chars.remaining()))
}

pub spec fn has_notice(pages: [Page], notice: Notice, language: Language) -> Bool {
  any end in 0..=pages.size {
    any start in 0..=end { spell_out(pages[start..end], notice, language) }
  }
}

proof fn notice_at_end(before: [Page], pages: [Page], notice: Notice, language: Language) {
  require spell_out(pages, notice, language)
  claim has_notice(before + pages, notice, language)

  prove (before + pages)[before.size..before.size + pages.size] == pages
}

proof fn more_pages_keep_notices(pages: [Page], more: [Page]) {
  claim every notice: Notice {
    every language: Language {
      if has_notice(pages, notice, language) { has_notice(pages + more, notice, language) }
    }
  }
}

// `trains` are the station's. Notices of one kind are shown in the order that they're given.
pub fn plan(
  station: Str,
  setup: Setup,
  trains: [Departure],
  notices: [Notice],
  now: Moment,
) -> List<Page> {
  claim every page in result { fits(page.rows, setup.grid()) }
  claim every page in result { page.is_true_at(now) }
  claim every page in result { page.topic.kind is :departures or page.has_no_blank_row() }

  // Every urgent notice appears in both languages, whatever the display's own are.
  claim every notice in notices {
    if notice.details.urgent and notice.is_in_force(now) and is_meant_for(notice, station, setup) {
      has_notice(result, notice, :ja) and has_notice(result, notice, :en)
    }
  }

  // The urgent pages come first and depend on nothing but the urgent notices, so that a display
  // which keeps its place reaches each of them whatever else changes.
  claim urgent_come_first(result)
  claim urgent_among(result) == urgent_pages(setup, urgent_notices(station, setup, notices, now))

  // Nobody is told that there are no trains while one is due here.
  claim if any train in trains { train.is_upcoming(now) and leaves_from_here(setup, train) } {
    every page in result { page.topic.kind is not :no_departures }
  }

  // A platform change appears on the old platforms and on the new one.
  claim every train in trains {
    if train.has_moved() and train.is_upcoming(now) and is_or_was_here(setup, train) {
      announces(result, setup, until_gone(train))
    }
  }

  // Those who are waiting for a held train are told that it's cancelled.
  claim every train in trains {
    if is_awaited_in_vain(setup, train, now) { announces(result, setup, until_gone(train)) }
  }

  // Every other train that's picked appears too.
  claim every listed in pick_trains(setup, trains, now) { announces(result, setup, listed) }

  // No page of trains ends before one of those is due to come off.
  claim every page in result {
    if page.topic.kind is :departures {
      any listed in pick_trains(setup, trains, now) { page.topic.ends_at == listed.until }
    }
  }

  // No other train appears, and no notice that's meant for somewhere else.
  claim every page in result {
    match page.topic.kind {
      :departures => lists_only(page, setup, pick_trains(setup, trains, now))
      :no_departures => true
      :urgent | :notice => any notice in notices {
        is_from(page, notice) and is_meant_for(notice, station, setup)
      }
    }
  }

  urgent = urgent_pages(setup, urgent_notices(station, setup, notices, now))
  picked = pick_trains(setup, trains, now)
  board = if picked.is_empty() { empty_board(setup) } else { train_pages(setup, picked) }
  others = notices
    .filter(notice => not notice.details.urgent and applies(notice, station, setup, now))
    .flat_map(notice => in_own_languages(setup, notice))
  prove every page in urgent {
    page.topic.kind is :urgent and any notice in notices {
      is_from(page, notice) and applies(notice, station, setup, now)
    }
  }

  prove every page in others {
    page.topic.kind is :notice and any notice in notices {
      is_from(page, notice) and applies(notice, station, setup, now)
    }
  }

  proof more_pages_keep_notices(urgent, board)
  prove urgent_among(urgent) == urgent
  prove urgent_among(board) == []
  prove urgent_among(others) == []
  prove every listed in picked {
    every language in setup.languages {
      has_train(
        urgent + board + others,
        language,
        rows_of(setup, listed.train, language),
        setup.grid(),
        listed.until,
      )
    }
  } by {
    more_pages_keep_train(
      urgent,
      board,
      others,
      language,
      rows_of(setup, listed.train, language),
      setup.grid(),
      listed.until,
    )
  }

  urgent + board + others
}

fn applies(notice: Notice, station: Str, setup: Setup, now: Moment) -> Bool {
  notice.is_in_force(now) and is_meant_for(notice, station, setup)
}

pub fn urgent_notices(station: Str, setup: Setup, notices: [Notice], now: Moment) -> List<Notice> {
  notices.filter(notice => notice.details.urgent and applies(notice, station, setup, now))
}

pub proof fn same_urgent_notices(
  station: Str,
  setup: Setup,
  notices: [Notice],
  now: Moment,
  later: Moment,
) {
  require every notice in notices {
    if notice.details.urgent { notice.is_in_force(later) == notice.is_in_force(now) }
  }

  claim urgent_notices(station, setup, notices, later)
    == urgent_notices(station, setup, notices, now)
}

pub fn urgent_pages(setup: Setup, notices: [Notice]) -> List<Page> {
  claim every page in result { page.has_no_blank_row() }
  claim every page in result { fits(page.rows, setup.grid()) }
  claim every page in result {
    any notice in notices { is_from(page, notice) }
  }

  claim every notice in notices {
    has_notice(result, notice, :ja) and has_notice(result, notice, :en)
  }

  first = setup.languages[0]
  var pages = List<Page>()
  for notice in notices {
    add_notice(edit pages, setup, notice, first)
    add_notice(edit pages, setup, notice, first.other())
  }

  pages
}

fn add_notice(edit pages: List<Page>, setup: Setup, notice: Notice, language: Language) {
  claim every page in pages {
    (old pages).has(page) or (fits(page.rows, setup.grid()) and is_from(page, notice))
  }

  claim every page in pages { (old pages).has(page) or page.has_no_blank_row() }
  claim has_notice(pages, notice, language)
  claim every earlier: Notice {
    every said: Language {
      if has_notice(old pages, earlier, said) { has_notice(pages, earlier, said) }
    }
  }

  added = notice_pages(setup, notice, language)
  proof notice_at_end(pages, added, notice, language)
  proof more_pages_keep_notices(pages, added)
  pages.append(added)
}

fn in_own_languages(setup: Setup, notice: Notice) -> List<Page> {
  claim every page in result { page.has_no_blank_row() }
  claim every page in result { fits(page.rows, setup.grid()) and is_from(page, notice) }

  setup.languages.flat_map(language => notice_pages(setup, notice, language))
}

fn notice_pages(setup: Setup, notice: Notice, language: Language) -> List<Page> {
  claim every page in result { page.has_no_blank_row() }
  claim every page in result { fits(page.rows, setup.grid()) }
  claim spell_out(result, notice, language)

  topic = Topic {
    kind: if notice.details.urgent { :urgent } else { :notice },
    language,
    ends_at: notice.details.ends_at,
  }

  message_pages(setup.grid(), topic, notice.details.text.of(language))
}

fn empty_board(setup: Setup) -> List<Page> {
  claim every page in result { page.has_no_blank_row() }
  claim every page in result {
    fits(page.rows, setup.grid())
      and page.topic.kind is :no_departures
      and page.topic.ends_at is none
  }

  setup.languages.flat_map(language => {
    topic = Topic { kind: :no_departures, language, ends_at: none }
    message_pages(setup.grid(), topic, no_departures.of(language))
  })
}
