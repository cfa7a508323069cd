// Sample values for the tests.
import time
import ./cells { Columns, Grid, Row }
import ./departure { Departure, Details }
import ./notice { Notice, Place }
import ./page { Page, Topic, message_pages }
import ./station { Platform, Platforms }
import ./wording { Bilingual, Wording }

pub fn bilingual(ja_long: Text, ja_short: Text, en_long: Text, en_short: Text) -> Bilingual {
  Bilingual {
    ja: Wording { long: ja_long, short: ja_short },
    en: Wording { long: en_long, short: en_short },
  }
}

pub fn tokyo() -> Bilingual { bilingual("東京", "東京", "Tokyo", "Tokyo") }

pub fn takasaki() -> Bilingual { bilingual("高崎", "高崎", "Takasaki", "Takasaki") }

pub fn narita() -> Bilingual {
  bilingual("成田空港第1ターミナル", "成田空港", "Narita Airport Terminal 1", "Narita Airport")
}

pub fn haneda() -> Bilingual {
  bilingual("羽田空港第3ターミナル", "羽田空港", "Haneda Airport Terminal 3", "Haneda Airport")
}

// A time in Japan, such as 18:05, on the day that a scene starts. It starts just after 18:00.
pub fn at(clock: Str) -> Moment {
  time.parse("2027-03-01T{clock}:00+09:00") else panic("that isn't a time")
}

// A scene starts in the evening, so this is on the next day.
pub fn morning(clock: Str) -> Moment { at(clock) + 24h }

pub fn train(clock: Str, platform: Platform, destination: Bilingual = tokyo()) -> Departure {
  Departure { details: Details { time: at(clock), platform, destination } }
}

pub fn moved(take departure: Departure, platform: Platform) -> Departure {
  departure.amend(Details { ..departure.details, platform })
  departure
}

pub fn delayed(take departure: Departure, minutes: Int) -> Departure {
  departure.details.delay_minutes = minutes
  departure
}

pub fn cancelled(take departure: Departure) -> Departure {
  departure.details.cancelled = true
  departure
}

pub fn held(take departure: Departure) -> Departure {
  departure.hold = :on(:dispatcher)
  departure
}

pub fn earthquake() -> Bilingual {
  bilingual(
    "地震が発生しました。係員の指示に従って避難してください。",
    "地震 避難してください",
    "There has been an earthquake. Please leave the station as staff direct.",
    "Earthquake. Leave the station.",
  )
}

pub fn lift_closed() -> Bilingual {
  bilingual(
    "エレベーターは点検中です",
    "昇降機点検中",
    "The lift is being inspected",
    "Lift closed",
  )
}

// A notice for ueno.
pub fn notice_of(
  text: Bilingual,
  urgent: Bool,
  platforms: Platforms = [],
  ends_at: Moment? = none,
) -> Notice {
  places: notice.Places = [Place { station: "ueno", platforms }]
  Notice { details: notice.Details { urgent, places: Frozen.of(places), text, ends_at } }
}

pub fn drawn_rows(rows: [Row]) -> Text { rows.map(row => Text.from_chars(row)).join("|") }

pub fn drawn(pages: [Page]) -> List<Text> { pages.map(page => drawn_rows(page.rows)) }

// An urgent notice's pages, with a slash between one and the next.
pub fn urgent_on(grid: Grid, wording: Wording) -> Text {
  topic = Topic { kind: :urgent, language: :ja, ends_at: none }
  drawn(message_pages(grid, topic, wording)).join(" / ")
}

pub fn on_one_row(columns: Columns, text: Text) -> Text {
  urgent_on(Grid { columns, rows: 1 }, Wording { long: text, short: text })
}

pub type NarrowColumns = Columns where it <= 16

pub fn without_spaces(text: Str) -> Text { text.replace(" ", "").replace("\u{3000}", "") }
