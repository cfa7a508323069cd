import ./cells { Columns, RowCount }
import ./departure { Details }
import ./display { Languages }
import ./samples {
  at, bilingual, drawn, earthquake, lift_closed, moved, narita, notice_of, tokyo, train,
}
import ./station { Platforms }

fn planned(setup: Setup, trains: [Departure], notices: [Notice]) -> List<Text> {
  drawn(plan("ueno", setup, trains, notices, at("18:00")))
}

test "urgent notices come first, then trains, then other notices" {
  setup = Setup { platforms: ["1"], columns: 30, rows: 1, languages: [:en, :ja] }
  notices = [notice_of(lift_closed(), urgent: false), notice_of(earthquake(), urgent: true)]
  expect planned(setup, [train("18:05", "1")], notices) == [
    "Earthquake. Leave the station.",
    "地震 避難してください",
    "18:05 Tokyo",
    "18:05 東京",
    "The lift is being inspected",
    "エレベーターは点検中です",
  ]
}

test "a Japanese display uses English for urgent notices alone" {
  setup = Setup { platforms: ["1"], columns: 30, rows: 1, languages: [:ja] }
  notices = [notice_of(lift_closed(), urgent: false), notice_of(earthquake(), urgent: true)]
  expect planned(setup, [], notices) == [
    "地震 避難してください",
    "Earthquake. Leave the station.",
    "発車なし",
    "エレベーターは点検中です",
  ]
}

test "notices that have ended or are for other platforms are left out" {
  setup = Setup { platforms: ["1"], columns: 40, rows: 1, languages: [:en] }
  notices = [
    notice_of(earthquake(), urgent: true, ends_at: at("18:00")),
    notice_of(earthquake(), urgent: true, platforms: ["2"]),
  ]

  expect planned(setup, [], notices) == ["No departures in the next 3 hours"]
}

//// The brief's promises, read back from the text of the pages

type Track = Int where 1 <= it <= 3
type Minute = Int where 0 <= it <= 59
type Delay = Int where 0 <= it <= 120
type Destination = tokyo | narita | kagoshima

data Service {
  minute: Minute,
  destination: Destination,
  track: Track,
  moves: List<Track>,
  delay: Delay,
  cancelled: Bool,
}

fn Service.departure(self) -> Departure {
  destination = match @destination {
    :tokyo => tokyo()
    :narita => narita()
    :kagoshima => bilingual("鹿児島中央", "鹿児島中央", "Kagoshima-Chūō", "Kagoshima-Chūō")
  }

  var departure = train("18:{@minute.zero_pad(2)}", "{@track}", destination)
  for track in @moves { departure = moved(departure, "{track}") }
  departure.amend(Details { ..departure.details, delay_minutes: @delay, cancelled: @cancelled })
  departure
}

// These texts have no narrow characters beyond Latin.
fn plain_width(row: [Char]) -> Int { row.size + row.count(c => Int(c) > 0x24f) }

fn squeezed(text: Str) -> Text { text.replace(" ", "").replace("|", "") }

fn has_wording(text: Str, wording: Wording) -> Bool {
  text.contains(squeezed(wording.long)) or text.contains(squeezed(wording.short))
}

type SmallColumns = Columns where it <= 50
type FewRows = RowCount where it <= 5

test "the brief's promises hold on any display" (
  columns: SmallColumns,
  rows: FewRows,
  languages: Languages,
  here: Track?,
  services: List<Service>,
) {
  platforms: Platforms = if here is some(track) { ["{track}"] } else { [] }
  setup = Setup { platforms, columns, rows, languages }
  entered = services.filter(service => setup.can_show(service.departure().details))
  trains = entered.map(service => service.departure())
  pages = plan("ueno", setup, trains, [notice_of(earthquake(), urgent: true)], at("18:00"))

  for page in pages {
    expect 1 <= page.rows.size <= rows and page.rows.all(row => plain_width(row) <= columns)
    expect page.rows.any(row => row.any(c => not c.is_space()))
    if page.topic.ends_at is some(end) { expect at("18:00") < end }
  }

  for language in Language.all {
    texts = drawn(pages.filter(page => page.topic.language == language)).map(text => squeezed(text))
    expect has_wording(texts.join(""), earthquake().of(language))
    if not languages.has(language) { continue }

    for i, service in entered {
      tracks = [service.track] + service.moves
      if Set.of(tracks).size == 1 or (here is some(track) and not tracks.has(track)) { continue }

      time = "18:{service.minute.zero_pad(2)}"
      destination = trains[i].details.destination.of(language)
      expect texts.any(text => text.contains(time) and has_wording(text, destination))

      last = tracks[tracks.size - 1]
      news: List<Text> = if service.cancelled {
        ["運休", "Cancelled"]
      } else {
        ["{last}番線に変更", "→{last}番線", "Changedtoplatform{last}", "NowPlat.{last}"]
      }

      expect news.any(words => texts.join("").contains(words))
    }
  }
}
