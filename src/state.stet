// The stored data, and the rules that every change to it has to pass.
import error
import server/saved_state { Tx }
import server/store
import ./access
import ./cells { fits }
import ./contact { Contact }
import ./cycle { Cycle, Version }
import ./departure { Departure }
import ./display { Display, Setup }
import ./notice { Notice }
import ./page { Page }
import ./plan
import ./relevance
import ./station { Platform, Station }

// A station's id, and then the row's own.
pub type Key = (Text, Text)

pub data DepartureIndexes { by_time: store.Index<(Text, Moment)>, forgotten: store.Due }

pub DepartureIndexes is store.Indexes<Key, Departure> {
  fn add_keys(edit self, key: Key, departure: Departure) {
    @by_time.add((key.0, departure.details.time))
    @forgotten.add(departure.forgotten_at())
  }
}

pub data NoticeIndexes { station: store.Index<Text>, urgent_at: store.Index<Text>, ends: store.Due }

pub NoticeIndexes is store.Indexes<Text, Notice> {
  fn add_keys(edit self, _id: Text, notice: Notice) {
    for place in notice.details.places {
      @station.add(place.station)
      if notice.details.urgent { @urgent_at.add(place.station) }
    }

    @ends.add(notice.details.ends_at)
  }
}

pub data DisplayIndexes { token: store.Index<Text> }

pub DisplayIndexes is store.Indexes<Key, Display> {
  fn add_keys(edit self, _key: Key, display: Display) {
    if display.token_hash is some(hash) { @token.add_unique(hash) }
  }
}

pub type State {
  pub stations: store.Table<Text, Station> = store.Table(),
  pub departures: store.Table<Key, Departure, store.InMemory, DepartureIndexes> = store.Table(),
  pub notices: store.Table<Text, Notice, store.InMemory, NoticeIndexes> = store.Table(),
  pub displays: store.Table<Key, Display, store.InMemory, DisplayIndexes> = store.Table(),
  pub contacts: store.Table<Key, Contact> = store.Table(),  // by display
}

pub State is store.Tables

pub const database = saved_state.Database<State>.new()

// What a display should be showing now.
pub fn State.pages_for(self, station: Str, setup: Setup, now: Moment) -> List<Page> {
  claim every page in result { fits(page.rows, setup.grid()) }

  var trains = List<Departure>()
  for row in @departures.all().under(station) {
    if relevance.may_matter(setup, row.value(), now) { trains.push(row.value()) }
  }

  newest_first = @notices.all_with_key(it => it.station, station).reversed().values()
  plan.plan(station, setup, trains, newest_first, now)
}

pub fn State.cycle_for(self, key: Key, showing: Version?, now: Moment) -> Cycle {
  setup = error.found(@displays.get(key)).setup
  cycle.issue(setup.grid(), @pages_for(key.0, setup, now), showing, now)
}

pub fn State.has_platforms(self, station: Str, platforms: [Platform]) -> Bool {
  @stations.get(station) is some(found) and platforms.all(platform => found.platforms.has(platform))
}

// What's sent to a mistyped platform would be shown nowhere, so it's refused.
pub fn State.check_platforms(self, station: Str, platforms: [Platform]) {
  if not @has_platforms(station, platforms) {
    fail error.bad_request("There's no such platform at that station.", code: "unknown_platform")
  }
}

pub fn State.has_platforms_in_use(self, station: Str) -> Bool {
  for row in @departures.all().under(station) {
    if not @has_platforms(station, [row.value().details.platform]) { return false }
  }

  for row in @displays.all().under(station) {
    if not @has_platforms(station, row.value().setup.platforms) { return false }
  }

  @notices.all_with_key(it => it.station, station).values().all(notice => {
    notice.details.places.all(place => {
      place.station != station or @has_platforms(station, place.platforms)
    })
  })
}

pub State is saved_state.Stored {
  fn check_caller(self, user: saved_state.AppUser, _now: Moment) {
    hash = user.key_hash else return
    if @displays.count_by(it => it.token, hash) == 0 { fail error.new(401, code: "token_revoked") }
  }

  fn rules(before: State, after: State, edit tx: Tx) {
    // A new table won't compile until it's listed here.
    State { stations, departures, notices, displays, contacts } = after

    is_admin = tx.role >= access.admin_role
    is_dispatcher = tx.role >= access.dispatcher_role

    by_admin = stations.all_changes(before.stations, (_, _, _) => is_admin)
      and displays.all_changes(before.displays, (_, _, _) => is_admin)

    tx.guard_rule("only admins change stations and displays", by_admin)

    by_itself = contacts.all_changes(before.contacts, (key, _, now) => {
      if now is none { not displays.has(key) } else { access.display_key(tx.user_id) == key }
    })

    tx.guard_rule("only a display says what it shows", by_itself)

    displays_within_quota = displays.all_changes(before.displays, ((station, _), _, _) => {
      displays.count_under(station) <= 500
    })

    tx.guard_rule(
      "a station has at most 500 displays",
      displays_within_quota,
      message: "This station has too many displays.",
    )

    by_dispatcher = departures.all_changes(before.departures, (_, was, now) => {
      is_dispatcher or (now is none and was is some(gone) and gone.forgotten_at() <= tx.now)
    })

    tx.guard_rule("only dispatchers change departures", by_dispatcher)

    remembered = departures.all_changes(before.departures, (_, was, now) => {
      if was is some(earlier) and now is some(later) { remembers(earlier, later) } else { true }
    })

    kept_remembered = tx.keeps_rule("a train remembers every platform that it has had", remembered)
    proved require kept_remembered

    within_quota = departures.all_changes(before.departures, ((station, _), _, _) => {
      departures.count_under(station) <= 10_000
    })

    tx.guard_rule(
      "a station has at most 10,000 departures",
      within_quota,
      message: "This station has too many departures.",
    )

    notices_by_dispatcher = notices.all_changes(before.notices, (_, was, now) => {
      is_dispatcher or (now is none and was is some(ended) and not ended.is_in_force(tx.now))
    })

    tx.guard_rule("only dispatchers change notices", notices_by_dispatcher)

    // The two are counted apart, so that ordinary notices can't keep an urgent one out.
    notices_within_quota = notices.all_changes(before.notices, (_, _, now) => {
      notice = now else return true
      notice.details.places.all(place => {
        urgent = notices.count_by(it => it.urgent_at, place.station)
        urgent <= 20 and notices.count_by(it => it.station, place.station) - urgent <= 20
      })
    })

    tx.guard_rule(
      "a station has at most 20 urgent notices and 20 others",
      notices_within_quota,
      message: "A station has too many notices of that kind.",
    )
  }
}

fn remembers(earlier: Departure, later: Departure) -> Bool {
  had = earlier.details.platform
  (had == later.details.platform or later.former_platforms.has(had))
    and earlier.former_platforms.all(former => later.former_platforms.has(former))
}
