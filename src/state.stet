// The stored data, and the rules that every change to it has to pass.
import error
import server/saved_state { Tx }
import server/store
import ./access
import ./departure { Departure }
import ./station { Platform, Station }

// A station's id, and then the row's own.
pub type Key = (Text, Text)

pub data DepartureIndexes { by_time: store.Index<(Text, Moment)>, forgotten: store.Due }

pub DepartureIndexes is store.Indexes<Key, Departure> {
  fn add_keys(edit self, key: Key, departure: Departure) {
    @by_time.add((key.0, departure.details.time))
    @forgotten.add(departure.forgotten_at())
  }
}

pub type State {
  pub stations: store.Table<Text, Station> = store.Table(),
  pub departures: store.Table<Key, Departure, store.InMemory, DepartureIndexes> = store.Table(),
}

pub State is store.Tables

pub const database = saved_state.Database<State>.new()

pub fn State.has_platforms(self, station: Str, platforms: [Platform]) -> Bool {
  @stations.get(station) is some(found) and platforms.all(platform => found.platforms.has(platform))
}

// What's sent to a mistyped platform would be shown nowhere, so it's refused.
pub fn State.check_platforms(self, station: Str, platforms: [Platform]) {
  if not @has_platforms(station, platforms) {
    fail error.bad_request("There's no such platform at that station.", code: "unknown_platform")
  }
}

pub fn State.has_platforms_in_use(self, station: Str) -> Bool {
  for row in @departures.all().under(station) {
    if not @has_platforms(station, [row.value().details.platform]) { return false }
  }

  true
}

pub State is saved_state.Stored {
  fn rules(before: State, after: State, edit tx: Tx) {
    State { stations, departures } = after  // A new table won't compile until it's listed here.

    is_admin = tx.role >= access.admin_role
    is_dispatcher = tx.role >= access.dispatcher_role

    by_admin = stations.all_changes(before.stations, (_, _, _) => is_admin)
    tx.guard_rule("only admins change stations", by_admin)

    by_dispatcher = departures.all_changes(before.departures, (_, was, now) => {
      is_dispatcher or (now is none and was is some(gone) and gone.forgotten_at() <= tx.now)
    })

    tx.guard_rule("only dispatchers change departures", by_dispatcher)

    remembered = departures.all_changes(before.departures, (_, was, now) => {
      if was is some(earlier) and now is some(later) { remembers(earlier, later) } else { true }
    })

    kept_remembered = tx.keeps_rule("a train remembers every platform that it has had", remembered)
    proved require kept_remembered

    within_quota = departures.all_changes(before.departures, ((station, _), _, _) => {
      departures.count_under(station) <= 10_000
    })

    tx.guard_rule(
      "a station has at most 10,000 departures",
      within_quota,
      message: "This station has too many departures.",
    )
  }
}

fn remembers(earlier: Departure, later: Departure) -> Bool {
  had = earlier.details.platform
  (had == later.details.platform or later.former_platforms.has(had))
    and earlier.former_platforms.all(former => later.former_platforms.has(former))
}
