// The rules that every change to the tables has to pass.
part of state

import /src/access

pub State is saved_state.Stored {
  fn check_caller(self, user: saved_state.AppUser, _now: Moment) {
    hash = user.key_hash else return
    if @displays.count_by(it => it.token, hash) == 0 { fail error.new(401, code: "token_revoked") }
  }

  fn rules(before: State, after: State, edit tx: Tx) {
    // A new table won't compile until it's listed here. Give it rules as you add it.
    State { stations: _, departures: _, notices: _, displays: _, contacts: _, suspensions: _ } =
      after

    guard_stations_and_displays(before, after, edit tx)
    guard_who_changes_trains(before, after, edit tx)
    guard_departures(before, after, edit tx)
    guard_notices(before, after, edit tx)

    // These are proved and not run, since the routes have just compared the same rows.
    if not tx.skips_proof {
      proved require if before.has_room_for_trains() { after.has_room_for_trains() }
      proved require if before.obeys_suspensions(tx.now) { after.obeys_suspensions(tx.now) }
    }
  }
}

// In these, `old_row` is none for a row that's added, and `new_row` for one that's removed.

fn guard_stations_and_displays(before: State, after: State, edit tx: Tx) {
  is_admin = tx.role >= access.admin_role
  by_admin = after.stations.all_changes(before.stations, (_, _, _) => is_admin)
    and after.displays.all_changes(before.displays, (_, _, _) => is_admin)

  tx.guard_rule("only admins change stations and displays", by_admin)

  by_itself = after.contacts.all_changes(before.contacts, (key, _, new_row) => {
    if new_row is none {
      not after.displays.has(key)
    } else {
      access.display_key(tx.user_id) == key
    }
  })

  tx.guard_rule("only a display says what it shows", by_itself)

  within_quota = after.displays.all_changes(before.displays, ((station, _), _, _) => {
    after.displays.count_under(station) <= 500
  })

  tx.guard_rule(
    "a station has at most 500 displays",
    within_quota,
    message: "This station has too many displays.",
  )
}

fn guard_who_changes_trains(before: State, after: State, edit tx: Tx) {
  is_dispatcher = tx.role >= access.dispatcher_role
  by_dispatcher = after.departures.all_changes(before.departures, (_, old_row, new_row) => {
    is_dispatcher or (new_row is none and old_row is some(gone) and gone.forgotten_at() <= tx.now)
  })

  tx.guard_rule("only dispatchers change departures", by_dispatcher)

  suspended_by_dispatcher =
    after.suspensions.all_changes(before.suspensions, (_, _, _) => is_dispatcher)
  tx.guard_rule("only dispatchers suspend and resume platforms", suspended_by_dispatcher)
}

fn guard_departures(before: State, after: State, edit tx: Tx) {
  remembered = after.departures.all_changes(before.departures, (_, old_row, new_row) => {
    if old_row is some(earlier) and new_row is some(later) {
      remembers(earlier, later)
    } else {
      true
    }
  })

  kept_remembered = tx.keeps_rule("a train remembers every platform that it has had", remembered)
  proved require kept_remembered

  holds_end_rightly = after.departures.all_changes(before.departures, (_, old_row, new_row) => {
    if old_row is some(earlier) and earlier.is_held(tx.now) and new_row is some(later) {
      may_follow_hold(later, tx.now)
    } else {
      true
    }
  })

  kept_holds = tx.keeps_rule("a held train never just drops off", holds_end_rightly)
  proved require kept_holds

  within_quota = after.departures.all_changes(before.departures, ((station, _), _, _) => {
    after.departures.count_under(station) <= 10_000
  })

  tx.guard_rule(
    "a station has at most 10,000 departures",
    within_quota,
    message: "This station has too many departures.",
  )
}

fn remembers(earlier: Departure, later: Departure) -> Bool {
  had = earlier.details.platform
  (had == later.details.platform or later.former_platforms.has(had))
    and earlier.former_platforms.all(former => later.former_platforms.has(former))
}

// What a change may make of a held train.
fn may_follow_hold(train: Departure, now: Moment) -> Bool {
  not train.has_gone(now) or train.has_departed() or train.details.cancelled or train.day_is_up(now)
}

fn guard_notices(before: State, after: State, edit tx: Tx) {
  is_dispatcher = tx.role >= access.dispatcher_role
  by_dispatcher = after.notices.all_changes(before.notices, (_, old_row, new_row) => {
    is_dispatcher or (new_row is none and old_row is some(ended) and not ended.is_in_force(tx.now))
  })

  tx.guard_rule("only dispatchers change notices", by_dispatcher)

  // The two are counted apart, so that ordinary notices can't keep an urgent one out.
  within_quota = after.notices.all_changes(before.notices, (_, _, new_row) => {
    notice = new_row else return true
    notice.details.places.all(place => {
      urgent = after.notices.count_by(it => it.urgent_at, place.station)
      urgent <= 20 and after.notices.count_by(it => it.station, place.station) - urgent <= 20
    })
  })

  tx.guard_rule(
    "a station has at most 20 urgent notices and 20 others",
    within_quota,
    message: "A station has too many notices of that kind.",
  )
}
