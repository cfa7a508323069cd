// The stored data, and the rules that every change to it has to pass.
import error
import server/saved_state { Tx }
import server/store
import ./access
import ./board { announces, lists_only }
import ./cells { fits }
import ./contact { Contact }
import ./cycle { Cycle, delivers, is_before_end_of_time, is_fresh }
import ./departure { Departure }
import ./dispatch
import ./display { Display, Setup }
import ./notice { Notice }
import ./page { Page, urgent_among, urgent_come_first }
import ./plan { has_notice, urgent_notices, urgent_pages }
import ./reach { may_replace_another, runs_here }
import ./relevance {
  is_awaited_in_vain, is_meant_for, is_or_was_here, leaves_from_here, pick_trains, until_gone,
}
import ./station { Platform, Platforms, Station }
import ./version { Content, Version }

// A station's id, and then the row's own.
pub type Key = (Text, Text)

pub data DepartureIndexes { by_time: store.Index<(Text, Moment)>, forgotten: store.Due }

pub DepartureIndexes is store.Indexes<Key, Departure> {
  fn add_keys(edit self, key: Key, departure: Departure) {
    @by_time.add((key.0, departure.details.time))
    @forgotten.add(departure.forgotten_at())
  }
}

pub data NoticeIndexes { station: store.Index<Text>, urgent_at: store.Index<Text>, ends: store.Due }

pub NoticeIndexes is store.Indexes<Text, Notice> {
  fn add_keys(edit self, _id: Text, notice: Notice) {
    claim every place in notice.details.places { @station.has(place.station) }

    for place in notice.details.places {
      @station.add(place.station)
      if notice.details.urgent { @urgent_at.add(place.station) }
    }

    @ends.add(notice.details.ends_at)
  }
}

pub data DisplayIndexes { token: store.Index<Text> }

pub DisplayIndexes is store.Indexes<Key, Display> {
  fn add_keys(edit self, _key: Key, display: Display) {
    if display.token_hash is some(hash) { @token.add_unique(hash) }
  }
}

pub type State {
  pub stations: store.Table<Text, Station> = store.Table(),
  pub departures: store.Table<Key, Departure, store.InMemory, DepartureIndexes> = store.Table(),
  pub notices: store.Table<Text, Notice, store.InMemory, NoticeIndexes> = store.Table(),
  pub displays: store.Table<Key, Display, store.InMemory, DisplayIndexes> = store.Table(),
  pub contacts: store.Table<Key, Contact> = store.Table(),        // by display
  pub suspensions: store.Table<Text, Platforms> = store.Table(),  // by station
}

pub State is store.Tables

pub const database = saved_state.Database<State>.new()

pub fn State.suspended_at(self, station: Str) -> List<Platform> {
  @suspensions.get(station) else []
}

// Suspends just these of the station's platforms, and holds or releases its trains to match.
pub fn State.set_suspended(edit self, station: Str, platforms: Platforms, now: Moment) {
  claim identical(self, State { ..old self, departures: @departures, suspensions: @suspensions })
  claim @suspensions.differs_only_at(old @suspensions, station)
  claim @suspensions.row(station) == platforms
  claim every key: Key {
    if key.0 == station {
      follows_suspension((old @departures).row(key), @departures.row(key), platforms, now)
    } else {
      @departures.row(key) == (old @departures).row(key)
    }
  }

  earlier = @suspended_at(station)
  @suspensions.put(station, platforms)
  keys = @departures.all().under(station).keys()
  for done, key in keys {
    invariant every other: Key {
      if keys[..done].has(other) {
        follows_suspension((old @departures).row(other), @departures.row(other), platforms, now)
      } else {
        @departures.row(other) == (old @departures).row(other)
      }
    }

    train = @departures.get(key) else panic("the key was just listed")
    here = train.details.platform
    hold = dispatch.hold_at_platform(train, earlier.has(here), platforms.has(here), now)
    if hold != train.hold { @departures.put(key, Departure { ..train, hold }) }
  }
}

// Whether just the train's hold has changed, so that it's stopped if its platform is suspended. It
// hasn't come back if it had gone, or dropped off if it was held, and a dispatcher's hold stays.
spec fn follows_suspension(
  was: Departure?,
  is_now: Departure?,
  suspended: [Platform],
  now: Moment,
) -> Bool {
  earlier = was else return is_now is none
  is_now is some(train)
    and train == Departure { ..earlier, hold: train.hold }
    and (train.is_stopped(now) or not suspended.has(train.details.platform))
    and (train == earlier or not (earlier.has_gone(now) or earlier.hold == :on(:dispatcher)))
    and not (earlier.is_held(now) and train.has_gone(now))
}

spec fn has_bearing(setup: Setup, train: Departure, now: Moment) -> Bool {
  (train.is_upcoming(now) and is_or_was_here(setup, train))
    or (setup.walk_minutes > 0 and runs_here(setup, train, now))
}

// The station's trains that are upcoming, and are or were to leave from the display's platforms,
// and any later ones that can decide when it drops those.
fn State.trains_for(self, station: Str, setup: Setup, now: Moment) -> List<Departure> {
  claim every key: Key {
    if @departures.row(key) is some(train) and key.0 == station and has_bearing(setup, train, now) {
      result.has(train)
    }
  }

  claim every train in result {
    any key: Key { key.0 == station and @departures.row(key) == train }
  }

  var trains = List<Departure>()
  for row in @departures.all().under(station) {
    invariant every key: Key {
      if @departures.row(key) is some(train)
          and key.0 == station
          and has_bearing(setup, train, now) {
        _rest.rows_left().has(key) or trains.has(train)
      }
    }

    invariant every train in trains {
      any key: Key { key.0 == station and @departures.row(key) == train }
    }

    train = row.value()
    if relevance.may_matter(setup, train, now) or may_replace_another(setup, train, now) {
      trains.push(train)
    }
  }

  trains
}

// The notices that name the station, newest first.
fn State.notices_at(self, station: Str) -> List<Notice> {
  claim every id: Text {
    if @notices.row(id) is some(notice)
        and any place in notice.details.places { place.station == station } {
      result.has(notice)
    }
  }

  claim every notice in result {
    any id: Text { @notices.row(id) == notice }
  }

  @notices.all_with_key(it => it.station, station).reversed().values()
}

// What a display should be showing now.
pub fn State.pages_for(self, station: Str, setup: Setup, now: Moment) -> List<Page> {
  claim every page in result { fits(page.rows, setup.grid()) and page.is_true_at(now) }
  claim every page in result { page.topic.kind is :departures or page.has_no_blank_row() }
  claim urgent_come_first(result)
  claim urgent_among(result)
    == urgent_pages(setup, urgent_notices(station, setup, @notices_at(station), now))

  // Every stored urgent notice appears in both languages.
  claim every id: Text {
    if @notices.row(id) is some(notice)
        and notice.details.urgent
        and notice.is_in_force(now)
        and is_meant_for(notice, station, setup) {
      has_notice(result, notice, :ja) and has_notice(result, notice, :en)
    }
  }

  // Every stored platform change appears on the old platforms and on the new one.
  claim every id: Text {
    if @departures.row((station, id)) is some(train)
        and train.has_moved()
        and train.is_upcoming(now)
        and is_or_was_here(setup, train) {
      announces(result, setup, until_gone(train))
    }
  }

  // Those who are waiting for a held train are told that it's cancelled.
  claim every id: Text {
    if @departures.row((station, id)) is some(train) and is_awaited_in_vain(setup, train, now) {
      announces(result, setup, until_gone(train))
    }
  }

  // Nobody is told that there are no trains while a stored one is due here.
  claim every id: Text {
    if @departures.row((station, id)) is some(train)
        and train.is_upcoming(now)
        and leaves_from_here(setup, train) {
      every page in result { page.topic.kind is not :no_departures }
    }
  }

  // Every other train that's picked appears too.
  claim every listed in pick_trains(setup, @trains_for(station, setup, now), now) {
    announces(result, setup, listed)
  }

  // No other train appears, and no page outlasts a train that it shows.
  claim every page in result {
    if page.topic.kind is :departures {
      lists_only(page, setup, pick_trains(setup, @trains_for(station, setup, now), now))
    }
  }

  // Nor does a page of trains end before one of those is due to come off.
  claim every page in result {
    if page.topic.kind is :departures {
      any listed in pick_trains(setup, @trains_for(station, setup, now), now) {
        page.topic.ends_at == listed.until
      }
    }
  }

  plan.plan(station, setup, @trains_for(station, setup, now), @notices_at(station), now)
}

pub fn State.cycle_for(self, key: Key, showing: Version?, now: Moment) -> Cycle {
  claim if @displays.row(key) is some(display) {
    (grid, pages) = (display.setup.grid(), @pages_for(key.0, display.setup, now))
    succeeds
      and delivers(result, pages, grid, now)
      and result.version == Content { grid, pages }.version()
      and result.urgent_version == Content { grid, pages: urgent_among(pages) }.version()
  } else {
    fails
  }

  claim if succeeds and is_before_end_of_time(now) { is_fresh(result) }

  setup = error.found(@displays.get(key)).setup
  cycle.issue(setup.grid(), @pages_for(key.0, setup, now), showing, now)
}

// Trains never change the urgent pages, and nor does time until an urgent notice ends.
pub proof fn urgent_pages_are_steady(
  state: State,
  changed: State,
  station: Str,
  setup: Setup,
  now: Moment,
  later: Moment,
) {
  require identical(changed.notices, state.notices)
  require every id: Text {
    if state.notices.row(id) is some(notice) and notice.details.urgent {
      notice.is_in_force(later) == notice.is_in_force(now)
    }
  }

  claim urgent_among(changed.pages_for(station, setup, later))
    == urgent_among(state.pages_for(station, setup, now))

  plan.same_urgent_notices(station, setup, state.notices_at(station), now, later)
}

// Whether each display has room for the time and destination of each train at its station.
pub spec fn State.has_room_for_trains(self) -> Bool {
  every display_key: Key {
    every train_key: Key {
      if display_key.0 == train_key.0
          and @displays.row(display_key) is some(display)
          and @departures.row(train_key) is some(train) {
        display.setup.has_room_for(train)
      }
    }
  }
}

pub proof fn new_state_has_room() { claim State {}.has_room_for_trains() }

// Whether every train on a suspended platform is held, cancelled or gone.
pub spec fn State.obeys_suspensions(self, now: Moment) -> Bool {
  every key: Key {
    if @departures.row(key) is some(train)
        and @suspensions.row(key.0) is some(suspended)
        and suspended.has(train.details.platform) {
      train.is_stopped(now)
    }
  }
}

// That's true of data from before there were suspensions, and stays true between changes.
pub proof fn suspensions_stay_obeyed(state: State, now: Moment, later: Moment) {
  claim if every station: Text { state.suspensions.row(station) is none } {
    state.obeys_suspensions(now)
  }

  claim if state.obeys_suspensions(now) and now <= later { state.obeys_suspensions(later) }
}

// Refuses a train just if one of the station's displays would cut it short.
pub fn State.check_displays_hold(self, station: Str, train: Departure) {
  claim succeeds == every key: Key {
    if key.0 == station and @displays.row(key) is some(display) {
      display.setup.has_room_for(train)
    }
  }

  for row in @displays.all().under(station) {
    invariant every key: Key {
      if key.0 == station and @displays.row(key) is some(display) {
        _rest.rows_left().has(key) or display.setup.has_room_for(train)
      }
    }

    prove row.key().0 == station and @displays.row(row.key()) == row.value()
    row.value().setup.check_room_for(train)
  }
}

// Refuses a display just if it would cut one of the station's trains short.
pub fn State.check_trains_fit(self, station: Str, setup: Setup) {
  claim succeeds == every key: Key {
    if key.0 == station and @departures.row(key) is some(train) { setup.has_room_for(train) }
  }

  for row in @departures.all().under(station) {
    invariant every key: Key {
      if key.0 == station and @departures.row(key) is some(train) {
        _rest.rows_left().has(key) or setup.has_room_for(train)
      }
    }

    prove row.key().0 == station and @departures.row(row.key()) == row.value()
    setup.check_room_for(row.value())
  }
}

pub fn State.has_platforms(self, station: Str, platforms: [Platform]) -> Bool {
  @stations.get(station) is some(found) and platforms.all(platform => found.platforms.has(platform))
}

// What's sent to a mistyped platform would be shown nowhere, so it's refused.
pub fn State.check_platforms(self, station: Str, platforms: [Platform]) {
  if not @has_platforms(station, platforms) {
    fail error.bad_request("There's no such platform at that station.", code: "unknown_platform")
  }
}

pub fn State.has_platforms_in_use(self, station: Str) -> Bool {
  if not @has_platforms(station, @suspended_at(station)) { return false }

  for row in @departures.all().under(station) {
    if not @has_platforms(station, [row.value().details.platform]) { return false }
  }

  for row in @displays.all().under(station) {
    if not @has_platforms(station, row.value().setup.platforms) { return false }
  }

  @notices.all_with_key(it => it.station, station).values().all(notice => {
    notice.details.places.all(place => {
      place.station != station or @has_platforms(station, place.platforms)
    })
  })
}

pub State is saved_state.Stored {
  fn check_caller(self, user: saved_state.AppUser, _now: Moment) {
    hash = user.key_hash else return
    if @displays.count_by(it => it.token, hash) == 0 { fail error.new(401, code: "token_revoked") }
  }

  fn rules(before: State, after: State, edit tx: Tx) {
    // A new table won't compile until it's listed here.
    State { stations, departures, notices, displays, contacts, suspensions } = after

    is_admin = tx.role >= access.admin_role
    is_dispatcher = tx.role >= access.dispatcher_role

    by_admin = stations.all_changes(before.stations, (_, _, _) => is_admin)
      and displays.all_changes(before.displays, (_, _, _) => is_admin)

    tx.guard_rule("only admins change stations and displays", by_admin)

    by_itself = contacts.all_changes(before.contacts, (key, _, now) => {
      if now is none { not displays.has(key) } else { access.display_key(tx.user_id) == key }
    })

    tx.guard_rule("only a display says what it shows", by_itself)

    displays_within_quota = displays.all_changes(before.displays, ((station, _), _, _) => {
      displays.count_under(station) <= 500
    })

    tx.guard_rule(
      "a station has at most 500 displays",
      displays_within_quota,
      message: "This station has too many displays.",
    )

    by_dispatcher = departures.all_changes(before.departures, (_, was, now) => {
      is_dispatcher or (now is none and was is some(gone) and gone.forgotten_at() <= tx.now)
    })

    tx.guard_rule("only dispatchers change departures", by_dispatcher)

    suspended_by_dispatcher =
      suspensions.all_changes(before.suspensions, (_, _, _) => is_dispatcher)
    tx.guard_rule("only dispatchers suspend and resume platforms", suspended_by_dispatcher)

    remembered = departures.all_changes(before.departures, (_, was, now) => {
      if was is some(earlier) and now is some(later) { remembers(earlier, later) } else { true }
    })

    kept_remembered = tx.keeps_rule("a train remembers every platform that it has had", remembered)
    proved require kept_remembered

    holds_end_rightly = departures.all_changes(before.departures, (_, was, now) => {
      if was is some(earlier) and earlier.is_held(tx.now) and now is some(later) {
        may_follow_hold(later, tx.now)
      } else {
        true
      }
    })

    kept_holds = tx.keeps_rule("a held train never just drops off", holds_end_rightly)
    proved require kept_holds

    within_quota = departures.all_changes(before.departures, ((station, _), _, _) => {
      departures.count_under(station) <= 10_000
    })

    tx.guard_rule(
      "a station has at most 10,000 departures",
      within_quota,
      message: "This station has too many departures.",
    )

    notices_by_dispatcher = notices.all_changes(before.notices, (_, was, now) => {
      is_dispatcher or (now is none and was is some(ended) and not ended.is_in_force(tx.now))
    })

    tx.guard_rule("only dispatchers change notices", notices_by_dispatcher)

    // The two are counted apart, so that ordinary notices can't keep an urgent one out.
    notices_within_quota = notices.all_changes(before.notices, (_, _, now) => {
      notice = now else return true
      notice.details.places.all(place => {
        urgent = notices.count_by(it => it.urgent_at, place.station)
        urgent <= 20 and notices.count_by(it => it.station, place.station) - urgent <= 20
      })
    })

    tx.guard_rule(
      "a station has at most 20 urgent notices and 20 others",
      notices_within_quota,
      message: "A station has too many notices of that kind.",
    )

    // These are proved and not run, since the routes have just compared the same rows.
    if not tx.skips_proof {
      proved require if before.has_room_for_trains() { after.has_room_for_trains() }
      proved require if before.obeys_suspensions(tx.now) { after.obeys_suspensions(tx.now) }
    }
  }
}

fn remembers(earlier: Departure, later: Departure) -> Bool {
  had = earlier.details.platform
  (had == later.details.platform or later.former_platforms.has(had))
    and earlier.former_platforms.all(former => later.former_platforms.has(former))
}

// What a change may make of a held train.
fn may_follow_hold(train: Departure, now: Moment) -> Bool {
  not train.has_gone(now) or train.has_departed() or train.details.cancelled or train.day_is_up(now)
}
