// Finds the stored trains and notices for a display, and plans its cycle from them.
part of state

import /src/board { announces, lists_only }
import /src/cells { fits }
import /src/cycle { Cycle, delivers, is_before_end_of_time, is_fresh }
import /src/page { Page, urgent_among, urgent_come_first }
import /src/plan { has_notice, urgent_notices, urgent_pages }
import /src/reach { may_replace_another, runs_here }
import /src/relevance {
  is_awaited_in_vain, is_meant_for, is_or_was_here, leaves_from_here, pick_trains, until_gone,
}
import /src/version { Content, Version }

spec fn has_bearing(setup: Setup, train: Departure, now: Moment) -> Bool {
  (train.is_upcoming(now) and is_or_was_here(setup, train))
    or (setup.walk_minutes > 0 and runs_here(setup, train, now))
}

// The station's trains that are upcoming, and are or were to leave from the display's platforms,
// and any later ones that can decide when it drops those.
fn State.trains_for(self, station: Str, setup: Setup, now: Moment) -> List<Departure> {
  claim every key: Key {
    if @departures.row(key) is some(train) and key.0 == station and has_bearing(setup, train, now) {
      result.has(train)
    }
  }

  claim every train in result {
    any key: Key { key.0 == station and @departures.row(key) == train }
  }

  var trains = List<Departure>()
  for row in @departures.all().under(station) {
    invariant every key: Key {
      if @departures.row(key) is some(train)
          and key.0 == station
          and has_bearing(setup, train, now) {
        _rest.rows_left().has(key) or trains.has(train)
      }
    }

    invariant every train in trains {
      any key: Key { key.0 == station and @departures.row(key) == train }
    }

    train = row.value()
    if relevance.may_matter(setup, train, now) or may_replace_another(setup, train, now) {
      trains.push(train)
    }
  }

  trains
}

// The notices that name the station, newest first.
fn State.notices_at(self, station: Str) -> List<Notice> {
  claim every id: Text {
    if @notices.row(id) is some(notice)
        and any place in notice.details.places { place.station == station } {
      result.has(notice)
    }
  }

  claim every notice in result {
    any id: Text { @notices.row(id) == notice }
  }

  @notices.all_with_key(it => it.station, station).reversed().values()
}

// What a display should be showing now.
pub fn State.pages_for(self, station: Str, setup: Setup, now: Moment) -> List<Page> {
  claim every page in result { fits(page.rows, setup.grid()) and page.is_true_at(now) }
  claim every page in result { page.topic.kind is :departures or page.has_no_blank_row() }
  claim urgent_come_first(result)
  claim urgent_among(result)
    == urgent_pages(setup, urgent_notices(station, setup, @notices_at(station), now))

  // Every stored urgent notice appears in both languages.
  claim every id: Text {
    if @notices.row(id) is some(notice)
        and notice.details.urgent
        and notice.is_in_force(now)
        and is_meant_for(notice, station, setup) {
      has_notice(result, notice, :ja) and has_notice(result, notice, :en)
    }
  }

  // Every stored platform change appears on the old platforms and on the new one.
  claim every id: Text {
    if @departures.row((station, id)) is some(train)
        and train.has_moved()
        and train.is_upcoming(now)
        and is_or_was_here(setup, train) {
      announces(result, setup, until_gone(train))
    }
  }

  // Those who are waiting for a held train are told that it's cancelled.
  claim every id: Text {
    if @departures.row((station, id)) is some(train) and is_awaited_in_vain(setup, train, now) {
      announces(result, setup, until_gone(train))
    }
  }

  // Nobody is told that there are no trains while a stored one is due here.
  claim every id: Text {
    if @departures.row((station, id)) is some(train)
        and train.is_upcoming(now)
        and leaves_from_here(setup, train) {
      every page in result { page.topic.kind is not :no_departures }
    }
  }

  // Every other train that's picked appears too.
  claim every listed in pick_trains(setup, @trains_for(station, setup, now), now) {
    announces(result, setup, listed)
  }

  // No other train appears, and no page outlasts a train that it shows.
  claim every page in result {
    if page.topic.kind is :departures {
      lists_only(page, setup, pick_trains(setup, @trains_for(station, setup, now), now))
    }
  }

  // Nor does a page of trains end before one of those is due to come off.
  claim every page in result {
    if page.topic.kind is :departures {
      any listed in pick_trains(setup, @trains_for(station, setup, now), now) {
        page.topic.ends_at == listed.until
      }
    }
  }

  plan.plan(station, setup, @trains_for(station, setup, now), @notices_at(station), now)
}

pub fn State.cycle_for(self, key: Key, showing: Version?, now: Moment) -> Cycle {
  claim if @displays.row(key) is some(display) {
    (grid, pages) = (display.setup.grid(), @pages_for(key.0, display.setup, now))
    succeeds
      and delivers(result, pages, grid, now)
      and result.version == Content { grid, pages }.version()
      and result.urgent_version == Content { grid, pages: urgent_among(pages) }.version()
  } else {
    fails
  }

  claim if succeeds and is_before_end_of_time(now) { is_fresh(result) }

  setup = error.found(@displays.get(key)).setup
  cycle.issue(setup.grid(), @pages_for(key.0, setup, now), showing, now)
}

// Trains never change the urgent pages, and nor does time until an urgent notice ends.
pub proof fn urgent_pages_are_steady(
  state: State,
  changed: State,
  station: Str,
  setup: Setup,
  now: Moment,
  later: Moment,
) {
  require identical(changed.notices, state.notices)
  require every id: Text {
    if state.notices.row(id) is some(notice) and notice.details.urgent {
      notice.is_in_force(later) == notice.is_in_force(now)
    }
  }

  claim urgent_among(changed.pages_for(station, setup, later))
    == urgent_among(state.pages_for(station, setup, now))

  plan.same_urgent_notices(station, setup, state.notices_at(station), now, later)
}
