// The stored tables. What's asked of them, and the rules that every change to them has to pass, are
// in this module's parts.
part state/planning, state/platforms, state/room, state/rules, state/suspensions

import error
import server/saved_state { Tx }
import server/store
import ./contact { Contact }
import ./departure { Departure }
import ./display { Display, Setup }
import ./notice { Notice }
import ./station { Platform, Platforms, Station }

// A station's id, and then the row's own.
pub type Key = (Text, Text)

pub data DepartureIndexes { by_time: store.Index<(Text, Moment)>, forgotten: store.Due }

pub DepartureIndexes is store.Indexes<Key, Departure> {
  fn add_keys(edit self, key: Key, departure: Departure) {
    @by_time.add((key.0, departure.details.time))
    @forgotten.add(departure.forgotten_at())
  }
}

pub data NoticeIndexes { station: store.Index<Text>, urgent_at: store.Index<Text>, ends: store.Due }

pub NoticeIndexes is store.Indexes<Text, Notice> {
  fn add_keys(edit self, _id: Text, notice: Notice) {
    claim every place in notice.details.places { @station.has(place.station) }

    for place in notice.details.places {
      @station.add(place.station)
      if notice.details.urgent { @urgent_at.add(place.station) }
    }

    @ends.add(notice.details.ends_at)
  }
}

pub data DisplayIndexes { token: store.Index<Text> }

pub DisplayIndexes is store.Indexes<Key, Display> {
  fn add_keys(edit self, _key: Key, display: Display) {
    if display.token_hash is some(hash) { @token.add_unique(hash) }
  }
}

pub type State {
  pub stations: store.Table<Text, Station> = store.Table(),
  pub departures: store.Table<Key, Departure, store.InMemory, DepartureIndexes> = store.Table(),
  pub notices: store.Table<Text, Notice, store.InMemory, NoticeIndexes> = store.Table(),
  pub displays: store.Table<Key, Display, store.InMemory, DisplayIndexes> = store.Table(),
  pub contacts: store.Table<Key, Contact> = store.Table(),        // by display
  pub suspensions: store.Table<Text, Platforms> = store.Table(),  // by station
}

pub State is store.Tables

pub const database = saved_state.Database<State>.new()
