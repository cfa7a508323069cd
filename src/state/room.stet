// Keeps out a train or a display if the display would cut the train short.
part of state

// Whether each display has room for the time and destination of each train at its station.
pub spec fn State.has_room_for_trains(self) -> Bool {
  every display_key: Key {
    every train_key: Key {
      if display_key.0 == train_key.0
          and @displays.row(display_key) is some(display)
          and @departures.row(train_key) is some(train) {
        display.setup.has_room_for(train)
      }
    }
  }
}

pub proof fn new_state_has_room() { claim State {}.has_room_for_trains() }

// Refuses a train just if one of the station's displays would cut it short.
pub fn State.check_displays_hold(self, station: Str, train: Departure) {
  claim succeeds == every key: Key {
    if key.0 == station and @displays.row(key) is some(display) {
      display.setup.has_room_for(train)
    }
  }

  for row in @displays.all().under(station) {
    invariant every key: Key {
      if key.0 == station and @displays.row(key) is some(display) {
        _rest.rows_left().has(key) or display.setup.has_room_for(train)
      }
    }

    prove row.key().0 == station and @displays.row(row.key()) == row.value()
    row.value().setup.check_room_for(train)
  }
}

// Refuses a display just if it would cut one of the station's trains short.
pub fn State.check_trains_fit(self, station: Str, setup: Setup) {
  claim succeeds == every key: Key {
    if key.0 == station and @departures.row(key) is some(train) { setup.has_room_for(train) }
  }

  for row in @departures.all().under(station) {
    invariant every key: Key {
      if key.0 == station and @departures.row(key) is some(train) {
        _rest.rows_left().has(key) or setup.has_room_for(train)
      }
    }

    prove row.key().0 == station and @departures.row(row.key()) == row.value()
    setup.check_room_for(row.value())
  }
}
