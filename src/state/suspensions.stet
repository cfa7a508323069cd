// Which platforms are suspended, and how that holds and releases their trains.
part of state

import /src/dispatch

pub fn State.suspended_at(self, station: Str) -> List<Platform> {
  @suspensions.get(station) else []
}

// Suspends just these of the station's platforms, and holds or releases its trains to match.
pub fn State.set_suspended(edit self, station: Str, platforms: Platforms, now: Moment) {
  claim identical(self, State { ..old self, departures: @departures, suspensions: @suspensions })
  claim @suspensions.differs_only_at(old @suspensions, station)
  claim @suspensions.row(station) == platforms
  claim every key: Key {
    if key.0 == station {
      follows_suspension((old @departures).row(key), @departures.row(key), platforms, now)
    } else {
      @departures.row(key) == (old @departures).row(key)
    }
  }

  earlier = @suspended_at(station)
  @suspensions.put(station, platforms)
  keys = @departures.all().under(station).keys()
  for done, key in keys {
    invariant every other: Key {
      if keys[..done].has(other) {
        follows_suspension((old @departures).row(other), @departures.row(other), platforms, now)
      } else {
        @departures.row(other) == (old @departures).row(other)
      }
    }

    train = @departures.get(key) else panic("the key was just listed")
    here = train.details.platform
    hold = dispatch.hold_at_platform(train, earlier.has(here), platforms.has(here), now)
    if hold != train.hold { @departures.put(key, Departure { ..train, hold }) }
  }
}

// Whether just the train's hold has changed, so that it's stopped if its platform is suspended. It
// hasn't come back if it had gone, or dropped off if it was held, and a dispatcher's hold stays.
spec fn follows_suspension(
  was: Departure?,
  is_now: Departure?,
  suspended: [Platform],
  now: Moment,
) -> Bool {
  earlier = was else return is_now is none
  is_now is some(train)
    and train == Departure { ..earlier, hold: train.hold }
    and (train.is_stopped(now) or not suspended.has(train.details.platform))
    and (train == earlier or not (earlier.has_gone(now) or earlier.hold == :on(:dispatcher)))
    and not (earlier.is_held(now) and train.has_gone(now))
}

// Whether every train on a suspended platform is held, cancelled or gone.
pub spec fn State.obeys_suspensions(self, now: Moment) -> Bool {
  every key: Key {
    if @departures.row(key) is some(train)
        and @suspensions.row(key.0) is some(suspended)
        and suspended.has(train.details.platform) {
      train.is_stopped(now)
    }
  }
}

// That's true of data from before there were suspensions, and stays true between changes.
pub proof fn suspensions_stay_obeyed(state: State, now: Moment, later: Moment) {
  claim if every station: Text { state.suspensions.row(station) is none } {
    state.obeys_suspensions(now)
  }

  claim if state.obeys_suspensions(now) and now <= later { state.obeys_suspensions(later) }
}
