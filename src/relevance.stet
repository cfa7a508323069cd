// Picks the trains and the notices that matter at one display.
import ./departure { Departure }
import ./display { Setup }
import ./notice { Notice }
import ./reach { LastTrain, dropped_at, is_dropped }

pub spec fn leaves_from_here(setup: Setup, train: Departure) -> Bool {
  setup.platforms.is_empty() or setup.platforms.has(train.details.platform)
}

// Whether the train is to leave from one of the display's platforms, or was once.
pub spec fn is_or_was_here(setup: Setup, train: Departure) -> Bool {
  leaves_from_here(setup, train)
    or any former in train.former_platforms { setup.platforms.has(former) }
}

pub fn may_matter(setup: Setup, train: Departure, now: Moment) -> Bool {
  claim result == (train.is_upcoming(now) and is_or_was_here(setup, train))

  train.is_upcoming(now)
    and (setup.serves(train.details.platform)
      or train.former_platforms.any(former => setup.serves(former)))
}

// A train that a display lists, and when it's due to stop.
pub data Listed { train: Departure, until: Moment }

pub spec fn until_gone(train: Departure) -> Listed { Listed { train, until: train.gone_at() } }

// Returns the next few trains, the cancelled ones among them, and every platform change, in the
// order that they leave. Then come the held trains, which are picked in the same way but apart, so
// that neither kind hides the other.
pub fn pick_trains(setup: Setup, trains: [Departure], now: Moment) -> List<Listed> {
  claim every train in trains {
    if train.has_moved() and train.is_upcoming(now) and is_or_was_here(setup, train) {
      result.has(until_gone(train))
    }
  }

  claim every listed in result {
    train = listed.train
    trains.has(train) and train.is_upcoming(now) and is_or_was_here(setup, train)
  }

  claim every listed in result { now < listed.until <= listed.train.gone_at() }

  claim if any train in trains { train.is_upcoming(now) and leaves_from_here(setup, train) } {
    result.size > 0
  }

  timed = trains
    .filter(train => may_matter(setup, train, now) and not train.is_on_hold())
    .sorted_by(train => train.expected())
  held = trains
    .filter(train => may_matter(setup, train, now) and train.is_on_hold())
    .sorted_by(train => train.details.time)
  last = reach.last_train(setup, trains, now)
  first_and_moved(setup, timed, last, now) + first_and_moved(setup, held, last, now)
}

// Trains that are cancelled, moved away or dropped don't use up the room for the others. A moved
// one is picked even once it's dropped, since a platform change has to appear.
fn first_and_moved(
  setup: Setup,
  candidates: [Departure],
  last: LastTrain?,
  now: Moment,
) -> List<Listed> {
  claim every train in candidates {
    if train.has_moved() { result.has(until_gone(train)) }
  }

  claim every listed in result { candidates.has(listed.train) }
  claim if any train in candidates { leaves_from_here(setup, train) } { result.size > 0 }

  wanted = max(setup.rows, 2)
  var picked = List<Listed>(), running = 0, cancelled = 0
  for at, train in candidates {
    invariant picked.size > 0
      or (running == 0
        and cancelled == 0
        and every earlier in candidates[..at] { not leaves_from_here(setup, earlier) })

    var is_next = running < wanted
      and setup.serves(train.details.platform)
      and not is_dropped(setup, train, last, now)
    if is_next and train.details.cancelled {
      is_next = cancelled < wanted
      cancelled += 1
    } else if is_next {
      running += 1
    }

    if is_next or train.has_moved() {
      picked.push(Listed { train, until: listed_until(setup, train, last, now) })
    }
  }

  picked
}

fn listed_until(setup: Setup, train: Departure, last: LastTrain?, now: Moment) -> Moment {
  if not train.has_moved() and dropped_at(setup, train, last, now) is some(moment) {
    return min(moment, train.gone_at())
  }

  train.gone_at()
}

pub fn is_meant_for(notice: Notice, station: Str, setup: Setup) -> Bool {
  claim result == any place in notice.details.places {
    place.station == station
      and (place.platforms.is_empty()
        or setup.platforms.is_empty()
        or any platform in place.platforms { setup.platforms.has(platform) })
  }

  notice.details.places.any(place => {
    place.station == station
      and (place.platforms.is_empty() or place.platforms.any(platform => setup.serves(platform)))
  })
}
