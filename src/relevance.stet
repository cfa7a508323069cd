// Picks the trains and the notices that matter at one display.
import ./departure { Departure }
import ./display { Setup }
import ./notice { Notice }
import ./reach { LastTrain, can_catch, dropped_at, is_dropped, is_dropped_by, is_due_here }

pub spec fn leaves_from_here(setup: Setup, train: Departure) -> Bool {
  setup.platforms.is_empty() or setup.platforms.has(train.details.platform)
}

// Whether the train is to leave from one of the display's platforms, or was once.
pub spec fn is_or_was_here(setup: Setup, train: Departure) -> Bool {
  leaves_from_here(setup, train)
    or any former in train.former_platforms { setup.platforms.has(former) }
}

// Whether people may still be waiting here for a train that's cancelled. Only one that was held
// is still there once it's overdue.
pub spec fn is_awaited_in_vain(setup: Setup, train: Departure, now: Moment) -> Bool {
  train.details.cancelled
    and train.is_overdue(now)
    and not train.has_gone(now)
    and leaves_from_here(setup, train)
}

pub fn may_matter(setup: Setup, train: Departure, now: Moment) -> Bool {
  claim result == (train.is_upcoming(now) and is_or_was_here(setup, train))

  train.is_upcoming(now)
    and (setup.serves(train.details.platform)
      or train.former_platforms.any(former => setup.serves(former)))
}

// A train that a display lists, and when it's due to come off.
pub data Listed { train: Departure, until: Moment }

pub spec fn until_gone(train: Departure) -> Listed { Listed { train, until: train.gone_at() } }

// Returns the next few trains, the cancelled ones among them, every platform change and every
// cancelled train that's overdue, in the order that they leave. Then come the held trains, which
// are picked in the same way but apart, so that neither kind hides the other.
pub fn pick_trains(setup: Setup, trains: [Departure], now: Moment) -> List<Listed> {
  claim every train in trains {
    if train.has_moved() and train.is_upcoming(now) and is_or_was_here(setup, train) {
      result.has(until_gone(train))
    }
  }

  claim every train in trains {
    if is_awaited_in_vain(setup, train, now) { result.has(until_gone(train)) }
  }

  claim every listed in result {
    train = listed.train
    trains.has(train) and train.is_upcoming(now) and is_or_was_here(setup, train)
  }

  claim every listed in result { now < listed.until <= listed.train.gone_at() }

  claim if any train in trains { train.is_upcoming(now) and leaves_from_here(setup, train) } {
    result.size > 0
  }

  // A train that passengers can catch is left out only for a display's worth of others that they
  // can.
  claim every train in trains {
    if can_catch(setup, train, now) {
      result.any(listed => listed.train == train)
        or result.count(listed => can_catch(setup, listed.train, now)) >= max(setup.rows, 2)
    }
  }

  // However long the walk is, a display that has running trains lists one.
  claim if any train in trains { is_due_here(setup, train, now) } {
    any listed in result { is_due_here(setup, listed.train, now) }
  }

  // A train that hasn't moved is listed for just as long as it's neither gone nor dropped.
  claim every listed in result {
    every moment: Moment {
      if not listed.train.has_moved() and now <= moment < listed.train.gone_at() {
        (listed.until <= moment) == is_dropped_by(setup, listed.train, trains, now, moment)
      }
    }
  }

  claim every listed in result {
    if setup.walk_minutes == 0 or listed.train.has_moved() { listed == until_gone(listed.train) }
  }

  timed = trains
    .filter(train => may_matter(setup, train, now) and not train.is_on_hold())
    .sorted_by(train => train.expected())
  held = trains
    .filter(train => may_matter(setup, train, now) and train.is_on_hold())
    .sorted_by(train => train.details.time)
  last = reach.last_train(setup, trains, now)
  first = first_and_moved(setup, timed, last, now)

  // A train that's out of reach leaves before any that isn't, and so has been dropped.
  prove every train in trains {
    if can_catch(setup, train, now) {
      timed.has(train) and takes_room(setup, train, last, now) and every listed in first {
        if takes_room(setup, listed.train, last, now) { can_catch(setup, listed.train, now) }
      }
    }
  }

  prove if any train in trains { can_catch(setup, train, now) } {
    first.count(listed => takes_room(setup, listed.train, last, now))
      <= first.count(listed => can_catch(setup, listed.train, now))
  }

  prove if any train in trains { is_due_here(setup, train, now) } {
    any train in timed { takes_room(setup, train, last, now) }
  }

  prove if any train in trains { is_due_here(setup, train, now) } {
    any listed in first { takes_room(setup, listed.train, last, now) }
  }

  first + first_and_moved(setup, held, last, now)
}

spec fn may_be_next(setup: Setup, train: Departure, last: LastTrain?, now: Moment) -> Bool {
  leaves_from_here(setup, train) and not is_dropped(setup, train, last, now)
}

spec fn takes_room(setup: Setup, train: Departure, last: LastTrain?, now: Moment) -> Bool {
  may_be_next(setup, train, last, now) and not train.details.cancelled
}

// Trains that are cancelled, moved away or dropped don't use up the room for the others. A moved
// one is picked even once it's dropped, since a platform change has to appear.
fn first_and_moved(
  setup: Setup,
  candidates: [Departure],
  last: LastTrain?,
  now: Moment,
) -> List<Listed> {
  claim every train in candidates {
    if train.has_moved() or is_awaited_in_vain(setup, train, now) { result.has(until_gone(train)) }
  }

  claim every listed in result {
    train = listed.train
    candidates.has(train)
      and listed.until == listed_until(setup, train, last, now)
      and (train.has_moved() or not is_dropped(setup, train, last, now))
  }

  claim if any train in candidates { may_be_next(setup, train, last, now) } { result.size > 0 }
  claim every train in candidates {
    if takes_room(setup, train, last, now) {
      result.any(listed => listed.train == train)
        or result.count(listed => takes_room(setup, listed.train, last, now)) >= max(setup.rows, 2)
    }
  }

  wanted = max(setup.rows, 2)
  var picked = List<Listed>(), running = 0, cancelled = 0
  for at, train in candidates {
    invariant picked.size > 0
      or (running == 0
        and cancelled == 0
        and every earlier in candidates[..at] { not may_be_next(setup, earlier, last, now) })
    invariant running <= picked.count(listed => takes_room(setup, listed.train, last, now))
    invariant every earlier in candidates[..at] {
      if takes_room(setup, earlier, last, now) {
        running >= wanted or picked.any(listed => listed.train == earlier)
      }
    }

    is_here = setup.serves(train.details.platform)
    var is_next = running < wanted and is_here and not is_dropped(setup, train, last, now)
    if is_next and train.details.cancelled {
      is_next = cancelled < wanted
      cancelled += 1
    } else if is_next {
      running += 1
    }

    is_awaited = is_here and train.details.cancelled and train.is_overdue(now)
    if is_next or is_awaited or train.has_moved() {
      picked.push(Listed { train, until: listed_until(setup, train, last, now) })
    }
  }

  picked
}

fn listed_until(setup: Setup, train: Departure, last: LastTrain?, now: Moment) -> Moment {
  if not train.has_moved() and dropped_at(setup, train, last, now) is some(moment) {
    return min(moment, train.gone_at())
  }

  train.gone_at()
}

pub fn is_meant_for(notice: Notice, station: Str, setup: Setup) -> Bool {
  claim result == any place in notice.details.places {
    place.station == station
      and (place.platforms.is_empty()
        or setup.platforms.is_empty()
        or any platform in place.platforms { setup.platforms.has(platform) })
  }

  notice.details.places.any(place => {
    place.station == station
      and (place.platforms.is_empty() or place.platforms.any(platform => setup.serves(platform)))
  })
}
