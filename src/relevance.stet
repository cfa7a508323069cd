// Picks the trains and the notices that matter at one display.
import ./departure { Departure }
import ./display { Setup }
import ./notice { Notice }
import ./reach { LastTrain, can_catch, dropped_at, is_dropped, is_dropped_by, is_due_here }

pub spec fn leaves_from_here(setup: Setup, train: Departure) -> Bool {
  setup.platforms.is_empty() or setup.platforms.has(train.details.platform)
}

// Whether the train is to leave from one of the display's platforms, or was once.
pub spec fn is_or_was_here(setup: Setup, train: Departure) -> Bool {
  leaves_from_here(setup, train)
    or any former in train.former_platforms { setup.platforms.has(former) }
}

// Whether people may still be waiting here for a train that's cancelled. Only one that was held
// is still there once it's overdue.
pub spec fn is_awaited_in_vain(setup: Setup, train: Departure, now: Moment) -> Bool {
  train.details.cancelled
    and train.is_overdue(now)
    and not train.has_gone(now)
    and leaves_from_here(setup, train)
}

pub fn may_matter(setup: Setup, train: Departure, now: Moment) -> Bool {
  claim result == (train.is_upcoming(now) and is_or_was_here(setup, train))

  train.is_upcoming(now)
    and (setup.serves(train.details.platform)
      or train.former_platforms.any(former => setup.serves(former)))
}

// A train that a display lists, and when it's due to come off.
pub data Listed { train: Departure, until: Moment }

pub spec fn until_gone(train: Departure) -> Listed { Listed { train, until: train.gone_at() } }

// Returns the trains that have a `Reason` to be listed, in the order that they leave. Then come the
// held trains, which are picked in the same way but apart, so that neither kind hides the other.
pub fn pick_trains(setup: Setup, trains: [Departure], now: Moment) -> List<Listed> {
  claim every train in trains {
    if train.has_moved() and train.is_upcoming(now) and is_or_was_here(setup, train) {
      result.has(until_gone(train))
    }
  }

  claim every train in trains {
    if is_awaited_in_vain(setup, train, now) { result.has(until_gone(train)) }
  }

  claim every listed in result {
    train = listed.train
    trains.has(train) and train.is_upcoming(now) and is_or_was_here(setup, train)
  }

  claim every listed in result { now < listed.until <= listed.train.gone_at() }

  claim if any train in trains { train.is_upcoming(now) and leaves_from_here(setup, train) } {
    result.size > 0
  }

  // A train that passengers can catch is left out only for a display's worth of others that they
  // can.
  claim every train in trains {
    if can_catch(setup, train, now) {
      result.any(listed => listed.train == train)
        or result.count(listed => can_catch(setup, listed.train, now)) >= max(setup.rows, 2)
    }
  }

  // However long the walk is, a display that has running trains lists one.
  claim if any train in trains { is_due_here(setup, train, now) } {
    any listed in result { is_due_here(setup, listed.train, now) }
  }

  // A train that hasn't moved is listed for just as long as it's neither gone nor dropped.
  claim every listed in result {
    every moment: Moment {
      if not listed.train.has_moved() and now <= moment < listed.train.gone_at() {
        (listed.until <= moment) == is_dropped_by(setup, listed.train, trains, now, moment)
      }
    }
  }

  claim every listed in result {
    if setup.walk_minutes == 0 or listed.train.has_moved() { listed == until_gone(listed.train) }
  }

  timed = trains
    .filter(train => may_matter(setup, train, now) and not train.is_held_unless_gone())
    .sorted_by(train => train.expected())
  held = trains
    .filter(train => may_matter(setup, train, now) and train.is_held_unless_gone())
    .sorted_by(train => train.details.time)
  last = reach.last_train(setup, trains, now)
  first = pick_among(setup, timed, last, now)

  // A train that's out of reach leaves before any that isn't, and so has been dropped.
  prove every train in trains {
    if can_catch(setup, train, now) {
      timed.has(train) and takes_room(setup, train, last, now) and every listed in first {
        if takes_room(setup, listed.train, last, now) { can_catch(setup, listed.train, now) }
      }
    }
  }

  prove if any train in trains { can_catch(setup, train, now) } {
    first.count(listed => takes_room(setup, listed.train, last, now))
      <= first.count(listed => can_catch(setup, listed.train, now))
  }

  prove if any train in trains { is_due_here(setup, train, now) } {
    any train in timed { takes_room(setup, train, last, now) }
  }

  prove if any train in trains { is_due_here(setup, train, now) } {
    any listed in first { takes_room(setup, listed.train, last, now) }
  }

  first + pick_among(setup, held, last, now)
}

spec fn may_be_next(setup: Setup, train: Departure, last: LastTrain?, now: Moment) -> Bool {
  leaves_from_here(setup, train) and not is_dropped(setup, train, last, now)
}

spec fn takes_room(setup: Setup, train: Departure, last: LastTrain?, now: Moment) -> Bool {
  may_be_next(setup, train, last, now) and not train.details.cancelled
}

// Why a train is listed.
type Reason =
  | next                   // It's one of the next few from here, and isn't cancelled.
  | cancelled_among_next   // It's one of the first few cancelled ones before the last of those.
  | cancelled_and_overdue  // It was held, so people may still be waiting for it.
  | moved                  // A platform change has to appear, even once the train is dropped.

// How many trains have been listed so far for each of the two reasons that have a limit.
data Counts { next: Int = 0, cancelled_among_next: Int = 0 }

// Returns the first reason that applies. Trains that are cancelled, moved away or dropped never
// count as `next`, so they can't hide one that passengers could take.
fn reason_to_list(
  setup: Setup,
  train: Departure,
  so_far: Counts,
  last: LastTrain?,
  now: Moment,
) -> Reason? {
  limit = max(setup.rows, 2)
  is_here = setup.serves(train.details.platform)
  is_cancelled = train.details.cancelled
  is_among_next = so_far.next < limit and is_here and not is_dropped(setup, train, last, now)

  if is_among_next and not is_cancelled { return :next }
  if is_among_next and so_far.cancelled_among_next < limit { return :cancelled_among_next }
  if is_here and is_cancelled and train.is_overdue(now) { return :cancelled_and_overdue }
  if train.has_moved() { :moved } else { none }
}

// `candidates` are in the order that they're to be listed.
fn pick_among(
  setup: Setup,
  candidates: [Departure],
  last: LastTrain?,
  now: Moment,
) -> List<Listed> {
  claim every train in candidates {
    if train.has_moved() or is_awaited_in_vain(setup, train, now) { result.has(until_gone(train)) }
  }

  claim every listed in result {
    train = listed.train
    candidates.has(train)
      and listed.until == listed_until(setup, train, last, now)
      and (train.has_moved() or not is_dropped(setup, train, last, now))
  }

  claim if any train in candidates { may_be_next(setup, train, last, now) } { result.size > 0 }
  claim every train in candidates {
    if takes_room(setup, train, last, now) {
      result.any(listed => listed.train == train)
        or result.count(listed => takes_room(setup, listed.train, last, now)) >= max(setup.rows, 2)
    }
  }

  var picked = List<Listed>(), so_far = Counts {}
  for at, train in candidates {
    invariant picked.size > 0
      or (so_far == Counts {}
        and every earlier in candidates[..at] { not may_be_next(setup, earlier, last, now) })
    invariant so_far.next <= picked.count(listed => takes_room(setup, listed.train, last, now))
    invariant every earlier in candidates[..at] {
      if takes_room(setup, earlier, last, now) {
        so_far.next >= max(setup.rows, 2) or picked.any(listed => listed.train == earlier)
      }
    }

    reason = reason_to_list(setup, train, so_far, last, now) else continue
    picked.push(Listed { train, until: listed_until(setup, train, last, now) })
    match reason {
      :next => so_far.next += 1
      :cancelled_among_next => so_far.cancelled_among_next += 1
      :cancelled_and_overdue | :moved => {}
    }
  }

  picked
}

fn listed_until(setup: Setup, train: Departure, last: LastTrain?, now: Moment) -> Moment {
  if not train.has_moved() and dropped_at(setup, train, last, now) is some(moment) {
    return min(moment, train.gone_at())
  }

  train.gone_at()
}

pub fn is_meant_for(notice: Notice, station: Str, setup: Setup) -> Bool {
  claim result == any place in notice.details.places {
    place.station == station
      and (place.platforms.is_empty()
        or setup.platforms.is_empty()
        or any platform in place.platforms { setup.platforms.has(platform) })
  }

  notice.details.places.any(place => {
    place.station == station
      and (place.platforms.is_empty() or place.platforms.any(platform => setup.serves(platform)))
  })
}
