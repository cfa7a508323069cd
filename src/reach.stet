// When a display drops a train that passengers can no longer walk to in time.
import ./departure { Departure, lookahead }
import ./display { Setup }

// Whether the train is yet to leave from one of the display's platforms, at a time that's known.
pub fn runs_here(setup: Setup, train: Departure, now: Moment) -> Bool {
  claim result
    == ((setup.platforms.is_empty() or setup.platforms.has(train.details.platform))
      and not train.is_stopped(now))

  setup.serves(train.details.platform)
    and not (train.details.cancelled or train.is_held_unless_gone() or train.has_gone(now))
}

// Whether it's one of the running trains within the display's three hours.
pub spec fn is_due_here(setup: Setup, train: Departure, now: Moment) -> Bool {
  runs_here(setup, train, now) and train.is_upcoming(now)
}

pub spec fn is_out_of_reach(setup: Setup, train: Departure, now: Moment) -> Bool {
  setup.walk_minutes > 0
    and train.overdue_at().micros() - now.micros() <= setup.walk_minutes * 60_000_000
}

pub spec fn can_catch(setup: Setup, train: Departure, now: Moment) -> Bool {
  is_due_here(setup, train, now) and not is_out_of_reach(setup, train, now)
}

// Whether the train is dropped at `moment`, if nothing changes after `now`.
pub spec fn is_dropped_by(
  setup: Setup,
  train: Departure,
  trains: [Departure],
  now: Moment,
  moment: Moment,
) -> Bool {
  runs_here(setup, train, now) and is_out_of_reach(setup, train, moment) and any later in trains {
    runs_here(setup, later, now)
      and train.expected() < later.expected()
      and later.details.time - 3h <= moment
  }
}

// Whether the train can decide when the display drops another, even from beyond its three hours.
pub fn may_replace_another(setup: Setup, train: Departure, now: Moment) -> Bool {
  setup.walk_minutes > 0 and runs_here(setup, train, now)
}

// The last running train within a display's three hours. It's worth the run, so only those that
// leave before it are dropped, until a later one comes within the three hours at `followed_from`.
pub data LastTrain { leaves_at: Moment, followed_from: Moment? }

pub fn last_train(setup: Setup, trains: [Departure], now: Moment) -> LastTrain? {
  claim every train in trains {
    if train.is_upcoming(now) {
      every moment: Moment {
        if now <= moment {
          is_dropped_by(setup, train, trains, now, moment)
            == (dropped_at(setup, train, result, now) is some(due) and due <= moment)
        }
      }
    }
  }

  claim if any train in trains { is_due_here(setup, train, now) } {
    any train in trains {
      is_due_here(setup, train, now) and not is_dropped(setup, train, result, now)
    }
  }

  leaves_at = try trains
    .filter_map(train => {
      if runs_here(setup, train, now) and train.is_upcoming(now) { train.expected() } else { none }
    })
    .max()

  followed_from = trains
    .filter_map(train => {
      is_later = runs_here(setup, train, now) and leaves_at < train.expected()
      if is_later { train.details.time - lookahead } else { none }
    })
    .min()

  LastTrain { leaves_at, followed_from }
}

// When the display is due to drop the train from its next running trains, unless it has gone first.
pub fn dropped_at(setup: Setup, train: Departure, last: LastTrain?, now: Moment) -> Moment? {
  if setup.walk_minutes == 0 or not runs_here(setup, train, now) { return none }

  LastTrain { leaves_at, followed_from } = try last
  out_of_reach_at = train.overdue_at() - 1m * setup.walk_minutes
  if train.expected() < leaves_at {
    out_of_reach_at
  } else {
    max(out_of_reach_at, try followed_from)
  }
}

pub fn is_dropped(setup: Setup, train: Departure, last: LastTrain?, now: Moment) -> Bool {
  dropped_at(setup, train, last, now) is some(moment) and moment <= now
}
