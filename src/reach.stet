// When a display drops a train that passengers can no longer walk to in time.
import ./departure { Departure }
import ./display { Setup }

// Whether the train is yet to leave from one of the display's platforms, at a time that's known.
pub fn runs_here(setup: Setup, train: Departure, now: Moment) -> Bool {
  setup.serves(train.details.platform)
    and not (train.details.cancelled or train.is_on_hold() or train.has_gone(now))
}

// The last running train within a display's three hours. It's worth the run, so only those that
// leave before it are dropped.
pub data LastTrain { leaves_at: Moment }

pub fn last_train(setup: Setup, trains: [Departure], now: Moment) -> LastTrain? {
  var latest: Moment? = none
  for train in trains {
    if runs_here(setup, train, now) and train.is_upcoming(now) {
      latest = max(train.expected(), latest else train.expected())
    }
  }

  LastTrain { leaves_at: try latest }
}

// When the display drops the train from its next running trains, if it does before it has gone.
fn dropped_at(setup: Setup, train: Departure, last: LastTrain?, now: Moment) -> Moment? {
  if setup.walk_minutes == 0 or not runs_here(setup, train, now) { return none }

  out_of_reach_at = train.overdue_at() - 1m * setup.walk_minutes
  if train.expected() < (try last).leaves_at { out_of_reach_at } else { none }
}

pub fn is_dropped(setup: Setup, train: Departure, last: LastTrain?, now: Moment) -> Bool {
  dropped_at(setup, train, last, now) is some(moment) and moment <= now
}
