// What a dispatcher's request, or a platform's suspension, does to a train and its hold.
import error
import ./departure { Amendment, Departure, Hold, Holder }
import ./station { Platform }

// `suspended` is the station's suspended platforms.
pub fn amended(was: Departure, asked: Amendment, suspended: [Platform], now: Moment) -> Departure {
  var train = copy was
  train.amend(asked.applied_to(was.details))
  if asked.departed is some(departed) {
    train.departed_at = if departed { was.departed_at else min(now, was.gone_at()) } else { none }
  }

  train.hold = hold_carried_over(was, train, now)
  is_suspended = suspended.has(train.details.platform)
  train.hold = hold_at_platform(train, suspended.has(was.details.platform), is_suspended, now)

  if asked.held == true { hold(edit train) }
  if asked.held == false and train.is_on_hold() and (was.is_held(now) or train.is_held(now)) {
    release(edit train, is_suspended, now)
  }

  train
}

// What becomes of the hold that a train had, given how the rest of it now stands.
fn hold_carried_over(was: Departure, train: Departure, now: Moment) -> Hold? {
  (holder, cancelled_at): (Holder, Moment?) = match try was.hold {
    // This one is over, so a cancellation doesn't bring the train back, nor a new time renew it.
    :on(_) if was.day_is_up(now) => return if train.day_is_up(now) { was.hold } else { none }
    :on(holder) => (holder, none)
    :ended(_, _) if train.is_still_to_run() and not train.is_overdue(now) => return none
    :ended(holder, cancelled_at) => (holder, cancelled_at)
  }

  if train.is_still_to_run() { return :on(holder) }
  :ended(holder, if train.details.cancelled { cancelled_at else now } else { none })
}

// A train's hold once its platform is suspended or resumes, or it's moved from one to another. One
// that's overdue stays as it is: gone, or else held until a dispatcher says what became of it.
pub fn hold_at_platform(
  train: Departure,
  was_suspended: Bool,
  is_suspended: Bool,
  now: Moment,
) -> Hold? {
  if train.is_overdue(now) or train.has_gone(now) or train.details.cancelled { return train.hold }

  match train.hold {
    some(:on(:dispatcher)) => train.hold
    _ if is_suspended => :on(:suspension)
    _ if was_suspended => none
    else => train.hold
  }
}

fn hold(edit train: Departure) {
  if not train.is_still_to_run() {
    fail error.conflict(
      "A train that's cancelled or has departed can't be held.",
      code: "cannot_hold",
    )
  }

  train.hold = :on(:dispatcher)
}

fn release(edit train: Departure, is_suspended: Bool, now: Moment) {
  if is_suspended {
    fail error.conflict("The train's platform is suspended.", code: "platform_suspended")
  }

  if train.is_overdue(now) {
    fail error.conflict(
      "The train is overdue. Give it a delay, cancel it or say that it has departed.",
      code: "train_overdue",
    )
  }

  train.hold = none
}
