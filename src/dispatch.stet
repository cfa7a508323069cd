// What a dispatcher's request, or a platform's suspension, does to a train and its hold.
import error
import ./departure { Amendment, Departure, Hold, Holder }
import ./station { Platform }

// `suspended` is the station's suspended platforms.
pub fn amended(was: Departure, asked: Amendment, suspended: [Platform], now: Moment) -> Departure {
  // Only a hold or a release is ever refused, and one that's accepted is obeyed.
  claim if asked.held is none { succeeds }
  claim if asked.held == true {
    fails
      == ((asked.cancelled else was.details.cancelled) or (asked.departed else was.has_departed()))
  }

  claim if succeeds and asked.held is some(held) {
    result.is_held(now) == (held and not result.day_is_up(now))
  }

  // A held train is let go only if a dispatcher asks for that, or once its day is up.
  claim if succeeds and was.is_held(now) and not result.is_held(now) {
    is_moved_off_suspension = was.hold == :on(:suspension)
      and suspended.has(was.details.platform)
      and not suspended.has(result.details.platform)
    asked.departed == true
      or asked.cancelled == true
      or result.day_is_up(now)
      or (not result.is_overdue(now)
        and not result.has_gone(now)
        and (asked.held == false or is_moved_off_suspension))
  }

  // Those who were waiting for it have five minutes to learn that it's cancelled.
  claim if succeeds and was.is_held(now) and asked.cancelled == true and asked.departed != true {
    result.gone_at() == max(now + 5m, result.overdue_at())
  }

  claim if succeeds and suspended.has(result.details.platform) { result.is_stopped(now) }

  var train = copy was
  train.amend(asked.applied_to(was.details))
  if asked.departed is some(departed) {
    train.departed_at = if departed { was.departed_at else min(now, was.gone_at()) } else { none }
  }

  train.hold = hold_carried_over(was, train, now)
  is_suspended = suspended.has(train.details.platform)
  train.hold = hold_at_platform(train, suspended.has(was.details.platform), is_suspended, now)

  if asked.held == true { hold(edit train) }
  if asked.held == false and train.is_on_hold() and (was.is_held(now) or train.is_held(now)) {
    release(edit train, is_suspended, now)
  }

  train
}

// What becomes of the hold that a train had, given how the rest of it now stands.
fn hold_carried_over(was: Departure, train: Departure, now: Moment) -> Hold? {
  (holder, cancelled_at): (Holder, Moment?) = match try was.hold {
    // This one is over, so a cancellation doesn't bring the train back, nor a new time renew it.
    :on(_) if was.day_is_up(now) => return if train.day_is_up(now) { was.hold } else { none }
    :on(holder) => (holder, none)
    :ended(_, _) if train.is_still_to_run() and not train.is_overdue(now) => return none
    :ended(holder, cancelled_at) => (holder, cancelled_at)
  }

  if train.is_still_to_run() { return :on(holder) }
  :ended(holder, if train.details.cancelled { cancelled_at else now } else { none })
}

// A train's hold once its platform is suspended or resumes, or it's moved from one to another. One
// that's overdue isn't released, since it would drop off while it's still there.
pub fn hold_at_platform(
  train: Departure,
  was_suspended: Bool,
  is_suspended: Bool,
  now: Moment,
) -> Hold? {
  if train.has_gone(now) or train.details.cancelled { return train.hold }

  match train.hold {
    some(:on(:dispatcher)) => train.hold
    _ if is_suspended => :on(:suspension)
    _ if was_suspended and not train.is_overdue(now) => none
    else => train.hold
  }
}

fn hold(edit train: Departure) {
  if not train.is_still_to_run() {
    fail error.conflict(
      "A train that's cancelled or has departed can't be held.",
      code: "cannot_hold",
    )
  }

  train.hold = :on(:dispatcher)
}

fn release(edit train: Departure, is_suspended: Bool, now: Moment) {
  if is_suspended {
    fail error.conflict("The train's platform is suspended.", code: "platform_suspended")
  }

  if train.is_overdue(now) {
    fail error.conflict(
      "The train is overdue. Give it a delay, cancel it or say that it has departed.",
      code: "train_overdue",
    )
  }

  train.hold = none
}
