// What a dispatcher's request does to a train, and to its hold.
import error
import ./departure { Amendment, Departure, Hold }

pub fn amended(was: Departure, asked: Amendment, now: Moment) -> Departure {
  var train = copy was
  train.amend(asked.applied_to(was.details))
  if asked.departed is some(departed) {
    train.departed_at = if departed { was.departed_at else now } else { none }
  }

  train.hold = hold_carried_over(was, train, now)
  if asked.held == true { hold(edit train) }
  if asked.held == false and not has_lapsed(was, now) { release(edit train, now) }
  train
}

fn has_lapsed(train: Departure, now: Moment) -> Bool {
  train.hold is some(:on(_)) and train.day_is_up(now)
}

// What becomes of the hold that a train had, given how the rest of it now stands.
fn hold_carried_over(was: Departure, train: Departure, now: Moment) -> Hold? {
  (holder, cancelled_at): (departure.Holder, Moment?) = match try was.hold {
    // This one is over, so a cancellation doesn't bring the train back, nor a new time renew it.
    :on(_) if has_lapsed(was, now) => return if train.day_is_up(now) { was.hold } else { none }
    :on(holder) => (holder, none)
    :ended(_, _) if train.is_still_to_run() and not train.is_overdue(now) => return none
    :ended(holder, cancelled_at) => (holder, cancelled_at)
  }

  if train.is_still_to_run() { return :on(holder) }
  :ended(holder, if train.details.cancelled { cancelled_at else now } else { none })
}

fn hold(edit train: Departure) {
  if not train.is_still_to_run() {
    fail error.conflict(
      "A train that's cancelled or has departed can't be held.",
      code: "cannot_hold",
    )
  }

  train.hold = :on(:dispatcher)
}

fn release(edit train: Departure, now: Moment) {
  if not train.is_on_hold() { return }
  if train.is_overdue(now) {
    fail error.conflict(
      "The train is overdue. Give it a delay, cancel it or say that it has departed.",
      code: "train_overdue",
    )
  }

  train.hold = none
}
