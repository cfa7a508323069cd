// What a dispatcher's request, or a platform's suspension, does to a train and its hold.
import error
import ./departure { Amendment, Departure, Hold, Holder }
import ./station { Platform }

// `suspended` is the station's suspended platforms.
pub fn amended(was: Departure, asked: Amendment, suspended: [Platform], now: Moment) -> Departure {
  // Only a hold or a release is ever refused, and one that's accepted is obeyed.
  claim if asked.held is none { succeeds }
  claim if asked.held == true {
    fails
      == ((asked.cancelled else was.details.cancelled) or (asked.departed else was.has_departed()))
  }

  claim if succeeds and asked.held is some(held) {
    result.is_held(now) == (held and not result.day_is_up(now))
  }

  // A held train is let go only if a dispatcher asks for that, or once its day is up.
  claim if succeeds and was.is_held(now) and not result.is_held(now) {
    is_moved_off_suspension = was.hold == :on(:suspension)
      and suspended.has(was.details.platform)
      and not suspended.has(result.details.platform)
    asked.departed == true
      or asked.cancelled == true
      or result.day_is_up(now)
      or (not result.is_overdue(now)
        and not result.has_gone(now)
        and (asked.held == false or is_moved_off_suspension))
  }

  // Those who were waiting for it have five minutes to learn that it's cancelled.
  claim if succeeds and was.is_held(now) and asked.cancelled == true and asked.departed != true {
    result.gone_at() == max(now + 5m, result.overdue_at())
  }

  claim if succeeds and suspended.has(result.details.platform) { result.is_stopped(now) }

  // The order matters. The old hold comes first, since whether the train has gone depends on it,
  // and a suspension holds only a train that hasn't. What the dispatcher asks of the hold comes
  // last, so that it's judged by where the train ends up, and nothing can undo it.
  was_suspended = suspended.has(was.details.platform)
  edited = amended_but_for_hold(was, asked, now)
  is_suspended = suspended.has(edited.details.platform)
  carried = Departure { ..edited, hold: hold_carried_over(was, edited, now) }
  placed = Departure {
    ..carried,
    hold: hold_at_platform(carried, was_suspended, is_suspended, now),
  }

  match asked.held {
    some(true) => held_by_dispatcher(placed)
    some(false) if has_hold_to_release(was, placed, now) => released(placed, is_suspended, now)
    else => placed
  }
}

// Makes every change that's asked for, except to the hold.
fn amended_but_for_hold(was: Departure, asked: Amendment, now: Moment) -> Departure {
  var train = copy was
  train.amend(asked.applied_to(was.details))
  if asked.departed is some(departed) {
    train.departed_at = if departed { was.departed_at else min(now, was.gone_at()) } else { none }
  }

  train
}

// What becomes of the hold that a train had, given how the rest of it now stands.
fn hold_carried_over(was: Departure, train: Departure, now: Moment) -> Hold? {
  match try was.hold {
    // This one is over, so a cancellation doesn't bring the train back, nor a new time renew it.
    :on(_) if was.day_is_up(now) => if train.day_is_up(now) { was.hold } else { none }
    :on(_) if train.is_still_to_run() => was.hold
    :on(holder) => ended_hold(holder, train, now)

    // If what ended a hold is undone, it's renewed only if the train would otherwise drop off.
    :ended(holder, _) if train.is_still_to_run() and train.is_overdue(now) => :on(holder)
    :ended(_, _) if train.is_still_to_run() => none
    :ended(holder, cancelled_at) => ended_hold(holder, train, cancelled_at else now)
  }
}

// The hold of a train that's cancelled or has departed.
fn ended_hold(holder: Holder, train: Departure, cancelled_at: Moment) -> Hold {
  :ended(holder, if train.details.cancelled { cancelled_at } else { none })
}

// A train's hold once its platform is suspended or resumes, or it's moved from one to another. One
// that's overdue isn't released, since it would drop off while it's still there.
pub fn hold_at_platform(
  train: Departure,
  was_suspended: Bool,
  is_suspended: Bool,
  now: Moment,
) -> Hold? {
  if train.has_gone(now) or train.details.cancelled { return train.hold }

  match train.hold {
    some(:on(:dispatcher)) => train.hold
    _ if is_suspended => :on(:suspension)
    _ if was_suspended and not train.is_overdue(now) => none
    else => train.hold
  }
}

fn held_by_dispatcher(take train: Departure) -> Departure {
  if not train.is_still_to_run() {
    fail error.conflict(
      "A train that's cancelled or has departed can't be held.",
      code: "cannot_hold",
    )
  }

  Departure { ..train, hold: :on(:dispatcher) }
}

// A held train that's given a time over a day ago counts as gone, and so as no longer held. Its
// release is still checked, so that the dispatcher learns that it's overdue.
fn has_hold_to_release(was: Departure, train: Departure, now: Moment) -> Bool {
  is_backdated = was.is_held(now) and train.is_still_to_run() and train.day_is_up(now)
  train.is_held(now) or is_backdated
}

fn released(take train: Departure, is_suspended: Bool, now: Moment) -> Departure {
  if is_suspended {
    fail error.conflict("The train's platform is suspended.", code: "platform_suspended")
  }

  if train.is_overdue(now) {
    fail error.conflict(
      "The train is overdue. Give it a delay, cancel it or say that it has departed.",
      code: "train_overdue",
    )
  }

  Departure { ..train, hold: none }
}
