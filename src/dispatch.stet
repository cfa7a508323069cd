// What a dispatcher's request does to a train.
import ./departure { Amendment, Departure }

pub fn amended(was: Departure, asked: Amendment, now: Moment) -> Departure {
  var train = copy was
  train.amend(asked.applied_to(was.details))
  if asked.departed is some(departed) {
    train.departed_at = if departed { was.departed_at else now } else { none }
  }

  train
}
