// What's known of what a display shows.
//
// Two clocks are involved. The wall clock dates polls, replies and pages, and may be set either
// way. The monotonic clock measures the time that has really passed, but only since the service
// started.
import server/store
import ./cycle { ordinary_lease, poll_interval }
import ./departure { Time }
import ./version { Version }

// What's saved of a poll. Its reply may have been lost, so the display has one of two versions: the
// one that it said it was `showing`, or the one that it was `sent`. `last_reply_at` is the
// `issued_at` of the last reply that it received, if it said, and so is by the wall clock too.
pub data Contact {
  wall_polled_at: Moment,
  showing: Version?,
  sent: Version,
  last_reply_at: Time? = none,
}

pub Contact is store.Row { wall_polled_at as "polled_at" }

// At least this much time has really passed since a poll, and since the reply that it named was
// issued.
pub data Elapsed { since_poll: Duration, since_reply: Duration }

// What the monotonic clock knows of a poll. One from before the service started is at least as old
// as the service's `uptime`, and there may have been later ones that the disk couldn't save.
pub type Timing = since_start(Elapsed) | before_start(uptime: Duration)

pub data LatestPoll { contact: Contact, timing: Timing }

pub type Status = current | superseded | out_of_contact | unconfirmed

const longest_silence = poll_interval * 4

// `latest` is none if the display has never polled. `wanted` is the version that it would be sent
// now, and `wall_ends_at` is when the first of those pages ends.
pub fn status(
  latest: LatestPoll?,
  wanted: Version,
  wall_ends_at: Moment?,
  wall_now: Moment,
) -> Status {
  claim (result is :current)
    == (latest is some(LatestPoll { contact, timing: :since_start(elapsed) })
      and contact.showing == wanted
      and contact.sent == wanted
      and elapsed.since_poll <= 1m
      and contact.last_reply_at is some(replied_at)
      and replied_at <= contact.wall_polled_at <= replied_at + 1m
      and elapsed.since_reply <= elapsed.since_poll + 1m
      and every clock in [wall_now, replied_at + elapsed.since_reply] {
        clock < replied_at + 3m and not (wall_ends_at is some(end) and end <= clock)
      })

  // Staff hear of a silent display, whatever the wall clock reads.
  claim if (latest?.timing is some(:since_start(elapsed)) and elapsed.since_poll > 1m)
      or (latest?.timing is some(:before_start(uptime)) and uptime > 1m) {
    result is :out_of_contact | :superseded
  }

  // Whichever version the display has, staff hear of it if it's the wrong one.
  claim if latest?.contact is some(contact) {
    every version: Version {
      if (contact.showing == version or contact.sent == version) and version != wanted {
        result is :superseded
      }
    }
  }

  poll = latest else return :unconfirmed
  if poll.has_other_than(wanted) { return :superseded }
  if poll.is_too_old(wall_now)
      or poll.names_a_stale_reply()
      or poll.has_an_expired_page(wall_ends_at, wall_now) {
    return :out_of_contact
  }

  if poll.is_confirmation() { :current } else { :unconfirmed }
}

fn LatestPoll.has_other_than(self, wanted: Version) -> Bool {
  @contact.sent != wanted or (@contact.showing is some(shown) and shown != wanted)
}

// Whether the display has stopped polling.
fn LatestPoll.is_too_old(self, wall_now: Moment) -> Bool {
  match @timing {
    :since_start(elapsed) => elapsed.since_poll > longest_silence

    // Only the wall clock can say how long the service was stopped. A poll that seems to be in the
    // future was made before that was set back.
    :before_start(uptime) => {
      wall_age = wall_now - @contact.wall_polled_at
      uptime > longest_silence or not (-longest_silence <= wall_age <= longest_silence)
    }
  }
}

// A display's polls may arrive while the replies that would renew its pages don't. Each clock can
// show that when the other can't.
fn LatestPoll.names_a_stale_reply(self) -> Bool {
  last_reply_at = @contact.last_reply_at else return false
  by_wall_clock = not (last_reply_at <= @contact.wall_polled_at <= last_reply_at + longest_silence)
  by_monotonic_clock =
    @timing is :since_start(elapsed) and elapsed.since_reply > elapsed.since_poll + longest_silence
  by_wall_clock or by_monotonic_clock
}

// If the wall clock has been set, a page may have expired by that, or by the display's own count
// from its last reply.
fn LatestPoll.has_an_expired_page(self, wall_ends_at: Moment?, wall_now: Moment) -> Bool {
  last_reply_at = @contact.last_reply_at else return false
  lease_ends_at = last_reply_at + ordinary_lease
  expires_at = min(lease_ends_at, wall_ends_at else lease_ends_at)
  counted_by_display = match @timing {
    :since_start(elapsed) => elapsed.since_reply
    :before_start(uptime) => uptime
  }

  expires_at <= wall_now or expires_at <= last_reply_at + counted_by_display
}

// Whether the poll said all that the display has, and is sure to be its latest.
fn LatestPoll.is_confirmation(self) -> Bool {
  @contact.showing is not none and @contact.last_reply_at is not none and @timing is :since_start(_)
}
