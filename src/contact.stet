// What's known of what a display shows.
import ./cycle { ordinary_lease, poll_interval }
import ./departure { Time }
import ./version { Version }

// A display's latest poll. Its reply may have been lost, so the display has one of two versions:
// the one that it said it was `showing`, or the one that it was `sent`. `last_reply_at` is when
// the last reply that it received was issued, if it said.
pub data Contact {
  polled_at: Moment,
  showing: Version?,
  sent: Version,
  last_reply_at: Time? = none,
}

// At least this much time has really passed since a display's latest poll, and since the reply that
// it named was issued, whatever the clock reads.
pub data Elapsed { since_poll: Duration, since_reply: Duration }

pub type Status = current | superseded | out_of_contact | unconfirmed

const longest_silence = poll_interval * 4

// `wanted` is the version that the display would be sent now, and `ends_at` is when the first of
// those pages ends. If `latest` is from before the service started, there may have been later polls
// that the disk couldn't save.
pub fn status(
  latest: Contact?,
  is_since_start: Bool,
  elapsed: Elapsed,
  wanted: Version,
  ends_at: Moment?,
  now: Moment,
) -> Status {
  claim (result is :current)
    == (latest is some(contact)
      and is_since_start
      and contact.showing == wanted
      and contact.sent == wanted
      and elapsed.since_poll <= 1m
      and contact.last_reply_at is some(replied_at)
      and replied_at <= contact.polled_at <= replied_at + 1m
      and elapsed.since_reply <= elapsed.since_poll + 1m
      and every clock in [now, replied_at + elapsed.since_reply] {
        clock < replied_at + 3m and not (ends_at is some(end) and end <= clock)
      })

  // Staff hear of a silent display, whatever the clock reads.
  claim if latest is not none and elapsed.since_poll > 1m {
    result is :out_of_contact | :superseded
  }

  // Whichever version the display has, staff hear of it if it's the wrong one.
  claim if latest is some(contact) {
    every version: Version {
      if (contact.showing == version or contact.sent == version) and version != wanted {
        result is :superseded
      }
    }
  }

  last = latest else return :unconfirmed
  if last.sent != wanted or (last.showing is some(shown) and shown != wanted) { return :superseded }

  if elapsed.since_poll > longest_silence { return :out_of_contact }

  // Only the clock can say how long the service was stopped. A poll that seems to be in the future
  // was made before the clock was set back.
  seems_recent = last.polled_at - longest_silence <= now <= last.polled_at + longest_silence
  if not is_since_start and not seems_recent { return :out_of_contact }

  // Its polls may arrive while the replies that would renew its pages don't.
  last_reply_at = last.last_reply_at else return :unconfirmed
  if not (last_reply_at <= last.polled_at <= last_reply_at + longest_silence)
      or elapsed.since_reply > elapsed.since_poll + longest_silence {
    return :out_of_contact
  }

  // If the clock has been set, a page may have expired by that, or by the display's own count from
  // its last reply.
  lease_ends = last_reply_at + ordinary_lease
  expires_at = min(lease_ends, ends_at else lease_ends)
  if expires_at <= max(now, last_reply_at + elapsed.since_reply) { return :out_of_contact }

  if last.showing is none or not is_since_start { :unconfirmed } else { :current }
}
