// Each display's latest poll since the service started. Staff have to know what a display was sent
// even if the disk couldn't save that, so they're told from here.
import ./contact { Contact, Elapsed, LatestPoll }
import ./state { Key }

// Polls are numbered as they begin. A slow disk can make them finish in another order.
pub type Turn = Int

// A finished poll, with when it began and when the reply that it named had been issued by.
data TimedContact {
  contact: Contact,
  monotonic_polled_at: MonotonicTime,
  monotonic_replied_by: MonotonicTime,
}

// `poll` is none while the display's first is under way.
data Entry { turn: Turn, poll: TimedContact? }

// `stations` has each one's entries by display. They're frozen so that the copy that's made for
// each list shares them, and a poll during a list copies just its own station's.
pub type Polls {
  monotonic_started_at: MonotonicTime,
  turns: Turn = 0,
  stations: Map<Text, Frozen<Map<Text, Entry>>> = Map(),
}

pub fn Polls.new(monotonic_started_at: MonotonicTime) -> Polls { Polls { monotonic_started_at } }

pub fn Polls.begin(edit self, key: Key) -> Turn {
  @turns += 1
  if @entry(key) is none { @put(key, Entry { turn: @turns, poll: none }) }
  @turns
}

// Does nothing if a later poll has finished, or if the display was forgotten after this one began.
pub fn Polls.finish(
  edit self,
  key: Key,
  turn: Turn,
  contact: Contact,
  monotonic_polled_at: MonotonicTime,
) {
  entry = @entry(key) else return
  if entry.turn > turn { return }

  monotonic_replied_by = issue_time(contact.last_reply_at, entry.poll) else monotonic_polled_at
  poll = TimedContact { contact, monotonic_polled_at, monotonic_replied_by }
  @put(key, Entry { turn, poll })
}

// A display has the reply to its previous poll, or if that was lost, the one that it had then.
fn issue_time(last_reply_at: Moment?, previous: TimedContact?) -> MonotonicTime? {
  poll = try previous
  if last_reply_at == poll.contact.wall_polled_at { return poll.monotonic_polled_at }
  if last_reply_at == poll.contact.last_reply_at { poll.monotonic_replied_by } else { none }
}

pub fn Polls.forget(edit self, key: Key) {
  (station, id) = key
  edit entries = @stations.get(station) else return
  _ = entries.edit_value(it => it.swap_remove(id))
}

pub fn Polls.all(self) -> Polls { self }

// Returns none if the display hasn't polled since the service started.
pub fn Polls.since_start(self, key: Key, monotonic_now: MonotonicTime) -> LatestPoll? {
  poll = try @entry(key)?.poll
  elapsed = Elapsed {
    since_poll: monotonic_now - poll.monotonic_polled_at,
    since_reply: monotonic_now - poll.monotonic_replied_by,
  }

  LatestPoll { contact: poll.contact, timing: :since_start(elapsed) }
}

// The latest poll of a display that isn't here is the one that's `saved` on the disk, if any.
pub fn Polls.before_start(self, take saved: Contact?, monotonic_now: MonotonicTime) -> LatestPoll? {
  uptime = monotonic_now - @monotonic_started_at
  LatestPoll { contact: try saved, timing: :before_start(uptime) }
}

fn Polls.entry(self, key: Key) -> Entry? {
  (station, id) = key
  (try @stations.get(station)).get(id)
}

fn Polls.put(edit self, key: Key, take entry: Entry) {
  (station, id) = key
  edit entries = @stations.get_or_insert_by(station, () => Frozen.of(Map()))
  entries.edit_value(it => { it[id] = entry })
}

pub locked port Heard = Polls { begin, finish, forget, all }
