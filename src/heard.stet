// Each display's latest poll since the service started. Staff have to know what a display was sent
// even if the disk couldn't save that, so they're told from here.
import ./contact { Contact, Elapsed }
import ./state { Key }

// Polls are numbered as they begin. A slow disk can make them finish in another order.
pub type Turn = Int

// When a poll began, and when the reply that it named had been issued by. These are by the
// monotonic clock, which nobody can set, and mean nothing after a restart.
data Poll { contact: Contact, began_at: MonotonicTime, replied_by: MonotonicTime }

// `poll` is none while the display's first is under way.
data Entry { turn: Turn, poll: Poll? }

// `stations` has each one's entries by display. They're frozen so that the copy that's made for
// each list shares them, and a poll during a list copies just its own station's.
pub type Polls {
  started_at: MonotonicTime,
  turns: Turn = 0,
  stations: Map<Text, Frozen<Map<Text, Entry>>> = Map(),
}

pub fn Polls.new(started_at: MonotonicTime) -> Polls { Polls { started_at } }

pub fn Polls.begin(edit self, key: Key) -> Turn {
  @turns += 1
  if @entry(key) is none { @put(key, Entry { turn: @turns, poll: none }) }
  @turns
}

// Does nothing if a later poll has finished, or if the display was forgotten after this one began.
pub fn Polls.finish(edit self, key: Key, turn: Turn, contact: Contact, began_at: MonotonicTime) {
  entry = @entry(key) else return
  if entry.turn > turn { return }

  replied_by = issue_time(contact.last_reply_at, entry.poll) else began_at
  @put(key, Entry { turn, poll: Poll { contact, began_at, replied_by } })
}

// A display has the reply to its previous poll, or if that was lost, the one that it had then.
fn issue_time(last_reply_at: Moment?, previous: Poll?) -> MonotonicTime? {
  poll = try previous
  if last_reply_at == poll.contact.polled_at { return poll.began_at }
  if last_reply_at == poll.contact.last_reply_at { poll.replied_by } else { none }
}

pub fn Polls.forget(edit self, key: Key) {
  (station, id) = key
  edit entries = @stations.get(station) else return
  _ = entries.edit_value(it => it.swap_remove(id))
}

pub fn Polls.all(self) -> Polls { self }
pub fn Polls.latest(self, key: Key) -> Contact? { @entry(key)?.poll?.contact }

// A display that isn't here has been silent at least since the service started.
pub fn Polls.elapsed(self, key: Key, now: MonotonicTime) -> Elapsed {
  poll = @entry(key)?.poll
  Elapsed {
    since_poll: now - (poll?.began_at else @started_at),
    since_reply: now - (poll?.replied_by else @started_at),
  }
}

fn Polls.entry(self, key: Key) -> Entry? {
  (station, id) = key
  (try @stations.get(station)).get(id)
}

fn Polls.put(edit self, key: Key, take entry: Entry) {
  (station, id) = key
  edit entries = @stations.get_or_insert_by(station, () => Frozen.of(Map()))
  entries.edit_value(it => { it[id] = entry })
}

pub locked port Heard = Polls { begin, finish, forget, all }
