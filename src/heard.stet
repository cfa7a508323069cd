// Each display's latest poll since the service started. Staff have to know what a display was sent
// even if the disk couldn't save that, so they're told from here.
import server/store
import ./contact { Contact }
import ./state { Key }

// Polls are numbered as they begin. A slow disk can make them finish in another order.
pub type Turn = Int

// `poll` is none while the display's first is under way.
data Entry { turn: Turn, poll: Contact? }

// This is a Table because each list that staff ask for copies it, and a Table's copy shares its
// rows.
pub type Polls { turns: Turn = 0, entries: store.Table<Key, Entry, store.Unsaved> = store.Table() }

pub fn Polls.new() -> Polls { Polls {} }

pub fn Polls.begin(edit self, key: Key) -> Turn {
  @turns += 1
  if not @entries.has(key) { @entries.put(key, Entry { turn: @turns, poll: none }) }
  @turns
}

// Does nothing if a later poll has finished, or if the display was forgotten after this one began.
pub fn Polls.finish(edit self, key: Key, turn: Turn, poll: Contact) {
  if @entries.get(key) is some(entry) and entry.turn <= turn {
    @entries.put(key, Entry { turn, poll })
  }
}

pub fn Polls.forget(edit self, key: Key) { @entries.remove(key) }
pub fn Polls.all(self) -> Polls { copy self }
pub fn Polls.latest(self, key: Key) -> Contact? { @entries.get(key)?.poll }

pub locked port Heard = Polls { begin, finish, forget, all }
