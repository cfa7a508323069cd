// Each display's latest poll since the service started. Staff have to know what a display was sent
// even if the disk couldn't save that, so they're told from here.
import ./contact { Contact }
import ./state { Key }

// Polls are numbered as they begin. A slow disk can make them finish in another order.
pub type Turn = Int

// `poll` is none while the display's first is under way.
data Entry { turn: Turn, poll: Contact? }

// `stations` has each one's entries by display. They're frozen so that the copy that's made for
// each list shares them, and a poll during a list copies just its own station's.
pub type Polls { turns: Turn = 0, stations: Map<Text, Frozen<Map<Text, Entry>>> = Map() }

pub fn Polls.new() -> Polls { Polls {} }

pub fn Polls.begin(edit self, key: Key) -> Turn {
  @turns += 1
  if @entry(key) is none { @put(key, Entry { turn: @turns, poll: none }) }
  @turns
}

// Does nothing if a later poll has finished, or if the display was forgotten after this one began.
pub fn Polls.finish(edit self, key: Key, turn: Turn, poll: Contact) {
  if @entry(key) is some(entry) and entry.turn <= turn { @put(key, Entry { turn, poll }) }
}

pub fn Polls.forget(edit self, key: Key) {
  (station, id) = key
  edit entries = @stations.get(station) else return
  _ = entries.edit_value(it => it.swap_remove(id))
}

pub fn Polls.all(self) -> Polls { self }
pub fn Polls.latest(self, key: Key) -> Contact? { @entry(key)?.poll }

fn Polls.entry(self, key: Key) -> Entry? {
  (station, id) = key
  (try @stations.get(station)).get(id)
}

fn Polls.put(edit self, key: Key, take entry: Entry) {
  (station, id) = key
  edit entries = @stations.get_or_insert_by(station, () => Frozen.of(Map()))
  entries.edit_value(it => { it[id] = entry })
}

pub locked port Heard = Polls { begin, finish, forget, all }
