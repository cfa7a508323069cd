// The polls that were answered but couldn't be saved. Staff still have to know what those displays
// were sent, so each one's latest is kept in memory until a later one is saved.
import ./contact { Contact }
import ./state { Key }

pub type Polls { latest: Map<Key, Contact> = Map() }

pub fn Polls.new() -> Polls { Polls {} }

pub fn Polls.remember(edit self, key: Key, poll: Contact) { @latest[key] = poll }
pub fn Polls.forget(edit self, key: Key) { _ = @latest.swap_remove(key) }
pub fn Polls.all(self) -> Map<Key, Contact> { @latest }

pub locked port Unsaved = Polls { remember, forget, all }
