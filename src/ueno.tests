// Helpers for the tests that follow one morning at ueno on several displays. The trains have one
// destination, so each is named by its time, as in "10:05".
import json
import server/scenarios { Reply, TestClient }
import ./cycle { Cycle }
import ./departure { Details }
import ./samples { morning, takasaki }
import ./scenes { dispatcher, install, poll }
import ./wording { Language }

pub const departures = "/stations/ueno/departures"

// `displays` are by their ids, and `train_ids` by the trains' times.
pub data Ueno { displays: Map<Text, TestClient> = Map(), train_ids: Map<Text, Text> = Map() }

pub fn Ueno.install(
  edit self,
  id: Str,
  platforms: List<Text>,
  columns: Int = 48,
  walk_minutes: Int = 0,
) {
  @displays[id] = install(id, platforms, columns, walk_minutes: walk_minutes)
}

pub fn Ueno.poll(self, display: Str) -> Cycle {
  poll(@displays.get(display) else panic("it wasn't installed"))
}

pub fn Ueno.enter(edit self, train: Str, platform: Str) -> Reply {
  details = Details { time: morning(train), platform, destination: takasaki() }
  reply = dispatcher().post(departures, json.encode(details))
  expect reply.status() == 201
  @train_ids[train] = reply.text_at("id")
  reply
}

pub fn Ueno.patch(self, train: Str, body: Str) -> Reply {
  id = @train_ids.get(train) else panic("it wasn't entered")
  dispatcher().patch("{departures}/{id}", body)
}

// The trains in a reply to GET /stations/ueno/departures.
pub fn Ueno.trains_in_list(self, reply: Reply) -> List<Text> {
  List.filled_by(reply.int_at("items.size"), at => {
    id = reply.text_at("items.{at}.id")
    @train_ids.keys().first_where(train => @train_ids.get(train) == id)
      else panic("that's no train of ours")
  })
}

pub fn rows_in(cycle: Cycle, language: Language) -> List<Text> {
  cycle.pages.filter(page => page.language == language).flat_map(page => page.rows)
}

// The trains in a cycle, which has to have a row for each in both languages.
pub fn Ueno.trains_in(self, cycle: Cycle) -> List<Text> {
  trains: List<Text> = rows_in(cycle, :ja).map(row => copy row.first_bytes(5))
  expect rows_in(cycle, :en).map(row => copy row.first_bytes(5)) == trains
  expect trains.all(train => @train_ids.has(train))
  trains
}

pub fn Ueno.listed(self, display: Str) -> List<Text> { @trains_in(@poll(display)) }
