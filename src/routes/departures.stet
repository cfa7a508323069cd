// Dispatchers enter departures and amend them. A platform change is an amendment of the platform.
import error
import format
import json { Json }
import server/http { Request, Response }
import server/jobs
import server/verbs { Verbs }
import /src/access { Dispatcher, Staff }
import /src/departure { Amendment, Departure, Details }
import /src/dispatch
import /src/state { database, State }
import /src/station { Platform }
import ./paging { Limit, Listing }

pub fn add_routes(edit router: http.Router<Text>) {
  router.read("GET /stations/:station/departures", list)
  router.write("POST /stations/:station/departures", create)
  router.write("PATCH /stations/:station/departures/:id", amend)
  router.write("DELETE /stations/:station/departures/:id", delete)
  router.background(() => {
    jobs.when_due(
      database,
      state => state.departures.times(it => it.forgotten),
      (state, _, key) => state.departures.remove(key),
    )
  })
}

data Search is http.Query { held: Bool? = none, from: Text = "", limit: Limit = 50 }

data NewDeparture is Json {
  details: format.Flat<Details>,
  held: Bool = false,
  departed: Bool = false,
}

data DepartureView is Json {
  id: Text,
  details: format.Flat<Details>,
  held: Bool,
  departed: Bool,
  former_platforms: List<Platform>,
}

fn view(id: Str, departure: Departure, now: Moment) -> DepartureView {
  DepartureView {
    id,
    details: format.Flat { value: departure.details },
    held: departure.is_held(now),
    departed: departure.has_departed(),
    former_platforms: departure.former_platforms,
  }
}

fn list(_: Staff, request: Request, station: Str, search: Search) -> Listing<DepartureView> {
  now = Clock.now()
  database.read(request, state => {
    _ = error.found(state.stations.get(station))
    rows = state.departures.all_by(it => it.by_time).under(station)
    Listing.of(rows.page(search.from, search.limit, ((_, id), departure) => {
      is_wanted = search.held is none or search.held == departure.is_held(now)
      if is_wanted { view(id, departure, now) } else { none }
    }))
  })
}

fn create(by: Dispatcher, request: Request, station: Str, new: NewDeparture) -> Response {
  database.write(request, by.caller, (state, tx) => {
    _ = error.found(state.stations.get(station))
    asked = Amendment { held: if new.held { true } else { none }, departed: new.departed }
    entered = Departure { details: new.details.value }
    departure = dispatch.amended(entered, asked, state.suspended_at(station), tx.now)
    id = tx.new_id()
    check_departure(state, station, departure)
    state.departures.insert((station, id), departure)
    http.json_of(201, view(id, departure, tx.now))
  })
}

// The patch is applied inside the change, so that one dispatcher's delay can't undo another's
// platform change.
fn amend(
  by: Dispatcher,
  request: Request,
  station: Str,
  id: Str,
  patch: http.Later<Amendment>,
) -> Response {
  database.write(request, by.caller, (state, tx) => {
    was = error.found(state.departures.get((station, id)))
    departure = dispatch.amended(was, patch.read(), state.suspended_at(station), tx.now)
    check_departure(state, station, departure)
    state.departures.put((station, id), departure)
    http.json_of(200, view(id, departure, tx.now))
  })
}

fn delete(by: Dispatcher, request: Request, station: Str, id: Str) -> Response {
  database.write(request, by.caller, (state, _) => {
    _ = error.found(state.departures.get((station, id)))
    state.departures.remove((station, id))
    http.empty(204)
  })
}

fn check_departure(state: State, station: Str, departure: Departure) {
  state.check_platforms(station, [departure.details.platform])
  state.check_displays_hold(station, departure)
}
