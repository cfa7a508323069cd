// Admins register displays.
import error
import format
import json { Json }
import server/http { Request, Response }
import server/verbs { Verbs }
import /src/access { Admin }
import /src/display { Display, Setup }
import /src/state { database }
import /src/station { Slug }

pub fn add_routes(edit router: http.Router<Text>) {
  router.write("PUT /stations/:station/displays/:id", put)
  router.write("DELETE /stations/:station/displays/:id", delete)
}

data DisplayView is Json { station: Text, id: Text, setup: format.Flat<Setup> }

fn put(by: Admin, request: Request, station: Str, id: Slug, setup: Setup) -> Response {
  database.write(request, by.caller, (state, _) => {
    _ = error.found(state.stations.get(station))
    state.check_platforms(station, setup.platforms)
    for row in state.departures.all().under(station) { setup.check_room_for(row.value()) }

    existed = state.displays.update((station, id), display => { display.setup = setup })
    if not existed { state.displays.insert((station, id), Display { setup }) }
    status: u16 = if existed { 200 } else { 201 }
    http.json_of(status, DisplayView { station, id, setup: format.Flat(setup) })
  })
}

fn delete(by: Admin, request: Request, station: Str, id: Str) -> Response {
  database.write(request, by.caller, (state, _) => {
    _ = error.found(state.displays.get((station, id)))
    state.displays.remove((station, id))
    http.empty(204)
  })
}
