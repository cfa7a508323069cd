// Admins register displays, and issue the tokens that they poll with.
import codec
import error
import format
import json { Json }
import server/auth
import server/http { Request, Response }
import server/verbs { Verbs }
import /src/access { Admin }
import /src/display { Display, Setup }
import /src/heard { Heard }
import /src/state { database }
import /src/station { Slug }

pub fn add_routes(edit router: http.Router<Text>) {
  router.write("PUT /stations/:station/displays/:id", put)
  router.write("DELETE /stations/:station/displays/:id", delete)
  router.write("POST /stations/:station/displays/:id/token", issue_token)
}

data DisplayView is Json { station: Text, id: Text, setup: format.Flat<Setup> }

fn put(by: Admin, request: Request, station: Str, id: Slug, setup: Setup) -> Response {
  // A removal that was cut off after it was saved may have left an earlier display's poll behind.
  if not database.state().displays.has((station, id)) { Heard.forget((station, id)) }

  database.write(request, by.caller, (state, _) => {
    _ = error.found(state.stations.get(station))
    state.check_platforms(station, setup.platforms)
    state.check_trains_fit(station, setup)

    existed = state.displays.update((station, id), display => { display.setup = setup })
    if not existed { state.displays.insert((station, id), Display { setup }) }
    status: u16 = if existed { 200 } else { 201 }
    http.json_of(status, DisplayView { station, id, setup: format.Flat(setup) })
  })
}

fn delete(by: Admin, request: Request, station: Str, id: Str) -> Response {
  response = database.write(request, by.caller, (state, _) => {
    _ = error.found(state.displays.get((station, id)))
    state.displays.remove((station, id))
    state.contacts.remove((station, id))
    http.empty(204)
  })

  if not response.is_repeat { Heard.forget((station, id)) }
  response
}

// The token is shown only here. The display's earlier one stops working.
fn issue_token(by: Admin, request: Request, station: Str, id: Str) -> Response {
  database.write(request, by.caller, (state, _) => {
    token = auth.new_token()
    var display = error.found(state.displays.get((station, id)))
    display.token_hash = codec.hex(token.hash)
    state.displays.put((station, id), display)
    http.json(201, json.object().finish()).with_token("token", token)
  })
}
