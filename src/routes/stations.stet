import json { Json }
import server/http { Request, Response }
import server/verbs { Verbs }
import /src/access { Admin }
import /src/state { database }
import /src/station { Platforms, Slug, Station }

pub fn add_routes(edit router: http.Router<Text>) { router.write("PUT /stations/:station", put) }

data StationForm is Json { platforms: Platforms }
data StationView is Json { id: Text, platforms: Platforms }

fn put(by: Admin, request: Request, station: Slug, form: StationForm) -> Response {
  database.write(request, by.caller, (state, _) => {
    status: u16 = if state.stations.has(station) { 200 } else { 201 }
    state.stations.put(station, Station { platforms: form.platforms })
    http.json_of(status, StationView { id: station, platforms: form.platforms })
  })
}
