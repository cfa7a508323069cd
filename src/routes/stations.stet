import error
import json { Json }
import server/http { Request, Response }
import server/verbs { Verbs }
import /src/access { Admin, Staff }
import /src/state { database }
import /src/station { Platforms, Slug, Station }
import ./paging { Listing, Wanted }

pub fn add_routes(edit router: http.Router<Text>) {
  router.read("GET /stations", list)
  router.write("PUT /stations/:station", put)
}

data StationForm is Json { platforms: Platforms }
data StationView is Json { id: Text, platforms: Platforms }

fn list(_: Staff, request: Request, wanted: Wanted) -> Listing<StationView> {
  database.read(request, state => {
    Listing.of(state.stations.all().page(wanted.from, wanted.limit, (id, station) => {
      StationView { id, platforms: station.platforms }
    }))
  })
}

fn put(by: Admin, request: Request, station: Slug, form: StationForm) -> Response {
  database.write(request, by.caller, (state, _) => {
    status: u16 = if state.stations.has(station) { 200 } else { 201 }
    state.stations.put(station, Station { platforms: form.platforms })
    if not state.has_platforms_in_use(station) {
      fail error.conflict("A platform that's in use can't be removed.", code: "platform_in_use")
    }

    http.json_of(status, StationView { id: station, platforms: form.platforms })
  })
}
