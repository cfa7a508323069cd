import error
import json { Json }
import server/http { Request, Response }
import server/verbs { Verbs }
import /src/access { Admin, Dispatcher, Staff }
import /src/state { database, State }
import /src/station { Platform, Platforms, Slug, Station }
import ./paging { Listing, Wanted }

pub fn add_routes(edit router: http.Router<Text>) {
  router.read("GET /stations", list)
  router.write("PUT /stations/:station", put)

  // Each is one change, which takes about a second at the fullest station.
  router.with(http.Options { cpu: 10s }, group => {
    group.write("POST /stations/:station/suspend", suspend)
    group.write("POST /stations/:station/resume", resume)
  })
}

data StationForm is Json { platforms: Platforms }
data StationView is Json { id: Text, platforms: Platforms, suspended: List<Platform> }

// The suspended platforms are in the station's order, which may have changed since they were saved.
fn view(state: State, id: Str, platforms: Platforms) -> StationView {
  suspended = state.suspended_at(id)
  StationView { id, platforms, suspended: platforms.filter(platform => suspended.has(platform)) }
}

fn list(_: Staff, request: Request, wanted: Wanted) -> Listing<StationView> {
  database.read(request, state => {
    Listing.of(state.stations.all()
      .page(wanted.from, wanted.limit, (id, station) => { view(state, id, station.platforms) }))
  })
}

fn put(by: Admin, request: Request, station: Slug, form: StationForm) -> Response {
  database.write(request, by.caller, (state, _) => {
    status: u16 = if state.stations.has(station) { 200 } else { 201 }
    state.stations.put(station, Station { platforms: form.platforms })
    if not state.has_platforms_in_use(station) {
      fail error.conflict("A platform that's in use can't be removed.", code: "platform_in_use")
    }

    http.json_of(status, view(state, station, form.platforms))
  })
}

// An empty list is refused, since a dispatcher who meant all of them would take 200 for success.
type SomePlatforms = Platforms
  where not it.is_empty(), "must name a platform, or be left out for all"

// Without `platforms`, it's for all of the station's.
data Selection { platforms: SomePlatforms? = none }
Selection is Json { null_is_none = false }

data SuspensionView is Json { suspended: Platforms }

fn suspend(by: Dispatcher, request: Request, station: Str, selection: Selection) -> Response {
  switch_platforms(by, request, station, selection, to_suspended: true)
}

fn resume(by: Dispatcher, request: Request, station: Str, selection: Selection) -> Response {
  switch_platforms(by, request, station, selection, to_suspended: false)
}

fn switch_platforms(
  by: Dispatcher,
  request: Request,
  station: Str,
  selection: Selection,
  to_suspended: Bool,
) -> Response {
  database.write(request, by.caller, (state, tx) => {
    all = error.found(state.stations.get(station)).platforms
    chosen: Platforms = selection.platforms else all
    state.check_platforms(station, chosen)

    earlier = state.suspended_at(station)
    suspended: Platforms = all.filter(platform => if chosen.has(platform) {
      to_suspended
    } else {
      earlier.has(platform)
    })

    state.set_suspended(station, suspended, tx.now)
    http.json_of(200, SuspensionView { suspended })
  })
}
