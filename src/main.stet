// Plans a timed cycle of pages for each of a railway's station displays. NOTES.md lists the rules
// that must always hold, and README.md says what checks each of them.
import cores
import settings
import system
import server/config
import server/http
import server/saved_state
import ./access
import ./heard { Heard }
import ./routes/departures
import ./routes/displays
import ./routes/notices
import ./routes/oversight
import ./routes/polls
import ./routes/stations
import ./state { database }

fn add_routes(edit router: http.Router<Text>) {
  stations.add_routes(edit router)
  departures.add_routes(edit router)
  notices.add_routes(edit router)
  displays.add_routes(edit router)
  polls.add_routes(edit router)
  oversight.add_routes(edit router)
  router.health("/healthz", () => true)
}

fn main() {
  system.private_file_modes()  // so that this machine's other users can't read what it saves
  host = settings.host("HOST") else "127.0.0.1"
  port = settings.port("PORT") else 8080
  personnel = access.Personnel.from_env()
  http_config = http.Config { max_body: 262_144, logged_params: ["station", "id"] }

  // A suspension may rewrite all 10,000 of a station's trains, and each can take 11 KB.
  store_options = saved_state.Options { max_change_bytes: 128 << 20 }

  // Check the settings first, since opening the data may upgrade it, and that can't be undone.
  http_config.validate(host)
  with saved_state.Store = database.open(store_options), Heard = heard.Polls(Clock.monotonic()) {
    cores.each(config.core_count(port), _ => {
      http.serve(
        host,
        port,
        http_config,
        request => access.sign_in(personnel, request),
        http.coded_errors,
        add_routes,
        store: database.upkeep(),
      )
    })
  }
}
