// A display asks what to show.
import error
import json { Json }
import server/http { Request, Response, SignedIn }
import server/verbs { Verbs }
import /src/access
import /src/cycle { Version }
import /src/state { database }

pub fn add_routes(edit router: http.Router<Text>) {
  router.with(http.Options { caller_kinds: ["display"] }, group => group.write("POST /poll", poll))
}

// A display that has just started has no version.
data Poll is Json { showing: Version? = none }

fn poll(caller: SignedIn<Text>, request: Request, asked: Poll) -> Response {
  key = access.display_key(caller.id) else panic("only displays reach this route")
  now = Clock.now()
  issued = database.read(request, state => {
    setup = error.found(state.displays.get(key)).setup
    cycle.issue(setup.grid(), state.pages_for(key.0, setup, now), asked.showing, now)
  })

  http.json_of(200, issued)
}
