// A display says what it has, and asks what to show.
import json { Json }
import server/http { Request, Response, SignedIn }
import server/verbs { Verbs }
import /src/access
import /src/contact { Contact }
import /src/departure { Time }
import /src/heard { Heard }
import /src/state { database }
import /src/version { Version }

pub fn add_routes(edit router: http.Router<Text>) {
  router.with(http.Options { caller_kinds: ["display"] }, group => group.write("POST /poll", poll))
}

// A display that has just started has neither of these.
data PollForm is Json { showing: Version? = none, last_reply_at: Time? = none }

fn poll(caller: SignedIn<Text>, request: Request, asked: PollForm) -> Response {
  key = access.display_key(caller.id) else panic("only displays reach this route")
  (turn, wall_now, monotonic_now) = (Heard.begin(key), Clock.now(), Clock.monotonic())
  issued = database.read(request, state => state.cycle_for(key, asked.showing, wall_now))
  latest = Contact {
    wall_polled_at: wall_now,
    showing: asked.showing,
    sent: issued.version,
    last_reply_at: asked.last_reply_at,
  }

  database.change(caller, (state, tx) => {
    tx.allow_when_full()
    state.contacts.put(key, latest)
  }) catch e {
    // Passengers still need their pages if the disk has failed.
    if e.status < 500 { fail e }
    Log.line("couldn't save a poll: {e}")
  }

  Heard.finish(key, turn, latest, monotonic_now)
  http.json_of(200, issued)
}
