// Dispatchers post, amend and withdraw notices.
import error
import format
import json { Json }
import server/http { Request, Response }
import server/jobs
import server/verbs { Verbs }
import /src/access { Dispatcher, Staff }
import /src/notice { Amendment, Details, Notice }
import /src/state { database, State }
import ./paging { Listing, Wanted }

pub fn add_routes(edit router: http.Router<Text>) {
  router.read("GET /notices", list)
  router.write("POST /notices", create)
  router.write("PATCH /notices/:id", amend)
  router.write("DELETE /notices/:id", withdraw)
  router.background(() => {
    jobs.when_due(
      database,
      state => state.notices.times(it => it.ends),
      (state, _, id) => state.notices.remove(id),
    )
  })
}

data NoticeView is Json { id: Text, details: format.Flat<Details> }

fn view(id: Str, details: Details) -> NoticeView {
  NoticeView { id, details: format.Flat(details) }
}

fn list(_: Staff, request: Request, wanted: Wanted) -> Listing<NoticeView> {
  database.read(request, state => {
    rows = state.notices.all()
    Listing.of(rows.page(wanted.from, wanted.limit, (id, notice) => view(id, notice.details)))
  })
}

fn create(by: Dispatcher, request: Request, details: Details) -> Response {
  database.write(request, by.caller, (state, tx) => {
    id = tx.new_id()
    save(edit state, id, Notice { details }, tx.now)
    http.json_of(201, view(id, details))
  })
}

fn amend(by: Dispatcher, request: Request, id: Str, patch: http.Later<Amendment>) -> Response {
  database.write(request, by.caller, (state, tx) => {
    notice = error.found(state.notices.get(id))
    details = patch.read().applied_to(notice.details)
    save(edit state, id, Notice { details }, tx.now)
    http.json_of(200, view(id, details))
  })
}

fn withdraw(by: Dispatcher, request: Request, id: Str) -> Response {
  database.write(request, by.caller, (state, _) => {
    _ = error.found(state.notices.get(id))
    state.notices.remove(id)
    http.empty(204)
  })
}

fn save(edit state: State, id: Str, notice: Notice, now: Moment) {
  error.check(notice.is_in_force(now), "That notice has already ended.", code: "already_ended")
  for place in notice.details.places { state.check_platforms(place.station, place.platforms) }
  state.notices.put(id, notice)
}
