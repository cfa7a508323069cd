// Staff see which displays show superseded information, and what each should be showing.
import error
import format
import json { Json }
import server/http { Request }
import server/verbs { Verbs }
import /src/access { Staff }
import /src/contact { LatestPoll, Status }
import /src/cycle { Cycle, delivers }
import /src/display { Setup }
import /src/heard { Heard, Polls }
import /src/state { database, Key, State }
import /src/version { Content, Version }
import ./paging { Limit, Listing }

pub fn add_routes(edit router: http.Router<Text>) {
  // This may plan a cycle for every display on the railway.
  long_read = http.Options { slow: :finish, time_limit: 2m }
  router.with(long_read, group => group.read("GET /displays", list))
  router.read("GET /stations/:station/displays/:id/cycle", preview)
}

data Search is http.Query {
  station: Text? = none,
  status: Status? = none,
  from: Text = "",
  limit: Limit = 50,
}

data Report {
  station: Text,
  id: Text,
  setup: format.Flat<Setup>,
  status: Status,
  showing: Version?,
  should_show: Version,
  last_poll_at: Moment?,
  last_reply_at: Moment?,
}

Report is Json { writes_null = true }

fn list(_: Staff, request: Request, search: Search) -> Listing<Report> {
  (polls, monotonic_now, wall_now) = (Heard.all(), Clock.monotonic(), Clock.now())
  database.read(request, state => {
    var rows = state.displays.all()
    if search.station is some(station) {
      // An empty list for a mistyped name would look like good news.
      _ = error.found(state.stations.get(station))
      rows = rows.under(station)
    }

    Listing.of(rows.page(search.from, search.limit, (key, display) => {
      report = report_on(state, polls, key, display.setup, wall_now, monotonic_now)
      if search.status is none or search.status == report.status { report } else { none }
    }))
  })
}

fn report_on(
  state: State,
  polls: Polls,
  key: Key,
  setup: Setup,
  wall_now: Moment,
  monotonic_now: MonotonicTime,
) -> Report {
  spec recent = polls.since_start(key, monotonic_now)
  spec last_contact = recent?.contact else state.contacts.row(key)

  // Current means that the display lately said it had, and was sent, what a poll would get now. A
  // poll that's known only from the disk is never enough.
  claim if result.status is :current and state.displays.row(key)?.setup == setup {
    recent is some(LatestPoll { contact: latest, timing: :since_start(elapsed) })
      and elapsed.since_poll <= 1m
      and latest.last_reply_at is some(replied_at)
      and replied_at <= latest.wall_polled_at <= replied_at + 1m
      and elapsed.since_reply <= elapsed.since_poll + 1m
      and latest.showing == latest.sent
      and latest.sent == state.cycle_for(key, latest.showing, wall_now).version
  }

  // If it's current, no page has expired in the reply that it said it had, either by the wall clock
  // or by the time that has really passed since.
  claim every reply: Cycle {
    if result.status is :current
        and last_contact?.last_reply_at == reply.issued_at
        and delivers(
          reply,
          state.pages_for(key.0, setup, wall_now),
          setup.grid(),
          reply.issued_at,
        ) {
      recent?.timing is some(:since_start(elapsed)) and every page in reply.pages {
        wall_now < page.expires_at and reply.issued_at + elapsed.since_reply < page.expires_at
      }
    }
  }

  // A display that was sent anything else is reported, however long it has been silent.
  claim if state.displays.row(key)?.setup == setup and last_contact is some(latest) {
    latest.sent == state.cycle_for(key, latest.showing, wall_now).version
      or result.status is :superseded
  }

  (station, id) = key
  pages = state.pages_for(station, setup, wall_now)
  wall_ends_at = pages.filter_map(page => page.topic.ends_at).min()
  should_show = Content { grid: setup.grid(), pages }.version()
  latest = polls.since_start(key, monotonic_now)
    else polls.before_start(state.contacts.get(key), monotonic_now)
  Report {
    station,
    id,
    setup: format.Flat(setup),
    status: contact.status(latest, should_show, wall_ends_at, wall_now),
    showing: latest?.contact.showing,
    should_show,
    last_poll_at: latest?.contact.wall_polled_at,
    last_reply_at: latest?.contact.last_reply_at,
  }
}

fn preview(_: Staff, request: Request, station: Str, id: Str) -> Cycle {
  now = Clock.now()
  database.read(request, state => state.cycle_for((station, id), showing: none, now))
}
