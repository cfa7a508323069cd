// Staff see which displays show superseded information, and what each should be showing.
import error
import format
import json { Json }
import server/http { Request }
import server/verbs { Verbs }
import /src/access { Staff }
import /src/contact { Contact, Elapsed, Status }
import /src/cycle { Cycle, delivers }
import /src/display { Setup }
import /src/heard { Heard }
import /src/state { database, Key, State }
import /src/version { Content, Version }
import ./paging { Limit, Listing }

pub fn add_routes(edit router: http.Router<Text>) {
  // This may plan a cycle for every display on the railway.
  long_read = http.Options { slow: :finish, time_limit: 2m }
  router.with(long_read, group => group.read("GET /displays", list))
  router.read("GET /stations/:station/displays/:id/cycle", preview)
}

data Search is http.Query {
  station: Text? = none,
  status: Status? = none,
  from: Text = "",
  limit: Limit = 50,
}

data Report {
  station: Text,
  id: Text,
  setup: format.Flat<Setup>,
  status: Status,
  showing: Version?,
  should_show: Version,
  last_poll_at: Moment?,
  last_reply_at: Moment?,
}

Report is Json { writes_null = true }

fn list(_: Staff, request: Request, search: Search) -> Listing<Report> {
  (polls, steady_now, now) = (Heard.all(), Clock.monotonic(), Clock.now())
  database.read(request, state => {
    var rows = state.displays.all()
    if search.station is some(station) {
      // An empty list for a mistyped name would look like good news.
      _ = error.found(state.stations.get(station))
      rows = rows.under(station)
    }

    Listing.of(rows.page(search.from, search.limit, (key, display) => {
      elapsed = polls.elapsed(key, steady_now)
      report = report_on(state, key, display.setup, polls.latest(key), elapsed, now)
      if search.status is none or search.status == report.status { report } else { none }
    }))
  })
}

// `recent` is the display's latest poll, if it has polled since the service started.
fn report_on(
  state: State,
  key: Key,
  setup: Setup,
  recent: Contact?,
  elapsed: Elapsed,
  now: Moment,
) -> Report {
  spec latest_poll = recent else state.contacts.row(key)

  // Current means that the display lately said it had, and was sent, what a poll would get now. A
  // poll that's known only from the disk is never enough.
  claim if result.status is :current and state.displays.row(key)?.setup == setup {
    recent is some(latest)
      and elapsed.since_poll <= 1m
      and latest.last_reply_at is some(replied_at)
      and replied_at <= latest.polled_at <= replied_at + 1m
      and elapsed.since_reply <= elapsed.since_poll + 1m
      and latest.showing == latest.sent
      and latest.sent == state.cycle_for(key, latest.showing, now).version
  }

  // If it's current, no page has expired in the reply that it said it had, either by the clock or
  // by the time that has really passed since.
  claim every last_reply: Cycle {
    if result.status is :current
        and latest_poll?.last_reply_at == last_reply.issued_at
        and delivers(
          last_reply,
          state.pages_for(key.0, setup, now),
          setup.grid(),
          last_reply.issued_at,
        ) {
      every page in last_reply.pages {
        now < page.expires_at and last_reply.issued_at + elapsed.since_reply < page.expires_at
      }
    }
  }

  // A display that was sent anything else is reported, however long it has been silent.
  claim if state.displays.row(key)?.setup == setup and latest_poll is some(latest) {
    latest.sent == state.cycle_for(key, latest.showing, now).version or result.status is :superseded
  }

  (station, id) = key
  pages = state.pages_for(station, setup, now)
  ends_at = pages.filter_map(page => page.topic.ends_at).min()
  should_show = Content { grid: setup.grid(), pages }.version()
  latest = recent else state.contacts.get(key)
  Report {
    station,
    id,
    setup: format.Flat(setup),
    status: contact.status(
      latest,
      is_since_start: recent is not none,
      elapsed,
      should_show,
      ends_at,
      now,
    ),
    showing: latest?.showing,
    should_show,
    last_poll_at: latest?.polled_at,
    last_reply_at: latest?.last_reply_at,
  }
}

fn preview(_: Staff, request: Request, station: Str, id: Str) -> Cycle {
  now = Clock.now()
  database.read(request, state => state.cycle_for((station, id), showing: none, now))
}
