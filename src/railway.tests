// Runs generated days on the real server and on a plain model of NOTES.md. The proofs stop at the
// State, so this is what checks the handlers, the JSON and the order of the pages together.
import json
import time
import server/scenarios { TestClient, power_loss, set_disk_fault, start, wait }
import ./cycle { Cycle }
import ./departure
import ./notice
import ./page { Kind }
import ./samples { bilingual }
import ./scenes { admin, dispatcher, holder_of, poll_saying, staff, with_server }
import ./station
import ./wording { Language }

with scenarios

// One name begins the other, so that a lookup by prefix would mix them up.
type Stop = oji | ojima
type Track = Int where 1 <= it <= 3
type Pick = Int where 0 <= it <= 3

table Span | minutes: Int {
  brief    | 1
  medium   | 5
  long     | 45
  too_soon | 182
}

type Action =
  | enter(Stop, Track, Span)
  | move(Pick, Track)
  | delay(Pick, Span)
  | cancel(Pick)
  | delete(Pick)
  | post(Stop, Track?, Bool, Span?)
  | withdraw(Pick)
  | poll(Pick)
  | poll_without_time(Pick)
  | lose_reply(Pick)
  | lose_replies_for(Span)
  | poll_on_full_disk(Pick)
  | poll_everywhere
  | pass(Span)
  | cut_power

type Actions = List<Action> where it.size <= 24

//// The model

data Train {
  path: Text,
  name: Text,
  stop: Stop,
  time: Moment,
  tracks: List<Track>,  // each that it has had, and last the one that it leaves from
  delay: Int = 0,
  cancelled: Bool = false,
}

data Alert { path: Text, name: Text, stop: Stop, track: Track?, urgent: Bool, ends_at: Moment? }

// A page of one row, without its spaces.
data Line { kind: Kind, language: Language, text: Text, ends_at: Moment? }

data Report { at: Moment, said: List<Line>?, replied_at: Moment?, sent: List<Line> }

// A display of one wide row. With no track, it's on the concourse.
data Board {
  stop: Stop,
  track: Track?,
  client: TestClient,
  held: (Cycle, List<Line>)? = none,
  latest: Report? = none,
  saved: Report? = none,  // what `latest` goes back to if the power is cut
  has_polled_since_start: Bool = false,
  history: List<(Cycle, List<Line>)> = [],
}

data Railway { boards: List<Board>, trains: List<Train> = [], alerts: List<Alert> = [] }

fn Train.leaves_at(self) -> Moment { @time + 1m * @delay }

fn Train.line(self, language: Language, names_track: Bool) -> Line {
  (track, in_ja) = (@tracks[@tracks.size - 1], language is :ja)
  var text = "{time.format(@time + 9h)[11..16]}{@name}{language.name}"
  if @cancelled {
    text += if in_ja { "運休" } else { "Cancelled" }
  } else {
    if Set.of(@tracks).size > 1 {
      text += if in_ja { "{track}番線に変更" } else { "Changedtoplatform{track}" }
    } else if names_track {
      text += if in_ja { "{track}番線" } else { "Platform{track}" }
    }

    if @delay > 0 {
      text += if in_ja { "{@delay}分遅れ" } else { "{@delay}minlate" }
    }
  }

  Line { kind: :departures, language, text, ends_at: @leaves_at() + 1m }
}

fn Railway.train_lines(self, board: Board, now: Moment) -> List<Line> {
  var lines = List<Line>(), running = 0, cancelled = 0
  for train in @trains.sorted_by(train => train.leaves_at()) {
    if train.stop != board.stop or train.time > now + 3h or train.leaves_at() + 1m <= now {
      continue
    }

    if board.track is some(track) and not train.tracks.has(track) { continue }

    is_here = board.track is none or board.track == train.tracks.last()
    is_next = is_here and running < 2 and (not train.cancelled or cancelled < 2)
    if is_next and train.cancelled { cancelled += 1 } else if is_next { running += 1 }
    if is_next or Set.of(train.tracks).size > 1 {
      lines += Language.all.map(language => train.line(language, board.track is none))
    }
  }

  if not lines.is_empty() { return lines }
  Language.all.map(language => {
    text = if language is :ja {
      "3時間以内に発車する列車はありません"
    } else {
      "Nodeparturesinthenext3hours"
    }

    Line { kind: :no_departures, language, text, ends_at: none }
  })
}

fn Railway.alert_lines(self, board: Board, kind: Kind, now: Moment) -> List<Line> {
  var lines = List<Line>()
  for alert in @alerts.reversed() {
    if alert.stop != board.stop or alert.urgent != (kind is :urgent) { continue }
    if alert.ends_at is some(end) and end <= now { continue }
    if alert.track is some(there) and board.track is some(here) and there != here { continue }
    for language in Language.all {
      lines.push(Line { kind, language, text: alert.name + language.name, ends_at: alert.ends_at })
    }
  }

  lines
}

fn Railway.lines(self, board: Board, now: Moment) -> List<Line> {
  @alert_lines(board, :urgent, now) + @train_lines(board, now) + @alert_lines(board, :notice, now)
}

fn Board.status(self, wanted: List<Line>, now: Moment) -> Text {
  latest = @latest else return "unconfirmed"
  if latest.sent != wanted or (latest.said is some(said) and said != wanted) { return "superseded" }
  if now > latest.at + 1m { return "out_of_contact" }
  if latest.replied_at is some(reply) and (latest.at - reply > 1m or reply > latest.at) {
    return "out_of_contact"
  }

  if not @has_polled_since_start { return "unconfirmed" }
  if latest.said is none or latest.replied_at is none { "unconfirmed" } else { "current" }
}

//// Taking each action in both

fn Board.id(self) -> Text { "d{@track else 0}" }

fn install(stop: Stop, track: Track?) -> Board {
  path = "/stations/{stop.name}/displays/d{track else 0}"
  platforms: List<Text> = if track is some(number) { ["{number}"] } else { [] }
  setup = json.object().put("columns", 60).put("rows", 1).put("platforms", platforms).finish()
  expect admin().put(path, setup).status() == 201
  Board { stop, track, client: holder_of(path, admin().post("{path}/token", "").text_at("token")) }
}

fn Railway.poll(
  edit self,
  at: Int,
  reply_arrives: Bool,
  is_saved: Bool = true,
  tells_time: Bool = true,
) {
  wanted = @lines(@boards[at], Clock.now())
  edit board = @boards[at]
  replied_at = if tells_time { board.held?.0.issued_at } else { none }
  sent = poll_saying(board.client, board.held?.0.version, replied_at)
  expect_lines(sent, wanted)
  board.latest = Report { at: sent.issued_at, said: board.held?.1, replied_at, sent: wanted }
  board.has_polled_since_start = true
  if is_saved { board.saved = board.latest }
  if reply_arrives { board.held = (sent, wanted) }
}

fn Railway.amend(edit self, pick: Pick, change: fn(edit Train)) {
  if @trains.is_empty() { return }
  at = pick % @trains.size
  edit train = @trains[at]
  change(edit train)
  patch = json.object()
    .put("platform", "{train.tracks[train.tracks.size - 1]}")
    .put("delay_minutes", train.delay)
    .put("cancelled", train.cancelled)
  expect dispatcher().patch(train.path, patch.finish()).status() == 200
}

// Steps begin on whole seconds and things end on half seconds, so that the time a request takes
// decides nothing. `step` keeps names and times apart.
fn Railway.take_action(edit self, action: Action, step: Int) {
  soon = Clock.now().round_down(1s) + 500ms + 1ms * step
  name = "X{step}"
  text = bilingual("{name} ja", "-", "{name} en", "-")
  match action {
    :enter(stop, track, span) => {
      details = departure.Details {
        time: soon + 1m * span.minutes,
        platform: "{track}",
        destination: text,
      }

      list = "/stations/{stop.name}/departures"
      path = "{list}/{dispatcher().post(list, json.encode(details)).text_at("id")}"
      @trains.push(Train { path, name, stop, time: details.time, tracks: [track] })
    }
    :move(pick, track) => @amend(pick, train => train.tracks.push(track))
    :delay(pick, span) => @amend(pick, train => train.delay = span.minutes)
    :cancel(pick) => @amend(pick, train => train.cancelled = not train.cancelled)
    :delete(pick) => if not @trains.is_empty() {
      expect dispatcher().delete(@trains.remove(pick % @trains.size).path).status() == 204
    }
    :post(stop, track, urgent, span) => {
      platforms: station.Platforms = if track is some(number) { ["{number}"] } else { [] }
      places: notice.Places = [notice.Place { station: stop.name, platforms }]
      ends_at = span.map(length => soon + 1m * length.minutes)
      details = notice.Details { urgent, places: Frozen.of(places), text, ends_at }
      path = scenes.announce(notice.Notice { details })
      @alerts.push(Alert { path, name, stop, track, urgent, ends_at })
    }
    :withdraw(pick) => {
      @alerts.retain(alert => not (alert.ends_at is some(end) and end < soon - 500ms))
      if not @alerts.is_empty() {
        expect dispatcher().delete(@alerts.remove(pick % @alerts.size).path).status() == 204
      }
    }
    :poll(pick) => @poll(pick, reply_arrives: true)
    :poll_without_time(pick) => @poll(pick, reply_arrives: true, tells_time: false)
    :lose_reply(pick) => @poll(pick, reply_arrives: false)
    :lose_replies_for(span) => for _ in 0..min(span.minutes, 4) {
      wait(50s)
      wait_for_tick()
      for at in 0..4 { @poll(at, reply_arrives: false) }
    }
    :poll_on_full_disk(pick) => {
      set_disk_fault(:full)
      @poll(pick, reply_arrives: true, is_saved: false)
      set_disk_fault(:ok)
    }
    :poll_everywhere => {
      // Whatever has happened, a display that gets its replies is current by its second poll.
      for at in 0..8 { @poll(at % 4, reply_arrives: true) }
      expect staff().get("/displays?status=current").int_at("items.size") == 4
    }
    :pass(span) => wait(1m * min(span.minutes, 50))
    :cut_power => {
      power_loss()
      start([])
      for edit board in @boards {
        board.latest = board.saved
        board.has_polled_since_start = false
      }
    }
  }
}

//// Comparing them

fn expect_lines(sent: Cycle, wanted: [Line]) {
  expect sent.pages.map(page => (page.kind, page.language, page.rows.join("|").replace(" ", "")))
    == wanted.map(line => (line.kind, line.language, line.text))

  for i, page in sent.pages {
    lease = if page.kind is :urgent { 30m + 1s * sent.cycle_seconds } else { 3m }
    limit = sent.issued_at + lease
    expect page.expires_at == min(limit, wanted[i].ends_at else limit)
  }
}

fn urgent_lines(lines: [Line]) -> List<Line> { lines.filter(line => line.kind is :urgent) }

fn Railway.compare(edit self) {
  now = Clock.now()
  reports = staff().get("/displays")
  for at in 0..@boards.size {
    wanted = @lines(@boards[at], now)
    edit board = @boards[at]
    preview = staff().get("/stations/{board.stop.name}/displays/{board.id()}/cycle")
    cycle = json.decode<Cycle>(preview.body)
    expect_lines(cycle, wanted)

    for (earlier, lines) in board.history {
      expect (earlier.version == cycle.version) == (lines == wanted)
      expect (earlier.urgent_version == cycle.urgent_version)
        == (urgent_lines(lines) == urgent_lines(wanted))
    }

    status = reports.text_at("items.{at}.status")
    expect status == board.status(wanted, now)

    // Whatever the rule for a status is, a display that's called current really has these pages,
    // and none has expired.
    if status == "current" {
      expect board.held is some((held, lines))
        and lines == wanted
        and held.pages.all(page => now < page.expires_at)
    }

    board.history.push((cycle, wanted))
  }
}

// No number of these makes just the minute after which a display is out of contact.
fn wait_for_tick() { wait((Clock.now() + 1ms).round_up(7s) - Clock.now()) }

fn play(actions: [Action]) {
  with_server(() => {
    for stop in Stop.all {
      expect admin().put("/stations/{stop.name}", `{"platforms":["1","2","3"]}`).status() == 201
    }

    boards: List<Board> = [
      install(:oji, none),
      install(:oji, 1),
      install(:oji, 2),
      install(:ojima, 1),
    ]
    var railway = Railway { boards }
    wait_for_tick()
    for step, action in actions {
      railway.take_action(action, step)
      wait_for_tick()
      railway.compare()
    }
  })
}

test "displays and staff are told what a plain model says" (actions: Actions) {
  set_time_limit(5m)
  play(actions)
}

// Generated days seldom do this much to one display within a minute.
test "any three things that follow an urgent notice go as the model says" {
  set_time_limit(5m)
  events = List<Action>.filled_by(3, _ => {
    each(:poll(1), :lose_reply(1), :poll_on_full_disk(1), :withdraw(0), :cut_power)
  })

  before: List<Action> = [:poll_everywhere, :post(:oji, 1, true, none)]
  play(before + events + [:poll_everywhere])
}

// Generated days are seldom this busy at one platform.
test "a bad day at one platform goes as the model says" {
  set_time_limit(2m)
  play([
    :enter(:oji, 1, :brief),
    :enter(:oji, 1, :medium),
    :enter(:oji, 1, :long),
    :enter(:oji, 1, :too_soon),
    :enter(:ojima, 1, :medium),
    :poll_everywhere,
    :move(2, 2),
    :move(3, 2),
    :lose_reply(1),
    :cancel(0),
    :post(:oji, 1, true, :medium),
    :post(:oji, none, true, none),
    :post(:oji, 2, false, :long),
    :poll_everywhere,
    :cut_power,
    :delay(1, :medium),
    :poll_everywhere,
    :poll_without_time(1),
    :pass(:brief),
    :pass(:medium),
    :move(2, 1),
    :poll_everywhere,
    :lose_replies_for(:medium),
    :poll_everywhere,
    :post(:oji, 1, true, none),
    :poll_on_full_disk(1),
    :withdraw(2),
    :cut_power,
    :poll_on_full_disk(2),
    :withdraw(0),
    :delete(2),
    :pass(:long),
    :poll(1),
  ])
}
