// Runs generated days on the real server and on a plain model of README.md and NOTES.md. The proofs
// stop at the State, so this is what checks the handlers, the JSON and the order of the pages
// together.
import json
import time
import server/scenarios { TestClient, power_loss, set_disk_fault, start, wait }
import ./cycle { Cycle }
import ./departure
import ./notice
import ./page { Kind }
import ./samples { bilingual }
import ./scenes { admin, dispatcher, holder_of, poll_saying, staff, with_server }
import ./station
import ./wording { Language }

with scenarios

// One name begins the other, so that a lookup by prefix would mix them up.
type Stop = oji | ojima
type Track = Int where 1 <= it <= 3
type Pick = Int where 0 <= it <= 3
type Walk = Int where 0 <= it <= 30

table Span | minutes: Int {
  brief    | 1
  medium   | 5
  long     | 45
  too_soon | 182
}

// A PATCH of a train. `time` is from now.
data Change {
  track: Track? = none,
  time: Span? = none,
  delay: Span? = none,
  cancelled: Bool? = none,
  held: Bool? = none,
  departed: Bool? = none,
}

type Action =
  | enter(Stop, Track, Span)
  | move(Pick, Track)
  | delay(Pick, Span)
  | cancel(Pick)
  | hold(Pick)
  | release(Pick)
  | depart(Pick)
  | patch(Pick, Change)
  | suspend(Stop, Track?)
  | resume(Stop, Track?)
  | delete(Pick)
  | set_walk(Pick, Walk)
  | post(Stop, Track?, Bool, Span?)
  | withdraw(Pick)
  | poll(Pick)
  | poll_without_time(Pick)
  | lose_reply(Pick)
  | lose_replies_for(Span)
  | poll_on_full_disk(Pick)
  | poll_everywhere
  | pass(Span)
  | pass_a_day
  | cut_power

type Actions = List<Action> where it.size <= 24

//// The model

data Train {
  path: Text,
  name: Text,
  stop: Stop,
  time: Moment,
  tracks: List<Track>,  // each that it has had, and last the one that it leaves from
  delay: Int = 0,
  cancelled: Bool = false,
  departed: Bool = false,
  held: Bool = false,
  held_by_hand: Bool = false,        // whether a dispatcher asked for its latest hold
  hold_was_cut_short: Bool = false,  // by a cancellation or a departure
  told_until: Moment? = none,        // if it was held when it was cancelled
  cancelling_took: Duration = 0s,
  went_at: Moment? = none,  // if it has departed
  was_held_all_day: Bool = false,
}

data Alert { path: Text, name: Text, stop: Stop, track: Track?, urgent: Bool, ends_at: Moment? }

// A page of one row, without its spaces. If its end counts from some moment during a request, that
// may be later by as long as the request took.
data Line {
  kind: Kind,
  language: Language,
  text: Text,
  ends_at: Moment?,
  or_later_by: Duration = 0s,
}

data Report { at: Moment, said: List<Line>?, replied_at: Moment?, sent: List<Line> }

// A display of one wide row. With no track, it's on the concourse.
data Board {
  stop: Stop,
  track: Track?,
  client: TestClient,
  walk: Walk = 0,
  last_reply: (Cycle, List<Line>)? = none,
  latest: Report? = none,
  saved: Report? = none,  // what `latest` goes back to if the power is cut
  has_polled_since_start: Bool = false,
  history: List<(Cycle, List<Line>)> = [],
}

data Railway {
  boards: List<Board>,
  trains: List<Train> = [],
  alerts: List<Alert> = [],
  suspended: Set<(Stop, Track)> = Set(),
}

fn Train.leaves_at(self) -> Moment { @time + 1m * @delay }

fn Train.track(self) -> Track { @tracks[@tracks.size - 1] }

fn Train.is_overdue(self, now: Moment) -> Bool { @leaves_at() + 1m <= now }

fn Train.goes_at(self) -> Moment {
  if @went_at is some(moment) { return moment }
  if @held or @was_held_all_day { return @time + 24h }
  max(@leaves_at() + 1m, @told_until else @time)
}

fn Train.has_gone(self, now: Moment) -> Bool { @departed or @goes_at() <= now }

fn Train.line(self, language: Language, names_track: Bool) -> Line {
  (track, in_ja) = (@track(), language is :ja)
  var text = "{time.format(@time + 9h)[11..16]}{@name}{language.name}"
  if @cancelled {
    text += if in_ja { "運休" } else { "Cancelled" }
  } else {
    if Set.of(@tracks).size > 1 {
      text += if in_ja { "{track}番線に変更" } else { "Changedtoplatform{track}" }
    } else if names_track {
      text += if in_ja { "{track}番線" } else { "Platform{track}" }
    }

    if @held {
      text += if in_ja { "発車時刻未定" } else { "Delayed,timeunknown" }
    } else if @delay > 0 {
      text += if in_ja { "{@delay}分遅れ" } else { "{@delay}minlate" }
    }
  }

  or_later_by = if @told_until == @goes_at() { @cancelling_took } else { 0s }
  Line { kind: :departures, language, text, ends_at: @goes_at(), or_later_by }
}

fn Board.has_running(self, train: Train) -> Bool {
  train.stop == @stop
    and (@track is none or @track == train.track())
    and not (train.cancelled or train.held or train.departed)
}

// The first moment when the train is out of reach, and a later one is within three hours.
fn Railway.drops_at(self, board: Board, train: Train) -> Moment? {
  if board.walk == 0 or not board.has_running(train) { return none }
  @trains
    .filter(other => board.has_running(other) and other.leaves_at() > train.leaves_at())
    .map(later => max(train.leaves_at() + 1m - 1m * board.walk, later.time - 3h))
    .min()
}

fn Railway.train_lines(self, board: Board, now: Moment) -> List<Line> {
  var lines = List<Line>(), running = 0, cancelled = 0, held = 0
  in_order = @trains.sorted_by(
    train => (train.held, if train.held { train.time } else { train.leaves_at() })
  )
  for train in in_order {
    if train.stop != board.stop or train.time > now + 3h or train.has_gone(now) { continue }
    if board.track is some(track) and not train.tracks.has(track) { continue }

    is_here = board.track is none or board.track == train.tracks.last()
    has_room = if train.held {
      held < 2
    } else {
      running < 2 and (not train.cancelled or cancelled < 2)
    }

    drops_at = min(@drops_at(board, train) else train.goes_at(), train.goes_at())
    is_next = is_here and has_room and now < drops_at
    if is_next {
      if train.held { held += 1 } else if train.cancelled { cancelled += 1 } else { running += 1 }
    }

    has_moved = Set.of(train.tracks).size > 1
    was_waited_for = train.cancelled and train.told_until is not none and train.is_overdue(now)
    if not (is_next or has_moved or (is_here and was_waited_for)) { continue }
    for language in Language.all {
      line = train.line(language, board.track is none)
      lines.push(if has_moved { line } else { Line { ..line, ends_at: drops_at } })
    }
  }

  if not lines.is_empty() { return lines }
  Language.all.map(language => {
    text = if language is :ja {
      "3時間以内に発車する列車はありません"
    } else {
      "Nodeparturesinthenext3hours"
    }

    Line { kind: :no_departures, language, text, ends_at: none }
  })
}

fn Railway.alert_lines(self, board: Board, kind: Kind, now: Moment) -> List<Line> {
  var lines = List<Line>()
  for alert in @alerts.reversed() {
    if alert.stop != board.stop or alert.urgent != (kind is :urgent) { continue }
    if alert.ends_at is some(end) and end <= now { continue }
    if alert.track is some(there) and board.track is some(here) and there != here { continue }
    for language in Language.all {
      lines.push(Line { kind, language, text: alert.name + language.name, ends_at: alert.ends_at })
    }
  }

  lines
}

fn Railway.lines(self, board: Board, now: Moment) -> List<Line> {
  @alert_lines(board, :urgent, now) + @train_lines(board, now) + @alert_lines(board, :notice, now)
}

fn Board.status(self, wanted: List<Line>, now: Moment) -> Text {
  latest = @latest else return "unconfirmed"
  if latest.sent != wanted or (latest.said is some(said) and said != wanted) { return "superseded" }
  if now > latest.at + 1m { return "out_of_contact" }
  if latest.replied_at is some(reply) and (latest.at - reply > 1m or reply > latest.at) {
    return "out_of_contact"
  }

  if not @has_polled_since_start { return "unconfirmed" }
  if latest.said is none or latest.replied_at is none { "unconfirmed" } else { "current" }
}

// Returns the train as a PATCH leaves it, or none if that gets 409.
fn Railway.patched(self, was: Train, change: Change, soon: Moment, now: Moment) -> Train? {
  var train = copy was
  if change.track is some(track) { train.tracks.push(track) }
  if change.time is some(span) { train.time = soon + 1m * span.minutes }
  train.delay = change.delay?.minutes else was.delay
  train.cancelled = change.cancelled else was.cancelled
  train.departed = change.departed else was.departed

  if not train.cancelled { train.told_until = none }
  if change.time is not none { train.was_held_all_day = false }
  if not train.departed { train.went_at = none }
  if train.departed and not was.departed { train.went_at = min(now, was.goes_at()) }

  if train.cancelled or train.departed {
    if change.held == true { return none }
    train.hold_was_cut_short = was.held or was.hold_was_cut_short
    if train.hold_was_cut_short and train.cancelled and not was.cancelled {
      train.told_until = now + 5m
    }

    train.held = false
    return train
  }

  is_suspended = @suspended.has((train.stop, train.track()))
  if was.hold_was_cut_short { train.held = train.is_overdue(now) }
  train.hold_was_cut_short = false
  if is_suspended { train.suspend(now) }
  if not is_suspended and @suspended.has((was.stop, was.track())) { train.resume(now) }

  if change.held == true { (train.held, train.held_by_hand) = (true, true) }
  train.end_hold_after_a_day(now)
  if change.held == false and train.held {
    if is_suspended or train.is_overdue(now) { return none }
    train.held = false
  }

  train
}

fn Train.suspend(edit self, now: Moment) {
  if not (@held or @cancelled or @has_gone(now)) { (@held, @held_by_hand) = (true, false) }
}

fn Train.resume(edit self, now: Moment) {
  if not @held_by_hand and not @is_overdue(now) { @held = false }
}

fn Train.end_hold_after_a_day(edit self, now: Moment) {
  if @held and @time + 24h <= now { (@held, @was_held_all_day) = (false, true) }
}

//// Taking each action in both

fn Board.id(self) -> Text { "d{@track else 0}" }

fn setup_for(track: Track?, walk: Walk) -> Text {
  platforms: List<Text> = if track is some(number) { ["{number}"] } else { [] }
  setup = json.object().put("columns", 60).put("rows", 1).put("platforms", platforms)
  if walk == 0 { setup.finish() } else { setup.put("walk_minutes", walk).finish() }
}

fn install(stop: Stop, track: Track?) -> Board {
  path = "/stations/{stop.name}/displays/d{track else 0}"
  expect admin().put(path, setup_for(track, 0)).status() == 201
  Board { stop, track, client: holder_of(path, admin().post("{path}/token", "").text_at("token")) }
}

fn Railway.poll(
  edit self,
  at: Int,
  reply_arrives: Bool,
  is_saved: Bool = true,
  tells_time: Bool = true,
) {
  wanted = @lines(@boards[at], Clock.now())
  edit board = @boards[at]
  replied_at = if tells_time { board.last_reply?.0.issued_at } else { none }
  sent = poll_saying(board.client, board.last_reply?.0.version, replied_at)
  expect_lines(sent, wanted)
  board.latest = Report { at: sent.issued_at, said: board.last_reply?.1, replied_at, sent: wanted }
  board.has_polled_since_start = true
  if is_saved { board.saved = board.latest }
  if reply_arrives { board.last_reply = (sent, wanted) }
}

fn Railway.amend(edit self, pick: Pick, soon: Moment, change_for: fn(Train) -> Change) {
  if @trains.is_empty() { return }
  at = pick % @trains.size
  change = change_for(@trains[at])
  var patch = json.object()
  if change.track is some(track) { patch = patch.put("platform", "{track}") }
  if change.time is some(span) { patch = patch.put("time", soon + 1m * span.minutes) }
  if change.delay is some(span) { patch = patch.put("delay_minutes", span.minutes) }
  if change.cancelled is some(cancelled) { patch = patch.put("cancelled", cancelled) }
  if change.held is some(held) { patch = patch.put("held", held) }
  if change.departed is some(departed) { patch = patch.put("departed", departed) }

  (was, sent_at) = (@trains[at], Clock.now().round_down(1ms))
  wanted = @patched(was, change, soon, sent_at)
  status = dispatcher().patch(was.path, patch.finish()).status()
  expect status == if wanted is none { 409 } else { 200 }
  @trains[at] = wanted else return
  if @trains[at].told_until != was.told_until {
    @trains[at].cancelling_took = Clock.now() - sent_at
  }
}

fn Railway.switch(edit self, stop: Stop, track: Track?, suspends: Bool) {
  for chosen in 1..=3 {
    if track is not none and track != chosen { continue }
    was_suspended = @suspended.has((stop, chosen))
    if suspends {
      @suspended.add((stop, chosen))
    } else {
      @suspended.retain(it => it != (stop, chosen))
    }

    for edit train in @trains {
      if (train.stop, train.track()) != (stop, chosen) { continue }
      if suspends { train.suspend(Clock.now()) } else if was_suspended { train.resume(Clock.now()) }
    }
  }

  body = if track is some(number) { `{"platforms":["` + "{number}" + `"]}` } else { "\{}" }
  reply =
    dispatcher().post("/stations/{stop.name}/{if suspends { "suspend" } else { "resume" }}", body)
  wanted = ["1", "2", "3"].filter(name => @suspended.any(it => it.0 == stop and "{it.1}" == name))
  expect reply.json_at("suspended") == json.encode(wanted)
}

// Steps begin on whole seconds and things end on half seconds, so that the time a request takes
// decides nothing. `step` keeps names and times apart.
fn Railway.take_action(edit self, action: Action, step: Int) {
  soon = Clock.now().round_down(1s) + 500ms + 1ms * step
  name = "X{step}"
  text = bilingual("{name} ja", "-", "{name} en", "-")
  match action {
    :enter(stop, track, span) => {
      details = departure.Details {
        time: soon + 1m * span.minutes,
        platform: "{track}",
        destination: text,
      }

      list = "/stations/{stop.name}/departures"
      path = "{list}/{dispatcher().post(list, json.encode(details)).text_at("id")}"
      var train = Train { path, name, stop, time: details.time, tracks: [track] }
      if @suspended.has((stop, track)) { train.suspend(Clock.now()) }
      @trains.push(train)
    }
    :move(pick, track) => @amend(pick, soon, _ => Change { track })
    :delay(pick, span) => @amend(pick, soon, _ => Change { delay: span })
    :cancel(pick) => @amend(pick, soon, train => Change { cancelled: not train.cancelled })
    :hold(pick) => @amend(pick, soon, _ => Change { held: true })
    :release(pick) => @amend(pick, soon, _ => Change { held: false })
    :depart(pick) => @amend(pick, soon, train => Change { departed: not train.departed })
    :patch(pick, change) => @amend(pick, soon, _ => change)
    :suspend(stop, track) => @switch(stop, track, suspends: true)
    :resume(stop, track) => @switch(stop, track, suspends: false)
    :delete(pick) => if not @trains.is_empty() {
      expect dispatcher().delete(@trains.remove(pick % @trains.size).path).status() == 204
    }
    :set_walk(pick, walk) => {
      edit board = @boards[pick]
      path = "/stations/{board.stop.name}/displays/{board.id()}"
      expect admin().put(path, setup_for(board.track, walk)).status() == 200
      board.walk = walk
    }
    :post(stop, track, urgent, span) => {
      platforms: station.Platforms = if track is some(number) { ["{number}"] } else { [] }
      places: notice.Places = [notice.Place { station: stop.name, platforms }]
      ends_at = span.map(length => soon + 1m * length.minutes)
      details = notice.Details { urgent, places: Frozen.of(places), text, ends_at }
      path = scenes.announce(notice.Notice { details })
      @alerts.push(Alert { path, name, stop, track, urgent, ends_at })
    }
    :withdraw(pick) => {
      @alerts.retain(alert => not (alert.ends_at is some(end) and end < soon - 500ms))
      if not @alerts.is_empty() {
        expect dispatcher().delete(@alerts.remove(pick % @alerts.size).path).status() == 204
      }
    }
    :poll(pick) => @poll(pick, reply_arrives: true)
    :poll_without_time(pick) => @poll(pick, reply_arrives: true, tells_time: false)
    :lose_reply(pick) => @poll(pick, reply_arrives: false)
    :lose_replies_for(span) => for _ in 0..min(span.minutes, 4) {
      wait(50s)
      wait_for_tick()
      for at in 0..4 { @poll(at, reply_arrives: false) }
    }
    :poll_on_full_disk(pick) => {
      set_disk_fault(:full)
      @poll(pick, reply_arrives: true, is_saved: false)
      set_disk_fault(:ok)
    }
    :poll_everywhere => {
      // Whatever has happened, a display that gets its replies is current by its second poll.
      for at in 0..8 { @poll(at % 4, reply_arrives: true) }
      expect staff().get("/displays?status=current").int_at("items.size") == 4
    }
    :pass(span) => wait(1m * min(span.minutes, 50))
    :pass_a_day => wait(24h)
    :cut_power => {
      power_loss()
      start([])
      for edit board in @boards {
        board.latest = board.saved
        board.has_polled_since_start = false
      }
    }
  }
}

//// Comparing them

fn expect_lines(sent: Cycle, wanted: [Line]) {
  expect sent.pages.map(page => (page.kind, page.language, page.rows.join("|").replace(" ", "")))
    == wanted.map(line => (line.kind, line.language, line.text))

  for i, page in sent.pages {
    lease = if page.kind is :urgent { 30m + 1s * sent.cycle_seconds } else { 3m }
    limit = sent.issued_at + lease
    end = wanted[i].ends_at else limit
    expect min(limit, end) <= page.expires_at <= min(limit, end + wanted[i].or_later_by)
  }
}

fn urgent_lines(lines: [Line]) -> List<Line> { lines.filter(line => line.kind is :urgent) }

fn Railway.compare_trains(edit self, now: Moment) {
  for edit train in @trains { train.end_hold_after_a_day(now) }
  @trains.retain(train => now < train.goes_at() + 24h)

  for stop in Stop.all {
    list = "/stations/{stop.name}/departures"
    reply = staff().get(list)
    listed = List.filled_by(reply.int_at("items.size"), i => {
      flags =
        (reply.json_at("items.{i}.held") == "true", reply.json_at("items.{i}.departed") == "true")
      ("{list}/{reply.text_at("items.{i}.id")}", flags)
    })

    trains = @trains.filter(train => train.stop == stop).sorted_by(train => train.time)
    expect listed == trains.map(train => (train.path, (train.held, train.departed)))

    // Whatever the rules for a hold are, no train is left to run from a suspended platform.
    for train in trains {
      if @suspended.has((stop, train.track())) {
        expect train.held or train.cancelled or train.has_gone(now)
      }
    }
  }
}

fn Railway.compare(edit self) {
  now = Clock.now()
  @compare_trains(now)
  reports = staff().get("/displays")
  for at in 0..@boards.size {
    wanted = @lines(@boards[at], now)
    edit board = @boards[at]
    preview = staff().get("/stations/{board.stop.name}/displays/{board.id()}/cycle")
    cycle = json.decode<Cycle>(preview.body)
    expect_lines(cycle, wanted)

    for (earlier, lines) in board.history {
      expect (earlier.version == cycle.version) == (lines == wanted)
      expect (earlier.urgent_version == cycle.urgent_version)
        == (urgent_lines(lines) == urgent_lines(wanted))
    }

    status = reports.text_at("items.{at}.status")
    expect status == board.status(wanted, now)

    // Whatever the rule for a status is, a display that's called current really has these pages,
    // and none has expired.
    if status == "current" {
      expect board.last_reply is some((reply, lines))
        and lines == wanted
        and reply.pages.all(page => now < page.expires_at)
    }

    board.history.push((cycle, wanted))
  }
}

// No number of these makes just the minute after which a display is out of contact.
fn wait_for_tick() { wait((Clock.now() + 1ms).round_up(7s) - Clock.now()) }

fn play(actions: [Action]) {
  with_server(() => {
    for stop in Stop.all {
      expect admin().put("/stations/{stop.name}", `{"platforms":["1","2","3"]}`).status() == 201
    }

    boards: List<Board> = [
      install(:oji, none),
      install(:oji, 1),
      install(:oji, 2),
      install(:ojima, 1),
    ]
    var railway = Railway { boards }
    wait_for_tick()
    for step, action in actions {
      railway.take_action(action, step)
      wait_for_tick()
      railway.compare()
    }
  })
}

test "displays and staff are told what a plain model says" (actions: Actions) {
  set_time_limit(5m)
  play(actions)
}

type LongDay = List<Action> where it.size <= 60

// The trains of a generated day are seldom still there to be held.
test "holds and suspensions at a busy station go as the model says" (day: LongDay) {
  set_time_limit(5m)
  before: List<Action> = [
    :enter(:oji, 1, :brief),
    :enter(:oji, 1, :medium),
    :enter(:oji, 1, :long),
    :enter(:oji, 2, :medium),
    :suspend(:oji, 1),
  ]

  play(
    before + day.filter(
      action => action is :move(..)
        | :delay(..)
        | :cancel(_)
        | :hold(_)
        | :release(_)
        | :depart(_)
        | :patch(..)
        | :suspend(:oji, _)
        | :resume(:oji, _)
        | :pass(_)
        | :pass_a_day
    )
  )
}

// A generated day seldom has a walk, and trains to drop, at one display.
test "displays that are far from their trains go as the model says" (day: LongDay) {
  set_time_limit(5m)
  before: List<Action> = [
    :set_walk(0, 3),
    :set_walk(1, 5),
    :set_walk(2, 30),
    :enter(:oji, 1, :brief),
    :enter(:oji, 2, :medium),
    :enter(:oji, 1, :medium),
    :enter(:oji, 1, :too_soon),
  ]

  play(before + day.filter(action => action is not :post(..) | :withdraw(_) | :pass_a_day))
}

// Generated days seldom do this much to one display within a minute.
test "any three things that follow an urgent notice go as the model says" {
  set_time_limit(5m)
  events = List<Action>.filled_by(3, _ => {
    each(:poll(1), :lose_reply(1), :poll_on_full_disk(1), :withdraw(0), :cut_power)
  })

  before: List<Action> = [:poll_everywhere, :post(:oji, 1, true, none)]
  play(before + events + [:poll_everywhere])
}

// A generated day seldom cancels more held trains together than a display has room for.
test "a stoppage that ends in cancellations goes as the model says" {
  set_time_limit(2m)
  times: List<Span> = [:brief, :brief, :medium, :long]
  entered = times.map(span => Action.enter(:oji, 1, span))
  waited: List<Action> = [:suspend(:oji, 1), :pass(each(:brief, :medium, :long))]
  cancelled: List<Action> = [:cancel(3), :cancel(0), :cancel(1), :cancel(2)]
  play(entered + waited + cancelled + List.filled(5, Action.pass(:brief)))
}

// Generated days are seldom this busy at one platform.
test "a bad day at one platform goes as the model says" {
  set_time_limit(2m)
  play([
    :enter(:oji, 1, :brief),
    :enter(:oji, 1, :medium),
    :enter(:oji, 1, :long),
    :enter(:oji, 1, :too_soon),
    :enter(:ojima, 1, :medium),
    :poll_everywhere,
    :move(2, 2),
    :move(3, 2),
    :lose_reply(1),
    :cancel(0),
    :post(:oji, 1, true, :medium),
    :post(:oji, none, true, none),
    :post(:oji, 2, false, :long),
    :poll_everywhere,
    :cut_power,
    :delay(1, :medium),
    :poll_everywhere,
    :poll_without_time(1),
    :pass(:brief),
    :pass(:medium),
    :move(2, 1),
    :poll_everywhere,
    :lose_replies_for(:medium),
    :poll_everywhere,
    :post(:oji, 1, true, none),
    :poll_on_full_disk(1),
    :withdraw(2),
    :cut_power,
    :poll_on_full_disk(2),
    :withdraw(0),
    :delete(2),
    :pass(:long),
    :poll(1),
  ])
}
