# Platform Display Page Planner

An HTTP service that gives each of a Japanese railway's displays a timed cycle of pages, suited to
its platforms, size and languages. Dispatchers enter departures, platform changes and notices, and
hold trains or suspend platforms when a line stops. Displays poll for what to show, and staff see
which of them still show superseded information.

SPEC.md is the brief. NOTES.md has the rules that must always hold, and the choices made where it's
silent.

## Running it
    stet build
    export ADMIN=$(openssl rand -hex 16)
    ADMIN_TOKENS=aki:$ADMIN tmp/main &

| Setting | Meaning |
|-|-|
| `ADMIN_TOKENS` | Who may set up stations and displays, as `name:token,name:token`. Required |
| `DISPATCHER_TOKENS` | Who may enter departures and notices. Admins may too |
| `STAFF_TOKENS` | Who may only look |
| `HOST`, `PORT`, `DATA` | The address, 127.0.0.1:8080, and the folder for its data, `data` |

Set up a display, enter a train, move it to another platform, and poll as the display:

    api() { curl -s -X "$1" "127.0.0.1:8080$2" -H "Authorization: Bearer $ADMIN" ${3:+--json "$3"}; }
    api PUT /stations/ueno '{"platforms": ["1", "2"]}'
    api PUT /stations/ueno/displays/east '{"platforms": ["1"], "columns": 32, "rows": 2}'
    TOKEN=$(api POST /stations/ueno/displays/east/token | cut -d'"' -f4)
    TRAIN=$(api POST /stations/ueno/departures '{
      "time": "'$(date -u -d +20min +%FT%R:00Z)'", "platform": "1",
      "destination": {"ja": {"long": "成田空港第1ターミナル", "short": "成田空港"},
                      "en": {"long": "Narita Airport Terminal 1", "short": "Narita Airport"}}
    }' | cut -d'"' -f4)
    api PATCH /stations/ueno/departures/$TRAIN '{"platform": "2"}'
    api POST /notices '{"urgent": true, "places": [{"station": "ueno"}],
      "text": {"ja": {"long": "地震のため運転を見合わせています", "short": "地震 運転見合わせ"},
               "en": {"long": "Trains are suspended after an earthquake", "short": "Quake: no trains"}}}'
    curl -s 127.0.0.1:8080/poll -H "Authorization: Bearer $TOKEN" --json '{}'
    api GET '/displays?station=ueno'

Data from before polls had a `last_reply_at` still opens, but displays are `unconfirmed` at best
until they send one. Once one has, a build from before then refuses the data, so keep a backup.
Data from before holds opens too, with no train held or departed. A build from before holds may
refuse data that this one has written. Displays from before `walk_minutes` have 0, and a build from
before then refuses a display that this one has saved.

## Routes
Bodies are JSON, and times are RFC 3339. A *text* has a `long` and a `short` wording under each of
`ja` and `en`, as above. A PATCH has only the fields that change, but a text in it needs all four
wordings, even those that stay the same, or it gets 400. A null removes a `service` or an `ends_at`.
A list has `items`, and a `next` to pass as `?from=`, and takes a `?limit=` of up to 200. To retry a
write safely, send an `Idempotency-Key` header.

| Route | Who | What |
|-|-|-|
| `PUT /stations/:station` | admin | `platforms`. It keeps its suspensions, and a suspended platform can't be removed |
| `POST /stations/:station/suspend`, `/resume` | dispatcher | `platforms`, left out for all, and never empty. Answers with all that are now `suspended` |
| `PUT`, `DELETE /stations/:station/displays/:id` | admin | `columns` (10 to 200 half-width cells), `rows` (1 to 40), `platforms` (left out for a concourse), `languages` (`["ja","en"]` if left out), `walk_minutes` (0 to 30, and 0 if left out) |
| `POST /stations/:station/displays/:id/token` | admin | Issues the display's token, in place of any earlier one |
| `POST /stations/:station/departures` | dispatcher | `time`, `platform`, `destination` (a text), and optionally `service` (a text, such as Rapid), `delay_minutes`, `cancelled`, `held` and `departed` |
| `PATCH`, `DELETE /stations/:station/departures/:id` | dispatcher | A new `platform` is a platform change |
| `POST /notices`, and `PATCH`, `DELETE /notices/:id` | dispatcher | `urgent`, `text`, `places` (each a `station`, and its `platforms` unless it's for all), and optionally `ends_at` |
| `GET /stations`, `/stations/:station/departures`, `/notices` | staff | Lists. A station has its `suspended` platforms. With `?held=true` or `false`, just the departures that are or aren't held now |
| `GET /displays?station=&status=` | staff | Each display's settings, `status`, `last_poll_at`, and that poll's `last_reply_at` or null. Both filters are optional |
| `GET /stations/:station/displays/:id/cycle` | staff | What the display would be sent now |
| `POST /poll` | display | `showing` and `last_reply_at`, the `version` and `issued_at` of the last reply that it received, if any |
| `GET /healthz` | anyone | Whether the service is up |

A display's status is the first of these that applies:
- `superseded`: what it last said it was showing, or was last sent, isn't what it should show now.
- `out_of_contact`: it hasn't polled for a minute, or its latest poll's `last_reply_at` is over a
  minute before that poll, or is after it. Those minutes are time that has really passed, so setting
  the clock back doesn't undo them. After the clock is set either way, it's also out of contact once
  one of its pages has expired, by that clock or by its own count from its last reply.
- `unconfirmed`: it hasn't polled since the service started, or its latest poll had no `showing` or
  no `last_reply_at`.
- `current`.

A display that has never polled stays `unconfirmed`, however long ago it was set up.

A restart forgets the polls that a failing disk couldn't save. After such a restart, a display with
superseded pages may be listed only as `unconfirmed` or `out_of_contact`.

## A display that's far from its trains
A train is *out of reach* of a display from its `walk_minutes` before it's overdue. With 3, that's
10:03:00 for the 10:05, or 10:13:00 if it's ten minutes late. The display then drops it, a later train
takes its place, and its page expires at that moment. Other displays and the list of departures still
have it.

    api PUT /stations/ueno/displays/gate '{"columns": 48, "rows": 2, "walk_minutes": 3}'

The last train is worth the run, so a train stays unless the display has a running one that leaves
later, on its own platforms and within its three hours. Cancelled and held trains aren't dropped. A
train that has changed platform stays too, but no longer takes up a place.

## When a line stops
A train is *overdue* from a minute after its time plus its delay, and then drops off the displays
unless it's held. A held train is listed after the others, as 発車時刻未定 or "Delayed, time unknown".

    api PATCH /stations/ueno/departures/$TRAIN '{"held": true}'
    api POST /stations/ueno/suspend '{"platforms": ["2"]}'
    api POST /stations/ueno/resume '{}'
    api GET '/stations/ueno/departures?held=true'

A suspended platform holds each train that hasn't gone and isn't cancelled, and any that comes later.
Resuming releases them, **except those that are overdue or that a dispatcher held,** so look at
`?held=true` afterwards. End each hold with a PATCH, or else it ends a day after the train's time:

| PATCH | The train |
|-|-|
| `"departed": true` | Has gone at once |
| `"cancelled": true` | Goes five minutes later, or when it's overdue if that's later |
| `"held": false` | Goes by the clock again. That gets 409 `platform_suspended` or `train_overdue`, unless the same PATCH moves or delays it enough |

While a cancelled train is overdue and hasn't gone, its platform's displays and the concourse's list
it, however many others are cancelled.

Undoing either of the first two holds an overdue train again. `"held": true` gets 409 `cannot_hold`
if the train would also be cancelled or departed.

## Where a notice's rows break
A row breaks at a space, ASCII or full-width, which is then dropped. It may also break after a
hyphen, or between Japanese characters. These forms stay on one row if one can hold them, in ASCII,
full-width or kanji numerals (〇, 零, 一 to 十, 百, 千 and 万):

| Form | Such as |
|-|-|
| Numerals, with any `:` `.` or `,` between them, of either width | `1,000` `10:30` |
| A number with `-`, `－` or `−` straight before it, and any number straight before that | `-12` `050-2016-1600` |
| Hours, minutes, or both | `10時` `30分` `10時30分` `10時半` `1時間30分` |
| A time with `午前` or `午後` straight before it | `午後10時` `午前9:15` |
| A time with the word `am` or `pm` after it, in ASCII letters of either case | `10:30 pm` `9AM` |

One that's wider than a row breaks between its parts, and hours stay with their minutes if they can,
so ten cells take `午後` and then `10時30分`, or `050-2016-` and then `1600`. Other forms, such as dates
in kanji or `p.m.`, may break.

## What a display does
A poll's reply has a `version`, an `urgent_version`, `issued_at`, `next_poll_at`, `cycle_seconds`,
`lost_contact`, and `pages` such as this:

    {"kind": "departures", "language": "en", "seconds": 6,
     "rows": ["18:05 Narita Airport  Now Plat.2"], "expires_at": "2027-03-01T08:48:00.000Z",
     "fallback": ["Please ask staff for train", "information"]}

1. Show each page for its `seconds`, round and round. Its `kind` is `urgent`, `departures`,
   `no_departures` or `notice`. Rows start at the top left.
2. Poll again at `next_poll_at`, one poll at a time. Times are by the service's clock, which read
   `issued_at` as it replied. Send the `version` of the last reply that you received as `showing`,
   and its `issued_at`, unchanged, as `last_reply_at`.
3. Replace the pages with each reply's, which renews their expiry. If `urgent_version` has changed,
   start from the first page. **Otherwise keep your place in the cycle,** even if `version` has
   changed, or later pages may never get their turn.
4. If a poll fails, do as `lost_contact` says: retry every 5 seconds, keep cycling, and from a
   page's `expires_at` show its `fallback` in its place.

## Limits
- A train that's dated last year, as is easily done in January, is accepted and then deleted, like any
  that went over a day ago.
- Without contact, a held train's page lasts the usual three minutes, even if the train leaves
  meanwhile. Nor can such a display learn that another train has `departed` early.
- A poll that a display gave up on may reach the service after its next one, and is then taken as its
  latest. If the pages changed and changed back while it was on its way, and the display then falls
  silent, it's wrongly `current` for up to a minute.
- If a page has no room for a train's remarks, they follow on the next, so a held train's time and
  destination can be up for one page before "Delayed" is, as with any delay.
- If the service's clock is set back, a train that dropped off just before its platform was suspended
  comes back unheld. Suspending the platform again holds it.
- Only the clock can say how long the service was stopped. If it's set back around a restart, a dead
  display may be `unconfirmed` for the first minute, and one that polls but has had no reply since
  before the restart may be wrongly `current` for up to two.
- A display with a walk also looks at the trains beyond its three hours. With a week's 10,000 trains
  entered, its cycle takes two or three times as long to plan, about 35 ms at a concourse.

## What's proved, and what's tested
Proved for every input, from the stored rows to the cycle that's worked out for a poll:
- No row or fallback in a cycle is wider than the display, and no page is taller. Kana and kanji
  count as two cells, and everything as at least one. Which other characters are wide is only tested.
- Each train that's listed has its time in Japan and the whole of its long or short destination on
  one page, in each of the display's languages. No route or job can store a train and a display at
  one station if the display has no room for that. Moving, delaying, holding or cancelling needs no
  more room.
- A display is never judged too small for a train if a page has the cells for the time, a space and
  the short destination, with one to spare on each row but the last.
- A stored train that has moved is in the cycle on its new platform and on every old one, from three
  hours before its time until it has gone. Its remarks name the new platform, or say that it's
  cancelled. No route makes a train forget a platform.
- A train's rows are together and in order on one page, or else have consecutive pages to themselves.
  A page of trains has nothing but the rows of upcoming trains that are or were on the display's
  platforms. A display isn't told that there are no departures while one is upcoming there.
- A display leaves off a running train that's within reach and within its three hours only if it's
  already full of such trains: as many as it has rows, and at least two. However long its walk is, a
  display that has running trains within its three hours lists one.
- A running train is dropped just when it's out of reach and a later running train is within the
  display's three hours. It's then no longer listed, unless it has moved. With a `walk_minutes` of 0,
  no train is dropped.
- A held train's rows say that its time is unknown. Besides that they have only its timetabled time,
  its service, its destination and its platform remark, so no delay in minutes.
- Short of deleting it, no route or job makes a held train count as gone unless it's then departed,
  cancelled or a day past its time. A PATCH ends a hold only by one of those, or by releasing a train
  that isn't overdue: with `"held": false`, or by moving it off the suspended platform that held it.
  A held train that's cancelled goes five minutes later, or when it's overdue if that's later.
- A stored train that's cancelled and overdue, and hasn't gone, is in the cycle of its platform's
  displays and the concourse's, and says that it's cancelled.
- Every train on a suspended platform is held, cancelled or gone, after any change and as time goes
  on. Suspending and resuming change only holds at that station, bring back no train that had gone,
  and end no dispatcher's hold.
- Every stored urgent notice that's in force for a display is in its cycle in both languages, with
  the whole of one wording in each. Urgent pages come first. Trains never change them, and nor does
  time until an urgent notice ends.
- No notice's page is blank or has a blank row, and nor is one that says that there are no departures.
  That pages of trains aren't blank is only tested.
- Each page is sent with its own kind, language and rows, a fallback, and at least five seconds.
  It expires after three minutes, or 30 and a cycle if it's urgent, or sooner if its notice ends or
  one of its trains is due to come off the display. A page of trains never expires sooner unless some
  listed train is due to come off. No page has expired when it's issued, or does before `next_poll_at`.
- Two cycles have the same `version` just if their pages and the display's size are the same, and
  the same `urgent_version` just if their urgent pages and that size are. Pages are the same if they
  have the same rows, kind and language, and their notice or trains are due to come off at the same
  time. This takes as given that SHA-256's first 128 bits don't collide.
- A display is reported as current only if it has polled since the service started, has been silent
  for at most a minute, and both reported and was sent the version that a poll would get now. If it
  was sent another, it's reported as superseded. Measuring the time that has really passed since a
  poll or a reply is only tested.
- A current display's `last_reply_at` is at most a minute before that poll, and not after it. So if
  it has the reply that it says it has, none of its pages has expired, by the clock or by the time
  that has passed.

Where the proofs stop:
- A held train, or a cancelled one that isn't overdue, is sure to be listed only if it has moved.
  Earlier ones can fill a display.
- "Whole" leaves out spaces, ASCII or full-width, which are dropped where a row breaks. Times are
  before the year 10000.
- The proofs take the store's word for its tables and indexes, and say nothing of a call that panics
  or runs out of time or memory.
- That stored trains fit stored displays is proved of each change, and old rows aren't looked at
  again. After an upgrade that counts a character as wider, PUT each display again, which checks
  them. Until a train that no longer fits is reworded, it runs on to a second page, and can't be
  moved, delayed, cancelled or held by a PATCH, or marked as departed.
- A status takes the display's word for which reply it has.
- The urgent promise also needs a display to keep its place, as described above.

Only tested:
- The handlers, which store what was asked, send the cycle as JSON and record the poll, in memory
  and on disk. src/railway.tests compares them with a plain model on generated days, with lost
  replies, a full disk and power cuts. Other tests have a display's polls overlap on a failing disk.
- That a display that gets its replies is current by its second poll after a change or a restart.
- What staff are told when the clock is set. src/clock_steps.tests sets it both ways on generated
  days, with lost replies and restarts.
- That a PATCH changes all four of a text's wordings or none, with every subset of them.
- That the trains which are listed are the first to leave, that each is listed once, their order, the
  choice of held ones and of other cancelled ones, the choice of wordings, and where rows break. So
  it's only tested that numbers and times stay whole.
- That a page doesn't expire early for a train on another page.
- That a display whose `walk_minutes` is 0 is sent in every other way what it was before there were
  walks. src/ticket_gates.tests follows one morning with walks, and the model has them too.
- That resuming, a move or `"held": false` does release a train, that undoing a departure or a
  cancellation holds it again, and that a held train isn't deleted unasked. src/stoppage.tests follows
  one stoppage from start to end, and the model has holds and suspensions too.
- The words for a delay or for an unchanged platform, the fallbacks' words, ordinary notices, and the
  order of pages beyond urgent ones coming first.
- Sign-in, races and surviving crashes. slow/largest.sh runs a station that's at every limit.
  Suspending or resuming 10,000 trains takes about a second there, and other writes wait for it.

Who may change each table, and the quotas, are checked at run time on every change.
