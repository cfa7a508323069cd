# Platform Display Page Planner

This is an HTTP service that decides what each display in a Japanese railway's stations shows. It
gives each one a timed cycle of pages that suits its platforms, its size and its languages.

Dispatchers enter departures, platform changes and notices, and they hold trains or suspend platforms
when a line stops. Displays poll for their pages, and are told what to do if they lose contact. Staff
can see which displays still show information that has been superseded.

SPEC.md is the owner's brief. NOTES.md has the rules that must always hold, and the smaller ones that
this page leaves out.

## A first run
You need `stet`, `openssl`, GNU `date` and curl 7.82 or later. Run these commands in one shell, from
this folder.

First build the service and start it. Its log goes to server.log, and its data to a temporary folder.

```sh
stet build
ADMIN=$(openssl rand -hex 16)
ADMIN_TOKENS=aki:$ADMIN DATA=$(mktemp -d) tmp/main > server.log 2>&1 &
SERVER=$!
curl -s --retry 5 --retry-connrefused -o /dev/null 127.0.0.1:8080/healthz
```

Then set up a station, with a display of 32 cells by 2 rows on platform 1. Enter a train that leaves
from there in 20 minutes, move it to platform 2, and post an urgent notice. This prints nothing unless
a request fails.

```sh
api() { curl -fsS -X "$1" "127.0.0.1:8080$2" -H "Authorization: Bearer $ADMIN" --json "${3-}"; }
field() { grep -o "\"$1\":\"[^\"]*" | cut -d'"' -f4; }

api PUT /stations/ueno '{"platforms": ["1", "2"]}' > /dev/null
api PUT /stations/ueno/displays/east '{"platforms": ["1"], "columns": 32, "rows": 2}' > /dev/null
TOKEN=$(api POST /stations/ueno/displays/east/token | field token)
TRAIN=$(api POST /stations/ueno/departures '{
  "time": "'$(date -u -d +20min +%FT%R:00Z)'", "platform": "1",
  "destination": {"ja": {"long": "成田空港第1ターミナル", "short": "成田空港"},
                  "en": {"long": "Narita Airport Terminal 1", "short": "Narita Airport"}}
}' | field id)
api PATCH /stations/ueno/departures/$TRAIN '{"platform": "2"}' > /dev/null
api POST /notices '{"urgent": true, "places": [{"station": "ueno"}],
  "text": {"ja": {"long": "地震のため運転を見合わせています", "short": "地震 運転見合わせ"},
           "en": {"long": "Trains are suspended after an earthquake", "short": "Quake: no trains"}}
}' > /dev/null
```

Now poll as the display does, and print the rows of each page.

```sh
poll() { curl -fsS 127.0.0.1:8080/poll -H "Authorization: Bearer $TOKEN" --json "$1"; }
CYCLE=$(poll '{}')
echo "$CYCLE" | grep -o '"rows":[^]]*]'
```

There are four pages. The notice comes first in both languages, and then the train, which its old
platform still shows. Its time is in Japan, and yours will differ.

```text
"rows":["地震のため運転を見合わせています"]
"rows":["Trains are suspended after an","earthquake"]
"rows":["18:20 成田空港       2番線に変更"]
"rows":["18:20 Narita Airport  Now Plat.2"]
```

Last, see what staff are told of the display. It's unconfirmed until its next poll says which reply it
has, and then it's current. Once the train is delayed, what it shows is superseded.

```sh
display_status() { api GET '/displays?station=ueno' | field status; }
display_status
poll '{"showing": "'$(echo "$CYCLE" | field version)'",
       "last_reply_at": "'$(echo "$CYCLE" | field issued_at)'"}' > /dev/null
display_status
api PATCH /stations/ueno/departures/$TRAIN '{"delay_minutes": 5}' > /dev/null
display_status
```

```text
unconfirmed
current
superseded
```

If over a minute has passed since the first poll, the first two lines say `out_of_contact`.
The examples further down use the same server. When you've finished, stop it with `kill $SERVER`.

## Settings
The service reads these environment variables.

| Setting | Meaning |
|-|-|
| `ADMIN_TOKENS` | Who may set up stations and displays, as `name:token,name:token`. It's required. |
| `DISPATCHER_TOKENS` | Who may enter departures and notices. Admins may too. |
| `STAFF_TOKENS` | Who may only look. Dispatchers and admins may too. |
| `HOST`, `PORT` | The address to listen on, which is 127.0.0.1:8080 unless you set them. |
| `DATA` | The folder for its data, which is `data` unless you set it. |

A caller sends its token as `Authorization: Bearer TOKEN`. A token that's in several lists has the
lowest of their roles.

## Routes
Bodies are JSON, and times are RFC 3339. A *text* has a `long` and a `short` wording under each of
`ja` and `en`, as above. A PATCH has only the fields that change, but a text in it needs all four
wordings, even those that stay the same, or it gets 400. A null removes a `service` or an `ends_at`.
A list has `items`, and a `next` to pass as `?from=`, and takes a `?limit=` of 1 to 200, which is 50
if it's left out. To retry a write safely, send an `Idempotency-Key` header.

| Route | Who | What |
|-|-|-|
| `PUT /stations/:station` | admin | `platforms`. It keeps its suspensions, and a suspended platform can't be removed |
| `POST /stations/:station/suspend`, `/resume` | dispatcher | `platforms`, left out for all. An empty list gets 400. It answers with all that are now `suspended` |
| `PUT`, `DELETE /stations/:station/displays/:id` | admin | `columns` (10 to 200 half-width cells), `rows` (1 to 40), `platforms` (left out for a concourse), `languages` (`["ja","en"]` if left out), `walk_minutes` (0 to 30, and 0 if left out) |
| `POST /stations/:station/displays/:id/token` | admin | Issues the display's token, in place of any earlier one |
| `POST /stations/:station/departures` | dispatcher | `time`, `platform`, `destination` (a text), and optionally `service` (a text, such as Rapid), `delay_minutes`, `cancelled`, `held` and `departed` |
| `PATCH`, `DELETE /stations/:station/departures/:id` | dispatcher | A new `platform` is a platform change |
| `POST /notices`, and `PATCH`, `DELETE /notices/:id` | dispatcher | `urgent`, `text`, `places` (each a `station`, and its `platforms` unless it's for all), and optionally `ends_at` |
| `GET /stations`, `/stations/:station/departures`, `/notices` | staff | Lists. A station has its `suspended` platforms. With `?held=true` or `false`, just the departures that are or aren't held now |
| `GET /displays?station=&status=` | staff | Each display's settings, `status`, `last_poll_at`, and that poll's `last_reply_at` or null. Both filters are optional |
| `GET /stations/:station/displays/:id/cycle` | staff | What the display would be sent now |
| `POST /poll` | display | `showing` and `last_reply_at`, the `version` and `issued_at` of the last reply that it received, if any |
| `GET /healthz` | anyone | Whether the service is up |

## What a display does
A poll's reply has a `version`, an `urgent_version`, `issued_at`, `next_poll_at`, `cycle_seconds`,
`lost_contact`, and `pages` such as this:

    {"kind": "departures", "language": "en", "seconds": 6,
     "rows": ["18:05 Narita Airport  Now Plat.2"], "expires_at": "2027-03-01T08:48:00.000Z",
     "fallback": ["Please ask staff for train", "information"]}

1. Show each page for its `seconds`, round and round. Its `kind` is `urgent`, `departures`,
   `no_departures` or `notice`. Rows start at the top left.
2. Poll again at `next_poll_at`, one poll at a time. Times are by the service's clock, which read
   `issued_at` as it replied. Send the `version` of the last reply that you received as `showing`,
   and its `issued_at`, unchanged, as `last_reply_at`.
3. Replace the pages with each reply's, which renews their expiry. If `urgent_version` has changed,
   start from the first page. **Otherwise keep your place in the cycle,** even if `version` has
   changed, or later pages may never get their turn.
4. If a poll fails, do as `lost_contact` says: retry every 5 seconds, keep cycling, and from a
   page's `expires_at` show its `fallback` in its place.

## A display's status
A display's status is the first of these that applies:
- `superseded`: what it last said it was showing, or was last sent, isn't what it should show now.
- `out_of_contact`: it hasn't polled for a minute, or its latest poll's `last_reply_at` is over a
  minute before that poll, or is after it. Those minutes are time that has really passed, so setting
  the clock back doesn't undo them. After the clock is set either way, it's also out of contact once
  one of its pages has expired, by that clock or by its own count from its last reply.
- `unconfirmed`: it hasn't polled since the service started, or its latest poll had no `showing` or
  no `last_reply_at`.
- `current`.

A display that has never polled stays `unconfirmed`, however long ago it was set up.

A restart forgets the polls that a failing disk couldn't save. After such a restart, a display with
superseded pages may be listed only as `unconfirmed` or `out_of_contact`.

## When a line stops
A train can be listed from three hours before its timetabled time. It's *overdue* from a minute after
its time plus its delay, and has then *gone* from the displays unless it's held. A held train is listed
after the others, as 発車時刻未定 or "Delayed, time unknown". A *running* train is one that isn't held,
cancelled or gone.

    api PATCH /stations/ueno/departures/$TRAIN '{"held": true}'
    api POST /stations/ueno/suspend '{"platforms": ["2"]}'
    api POST /stations/ueno/resume '{}'
    api GET '/stations/ueno/departures?held=true'

A suspended platform holds each train that hasn't gone and isn't cancelled, even one that's
entered, moved or reinstated there later. Resuming releases them, and so does a move to a platform
that isn't suspended, **except those that are overdue or that a dispatcher held.** So look at
`?held=true` afterwards. End each hold with a PATCH, or else it ends a day after the train's time:

| PATCH | The train |
|-|-|
| `"departed": true` | Has gone at once |
| `"cancelled": true` | Goes five minutes later, or when it's overdue if that's later |
| `"held": false` | Goes by the clock again. That gets 409 `platform_suspended` or `train_overdue`, unless the same PATCH moves or delays it enough |

While a cancelled train is overdue and hasn't gone, its platform's displays and the concourse's list
it, however many others are cancelled.

Undoing either of the first two holds an overdue train again. `"held": true` gets 409 `cannot_hold`
if the train would also be cancelled or departed.

## A display that's far from its trains
A train is *out of reach* of a display from its `walk_minutes` before it's overdue. With 3, that's
10:03:00 for the 10:05, or 10:13:00 if it's ten minutes late. The display then drops it, a later train
takes its place, and its page expires at that moment. Other displays and the list of departures still
have it.

    api PUT /stations/ueno/displays/gate '{"columns": 48, "rows": 2, "walk_minutes": 3}'

The last train is worth the run, so a train stays unless the display has a running one that leaves
later, on its own platforms and within its three hours. Cancelled and held trains aren't dropped. A
train that has changed platform stays too, but no longer takes up a place. A display whose
`walk_minutes` is 0 has no train out of reach, so it drops none, and no page expires early for that.

## Where a notice's rows break
A row breaks at a space, ASCII or full-width, which is then dropped. It may also break after a
hyphen, or between Japanese characters. These forms stay on one row if one can hold them, in ASCII,
full-width or kanji numerals (〇, 零, 一 to 十, 百, 千 and 万):

| Form | Such as |
|-|-|
| Numerals, with any `:` `.` or `,` between them, of either width | `1,000` `10:30` |
| A number with `-`, `－` or `−` straight before it, and any number straight before that | `-12` `050-2016-1600` |
| Hours, minutes, or both | `10時` `30分` `10時30分` `10時半` `1時間30分` |
| A time with `午前` or `午後` straight before it | `午後10時` `午前9:15` |
| A time with the word `am` or `pm` after it, in ASCII letters of either case | `10:30 pm` `9AM` |

One that's wider than a row breaks between its parts, and hours stay with their minutes if they can,
so ten cells take `午後` and then `10時30分`, or `050-2016-` and then `1600`. Other forms, such as dates
in kanji or `p.m.`, may break.

A destination that needs several rows breaks by these rules too.

## Limits
- A train that's dated last year, as is easily done in January, is accepted and then deleted, like any
  that went over a day ago.
- Without contact, a held train's page lasts the usual three minutes, even if the train leaves
  meanwhile. Nor can such a display learn that another train has `departed` early.
- A poll that a display gave up on may reach the service after its next one, and is then taken as its
  latest. If the pages changed and changed back while it was on its way, and the display then falls
  silent, it's wrongly `current` for up to a minute.
- If a page has no room for a train's remarks, they follow on the next, so a held train's time and
  destination can be up for one page before "Delayed" is, as with any delay.
- If the service's clock is set back, a train that dropped off just before its platform was suspended
  comes back unheld. Suspending the platform again holds it.
- A display may be `current` on its first poll after a restart, though only the clock can say how long
  the service was stopped. If that's set back around a restart, a dead display may be `unconfirmed`
  for the first minute, and one that polls but has had no reply since before the restart may be
  wrongly `current` for up to two.
- A display with a walk also looks at the trains beyond its three hours. With a week's 10,000 trains
  entered, its cycle takes two or three times as long to plan, about 35 ms at a concourse.

## Upgrading
Data from older builds opens in this one. Going back may not work, so **keep a backup.**
- If the data is from before polls had a `last_reply_at`, displays are `unconfirmed` at best until
  they send one. Once one has, a build from before then refuses the data.
- If it's from before holds, no train is held or departed. A build from before holds may refuse data
  that this one has written.
- Displays from before `walk_minutes` have 0. A build from before then refuses a display that this one
  has saved.
- After an upgrade that counts a character as wider, PUT each display again, which checks that its
  station's trains still fit. Until a train that no longer fits is reworded, it runs on to a second
  page, and can't be moved, delayed, cancelled or held by a PATCH, or marked as departed.

## What's proved, and what's tested
What's *proved* holds for every input, from the stored rows to the cycle that's worked out for a poll.
What's *only tested* has been tried on examples and on generated inputs. To check both, run
`stet prove --thorough` and then `stet test --thorough --scripts`.

### The three promises in SPEC.md
1. **No row exceeds its display's width, and a train's time and destination are never cut short.**
   It's proved that no row or fallback is wider than the display, and no page is taller. Each listed
   train has its time in Japan and the whole of its long or short destination on one page, in each of
   the display's languages. No route or job can store a train and a display at one station if the
   display has no room for that. Kana and kanji are proved to count as two cells, and everything as at
   least one, but which other characters are wide is only tested.
2. **A platform change appears on both the old and new platforms.** It's proved that a stored train
   that has moved is in the cycle on its new platform and on every old one, from three hours before
   its time until it has gone. Its remarks name the new platform, or say that it's cancelled. No route
   makes a train forget a platform.
3. **Every urgent notice appears in both languages within one cycle.** It's proved that every stored
   urgent notice that's in force for a display is in its cycle in both languages, with the whole of
   one wording in each. Urgent pages come first. Trains never change them, and nor does time until an
   urgent notice ends. For passengers to see them all, the display also has to keep its place, as
   "What a display does" says.

### Which trains are listed
These are proved:
- A page of trains has nothing but the rows of upcoming trains that are or were on the display's
  platforms. A display isn't told that there are no departures while one is upcoming there.
- A display leaves off a running train that's within reach and within its three hours only if it's
  already full of such trains: as many as it has rows, and at least two. However long its walk is, a
  display that has running trains within its three hours lists one.
- A running train is dropped just when it's out of reach and a later running train is within the
  display's three hours. It's then no longer listed, unless it has moved. With a `walk_minutes` of 0,
  no train is dropped.
- A stored train that's cancelled and overdue, and hasn't gone, is in the cycle of its platform's
  displays and the concourse's, and says that it's cancelled.

It's only tested that the listed trains are the first to leave, that each is listed once, and that
they're in order. So is the choice of held trains and of other cancelled ones. Earlier ones can fill a
display, so one of those is sure to be listed only if it has moved.

### Holds and suspensions
These are proved:
- A held train's rows say that its time is unknown. Besides that they have only its timetabled time,
  its service, its destination and its platform remark, so no delay in minutes.
- Short of deleting it, no route or job makes a held train count as gone unless it's then departed,
  cancelled or a day past its time. A PATCH ends a hold only by one of those, or by releasing a train
  that isn't overdue: with `"held": false`, or by moving it off the suspended platform that held it.
  A held train that's cancelled goes five minutes later, or when it's overdue if that's later.
- Every train on a suspended platform is held, cancelled or gone, after any change and as time goes
  on. Suspending and resuming change only holds at that station, bring back no train that had gone,
  and end no dispatcher's hold.

It's only tested that resuming, a move or `"held": false` does release a train, that undoing a
departure or a cancellation holds it again, and that a held train isn't deleted unasked.

### Rows and pages
These are proved:
- A display is never judged too small for a train if a page has the cells for the time, a space and
  the short destination, with one to spare on each row but the last. Moving, delaying, holding or
  cancelling a train needs no more room.
- A train's rows are together and in order on one page, or else have consecutive pages to themselves.
- No notice's page is blank or has a blank row, and nor is one that says that there are no departures.

It's only tested that pages of trains aren't blank, and that numbers and times stay whole where rows
break. So are the choice of wordings, the words for a delay or an unchanged platform, the fallbacks'
words, ordinary notices, and the order of the pages that follow the urgent ones.

### Expiry and versions
These are proved:
- Each page is sent with its own kind, language and rows, a fallback, and at least five seconds.
- A page expires after three minutes, or 30 and a cycle if it's urgent, or sooner if its notice ends or
  one of its trains is due to come off the display. A page of trains never expires sooner unless some
  listed train is due to come off. No page has expired when it's issued, or does before `next_poll_at`.
- Two cycles have the same `version` just if their pages and the display's size are the same, and
  the same `urgent_version` just if their urgent pages and that size are. Pages are the same if they
  have the same rows, kind and language, and their notice or trains are due to come off at the same
  time. This takes as given that SHA-256's first 128 bits don't collide.

It's only tested that a page doesn't expire early for a train on another page.

### What staff are told
These are proved, of the latest poll that the service has recorded:
- A display is reported as current only if it has polled since the service started, has been silent
  for at most a minute, and both reported and was sent the version that a poll would get now. If it
  was sent another, it's reported as superseded.
- A current display's `last_reply_at` is at most a minute before that poll, and not after it. So if
  it has the reply that it says it has, none of its pages has expired, by the clock or by the time
  that has passed. The service takes the display's word for which reply that is.

Recording the polls, in memory and on disk, is only tested, and so is measuring the time that has
really passed since a poll or a reply. The tests have polls overlap on a failing disk, and set the
clock both ways, with lost replies and restarts. It's also only tested that a display that gets its
replies is current by its second poll after a change or a restart.

### The service around them
These are only tested:
- The handlers store what was asked, and send the cycle as JSON. src/railway.tests compares them with
  a plain model on generated days, with holds, walks, lost replies, a full disk and power cuts.
- A PATCH changes all four of a text's wordings or none.
- Sign-in works, requests that race do no harm, and what's saved survives a crash.
- A station that's at every limit works. slow/largest.sh runs one, where suspending or resuming 10,000
  trains takes about a second, and other writes wait for it.

Who may change each table, and the quotas, are checked at run time on every change.

### Where the proofs stop
- "Whole" leaves out spaces, ASCII or full-width, which are dropped where a row breaks. Times are
  before the year 10000.
- The proofs take the store's word for its tables and indexes, and say nothing of a call that panics
  or runs out of time or memory.
- That stored trains fit stored displays is proved of each change, and old rows aren't looked at
  again. "Upgrading" says when that matters.
