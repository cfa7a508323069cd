# Reviews

## 2027-01-07, of bb8a929
One bug, and five things for the owner to decide.

### Bug: a notice breaks inside a time that's written in Japanese
**Input.** A display of 24 by 1, and an urgent notice for its station whose long and short Japanese
wordings are both `高崎線の運転再開は10時30分頃です` ("the Takasaki line resumes at about 10:30").

**Right answer.** `10時30分` takes 8 cells, so it stays on one row, as in `高崎線の運転再開は` and then
`10時30分頃です`. NOTES.md says "A notice's rows never break inside a number or a time that one row can
hold, in any numerals", and this is the usual way to write a time in a Japanese sentence. Written as
`10:30`, it is kept whole.

**What it did.** It sent one page with `高崎線の運転再開は10時` ("resumes at 10 o'clock") and the next
with `30分頃です` ("about 30 minutes"). Each page alone gives a wrong time.
- `１０時３０分` and `十時三十分` break at the same place.
- So does a display of 24 by 2, with `人身事故のため運転を見合わせています。再開は10時30分頃です`. Its
  first page ends with `再開は10時`.
- English has a milder case. At 24 by 1, `Trains resume at 10:30 pm` has `pm` on a page of its own.

### For the owner to decide
Each was seen, and each follows README.md or NOTES.md.
1. **A held train can vanish with almost no word that it's cancelled.** On a display of 48 by 2, hold
   three overdue trains and cancel the first two. The third is now listed, as "Delayed, time unknown".
   Cancel it five seconds later. It disappears at once, since only two cancelled trains are listed,
   and says "Cancelled" for just the last five of its 300 seconds, which a poll can miss. The five
   minutes are there so that those waiting are told, and cancelling several trains together is a
   likely end to a stoppage. Should such a train always be listed, as a moved one is?
2. **Cancelled trains that are out of reach hide a later cancellation.** At 48 by 2 with a walk of 10,
   trains in 1, 3 and 12 minutes are cancelled, and two run after them. The first two cancellations
   are listed, but not the third, which is the only train of the three that anyone could have caught.
3. **A small display shows a cancelled or moved train as if nothing had changed,** for a page. At 16
   by 1, `17:38 Takasaki` is up for six seconds before `17:38 Cancelled`. On a moved train's old
   platform, the same comes before `Now Plat.2`.
4. **The last train to a place is dropped for a later one to anywhere.** At a concourse with a walk
   of 5, the last Takasaki train, in 3 minutes, is dropped for a Narita one in 4, though that's out of
   reach too (NOTES.md's second question).
5. **A train with a mistyped date is accepted and lost.** One that's dated a year ago, as is easy in
   January, gets 201, and two seconds later isn't in the list of departures.

### Tried, with nothing found
- 22,340 polls of the built server against a separate model of which trains are listed, their order
  and each page's expiry. It had walks, ties, delays, moves, holds, suspensions, cancellations and the
  edge of the three hours. Every row and fallback was measured.
- A last train that's dropped as a later one comes within the three hours, by the real clock, with the
  display's status before and after.
- Seven routes as each role, a display and a stranger. Repeats with an `Idempotency-Key`.
- Two PATCHes of one train at once among suspensions, and then a kill. A second server on the same
  data and a journal that's cut short are both refused, and data behind a link opens.
- The years 0 and 9999, fractions of a second, invisible and half-width characters, odd values of
  `walk_minutes`, and null, empty, repeated or misspelt `platforms`.
- 500 displays with walks polling a station of 10,000 trains, through a suspension. All 3,225 polls
  were answered, the slowest in 0.3 s, and searching all 500 statuses took 3 to 4 s.

Not tried: a failing disk, a clock that's set back, and data from an older build.

## 2027-01-07, of c509f74
Three small bugs, and five more things for the owner to decide. The code is as it was at the review
above, so its bug still stands.

### Bug 1: a dead display is called current after the clock is set back
**Input.** This was seen in a scenario test, with `move_clock`. A display of 24 by 2 lists the 18:40,
polls twice at 18:10, and never again. At 18:15 the service's clock is set back ten minutes, as when a
fast clock is put right. Staff ask for `GET /displays` every 30 seconds.

**Right answer.** `out_of_contact` throughout. Its pages expired three minutes after its last poll, and
rule 6 in NOTES.md says that a current display has its pages, unexpired. README.md's limits don't
have this case.

**What it did.** It said `out_of_contact`, and then `current` for two minutes, starting four minutes
after the step. The display had by then been silent for nine minutes.

### Bug 2: a notice breaks inside a number at a hyphen or a minus sign
**Input.** Urgent notices, each with the same long and short wording, on displays of one row.

| Columns | Wording | First page | Second page |
|-|-|-|-|
| 24 | `For help call 050-2016-1600` | `For help call 050-2016-` | `1600` |
| 24 | `お問い合わせは050-2016-1600まで` | `お問い合わせは050-2016-` | `1600まで` |
| 20 | `Points frozen at -12C` | `Points frozen at -` | `12C` |
| 20 | `ホームの気温は現在-12度です` | `ホームの気温は現在-` | `12度です` |

**Right answer.** `050-2016-1600` and `-12` each stay on one row. NOTES.md says "A notice's rows never
break inside a number or a time that one row can hold, in any numerals".

**What it did.** It sent the pages above, so no page has the telephone number, and minus twelve reads
as twelve. Full-width `０５０－２０１６－１６００` and `－１２` break too, and so does the date `2027-01-08`.

### Bug 3: a full-width space isn't dropped where a row breaks
**Input.** A display of 16 by 2, and an urgent notice whose long Japanese wording is
`高崎線運転見合せ　再開は未定です。` and whose short one is `運休`. The space is U+3000, which is what a
Japanese keyboard types.

**Right answer.** One page, with `高崎線運転見合せ` over `再開は未定です。`, as it is with an ASCII space.
NOTES.md says that a notice uses its long wording if one page holds it, and README.md says that spaces
are dropped where a row breaks.

**What it did.** It sent the short wording. At 16 by 1, `高崎線運転見合せ` followed by one such space is
sent as two pages, and the second is a blank urgent page that stays up for five seconds.

### For the owner to decide
Each was seen.
1. **Closing a platform buries the next train and the urgent notices.** Move 59 trains, three minutes
   apart, to a platform whose display is 48 by 2. Every moved train is listed, so the cycle takes 370
   seconds. The next train and an earthquake notice each come round once in six minutes, and a train
   can leave between its turns. NOTES.md says that a cycle has no longest length.
2. **A long stoppage shows only its oldest trains.** At 18:01, a suspended platform's display of 48 by
   2 lists the held 10:01 and 10:11, and says nothing of the 18:11 and 18:21 that people have come for.
3. **Yesterday's held train contradicts today's.** A hold lasts a day and a row has no date. So one
   page has `18:06 Takasaki` as on time, and under it `18:06 Takasaki` as "Delayed, time unknown".
4. **A display that has never polled is never `out_of_contact`.** It stays `unconfirmed`, as a healthy
   one is just after a restart, so `?status=out_of_contact` misses one that was never connected.
   README.md's list can be read as putting it under "it hasn't polled for a minute".
5. **The limits allow a station that a display can't poll.** With 10,000 moved trains within three
   hours, each with a short destination of 300 characters, a poll at 17 by 40 runs out of memory and
   gets 500. With 3,000 it takes 0.7 s. No real station comes near this.

### Tried, with nothing found
- A failing disk, made by a limit on the built server's file sizes: polls, refused writes and their
  retries, a notice that ends meanwhile, and a start. With the disk failing on and off under 200
  displays, all 25,307 polls were answered, none showed any of the 285 refused writes, and the last
  accepted write survived a kill.
- Data from f05d386, 4eb3069 and 5f84782, each killed and then opened by this build. Trains, holds,
  notices, tokens and idempotency keys carried over, and what fell due in between was deleted. Each
  old build refuses data that it would lose, and leaves it whole.
- A display that goes on polling while the clock is set back 30 seconds, 10 minutes and 9 hours. It's
  current by its second poll each time.
- 1,000 stations with 10,000 displays and 400,000 trains. Searching every status took about 2 s.
- Unknown, null and repeated fields, malformed times, another list's cursor, paging through 300 tied
  trains, the order of notices, a repeated request for a token, and README.md's first example.

Not tried: a disk that's slow rather than failing, and a clock that jumps forward.
