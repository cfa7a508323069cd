# Reviews

## 2027-01-07, of bb8a929
One bug, and five things for the owner to decide.

### Bug: a notice breaks inside a time that's written in Japanese
**Input.** A display of 24 by 1, and an urgent notice for its station whose long and short Japanese
wordings are both `高崎線の運転再開は10時30分頃です` ("the Takasaki line resumes at about 10:30").

**Right answer.** `10時30分` takes 8 cells, so it stays on one row, as in `高崎線の運転再開は` and then
`10時30分頃です`. NOTES.md says "A notice's rows never break inside a number or a time that one row can
hold, in any numerals", and this is the usual way to write a time in a Japanese sentence. Written as
`10:30`, it is kept whole.

**What it did.** It sent one page with `高崎線の運転再開は10時` ("resumes at 10 o'clock") and the next
with `30分頃です` ("about 30 minutes"). Each page alone gives a wrong time.
- `１０時３０分` and `十時三十分` break at the same place.
- So does a display of 24 by 2, with `人身事故のため運転を見合わせています。再開は10時30分頃です`. Its
  first page ends with `再開は10時`.
- English has a milder case. At 24 by 1, `Trains resume at 10:30 pm` has `pm` on a page of its own.

### For the owner to decide
Each was seen, and each follows README.md or NOTES.md.
1. **A held train can vanish with almost no word that it's cancelled.** On a display of 48 by 2, hold
   three overdue trains and cancel the first two. The third is now listed, as "Delayed, time unknown".
   Cancel it five seconds later. It disappears at once, since only two cancelled trains are listed,
   and says "Cancelled" for just the last five of its 300 seconds, which a poll can miss. The five
   minutes are there so that those waiting are told, and cancelling several trains together is a
   likely end to a stoppage. Should such a train always be listed, as a moved one is?
2. **Cancelled trains that are out of reach hide a later cancellation.** At 48 by 2 with a walk of 10,
   trains in 1, 3 and 12 minutes are cancelled, and two run after them. The first two cancellations
   are listed, but not the third, which is the only train of the three that anyone could have caught.
3. **A small display shows a cancelled or moved train as if nothing had changed,** for a page. At 16
   by 1, `17:38 Takasaki` is up for six seconds before `17:38 Cancelled`. On a moved train's old
   platform, the same comes before `Now Plat.2`.
4. **The last train to a place is dropped for a later one to anywhere.** At a concourse with a walk
   of 5, the last Takasaki train, in 3 minutes, is dropped for a Narita one in 4, though that's out of
   reach too (NOTES.md's second question).
5. **A train with a mistyped date is accepted and lost.** One that's dated a year ago, as is easy in
   January, gets 201, and two seconds later isn't in the list of departures.

### Tried, with nothing found
- 22,340 polls of the built server against a separate model of which trains are listed, their order
  and each page's expiry. It had walks, ties, delays, moves, holds, suspensions, cancellations and the
  edge of the three hours. Every row and fallback was measured.
- A last train that's dropped as a later one comes within the three hours, by the real clock, with the
  display's status before and after.
- Seven routes as each role, a display and a stranger. Repeats with an `Idempotency-Key`.
- Two PATCHes of one train at once among suspensions, and then a kill. A second server on the same
  data and a journal that's cut short are both refused, and data behind a link opens.
- The years 0 and 9999, fractions of a second, invisible and half-width characters, odd values of
  `walk_minutes`, and null, empty, repeated or misspelt `platforms`.
- 500 displays with walks polling a station of 10,000 trains, through a suspension. All 3,225 polls
  were answered, the slowest in 0.3 s, and searching all 500 statuses took 3 to 4 s.

Not tried: a failing disk, a clock that's set back, and data from an older build.
