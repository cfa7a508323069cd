# Notes

## What must always hold
1. No row is wider than its display, no page is taller, and no page is blank.
2. A train's time and destination are never cut short.
3. A platform change appears on both the old and the new platforms.
4. Every urgent notice appears in both languages within one cycle.
5. A display that loses contact doesn't go on showing a train that has left or a notice that has
   ended. Every page has an expiry and a fallback. A held train has no time to leave at, so its page
   lasts the usual three minutes, as README.md's limits say.
6. A display that's called current has polled within the last minute of real time, and really has the
   pages that it should, unexpired, whatever replies were lost and whatever the clock, the disk or a
   restart did. It may be current on its first poll after a restart, and README.md's limits say how
   that can be wrong if the clock was set back.
7. A display that polls as README.md says, and gets its replies, is current by its second poll after
   any change or restart.
8. Only dispatchers and admins change what passengers are told.
9. A text's four wordings always come from one request.
10. A held train counts as gone only after a dispatcher says that it has left, cancels it, deletes it
    or lets it run before it's overdue, or once its day is up. If it's cancelled, it's listed as
    cancelled for as long as it's overdue and hasn't gone.
11. Every train on a suspended platform is held, cancelled or gone.
12. No display is sent a held train as on time, or with a delay in minutes.
13. A train that's out of reach never takes the place of a later one that passengers can catch.
14. A notice never breaks inside a time or a number that one row can hold. README.md has the forms.

## Other rules
These are the ones that neither SPEC.md nor README.md gives.

### A cycle
- Trains follow the urgent notices, and other notices come last. Newer notices come first, and each
  message or page of trains is followed by the same in the other language.
- All but urgent notices keep to the display's own languages.
- A cycle has no longest length, since no notice or platform change is dropped.
- A page of trains stays up for 6 seconds, and a notice's for a second per 10 cells, and at least 5.
- A notice for some platforms also appears on the station's concourse displays.

### Which trains are listed
- Trains are in the order that they'll leave. Held ones are in timetable order, and then in the order
  of entry.
- Besides moved trains, a display lists at most as many running trains as it has rows, or two if it
  has one row. It lists up to as many of the first held trains on its own platforms, and up to as many
  cancelled trains that come before the last running one. Overdue cancelled trains are all listed,
  in their usual order, but count towards that last limit.
- Last trains that leave together all stay. A train that's out of reach is dropped even if the later
  one is out of reach too, so just the very last is worth the run.
- A dropped train comes back if it's delayed enough or becomes the last.
- A last train's page expires once it's out of reach and a later one has come within the three hours.
  A moved train's page doesn't expire early for being out of reach.
- A train that's moved back is still marked as changed. To correct a mistyped platform without
  announcing it, delete the train and enter it again.

### Holds
- Holding a train that has dropped off brings it back, and changing its time or delay leaves it held.
- `"held": false` isn't refused if the same PATCH cancels the train or sets `departed`, or if the train
  isn't held, even if it's overdue. But a train that the rest of the PATCH would hold counts as held.
  In a POST it's just the default.
- Once a held train's day is up, a new time doesn't renew its hold. While its time is over a day ago,
  `"held": true` is accepted, and the reply says `"held": false`.
- Undoing a departure or a cancellation gives an overdue train the hold that it had, if any. If the
  train isn't overdue, that hold is over, even if it was a dispatcher's.
- A suspension doesn't hold a train that's entered overdue. Resuming a platform that isn't suspended
  releases nothing, and a platform that's added to a station isn't suspended.

### Wordings and rows
- A wording has up to 300 characters, with no line breaks, invisible characters or combining marks.
- ASCII, Latin letters such as ō, and half-width katakana take one cell. All else takes two, as do
  → ※ × ° ¥.
- A train takes one row if any wording fits. Its service's name is shortened first, then its
  destination, and then the name is left out. A held train's short remark is 時刻未定 or "Delayed".
- A cancelled train says only that it's cancelled, even if it was also moved or late.
- A short destination that's too long for a row is wrapped over one page, in the middle of a word if
  it must be.
- A notice uses its long wording if one page holds it. The short one takes as many pages as it needs.
  A space at either end of a notice is dropped.
- Where a time and a number overlap, and a row can hold either but not both, the time stays whole. So
  twelve cells take `10:00-` and then `10:30 pm`.

### Polls
- If a display's polls overlap, its latest is the last that the service began, whichever ends last.
- A null `last_reply_at` is the same as none. One outside the years 0 to 9999 in UTC isn't a time.
- Polls aren't limited, and wait for a slow disk. If it fails, they're still answered, so `/healthz`
  stays 200. Until a restart, staff are told just what they would be if it worked.

### What's stored
- A departure is deleted a day after it has gone, and a notice when it ends.
- A platform can't be removed while a departure, a notice or a display names it. A station can't be
  deleted.
- A station has at most 100 platforms, 500 displays, 10,000 departures, 20 urgent notices and 20
  others. A notice is for at most 500 stations, and a delay is at most a day.
