# Notes

## What must always hold
1. No row is wider than its display, and no page is taller.
2. A train's time and destination are never cut short.
3. A platform change appears on both the old and the new platforms.
4. Every urgent notice appears in both languages within one cycle.
5. A display that loses contact doesn't go on showing a train that has left or a notice that has
   ended. Every page has an expiry and a fallback. A held train has no time to leave at, so its page
   lasts the usual three minutes, even if it leaves meanwhile.
6. A display that's called current really has the pages that it should, unexpired, whatever replies
   were lost and whatever the disk or a restart did. It may be current on its first poll after a
   restart, which has a limit if the clock is set back then: see "Limits" in README.md.
7. Only dispatchers and admins change what passengers are told.
8. A text's four wordings always come from one request.
9. A display that polls as README.md says, and gets its replies, is current by its second poll after
   any change or restart.
10. A held train counts as gone only after a dispatcher says that it has left, cancels it, deletes it
    or lets it run before it's overdue, or once its day is up.
11. Every train on a suspended platform is held, cancelled or gone.
12. No display is sent a held train as on time, or with a delay in minutes.
13. A train that's out of reach never takes the place of a later one that passengers can catch.
14. A display whose `walk_minutes` is 0 drops no train, and none of its pages expires early.
15. A held train that's cancelled is listed as cancelled for as long as it's overdue and hasn't gone.
16. No page is blank.
17. A notice never breaks inside a time or a number that one row can hold. README.md has the forms.
18. A display that has really been silent for over a minute is never current, whatever the clock reads.

## Other rules
- A cycle has urgent notices, then trains, then other notices. Newer notices come first, and each
  message or page of trains is followed by the same in the other language.
- Urgent notices use both languages on every display. All else keeps to the display's own.
- A cycle has no longest length, since no notice or platform change is dropped.
- Trains and platform changes appear from three hours before the train's timetabled time.
- A display lists as many of its next running trains as it has rows, and at least two. Up to as many
  cancelled trains that come before the last of those are listed too, and so is every moved train.
- Every cancelled train that's overdue and hasn't gone is listed, in its usual order. Each counts
  towards that limit on the other cancelled trains.
- A running train is out of reach of a display from its `walk_minutes` before it's overdue. It's then
  dropped from that display's next running trains, if one on the display's own platforms and within
  its three hours leaves later. Last trains that leave together all stay.
- That later train may be out of reach too, so just the very last is worth the run.
- A moved train is still listed once it's out of reach. It gives up its place among the next running
  trains, and its page doesn't expire early on its account.
- Cancelled and held trains are never dropped, and don't count as leaving later. A dropped train hasn't
  gone, and comes back if it's delayed enough or becomes the last.
- A page expires by the time that one of its trains is due to be dropped. For a last train, that's once
  it's out of reach and a later one has come within the three hours.
- Trains are in the order that they'll leave, under their timetabled time in Japan.
- Held trains don't count as running. They follow all the others, in timetable order and then in the
  order of entry. A display lists the first of those on its own platforms, as many as it has rows
  and at least two, and also every moved one.
- A held train keeps its platform remark. In place of any delay it says 発車時刻未定 or "Delayed, time
  unknown", and in short 時刻未定 or "Delayed".
- A train is overdue from a minute after its time plus its delay, and has then gone unless it's held.
  Any train has gone once `departed` is set.
- Holding a train that has dropped off brings it back, and changing its time or delay leaves it held.
  `"held": true` gets 409 if the train would also be cancelled or departed.
- A held train that's cancelled goes five minutes later, or when it's overdue if that's later.
- `"held": false` gets 409 if it would leave a held train overdue or on a suspended platform, unless
  the PATCH also cancels it or sets `departed`. That includes a train that the rest of the PATCH would
  hold. For one that isn't held it gets 200, even if it's overdue, and in a POST it's just the default.
- A held train has gone a day after its timetabled time. A new time doesn't then renew its hold.
  `"held": true` is then accepted, and the reply says `"held": false`.
- If a departure or cancellation that ended a hold is undone, and the train is overdue, it's held as
  it was before. If it isn't overdue, that hold is over, even if it was a dispatcher's.
- A suspended platform holds each train that hasn't gone and isn't cancelled, even one that's entered,
  moved or reinstated there later. It brings back none that has gone, or that's entered overdue.
- Such a train is released when its platform resumes or it's moved to one that isn't suspended, unless
  it's overdue or a dispatcher held it. Resuming a platform that isn't suspended releases nothing.
- Suspending or resuming with `"platforms": []` gets 400.
- Saving a station keeps its suspensions, and a platform that it adds isn't suspended.
- A departure is deleted a day after it has gone, and a notice when it ends.
- A train that's moved twice appears on all three platforms. One that's moved back is still marked
  as changed. To correct a mistyped platform without announcing it, delete the train and re-enter it.
- A cancelled train says only that it's cancelled, even if it was also moved or late.
- A train takes one row if any wording fits. Its service's name is shortened first, then its
  destination, and then the name is left out. Remarks that a page can't hold follow on the next.
- A short destination that's too long for a row is wrapped over one page, in the middle of a word if
  it must be. A train is refused if any display at its station can't hold it, and so is a display
  that can't hold one of its station's trains.
- A notice uses its long wording if one page holds it. The short one takes as many pages as it needs.
- Where a time and a number overlap, and a row can hold either but not both, the time stays whole. So
  twelve cells take `10:00-` and then `10:30 pm`.
- A row may break at an ASCII or a full-width space, in a destination as in a notice. The space is then
  dropped, as is one at either end of a notice.
- A notice for some platforms also appears on the station's concourse displays.
- A page of trains stays up for 6 seconds, and a notice's for a second per 10 cells, and at least 5.
- Without contact, an urgent page lasts for 30 minutes plus one cycle, or until its notice ends.
- ASCII, Latin letters such as ō, and half-width katakana take one cell. All else takes two, as do
  → ※ × ° ¥.
- A wording has up to 300 characters, with no line breaks, invisible characters or combining marks.
- If a display's polls overlap, its latest is the last that the service began, whichever ends last.
  That holds even of one that the display gave up on, and that arrives after its next.
- A null `last_reply_at` is the same as none. One outside the years 0 to 9999 in UTC isn't a time.
- Polls aren't limited, and wait for a slow disk. If it fails, they're still answered, so `/healthz`
  stays 200. Until a restart, staff are told just what they would be if it worked.
- A platform can't be removed while it's suspended, or a departure, a notice or a display names it.
  Stations stay.
- A station has at most 100 platforms, 500 displays, 10,000 departures, 20 urgent notices and 20
  others. A notice is for at most 500 stations, and a delay is at most a day.
