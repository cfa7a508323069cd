# Notes

## Open questions
- **What if a poll that a display gave up on reaches the service after its next one?** It's taken as
  the latest here, since it looks just like a retry after a lost reply. If the pages changed and
  changed back while it was on its way, and the display then falls silent, it's wrongly current for
  up to a minute. Telling the two apart would take a counter in each poll.

## What must always hold
1. No row is wider than its display, and no page is taller.
2. A train's time and destination are never cut short.
3. A platform change appears on both the old and the new platforms.
4. Every urgent notice appears in both languages within one cycle.
5. A display that loses contact doesn't go on showing a train that has left or a notice that has
   ended. Every page has an expiry and a fallback.
6. A display that's called current really has the pages that it should, unexpired, whatever replies
   were lost and whatever the disk or a restart did.
7. Only dispatchers and admins change what passengers are told.
8. A text's four wordings always come from one request.
9. A display that polls as README.md says, and gets its replies, is current by its second poll after
   any change or restart.

## Other rules
- A cycle has urgent notices, then trains, then other notices. Newer notices come first, and each
  message or page of trains is followed by the same in the other language.
- Urgent notices use both languages on every display. All else keeps to the display's own.
- A cycle has no longest length, since no notice or platform change is dropped.
- Trains and platform changes appear from three hours before the train's timetabled time.
- A display lists as many of its next running trains as it has rows, and at least two. Up to as many
  cancelled trains that come before the last of those are listed too, and so is every moved train.
- Trains are in the order that they'll leave, under their timetabled time in Japan. One is taken to
  have gone a minute after its time plus its delay, so a held train's delay has to be kept up to date.
- A departure is deleted a day after it has gone, and a notice when it ends.
- A train that's moved twice appears on all three platforms. One that's moved back is still marked
  as changed. To correct a mistyped platform without announcing it, delete the train and re-enter it.
- A cancelled train says only that it's cancelled, even if it was also moved or late.
- A train takes one row if any wording fits. Its service's name is shortened first, then its
  destination, and then the name is left out. Remarks that a page can't hold follow on the next.
- A short destination that's too long for a row is wrapped over one page, in the middle of a word if
  it must be. A train is refused if any display at its station can't hold it, and so is a display
  that can't hold one of its station's trains.
- A notice uses its long wording if one page holds it. The short one takes as many pages as it needs.
- A notice's rows never break inside a number or a time that one row can hold, in any numerals.
- A notice for some platforms also appears on the station's concourse displays.
- A page of trains stays up for 6 seconds, and a notice's for a second per 10 cells, and at least 5.
- Without contact, an urgent page lasts for 30 minutes plus one cycle, or until its notice ends.
- ASCII, Latin letters such as ō, and half-width katakana take one cell. All else takes two, as do
  → ※ × ° ¥.
- A wording has up to 300 characters, with no line breaks, invisible characters or combining marks.
- If a display's polls overlap, its latest is the last that the service began, whichever ends last.
- A null `last_reply_at` is the same as none. One outside the years 0 to 9999 in UTC isn't a time.
- Polls aren't limited, and wait for a slow disk. If it fails, they're still answered, so `/healthz`
  stays 200. Until a restart, staff are told just what they would be if it worked.
- A platform can't be removed while a departure, a notice or a display names it. Stations stay.
- A station has at most 100 platforms, 500 displays, 10,000 departures, 20 urgent notices and 20
  others. A notice is for at most 500 stations, and a delay is at most a day.
