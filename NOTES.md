# Notes

## Open questions
- **Does an urgent notice appear in both languages on a display that's set to only one?** It does
  here, since the brief says "every". Everything else keeps to the display's own languages.
- **How early does a platform change appear?** From three hours before the train's timetabled time,
  which is as early as any train appears. A row has no date, so tomorrow's change would mislead.
- **May a cycle be any length?** It may here, since no notice or platform change is dropped. With
  40 moved trains, a display of two rows takes four minutes or more to go round.
- **What if even the short destination is too long for a display?** It's wrapped over the rows of
  one page, in the middle of a word if it must be. If a page can't hold it, the departure is refused
  when it's entered, or the display when it's registered. Every display at the station counts, so
  that a platform change is never refused.
- **Should a display's polls be limited?** They aren't here, so whoever takes a display's token can
  poll as fast as they like, and each poll is a write to the disk.

## What must always hold
1. No row is wider than its display, and no page is taller.
2. A train's time and destination are never cut short.
3. A platform change appears on both the old and the new platforms.
4. Every urgent notice appears in both languages within one cycle.
5. A display that loses contact doesn't go on showing a train that has left or a notice that has
   ended. Every page has an expiry and a fallback.
6. A display that's called current really has the pages that it should, unexpired, whatever replies
   were lost and whatever the disk or a restart did.
7. Only dispatchers and admins change what passengers are told.
8. A text's four wordings always come from one request.
9. A display that polls as README.md says, and gets its replies, is current by its second poll after
   any change or restart.

## Other rules
- A cycle has urgent notices, then trains, then other notices. Newer notices come first, and each
  message or page of trains is followed by the same in the other language.
- A display lists as many of its next running trains as it has rows, and at least two. Up to as many
  cancelled trains that come before the last of those are listed too, and so is every moved train.
- Trains are in the order that they'll leave, under their timetabled time in Japan. One is taken to
  have gone a minute after its time plus its delay, so a held train's delay has to be kept up to date.
- A departure is deleted a day after it has gone, and a notice when it ends.
- A train that's moved twice appears on all three platforms. One that's moved back is still marked
  as changed. To correct a mistyped platform without announcing it, delete the train and re-enter it.
- A cancelled train says only that it's cancelled, even if it was also moved or late.
- A train takes one row if any wording fits. Its service's name is shortened first, then its
  destination, and then the name is left out. Remarks that a page can't hold follow on the next.
- A notice uses its long wording if one page holds it. The short one takes as many pages as it needs.
- A notice's rows never break inside a number or a time that one row can hold, in any numerals.
- A notice for some platforms also appears on the station's concourse displays.
- A page of trains stays up for 6 seconds, and a notice's for a second per 10 cells, and at least 5.
- Without contact, an urgent page lasts for 30 minutes plus one cycle, or until its notice ends.
- ASCII, Latin letters and half-width katakana take one cell. All else takes two, as do → ※ × ° ¥.
- A wording has up to 300 characters, with no line breaks, invisible characters or combining marks.
- If a display's polls overlap, its latest is the last that the service began, whichever ends last.
- A null `last_reply_at` is the same as none. One outside the years 0 to 9999 in UTC isn't a time.
- If the disk fails, polls are answered, and recorded in memory until a restart. Staff are told just
  what they would be if it worked. If it's only slow, polls wait for it.
- A platform can't be removed while a departure, a notice or a display names it. Stations stay.
- A station has at most 100 platforms, 500 displays, 10,000 departures, 20 urgent notices and 20
  others. A notice is for at most 500 stations, and a delay is at most a day.
