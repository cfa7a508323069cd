# Notes

## Open questions
- **Does an urgent notice appear in both languages on a display that's set to only one?** It does
  here, since the brief says "every". Everything else keeps to the display's own languages.
- **How early does a platform change appear?** From three hours before the train's timetabled time,
  which is as early as any train appears. A row has no date, so tomorrow's change would mislead.
- **What if even the short destination is too long for a display?** It's wrapped over the rows of
  one page. If a page can't hold it, the departure is refused when it's entered, or the display when
  it's registered.

## What must always hold
1. No row is wider than its display, and no page is taller.
2. A train's time and destination are never cut short.
3. A platform change appears on both the old and the new platforms.
4. Every urgent notice appears in both languages within one cycle.
5. A display that loses contact doesn't go on showing a train that has left or a notice that has
   ended. Every page has an expiry and a fallback.
6. Staff are never told that a display is current while it may show superseded information.
7. Only dispatchers and admins change what passengers are told.
