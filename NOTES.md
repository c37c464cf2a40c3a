# Notes

## Rules that must always hold
1. A stem is logged only if the machine's latest position is recent, and both it and the stem's
   felling position are of a quality that the active permit accepts, and inside its boundary or one
   of its blocks.
2. A stem that passes every check in README.md is logged, however late within the hour it arrives.
   While the latest position is stale, a new stem that's at most an hour old, and dated at most
   `max_age_seconds` after that position, gets `RETRY` and isn't saved. The same goes behind a GGA as
   old that had no fix, was unreadable or conflicted. A new stem also waits while a new permit is being
   checked, or if its position may have aged, as README.md describes. Any other stem is refused, and
   I'm told why.
3. No tree is counted twice, however often or late its datagram arrives.
4. A sentence with a bad checksum changes nothing.
5. A late or repeated position never replaces a newer one, and never looks fresher than it is. Nor
   does a report whose time shows it to be late or a repeat withdraw a good position.
6. Once the machine has been told a stem's verdict, that verdict is never lost or changed.
7. No stem is logged if a zone of the active permit covers its felling position.
8. A question changes nothing, and gets `CLEAR` exactly when a new stem that's dated at the latest
   position's time would be logged.
9. A verdict keeps its block and zone, whatever permit follows.
10. Under one permit, no two logged stems share a number. Two permits are the same exactly when their
    names are, byte for byte.
11. No new stem gets `number_in_use` because of another permit's stems.
12. A permit logs nothing from 2 seconds after I rename a sound one over it.
13. Setting the clock back never revives a position that has aged.

## Other rules
- There's no sign-in, so anyone who can reach the port can report a position or use up a stem number.
- A refusal is final.
- A stem uses up its number under the permit that judges it. So one from the last site that first
  arrives after a switch takes a number of the new permit's.
- A stem that got `RETRY` leaves no trace, so another tree can take its number meanwhile.
- A question doesn't try the disk, so it can get `CLEAR` while stems can't be saved.
- A broken, unreadable or removed permit file leaves the old permit active. To revoke one, replace it
  or stop the server. A mistake is printed once for each change to the file, and at SIGHUP.
- If the permit file is replaced during a check, the newest contents are checked first. If they have a
  mistake, the check that they interrupted starts again, and stems go on waiting, so that rule 12 holds.
- While a new permit is being checked, a repeat is only printed if it isn't the old permit's.
- A permit file that's replaced again within a second may never be seen. One that's a pipe is only read
  at the start.
- Two different GGAs with one time conflict, as from two receivers, or from several reports a second
  with whole-second times.
- No sentence carries a date, so a time is taken as the nearest one to the server's clock. A GGA that's
  a whole day late is taken as new. One that's 12 to 24 hours late looks early, and withdraws the
  position. A new stem that's 24 to 25 hours late is judged by where the machine was at that time
  today. A tree with an earlier day's number and exact time is taken for a repeat.
- The machine's clock may be 2 seconds ahead at most. If it's further ahead, stems are refused, and
  rule 5 still holds up to a minute, though not across a restart or a GGA with no time.
- A report with no usable time may cost stems, even if it's really late or a repeat. It costs those
  that were felled since the last GGA that was taken and have no verdict yet, and those until the next.
  If it's part of a backlog, the rest of that backlog comes too late to be taken. No stem waits behind
  it, even if the GGA before it was old and had no fix.
- Lines are handled one at a time, so a slow save holds up those behind it. A stem or a question is
  judged by the positions that came before it, and by the permit and the clock when its turn comes.
- A datagram that takes over 10 seconds to save gets no reply, so the machine has to send it again.
- A leap second counts as the next day's first second.
- A GGA with a good time and another wrong field is ordered by that time, like any other.
- A GGA that has no readable time or is dated in the future withdraws the position, until one
  comes that's dated over 2 seconds after its arrival, since the machine's clock may be that far ahead.
  If it's dated up to a minute ahead, the next position also has to be dated after it.
- If the server's clock is set back, and a GGA arrives while the position is over 2 seconds ahead of it,
  the position is withdrawn, and the next has to be newer. If that would take over a minute, tracking
  starts afresh.
- If a position looked old when it came, and the server's clock is then set back, it may really be old,
  or the clock may have been fast. So a stem that would be logged waits for the next position, and a
  question gets `STOP,clock_mismatch`.
- For 12 hours after tracking starts afresh, a GGA isn't taken if it repeats one of the positions that
  were forgotten, or has the time of one that had no fix or was withdrawn. Any other old GGA that
  arrives when the clock shows its time can't be told from a new one, and nor can any after a restart.
- Through a step back of up to a minute, the clock that judges stems and questions doesn't go back past
  the last stem that was saved since the start.
- Past positions are kept for 61 minutes by their own times, which covers a stem's hour even if the
  server's clock is set back by a minute.
- Positions aren't saved. A start waits 2 seconds before it listens, and ignores any position
  that's dated before then. Stems are refused until a newer one arrives.
- A stem number is a whole number from 0 to 2^63 - 1, and leading zeros don't matter.
- Only GGA's first six fields are read. Times are kept to a millisecond, GGA's minutes to nine
  places, and a permit's degrees are rounded to nine.
- A sentence can't be split between datagrams. The replies to one datagram are sent as one.
- A permit's edges are straight in latitude and longitude. A boundary, whether the permit's, a block's
  or a zone's, has no holes, and can't cross or touch itself, or cross the 180th meridian. A permit's
  name may have 200 bytes.
- A zone's line may cross itself or repeat a corner. It never crosses the 180th meridian, so an edge
  from longitude 179 to -179 goes the long way around.
- Names that differ only in case are different, and a block may have the same name as a zone.
- A `boundary`, `blocks`, `point` or `line` that's `null` counts as left out.
- The server won't start without a valid permit. A new one is active once it has been checked, which
  can take seconds for tens of thousands of corners, or over a minute if they form a long zigzag.
- In the CSV files, a name that a spreadsheet would run as a formula has a `'` put before it. That can
  be a permit's, or a block's or a zone's that begins with a hyphen. Rows are ordered by the
  permit's name without it.
- A permit's rows that share a number are ordered by their stems' times of day.
- A CSV file counts as a log if it's UTF-8, has the headings `stem` and `felled_at`, and has a cell for
  each heading in every row. So an empty one is kept. Stems are compared as they're written.
- Only the server's user can read the data folder, including the CSV files.
