# Notes

## Rules that must always hold
1. A stem is logged only if the machine's latest position is recent, both it and the stem's felling
   position are of a quality that the active permit accepts and inside its boundary or one of its
   blocks, and none of its zones covers the felling position.
2. A stem that passes every check in README.md is logged, however late within the hour it arrives. One
   that waits for its positions or a permit's check, as README.md describes, gets `RETRY` and isn't
   saved. Any other is refused, and I'm told why.
3. No tree is counted twice, however often or late its datagram arrives.
4. Each permit has its own stem numbers. No two of its logged stems share one, and no new stem gets
   `number_in_use` because of another permit's. Two permits are the same exactly when their names are,
   byte for byte.
5. Once the machine has been told a stem's verdict, that verdict is never lost or changed, and it keeps
   its block and zone, whatever permit follows.
6. A late or repeated position never replaces a newer one or looks fresher than it is, and setting the
   clock back never revives one that has aged. Nor does a report whose time shows it to be late or a
   repeat withdraw a good position.
7. A sentence with a bad checksum changes nothing.
8. A question changes nothing, and gets `CLEAR` exactly when a new stem that's dated at the latest
   position's time would be logged.
9. A permit logs nothing from 2 seconds after I rename a sound one over it.

## Other rules

### Datagrams and sentences
- A sentence can't be split between datagrams. The replies to one datagram are sent as one.
- Lines are handled one at a time, so a slow save holds up those behind it. A stem or a question is
  judged by the positions that came before it, and by the permit and the clock when its turn comes.
- A datagram that takes over 10 seconds to save gets no reply, so the machine has to send it again.
- A stem number is a whole number from 0 to 2^63 - 1, and leading zeros don't matter.
- Only GGA's first six fields are read. Times are kept to a millisecond, and minutes of arc to nine
  places.

### Times and the order of positions
- A time is taken as the nearest one to the server's clock, so a GGA that's 12 to 24 hours late looks
  early. A leap second counts as the next day's first second.
- A GGA with a good time and another wrong field is ordered by that time, like any other.
- After a GGA that has no readable time or is dated too far ahead, the next position has to be dated
  over 2 seconds after its arrival, since the machine's clock may be that far ahead. That's so even if
  the GGA was really late or a repeat.
- If that GGA was dated up to a minute ahead, the next position also has to be dated after it. So rule 6
  holds for a machine whose clock is that far ahead, though not across a restart or a GGA with no time.

### When the server's clock is set back
- If a GGA arrives while the position is over 2 seconds ahead of the clock, the position is withdrawn,
  and the next has to be newer. If that would take over a minute, tracking starts afresh.
- For 12 hours after tracking starts afresh, or until a restart, a GGA isn't taken if it repeats one of
  the positions that were forgotten, or has the time of one that had no fix or was withdrawn.
- Through a step back of up to a minute, the clock that judges stems and questions doesn't go back past
  the last stem that was saved since the start.
- Past positions are kept for 61 minutes by their own times, which covers a stem's hour through such a
  step.

### Permits
- A permit's name may have 200 bytes. Names that differ only in case are different, and a block may have
  the same name as a zone.
- Degrees are rounded to nine places, and edges are straight in latitude and longitude.
- A boundary, whether the permit's, a block's or a zone's, has no holes, and can't cross or touch
  itself, or cross the 180th meridian.
- A zone's line may cross itself or repeat a corner. It never crosses the 180th meridian, so an edge
  from longitude 179 to -179 goes the long way around.
- A `boundary`, `blocks`, `point` or `line` that's `null` counts as left out.

### Switching permits
- A mistake is printed once for each change to the permit file, and at SIGHUP.
- A check can take over a minute if tens of thousands of corners form a long zigzag.
- If the file is replaced during a check, the newest contents are checked first. If they have a
  mistake, the check that they interrupted starts again, and stems go on waiting, so that rule 9 holds.
- During a check, a repeat is only printed if it isn't the old permit's.
- A permit file that's a pipe is only read at the start.

### The CSV files
- A name that a spreadsheet would run as a formula has a `'` put before it. That can be a permit's, or a
  block's or a zone's that begins with a hyphen. Rows are ordered by the permit's name without it.
- A permit's rows that share a number are ordered by their stems' times of day.
- A file counts as a log if it's UTF-8, has the headings `stem` and `felled_at`, and has a cell for each
  heading in every row. So an empty one is kept. Stems are compared as they're written.
- Only the server's user can read the data folder, including these files.
