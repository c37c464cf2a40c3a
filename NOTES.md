# Notes

## Open questions about the spec
- **Who may send?** The spec names no sign-in, and NMEA has none. Anyone who can reach the port can
  report a position or use up a stem number, so the port belongs on a private network.
- **Is a refusal final?** Here it is. If a repeated datagram were judged again, a tree that was felled
  outside the permit would be logged once the machine had driven back in.
- **Should a broken or removed permit file stop the logging?** Here it doesn't, and trees are still
  logged under the last permit. So there's no way to revoke one but to replace it or stop the server.
- **Can the machine send two different GGAs with one time?** Here they conflict, so a machine with two
  receivers, or several reports a second and whole-second times, has most of its stems refused.
- **Can a sentence carry a date?** Here none does, and a time is taken as the nearest one to the
  server's clock. So a GGA that's replayed a whole day later is taken as new, and can get a stem
  logged. One that's 12 to 24 hours late looks early, and withdraws the position. And a tree with an
  earlier day's number and exact time is taken for a repeat.
- **Do stem numbers start again for each permit?** Here they don't. Otherwise a datagram that was
  repeated after a switch would count its tree twice.
- **May a report with no usable time cost stems?** Here it may. A GGA whose time is missing or
  unreadable could be the machine's last word, so it withdraws the position for about 2 seconds, even
  if it's really late or a repeat. A stem in that time is refused for good, since rule 1 comes first.
- **How far ahead can the machine's clock be?** Here 2 seconds. If it's further ahead, stems are
  refused, and rule 5 still holds up to a minute, though not across a restart or a GGA with no time.
  A time beyond that is taken for a mistake and forgotten, so that it can't stop a day's work.

## Rules that must always hold
1. A stem is logged only if the machine's latest position is recent, and both it and the stem's
   felling position are of a quality that the active permit accepts, and inside that permit's polygon.
2. A stem that passes every check in README.md is logged, however late within the hour it arrives.
   Any other stem is refused, and I'm told why.
3. No tree is counted twice, however often or late its datagram arrives.
4. A sentence with a bad checksum changes nothing.
5. A late or repeated position never replaces a newer one, and never looks fresher than it is. Nor
   does a report whose time shows it to be late or a repeat withdraw a good position.
6. Once the machine has been told a stem's verdict, that verdict is never lost or changed.

## Other rules
- Lines are handled one at a time, so a slow save holds up those behind it. A stem is judged by the
  positions that came before it, and by the permit and the clock when its turn comes.
- A datagram that takes over 10 seconds to save gets no reply, so the machine has to send it again.
- A leap second counts as the next day's first second.
- A GGA with a good time and another wrong field is ordered by that time, like any other.
- A GGA that has no readable time or is dated in the future withdraws the position, until one
  comes that's dated over 2 seconds after its arrival, since the machine's clock may be that far ahead.
  If it's dated up to a minute ahead, the next position also has to be dated after it.
- If the server's clock is set back, so that the position is over 2 seconds ahead of it, the position
  is withdrawn, and the next has to be newer. If that would take over a minute, tracking starts afresh.
- Positions aren't saved. A start waits 2 seconds before it listens, and ignores any position
  that's dated before then. Stems are refused until a newer one arrives.
- A stem number is a whole number from 0 to 2^63 - 1, and leading zeros don't matter.
- Only GGA's first six fields are read. Times are kept to a millisecond, GGA's minutes to nine
  places, and a permit's degrees are rounded to nine.
- A sentence can't be split between datagrams. The replies to one datagram are sent as one.
- A permit's edges are straight in latitude and longitude. Its boundary has no holes, and can't
  cross or touch itself, or cross the 180th meridian. Its file may have 4 MiB, and its name 200 bytes.
- The server won't start without a valid permit. A new one is active once it has been checked, which
  can take seconds for tens of thousands of corners, or over a minute if they form a long zigzag.
- In the CSV files, a permit name that a spreadsheet would run as a formula has a `'` put before it.
- Only the server's user can read the data folder, including the CSV files.
