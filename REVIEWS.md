# Reviews

## 2027-01-06, at 0bdc1cd
**No bug was found.** All of this was tried on the built server:
- Each permit's own numbers, going back to a permit after a kill, the rows' order, and 21 odd names.
- 21 odd or broken permit files, links that were swapped, and permits of 50,000 corners.
- 13,500 points in, on and around 60 polygons in all hemispheres, and 768 at the limits of zones'
  margins, against separate models.
- Four senders at once, through 24 reloads of the permit and 8 kills. All 5,862 verdicts stood, and no
  number was logged twice under one permit.
- The largest stem number, full datagrams, a 17-second stall in one, an 8-minute outage replayed at
  several speeds, and 72,000 positions in one burst.
- Failing writes, a journal that was cut short, and a data folder that was linked, moved or replaced.

### For the owner to decide
Each of these was seen, and could hurt a user. They aren't counted as bugs, since they follow README.md
and NOTES.md, or need damage from outside. The permit is README.md's, and times are in seconds.

1. **Should a stem name its site?** Stem 1 was logged under `Stand 114`. Under `Stand 115`, with the
   machine far outside, a stem 1 with the same time got `LOGGED` and no row. So a new tree that
   matches an old one by chance goes unrecorded, lawful or not. This is NOTES.md's open question.
2. **Should a stem wait for a position that's at least as new?** The machine was 51.1 m from `nest` at
   T, and 49.5 m from it at T+3. A stem dated T+3 that overtook its GGA got `LOGGED` for good. One
   that came after the GGA got `no_cut_zone`. Until then, margins need `max_age_seconds` of driving too.
3. **Should a waiting stem outlast a later loss of fix?** In the replay of a 20-second outage, a lawful
   stem dated T+1 got `RETRY`. Sent again just after the GGA for T+2, which had quality 0, it got
   `REFUSED,no_fix` for good. Another dated T+1, sent after the replay, got `LOGGED`.
4. **Should a start overwrite a CSV file that has more rows than the store?** After 100 logged stems
   and a kill, the journal was cut to half its data, as a bad copy might be. The server started, said
   only that it had removed 125 bytes, and rewrote the harvest file with 43 rows. A cut of 1% lost one
   stem with no message. After a clean stop it refuses to start, and leaves the file.
5. **Should a failure to keep the CSV files be plainer?** A removed file stays missing, with no message,
   until that day's next stem or a start. If `log` is a link out of the data folder, nothing is
   written, which is printed once, and stems still get `LOGGED`.
6. **Should a question say when stems can't be saved?** It got `CLEAR` while they got `RETRY`. A tree
   that's felled then is lost if the server is restarted to mend the disk, as below.
7. **Should stems wait while a new permit is checked?** The old one stays active meanwhile. With 50,000
   corners, that took 4 seconds for a rectangle, and 30 for a zigzag.

Earlier tickets settled these, and they still happen:
- A lawful stem that got `RETRY` before a restart got `REFUSED,no_position` after it.
- One GGA with no time in a replay kept the rest from being taken, and a lawful stem got `no_fix`.
- A broken permit file leaves the old permit active, and any sender can report positions and stems.
