# Reviews

## 2027-01-06, at 0bdc1cd
**No bug was found.** All of this was tried on the built server:
- Each permit's own numbers, going back to a permit after a kill, the rows' order, and 21 odd names.
- 21 odd or broken permit files, links that were swapped, and permits of 50,000 corners.
- 13,500 points in, on and around 60 polygons in all hemispheres, and 768 at the limits of zones'
  margins, against separate models.
- Four senders at once, through 24 reloads of the permit and 8 kills. All 5,862 verdicts stood, and no
  number was logged twice under one permit.
- The largest stem number, full datagrams, a 17-second stall in one, an 8-minute outage replayed at
  several speeds, and 72,000 positions in one burst.
- Failing writes, a journal that was cut short, and a data folder that was linked, moved or replaced.

### For the owner to decide
Each of these was seen, and could hurt a user. They aren't counted as bugs, since they follow README.md
and NOTES.md, or need damage from outside. The permit is README.md's, and times are in seconds.

1. **Should a stem name its site?** Stem 1 was logged under `Stand 114`. Under `Stand 115`, with the
   machine far outside, a stem 1 with the same time got `LOGGED` and no row. So a new tree that
   matches an old one by chance goes unrecorded, lawful or not. This is NOTES.md's open question.
2. **Should a stem wait for a position that's at least as new?** The machine was 51.1 m from `nest` at
   T, and 49.5 m from it at T+3. A stem dated T+3 that overtook its GGA got `LOGGED` for good. One
   that came after the GGA got `no_cut_zone`. Until then, margins need `max_age_seconds` of driving too.
3. **Should a waiting stem outlast a later loss of fix?** In the replay of a 20-second outage, a lawful
   stem dated T+1 got `RETRY`. Sent again just after the GGA for T+2, which had quality 0, it got
   `REFUSED,no_fix` for good. Another dated T+1, sent after the replay, got `LOGGED`.
4. **Should a start overwrite a CSV file that has more rows than the store?** After 100 logged stems
   and a kill, the journal was cut to half its data, as a bad copy might be. The server started, said
   only that it had removed 125 bytes, and rewrote the harvest file with 43 rows. A cut of 1% lost one
   stem with no message. After a clean stop it refuses to start, and leaves the file.
5. **Should a failure to keep the CSV files be plainer?** A removed file stays missing, with no message,
   until that day's next stem or a start. If `log` is a link out of the data folder, nothing is
   written, which is printed once, and stems still get `LOGGED`.
6. **Should a question say when stems can't be saved?** It got `CLEAR` while they got `RETRY`. A tree
   that's felled then is lost if the server is restarted to mend the disk, as below.
7. **Should stems wait while a new permit is checked?** The old one stays active meanwhile. With 50,000
   corners, that took 4 seconds for a rectangle, and 30 for a zigzag.

Earlier tickets settled these, and they still happen:
- A lawful stem that got `RETRY` before a restart got `REFUSED,no_position` after it.
- One GGA with no time in a replay kept the rest from being taken, and a lawful stem got `no_fix`.
- A broken permit file leaves the old permit active, and any sender can report positions and stems.

## 2027-01-06, at 66225e1
**Three bugs were found.** The first two need rare conditions, and the third is harmless. This review
looked where the last one didn't. All of it was tried on the built server, with that process's clock
shifted where a case needed it:
- Midnight at a year's end, a leap second, both sides of the one-hour limit, clock steps from a day back
  to 400 days ahead, and starts in 1970 and 2039.
- Data folders that three earlier builds wrote, with every reason that they could save. Every row and
  verdict was kept. Going back to those builds was tried too.
- 200,000 stems over 400 days and 20 permits, and then a kill. It listened again in 2.5 seconds, wrote
  every row, used 41 MB, and took at most 15 ms for each of the next 1,000 stems.
- Switching permits just after a start, and after 70 seconds with a broken file.
- Two servers on one port or one folder, signals during a start, an error output that nobody reads,
  odd data paths and line endings, and datagrams of 0, 8,192 and 8,193 bytes.

### Bugs, worst first
The permit is README.md's unless another is given, and times are in seconds.

1. **Just after a start with a large permit, a switch to a small one is late, so trees outside it are
   logged.**
   - Input: start with README.md's rectangle, drawn with 25,000 corners along each of its south and
     north sides. Once it prints `listening on`, rename `Stand 115` over the file, with four corners at
     latitudes 61.508 to 61.512. Each second, send a GGA at (61.5, 24.5) and a new stem.
   - Right answer: `REFUSED,outside_permit` from about a second later. README.md says that the server
     checks every second, and NOTES.md only allows for the time to check the *new* permit.
   - What it did: 17 stems got `LOGGED`, for good, over 17 seconds. With a zigzag of 50,000 corners it
     was 29, even with a SIGHUP. The same switch took 1 second when it was made 15 seconds later, or
     from a circle of 50,000 corners. Unlike gap 7 above, the new permit here is tiny.
2. **If no GGA follows a step back of the server's clock, the old position is trusted again.**
   - Input: a GGA at (61.5, 24.5) and stem 1, both dated T. Set the server's clock back by 120, and send
     no more GGAs. Ask a question at once. After 120 seconds, ask again, and send stem 2, dated T+1.
   - Right answer: `STOP,clock_mismatch` both times, and `REFUSED,clock_mismatch`. NOTES.md says that
     after such a step "the position is withdrawn, and the next has to be newer".
   - What it did: `STOP,clock_mismatch`, but then `CLEAR` and `LOGGED`, from a position that had arrived
     two minutes before, with `max_age_seconds` 5. A step of 30 with no stem 1 did the same after 30
     seconds. When the GGA was repeated after that step, the position did stay withdrawn.
3. **README.md is wrong that a version without `block` and `zone` can't open a newer data folder.**
   - Input: log one stem under a plain `boundary`, stop, and start the build of 808039a on that folder.
   - Right answer: by README.md's "The log", it doesn't start.
   - What it did: it started, logged a stem, and rewrote the harvest file without `block`. No verdict was
     lost. It only refused a folder in which a stem had a block or a zone.

### For the owner to decide
Each of these was seen. They're numbered on from the last review's.

8. **Should a position age while the clock stands still?** After a stem was saved, the server's clock was
   set back by 30, and no more GGAs came. Questions got `CLEAR` for 33 seconds, and a stem got `LOGGED`
   after 30. NOTES.md has the clock stand still then, but also has the position withdrawn, as in bug 2.
9. **Should a restart remember the last position's time?** The machine was inside at T, and outside at
   T+1. The server was killed, and started with its clock 10 behind. A repeat of the GGA for T was then
   taken, and a stem dated T+1 got `LOGGED`.
10. **Should stems wait while the server's clock is wrong?** Started 40 ahead and put right at once, it
    refused every lawful stem for good for 40 seconds more, with `no_position`. While it was two hours
    ahead, one got `stale_position` for good. A computer that sets its clock after booting could do either.
11. **Should a stem that's dated in the future be refused?** With `max_age_seconds` 3,600, one that was 58
    minutes ahead got `LOGGED`, by where the machine was then. With 5, so did one that was 4.5 ahead.
    NOTES.md's limit of 2 seconds on the machine's clock is only applied to GGAs.
12. **Should a switch be noticed by the file's contents?** A permit with the old file's size and
    modification time, as from one archive, was missed with no message. That happened with `cp -p` over
    the file, which a SIGHUP mended, and with two renames within a second. One rename always worked.
13. **Should ignored lines be reported?** Sentences that ended in just CR, in LF CR, or with a space or
    a NUL after the checksum got no reply and no message. Nor did those behind an NMEA tag block. A
    machine that sends them logs nothing, and nobody is told why.

## Since then
The second review's three bugs and gaps 1, 3, 4, 7, 8 and 12 have been dealt with, as README.md and
NOTES.md now describe. The owner settled the other gaps as the program behaves.
