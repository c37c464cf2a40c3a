# Harvester NMEA Stand Logger
This UDP server gives a logging contractor a record of the trees that a harvester felled within its
permit. The machine sends its positions as NMEA 0183 GGA sentences, and announces each stem, or felled
tree. The server logs a stem only if recent, trustworthy positions put the machine inside the permit
area, and the felling outside its no-cut zones. It refuses any other stem, and says why. Both kinds go
into CSV files, one of each for every day. The operator can also ask before felling.

Before you rely on it, read [what can cost a tree, or log a wrong one](#limits).

## Running it
In the project's folder, write a permit, and then build and start the server. Coordinates are in
decimal degrees, with north and east positive.

```sh
cat > permit.json <<'END'
{
  "name": "Stand 114",
  "accepted_qualities": [4, 5],
  "max_age_seconds": 5,
  "boundary": [
    { "latitude": 61.498, "longitude": 24.495 },
    { "latitude": 61.498, "longitude": 24.505 },
    { "latitude": 61.502, "longitude": 24.505 },
    { "latitude": 61.502, "longitude": 24.495 }
  ]
}
END
stet build
tmp/main --listen 127.0.0.1:10110 --permit permit.json --data data
```

It prints `listening on` after 2 seconds. Then play the machine, from bash in another terminal:

```sh
sentence() {
  local sum=0 byte
  for byte in $(printf %s "$1" | od -An -v -tu1); do sum=$((sum ^ byte)); done
  printf '$%s*%02X\r\n' "$1" "$sum"
}
exec 3<> /dev/udp/127.0.0.1/10110
sleep 1                              # A position has to be newer than the start.
now=$(date -u +%H%M%S)
sentence "GNGGA,$now,6130.000,N,02430.000,E,4,12,0.8,120.5,M,19.1,M,," >&3
sentence "PHRVS,17,$now" >&3
head -n 1 <&3                        # $PHRVR,17,LOGGED*4A
sleep 2; cat data/log/*-harvest.csv
```

That sends a position and stem 17, and prints the reply and the stem's row. Stop the server with
Ctrl-C or SIGTERM.

### The first start's messages
A first start prints two warnings. Neither stops the server, and each names an environment variable.
- **`DATA_THERE`.** The data folder is new, so the server starts with no stems. Set `DATA_THERE=1` for
  later starts. A wrong path or a missing disk then stops the server, which would otherwise begin an
  empty log.
- **`BACKUP_SENT`.** The server knows of no backup of its data, and says so at every start. If you back
  up with the program that `stet deploy backup` writes, set this to the folder where that leaves its
  receipt. `BACKUP_SENT=none` turns the warning off.

### Exit codes
| Code | Meaning |
|-|-|
| 0 | The server was asked to stop, and did so cleanly. |
| 1 | It failed for a reason that isn't below, such as a port that's in use. |
| 2 | A flag or the permit is wrong, this version can't use the data, or `DATA_THERE` is set and there's none. |
| 3 | Another server is using the data folder, or the data is older than its last backup. |
| 4 | The data folder is damaged. The CSV files are left as they were. |
| 101, 102 | It hit a bug, or ran out of memory. |
| 143 | A shutdown interrupted a write, which may or may not have been saved. |

## The permit
A permit is a JSON file with a `name` and the members below. The server won't start without a sound one.
- `accepted_qualities` has GGA's codes, from 1 to 9. The usual ones are 1 for plain GPS, 2 for
  differential, 4 for RTK fixed and 5 for RTK float.
- `max_age_seconds` is how old a position may be, from 1 to 3,600. It's 5 if it's left out.
- `boundary` lists the corners in order, in either direction. A point exactly on it is refused.
- `blocks` can take the place of `boundary`. It lists one or more, each with a `name` and a `boundary`,
  and they may touch or overlap. A position is inside the permit area if it's inside any block.
  Otherwise it's on the boundary if it's on any block's edge.
- `no_cut_zones` is optional. Each has a `name`, a `margin_metres` from 0 to 1,000, and exactly one of
  `point`, `line` (two or more corners, not closed) or `boundary`. Its corners have to be within
  latitudes ±80 and longitudes ±179. Zones may overlap, and reach outside the blocks.
- A block's or a zone's name has 1 to 24 ASCII letters, digits or hyphens. No two blocks, or two zones,
  share one.
- A `line` that ends where it began is accepted, and has no interior. **To protect the ground inside a
  ring, use `boundary`.**
- The file may have at most 4 MiB.

```json
"no_cut_zones": [
  { "name": "nest", "margin_metres": 50, "point": { "latitude": 61.501, "longitude": 24.5 } },
  {
    "name": "brook",
    "margin_metres": 15,
    "line": [{ "latitude": 61.499, "longitude": 24.496 }, { "latitude": 61.499, "longitude": 24.504 }]
  }
]
```

A zone covers its shape, a boundary's interior, and all ground at most the margin from them, on WGS 84.
A distance errs only towards refusing, by at most 1% of the margin plus 1 cm. **Positions are the
antenna's, and not the tree's, so add the crane's reach to each margin.**

To switch permits, rename a new file over the old one. The server checks every second, or at SIGHUP,
and prints the active permit's name. If the new file has a mistake, it prints that, and **the old
permit stays active**.

Otherwise the old permit judges nothing from 2 seconds after the rename. Checking the new one can take
seconds if it has tens of thousands of corners. Meanwhile a new stem gets `RETRY`, a question gets
`STOP,checking_permit`, and GGAs and repeats are handled as usual. Contents that are already active,
or have been rejected since the start, aren't checked again, and hold nothing up.

Each permit has its own stem numbers, and two permits are the same exactly when their names are, byte
for byte. So **give each site a name of its own.** Correcting a permit under the same name frees no
numbers, and going back to an earlier permit carries on with its numbers, even after a restart. A stem
that an earlier version saved counts under the permit that its row names.

## The sentences
A datagram has one or more lines, and at most 8,192 bytes. A line with a bad or missing checksum is
ignored. So is one with a second `$` or `*` or a byte that isn't printable ASCII, and any sentence
but these:

| Sentence | Meaning |
|-|-|
| `$GPGGA,…*hh` | A position, from any talker, such as GP or GN. It gets no reply. |
| `$PHRVS,17,093015.25*hh` | Stem 17 was felled at 09:30:15.25 UTC. The fraction is optional. |
| `$PHRVQ,7*hh` | May a tree be felled here and now? The number has a stem number's form, and is only echoed. |

The machine should send the same stem sentence again until it gets a verdict, which is on disk before
it's sent. A repeat, which has the same number and time, always gets the same one, whichever permit is
active by then. A new stem may be up to an hour late, but the latest position still has to be recent.
After an outage, the machine should send its positions in order. Its stems may come among them, since a
stem waits for its positions: where a new one would get `stale_position`, but is at most an hour old
and dated at most `max_age_seconds` after the latest position, it gets `RETRY`, and nothing is saved.
It waits in the same way if the last GGA that was taken had no fix, was unreadable or conflicted with
another, and is over `max_age_seconds` old. It doesn't if an undated or future GGA has come since.

A sentence names no permit and no date, so **a new tree with an earlier stem's number and time of day is
taken for a repeat,** even days later or at another site. It gets that stem's verdict, and no row. Have
the machine **send its times with milliseconds,** which makes that far less likely. Whenever a repeat's
saved stem belongs to a permit other than the active one, the server prints its number, that permit's
name and its saved `felled_at`. Under the same permit, nothing is printed.

| Reply | Meaning |
|-|-|
| `$PHRVR,17,LOGGED*hh` | The stem is in the harvest log. |
| `$PHRVR,17,REFUSED,reason*hh` | It isn't, and never will be. |
| `$PHRVR,17,RETRY*hh` | There's no verdict yet, because the stem is waiting for its positions or a permit's check, or saving failed. |

A question is judged afresh each time, in its turn among the lines, as a new stem dated at the latest
position's time. It changes nothing, and a later stem is judged as usual, whatever the answer was.

| Answer | Meaning |
|-|-|
| `$PHRVA,7,CLEAR*hh` | Such a stem would be logged. |
| `$PHRVA,7,STOP,reason*hh` | It wouldn't. A stale position gives `stale_position`, however old it is. |
| `$PHRVA,7,STOP,no_cut_zone,nest*hh` | It wouldn't, and `nest` is the first listed zone that covers the position. |
| `$PHRVA,7,STOP,checking_permit*hh` | A new permit is being checked. This comes before any other reason. |
| `$PHRVA,,STOP,unreadable_question*hh` | The question has a wrong field. |

## How a stem is judged
A stem's **felling position** is the newest GGA that's dated at or before the stem's time, of those
that the server has taken as its latest. That has limits:
- A GGA that arrives after a newer one isn't taken, and doesn't fill a gap.
- Only GGAs since the server began to listen count. A restart forgets them all, and so does tracking
  starting afresh, after the server's clock is set back by about a minute or more. A tree that was
  felled before then and has no verdict yet is refused.
- If the GGA had no fix, was unreadable, or was withdrawn before the next was taken, the stem gets the
  reason that stood just before the next was taken.

A new stem's number is checked first, then the latest position, and then the felling position, each
in the order below. The first failure is its reason. Both positions are judged by the permit that's
active when the stem is handled.

| Reason | Meaning |
|-|-|
| `number_in_use` | An earlier stem, logged or refused, was judged under the active permit with this number and another time. |
| `no_position` | No position is dated after the server began to listen, or there's no felling position. |
| `no_fix` | The GGA has quality 0. |
| `unreadable_position` | The GGA has a right checksum and a wrong field. |
| `conflicting_positions` | Two GGAs have the same time, and differ. |
| `clock_mismatch` | A GGA was dated over 2 seconds ahead of the server's clock, or that was set back. |
| `stale_position` | The latest position is older than `max_age_seconds`. |
| `stem_time_mismatch` | The stem is dated more than that after either position, or over an hour before the server's clock. |
| `unaccepted_quality` | The permit doesn't accept the position's quality. |
| `on_boundary`, `outside_permit` | The position isn't inside the permit area. |
| `no_cut_zone` | A zone covers the felling position. The machine may drive through one, so this doesn't apply to the latest position. |
| `clock_mismatch` | All else passes, but the latest position is over `max_age_seconds` plus 2 seconds old, in time that has really passed. |
| `unreadable_stem` | The stem sentence has a wrong field. This reply has no number, and the refusal is printed and not saved. |

That last check of the age only matters after the server's clock has been set back. It counts from when
the position was taken, and a repeat of its GGA doesn't renew it. If the position only fails once you
add how old it looked when it came, the clock may just have been fast then. So a stem gets `RETRY`
until the next position, and a question gets `STOP,clock_mismatch`.

After a GGA that has no readable time or is dated too far ahead, its reason stands for about 2
seconds more, since a position in that time may be an older one. NOTES.md has the exact rule.

## The log
The verdicts are saved in the `--data` folder. About a second later they're copied to
`log/DATE-harvest.csv` and `log/DATE-refused.csv` there, by the UTC day on which they were judged.
Both have these columns, and the second adds `reason` and `zone`:

    stem,felled_at,judged_at,permit,position_at,latitude,longitude,quality,
    felled_position_at,felled_latitude,felled_longitude,felled_quality,block

Each permit's rows are together, ordered by the permit's name, byte by byte, and then by number.

The four from `position_at` show the latest position, and the next four the felling position, whatever
the verdict. Those are empty if there's no felling position, if it had no fix, was unreadable or was
withdrawn, if the stem was over an hour old, or if it was saved by a version without these columns.

`block` names the first listed block that the row's felling position is inside, whatever the verdict.
It's empty if there's none, if the permit had a plain `boundary`, or in a row from an earlier version.
`zone` is only filled for `no_cut_zone`, and names the first listed zone that covers that position.
A version without those two columns can't open a data folder in which a stem has a block or a zone.

The server overwrites those files, and writes them all again when it starts, so edit only a copy.

A damaged data folder may have lost stems that a file still lists. So the first time after a start that
a file would be replaced, it's kept if it lists a stem, by number and `felled_at`, that the new one
lacks, or if it can't be read as a log. It's renamed by adding `.kept-1`, or the first such number
that's free, and that name is printed. The server never changes or removes a kept file. If a file can't
be kept, that's printed, and it isn't replaced until it can be.

## What's proved, and what's tested
These are proved for every input, taking the word of the store and the other libraries for what
they do. "The position" is the latest one that the server has taken. Two limits apply throughout:
- The rules go by the GGAs that have arrived. A stem that overtakes its own GGA is judged by an earlier
  one, up to `max_age_seconds` before it, wherever the machine has driven since.
- No sentence has a date, so a time is taken as the nearest one to the server's clock. "Newer", "recent"
  and "an hour old" can be wrong for a sentence that's over 12 hours late.

**Reading**
- A line with a bad checksum doesn't change the position, announce a stem or get a reply.
- A line with a right checksum is always read, unless it has a second `$` or `*` or a byte that isn't
  printable ASCII.
- A GGA's time, coordinates, hemispheres and quality, a stem's number and time, and a question's
  number are read just as they're written, to a millisecond and to nine places of a minute. A
  well-formed one is always read, and any other is unreadable. A GGA with quality 0 means no fix, even
  with a bad time or coordinates.
- A GGA keeps its time even if another of its fields is wrong.
- A datagram's lines are handled in order, and none is skipped.

**Tracking,** unless the server's clock is set back
- A position keeps the time in its report, and is only replaced by a newer one. A newer one is always
  taken, unless it's dated over 2 seconds ahead, or within a wait that's described below.
- A report that's dated before the position, or repeats it, changes nothing. Any other report replaces
  or withdraws it, and the reason for a withdrawal is true.
- After a start, the server waits for a position that's dated over 2 seconds later. So one from before
  the start can't get in, if the machine's clock is at most that far ahead. Noting the start's time is
  only tested.
- It waits in the same way after a GGA arrives that has no readable time, or is dated over 2 seconds
  ahead. If that GGA is at most a minute ahead, the next position also has to be dated after it.
- A stem's felling position is the newest GGA that was taken and isn't dated after it. If that was
  withdrawn before the next was taken, it stays withdrawn. A restart forgets every position. Otherwise
  none is forgotten while a stem from the last hour could need it.
- The positions that are kept span 61 minutes at most, apart from the oldest and the latest.

**Real age,** whatever the server's clock does
- A position's real age counts from when the tracker took it, by a clock that can't be set back. A
  report that isn't taken as newer never renews it. **That a repeat isn't taken for a new report after
  tracking has started afresh is only tested.**

**Judging**
- Each new stem is judged by the positions that the last GGA left, and by the permit that's active when
  its line is handled. Nothing else saves a stem, and nothing that's received can switch the permit.
- A permit only judges if its file was looked at in the last 2 seconds, and no new contents were waiting
  to be checked when the line's turn came. Otherwise a new stem waits, with nothing saved, and a repeat
  gets its verdict. **Looking at the file, and noting what's new and when, is only tested.** The next
  rules are for a permit that may judge.
- Its number is in use exactly when a saved stem, logged or refused, has that number and the active
  permit's name. So no new stem gets `number_in_use` because of another permit's stems.
- It's logged exactly when all of these hold:
  - Its number is unused, and it's at most an hour old.
  - The position is recent by the server's clock. Its real age is at most `max_age_seconds` plus 2
    seconds, with or without how old it looked when it came.
  - Both the position and the felling position are of an accepted quality, inside the boundary or a
    block, and dated at most `max_age_seconds` before the stem.
  - No zone covers the felling position.
- If it's refused, the reason is the first check that fails. For `no_cut_zone`, the zone is the first
  listed that covers the felling position.
- It waits, with nothing saved, in just these cases:
  - The last GGA that was taken, with a fix or not, is over `max_age_seconds` old, and hasn't been
    withdrawn for an undated or future one, or for a step back of the clock. The stem's number is unused,
    and it's at most an hour old and dated at most `max_age_seconds` after that GGA.
  - It would be logged, but for how old the position looked when it came.
- "Inside" is exact: off the boundary, with an odd number of crossings due east. A point that's
  further north, south, east or west than every corner is never inside.
- A zone covers a point exactly when that's inside or on its boundary, or is measured to be within the
  margin of its point or any one of its edges. **The measuring is only tested.**
- Once its file has been decoded, a permit has that file's name, qualities and age, and all its blocks
  and zones in order, each with its name, its corners in order and any margin. Converting a corner's
  degrees is only tested.
- Parsing a sentence, tracking, and checking positions against the permit never crash. For the rest,
  such as checking a stem's number and saving it, that's only tested.

**Asking**
- A question gets `checking_permit` if the permit may not judge, by the same rule as for a stem.
- Any other is judged by the same checks as a stem with an unused number that's dated at the
  position's time, and by the same positions and permit. It gets `CLEAR` exactly when those pass, and
  otherwise the first reason, with any zone's name. That both go by the same clock is only tested.
- A question doesn't change the positions, the permit or the saved stems.

**Recording**

These rules cover the change that's handed to the store. **That the change is then kept, and is on disk
before the reply, is only tested.**
- A stem is saved with the positions, permit name and times that it was judged by, except that one
  that's over an hour old has no felling position. Its block is the first listed that its saved
  felling position is inside.
- Its answer is the verdict in that change, and is `RETRY` only if it waits or saving failed.
- An unreadable stem is always refused, and a line that isn't a stem or a question gets no reply.
- A stem with a saved stem's number and time of day is a repeat. It gets that stem's verdict and no row,
  on any day and under any permit, **even if it's really another tree.**
- No change to the saved data alters or removes a verdict, its block or its zone. None logs a number
  twice under one permit. Both rules are also checked at every save.
- When a day's harvest file is written, it lists each stem that was logged that day, once, and no
  others, with each saved value under its heading, in the order of their permits' names and then their
  numbers. The same goes for the refused stems' file. A name gains a `'` where a spreadsheet could take
  it for a formula.
- The first time after a start, a file is only replaced if it's missing, has been renamed, or was found
  to list no stem that the new one lacks. **Comparing the two is only tested.** Writing a day's files
  overwrites or renames nothing else, and a rename never replaces a file.

The rest is only tested:
- Decoding a permit's JSON, accepting a sound boundary and refusing one that crosses itself, and
  making the file's permit the active one, at a start or when it's replaced.
- That stems only wait for a permit while there are new contents to check.
- Refusing a bad or repeated name, an empty `blocks`, and a zone's margin or corner that's out of range.
- That a distance errs only towards refusing, by at most 1% of the margin plus 1 cm. It's compared with
  a slow model of WGS 84, for edges of every length, up to the limits of latitude and margin.
- That a repeat of another permit's stem is printed.
- That every datagram is handled, the words for the reasons, and framing and sending the replies.
- That every day's files are written and kept up to date, their names and the kept files', and how
  degrees are written.
- That tracking recovers after the server's clock is set back, and that the server doesn't listen
  until it can take a position.
- That verdicts survive crashes, power failures and a full disk, and that data folders from before
  felling positions, from before blocks, and from when all permits shared their numbers, still open.
- That a reply takes under 20 ms with 50,000 corners. That's for one stem or question, and a datagram
  with several takes that much longer.
- That an hour of positions at 20 a second doesn't slow a reply. slow/history.py times that, by hand.
