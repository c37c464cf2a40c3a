# Harvester NMEA Stand Logger
This UDP server gives a logging contractor a record of the trees that a harvester felled within its
permit. The machine sends its positions as NMEA 0183 GGA sentences, and announces each stem, or felled
tree. The server logs a stem only if recent, trustworthy positions put the machine inside the permit
area, and the felling outside its no-cut zones. It refuses any other stem, and says why. Both kinds go
into CSV files, one of each for every day. The operator can also ask before felling.

Before you rely on it, read [what can cost a tree, or log a wrong one](#limits).

## Running it
In the project's folder, write a permit, and then build and start the server. Coordinates are in
decimal degrees, with north and east positive.

```sh
cat > permit.json <<'END'
{
  "name": "Stand 114",
  "accepted_qualities": [4, 5],
  "max_age_seconds": 5,
  "boundary": [
    { "latitude": 61.498, "longitude": 24.495 },
    { "latitude": 61.498, "longitude": 24.505 },
    { "latitude": 61.502, "longitude": 24.505 },
    { "latitude": 61.502, "longitude": 24.495 }
  ]
}
END
stet build
tmp/main --listen 127.0.0.1:10110 --permit permit.json --data data
```

It prints `listening on` after 2 seconds. Then play the machine, from bash in another terminal:

```sh
sentence() {
  local sum=0 byte
  for byte in $(printf %s "$1" | od -An -v -tu1); do sum=$((sum ^ byte)); done
  printf '$%s*%02X\r\n' "$1" "$sum"
}
exec 3<> /dev/udp/127.0.0.1/10110
sleep 1                              # A position has to be newer than the start.
now=$(date -u +%H%M%S)
sentence "GNGGA,$now,6130.000,N,02430.000,E,4,12,0.8,120.5,M,19.1,M,," >&3
sentence "PHRVS,17,$now" >&3
head -n 1 <&3                        # $PHRVR,17,LOGGED*4A
sleep 2; cat data/log/*-harvest.csv
```

That sends a position and stem 17, and prints the reply and the stem's row. Stop the server with
Ctrl-C or SIGTERM.

### The first start's messages
A first start prints two warnings. Neither stops the server, and each names an environment variable.
- **`DATA_THERE`.** The data folder is new, so the server starts with no stems. Set `DATA_THERE=1` for
  later starts. A wrong path or a missing disk then stops the server, which would otherwise begin an
  empty log.
- **`BACKUP_SENT`.** The server knows of no backup of its data, and says so at every start. If you back
  up with the program that `stet deploy backup` writes, set this to the folder where that leaves its
  receipt. `BACKUP_SENT=none` turns the warning off.

### Exit codes
| Code | Meaning |
|-|-|
| 0 | The server was asked to stop, and did so cleanly. |
| 1 | It failed for a reason that isn't below, such as a port that's in use. |
| 2 | A flag or the permit is wrong, this version can't use the data, or `DATA_THERE` is set and there's none. |
| 3 | Another server is using the data folder, or the data is older than its last backup. |
| 4 | The data folder is damaged. The CSV files are left as they were. |
| 101, 102 | It hit a bug, or ran out of memory. |
| 143 | A shutdown interrupted a write, which may or may not have been saved. |

## The permit
A permit is a JSON file with a `name` and the members below. The server won't start without a sound one.
- `accepted_qualities` has GGA's codes, from 1 to 9. The usual ones are 1 for plain GPS, 2 for
  differential, 4 for RTK fixed and 5 for RTK float.
- `max_age_seconds` is how old a position may be, from 1 to 3,600. It's 5 if it's left out.
- `boundary` lists the corners in order, in either direction. A point exactly on it is refused.
- `blocks` can take the place of `boundary`. It lists one or more, each with a `name` and a `boundary`,
  and they may touch or overlap. A position is inside the permit area if it's inside any block.
  Otherwise it's on the boundary if it's on any block's edge.
- `no_cut_zones` is optional. Each has a `name`, a `margin_metres` from 0 to 1,000, and exactly one of
  `point`, `line` (two or more corners, not closed) or `boundary`. Its corners have to be within
  latitudes ±80 and longitudes ±179. Zones may overlap, and reach outside the blocks.
- A block's or a zone's name has 1 to 24 ASCII letters, digits or hyphens. No two blocks, or two zones,
  share one.
- A `line` that ends where it began is accepted, and has no interior. **To protect the ground inside a
  ring, use `boundary`.**
- The file may have at most 4 MiB.

```json
"no_cut_zones": [
  { "name": "nest", "margin_metres": 50, "point": { "latitude": 61.501, "longitude": 24.5 } },
  {
    "name": "brook",
    "margin_metres": 15,
    "line": [{ "latitude": 61.499, "longitude": 24.496 }, { "latitude": 61.499, "longitude": 24.504 }]
  }
]
```

A zone covers its shape, a boundary's interior, and all ground at most the margin from them, on WGS 84.
A distance errs only towards refusing, by at most 1% of the margin plus 1 cm.

To switch permits, rename a new file over the old one. The server checks every second, or at SIGHUP,
and prints the active permit's name. If the new file has a mistake, it prints that, and the old
permit stays active.

Otherwise the old permit judges nothing from 2 seconds after the rename. Checking the new one can take
seconds if it has tens of thousands of corners. Meanwhile a new stem gets `RETRY`, a question gets
`STOP,checking_permit`, and GGAs and repeats are handled as usual. Contents that are already active,
or have been rejected since the start, aren't checked again, and hold nothing up.

Each permit has its own stem numbers, and two permits are the same exactly when their names are, byte
for byte. Correcting a permit under the same name frees no numbers, and going back to an earlier permit
carries on with its numbers, even after a restart. A stem that an earlier version saved counts under
the permit that its row names.

## The sentences
A datagram has at most 8,192 bytes, and one or more lines, which are separated by CR LF or just LF. A
line with a bad or missing checksum is ignored. So is one with anything before its `$` or after its
checksum, a second `$` or `*`, or a byte that isn't printable ASCII, and any sentence but these:

| Sentence | Meaning |
|-|-|
| `$GPGGA,…*hh` | A position, from any talker, such as GP or GN. It gets no reply. |
| `$PHRVS,17,093015.25*hh` | Stem 17 was felled at 09:30:15.25 UTC. The fraction is optional. |
| `$PHRVQ,7*hh` | May a tree be felled here and now? The number has a stem number's form, and is only echoed. |

The machine should send the same stem sentence again until it gets a verdict, which is on disk before
it's sent. A repeat, which has the same number and time, always gets the same one, whichever permit is
active by then. A new stem may be up to an hour late, but the latest position still has to be recent.
After an outage, the machine should send its positions in order. Its stems may come among them, since a
stem waits for its positions: where a new one would get `stale_position`, but is at most an hour old
and dated at most `max_age_seconds` after the latest position, it gets `RETRY`, and nothing is saved.
It waits in the same way if the last GGA that was taken had no fix, was unreadable or conflicted with
another, and is over `max_age_seconds` old. It doesn't if an undated or future GGA has come since.

Whenever a repeat's saved stem belongs to a permit other than the active one, it may really be a new
tree. So the server prints its number, that permit's name and its saved `felled_at`. Under the same
permit, nothing is printed.

| Reply | Meaning |
|-|-|
| `$PHRVR,17,LOGGED*hh` | The stem is in the harvest log. |
| `$PHRVR,17,REFUSED,reason*hh` | It isn't, and never will be. |
| `$PHRVR,17,RETRY*hh` | There's no verdict yet, because the stem is waiting for its positions or a permit's check, or saving failed. |

A question is judged afresh each time, in its turn among the lines, as a new stem dated at the latest
position's time. It changes nothing, and a later stem is judged as usual, whatever the answer was.

| Answer | Meaning |
|-|-|
| `$PHRVA,7,CLEAR*hh` | Such a stem would be logged. |
| `$PHRVA,7,STOP,reason*hh` | It wouldn't. A stale position gives `stale_position`, however old it is. |
| `$PHRVA,7,STOP,no_cut_zone,nest*hh` | It wouldn't, and `nest` is the first listed zone that covers the position. |
| `$PHRVA,7,STOP,checking_permit*hh` | A new permit is being checked. This comes before any other reason. |
| `$PHRVA,,STOP,unreadable_question*hh` | The question has a wrong field. |

## How a stem is judged
A stem's **felling position** is the newest GGA that's dated at or before the stem's time, of those
that the server has taken as its latest since it began to listen. If that GGA had no fix, was
unreadable, or was withdrawn before the next was taken, the stem gets the reason that stood just before
the next was taken.

A new stem's number is checked first, then the latest position, and then the felling position, each
in the order below. The first failure is its reason. Both positions are judged by the permit that's
active when the stem is handled.

| Reason | Meaning |
|-|-|
| `number_in_use` | An earlier stem, logged or refused, was judged under the active permit with this number and another time. |
| `no_position` | No position is dated after the server began to listen, or there's no felling position. |
| `no_fix` | The GGA has quality 0. |
| `unreadable_position` | The GGA has a right checksum and a wrong field. |
| `conflicting_positions` | Two GGAs have the same time, and differ. |
| `clock_mismatch` | A GGA was dated over 2 seconds ahead of the server's clock, or that was set back. |
| `stale_position` | The latest position is older than `max_age_seconds`. |
| `stem_time_mismatch` | The stem is dated more than that after either position, or over an hour before the server's clock. |
| `unaccepted_quality` | The permit doesn't accept the position's quality. |
| `on_boundary`, `outside_permit` | The position isn't inside the permit area. |
| `no_cut_zone` | A zone covers the felling position. The machine may drive through one, so this doesn't apply to the latest position. |
| `clock_mismatch` | All else passes, but the latest position is over `max_age_seconds` plus 2 seconds old, in time that has really passed. |
| `unreadable_stem` | The stem sentence has a wrong field. This reply has no number, and the refusal is printed and not saved. |

That last check of the age only matters after the server's clock has been set back. It counts from when
the position was taken, and a repeat of its GGA doesn't renew it. If the position only fails once you
add how old it looked when it came, the clock may just have been fast then. So a stem gets `RETRY`
until the next position, and a question gets `STOP,clock_mismatch`.

After a GGA that has no readable time or is dated too far ahead, its reason stands for about 2
seconds more, since a position in that time may be an older one. NOTES.md has the exact rule.

## The log
The verdicts are saved in the `--data` folder. About a second later they're copied to
`log/DATE-harvest.csv` and `log/DATE-refused.csv` there, by the UTC day on which they were judged.
Both have these columns, and the second adds `reason` and `zone`:

    stem,felled_at,judged_at,permit,position_at,latitude,longitude,quality,
    felled_position_at,felled_latitude,felled_longitude,felled_quality,block

Each permit's rows are together, ordered by the permit's name, byte by byte, and then by number.

The four from `position_at` show the latest position, and the next four the felling position, whatever
the verdict. Those are empty if there's no felling position, if it had no fix, was unreadable or was
withdrawn, if the stem was over an hour old, or if it was saved by a version without these columns.

`block` names the first listed block that the row's felling position is inside, whatever the verdict.
It's empty if there's none, if the permit had a plain `boundary`, or in a row from an earlier version.
`zone` is only filled for `no_cut_zone`, and names the first listed zone that covers that position.
A version without those two columns can't open a data folder in which a stem has a block or a zone.

The server overwrites those files, and writes them all again when it starts, so edit only a copy. A
file that's removed stays missing, with no message, until that day's next stem or a start. If the files
can't be written, as when `log` is a link out of the data folder, that's printed once. Stems are still
saved then, and get `LOGGED`.

A damaged data folder may have lost stems that a file still lists. So the first time after a start that
a file would be replaced, it's kept if it lists a stem, by number and `felled_at`, that the new one
lacks, or if it can't be read as a log. It's renamed by adding `.kept-1`, or the first such number
that's free, and that name is printed. The server never changes or removes a kept file. If a file can't
be kept, that's printed, and it isn't replaced until it can be.

## Limits
A verdict is final, so each of these can leave the log wrong for good. Three things help the most:
**keep the server's clock right,** as with NTP, from before it starts, **keep its port on a private
network,** and have the machine **send its times with milliseconds.**

### A wrong tree can be logged
- **A zone's margin needs the crane's reach, plus `max_age_seconds` of driving.** Positions are the
  antenna's, and not the tree's. And a stem that overtakes its own GGA is judged by an earlier one,
  wherever the machine has driven since. Allow for both at the permit's boundary too.
- A stem's time isn't checked for being in the future. One that's dated up to `max_age_seconds` after
  the latest position is judged by that position.
- A broken, unreadable or removed permit file leaves the old permit active. To revoke one, replace it
  or stop the server. A file that's replaced again within a second may never be seen.
- An old GGA can pass for a new one if it arrives when the server's clock shows its time. That can
  happen after the clock is set back, after a restart with the clock behind, or a whole day late, since
  no sentence has a date. A stem that's 24 to 25 hours late is likewise judged by today's positions.
- There's no sign-in, so anyone who can reach the port can report a position or use up a stem number.

### A lawful tree can be lost
- **An old site's stem that first arrives after a switch uses up a number at the new site.** The new
  permit judges it, and the new site's own stem with that number gets `number_in_use`. So let every
  stem get its verdict before you switch.
- **A new tree with an earlier stem's number and time of day is taken for a repeat,** even days later or
  at another site. It gets that stem's verdict, lawful or not, and no row.
- Sites whose permits share a name also share their stem numbers, so give each a name of its own.
- A stem that got `RETRY` leaves no trace, so another tree can take its number meanwhile. Any stem
  that's still without a verdict after an hour is refused.
- A restart forgets every position, and so does setting the server's clock back by about a minute or
  more. A tree that was felled before then and has no verdict yet is refused. A question doesn't try
  the disk, so it can get `CLEAR` while stems can't be saved, and a restart then loses those trees.
- The latest position has to pass too, so a late stem is refused if the machine has since left the
  permit area, or has just lost its fix. A GGA that arrives after a newer one doesn't fill a gap.
- A GGA that has no readable time, or is dated over 2 seconds ahead, withdraws the position for at
  least 2 seconds. That costs the trees without a verdict from the last GGA that was taken until the
  next. In a replay, the rest of the backlog then comes too late to be taken.
- Two different GGAs with one time conflict, and stems are refused. They can come from two receivers,
  or from several reports a second with whole-second times.
- Stems don't wait for a wrong clock to be put right. A server that starts 40 seconds ahead and is
  corrected at once refuses them for 40 seconds more. One that's hours ahead refuses them all.
- An ignored line gets no reply, and nothing is printed. So a machine logs nothing if it sends a tag
  block before each sentence, or a space or a NUL after it. Sentences that are separated by just CR are
  ignored too, and so are those that follow LF CR.

## What's proved, and what's tested
`stet prove --thorough` checks the proofs, and `stet test --thorough --scripts` runs the tests.

### Proved
These hold for every input, if the store and the other libraries do what they say. They go by the
sentences that have arrived and the times in them, so the limits above still apply.
- **Reading.** A datagram's lines are handled in order, and their fields are read as they're written. A
  line with a bad checksum doesn't change the position, announce a stem or get a reply.
- **Positions.** Unless the server's clock is set back, a position is only replaced by a newer one, and
  a GGA that's dated before it, or repeats it, changes nothing. A stem from the last hour gets the
  felling position that's described above. Only taking a GGA renews a position's real age.
- **Verdicts.** A new stem's verdict is `LOGGED` exactly when the permit may judge and it passes every
  check under "How a stem is judged". A refusal gives the first check that failed. A stem only gets
  `RETRY` if it's waiting for its positions or its permit, or if saving failed.
- **Permits.** A permit has the name, qualities, age, blocks and zones that were decoded from its file.
  It may only judge if that file was noted as seen in the last 2 seconds, with nothing new to check.
  Nothing that's received can switch it.
- **Questions.** A question doesn't change the positions, the permit or the saved stems. It's judged by
  the same checks as a stem with an unused number that's dated at the latest position's time.
- **Records.** A reply gives the verdict that was handed to the store, and a repeat gets its first
  verdict and no row. No change alters or removes a verdict, or logs a number twice under one permit.
- **Files.** When a CSV file is written, it lists its day's stems of its kind, once each and in order,
  with each value under its heading. The first time after a start, a file is only overwritten if a
  comparison found no stem that would be lost. Writing a day's files overwrites no other file.
- **Crashes.** Parsing a sentence, tracking, and checking positions against a permit never crash.

### Only tested
All the rest is only tested, including these parts that the proofs lean on:
- **Distances.** The distance to a zone is compared with a slow model of WGS 84.
- **Permit files.** Tests cover decoding the JSON, converting degrees, refusing mistakes such as a
  boundary that crosses itself, noticing a new file, and making its permit the active one.
- **Clocks.** Tests cover the wait at a start, that stems and questions go by one clock, and that
  tracking recovers from a step back without taking a repeated GGA for a new one.
- **Saving.** Tests show that a verdict is on disk before its reply, that it survives a crash, a power
  failure or a full disk, and that earlier versions' data folders still open.
- **CSV files.** Tests cover keeping them up to date, their names, how degrees are written, and the
  comparison that decides whether to keep one.
- **Replies and messages.** Tests cover receiving datagrams, sending replies, the reasons' words and
  what's printed.
- **Speed.** One stem or question takes under 20 ms with 50,000 corners. An hour of positions at 20 a
  second doesn't slow a reply, as slow/history.py shows when it's run by hand.
