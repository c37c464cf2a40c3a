// The CSV files that the contractor reads.
import server/scenarios {
  becomes_true, checkpoint, main_host, move_clock, power_loss, read_file, read_file_bytes,
  remove_file, send_sigterm, start, udp_connect_to, wait, write_file,
}
import ../nmea
import ../samples { west_permit, zoned_permit }
import ./harness {
  Kind, announce, endings_in, expect_logged, first_day, gga, hhmmss, in_next_stand, inside,
  log_columns, log_path, log_rows, now, numbers_in, outside, positions_in, reply, send, spot, stem,
  stem_at, stems_in, switch_to, with_permit, with_server, with_stand,
}

with scenarios

test "both files have the felling position's columns straight after the latest position's" {
  with_stand(t => {
    _ = announce(1, t)
    wait(2s)
    heading = "stem,felled_at,judged_at,permit,position_at,latitude,longitude,quality,"
      + "felled_position_at,felled_latitude,felled_longitude,felled_quality,block"
    for (kind, expected) in [(Kind.harvest, heading), (Kind.refused, heading + ",reason,zone")] {
      expect read_file(log_path(kind)) is some(text) and text.lines()[0] == expected
    }
  })
}

test "each stem is listed once, with its permit and position, in the file for its verdict" {
  with_server(() => {
    expect send(stem(1)) == reply("1,REFUSED,no_position")
    time = "{now()}"
    datagram = gga(inside) + stem(2)
    for _ in 0..2 { expect send(datagram) == reply("2,LOGGED") }
    later = now()
    expect send(gga(outside) + stem(3)) == reply("3,REFUSED,outside_permit")
    wait(2s)

    expect log_rows(:harvest) is [logged]
      and logged.starts_with("2,{time},{first_day}T")
      and logged.ends_with(",west" + ",{time},61.500000000,24.500000000,4".repeat(2) + ",")
    expect log_rows(:refused) is [first, second]
      and first.ends_with(",west,,,,,,,,,,no_position,")
      and second.ends_with(
        ",west" + ",{later},61.500000000,25.500000000,4".repeat(2) + ",,outside_permit,"
      )
  })
}

test "each day has its own files, and a start writes them again" {
  with_server(() => {
    expect send(gga(inside) + stem(1)) == reply("1,LOGGED")
    move_clock(48h)
    expect send(gga(inside) + stem(2)) == reply("2,LOGGED")
    send_sigterm()
    expect numbers_in(:harvest) == ["1"] and numbers_in(:harvest, "2027-03-03") == ["2"]

    remove_file(log_path(:harvest))
    start([])
    expect becomes_true(2s, () => numbers_in(:harvest) == ["1"])
  })
}

test "a removed file stays missing until its day's next stem, of either kind" {
  with_stand(_ => {
    expect_logged([1], inside)
    expect stems_in(:harvest) == ["Stand 114,1"]
    remove_file(log_path(:harvest))
    wait(5s)
    expect read_file(log_path(:harvest)) is none

    expect stem_at(2, spot(61.6, 24.5)) == reply("2,REFUSED,outside_permit")
    expect stems_in(:harvest) == ["Stand 114,1"]
    for kind in Kind.all { expect kept_files(kind).all(it => it is none) }
  })
}

test "a later stem is added to its day's file, even if that isn't the latest day" {
  with_server(() => {
    for number, step in [0h, 48h, -24h, -24h] {
      move_clock(step)
      _ = send(gga(inside))
      wait(3s)
      expect send(gga(inside) + stem(number)) == reply("{number},LOGGED")
      wait(2s)
    }

    expect numbers_in(:harvest) == ["0", "3"]
    expect numbers_in(:harvest, "2027-03-02") == ["2"]
    expect numbers_in(:harvest, "2027-03-03") == ["1"]
  })
}

test "a row names the permit that judged it, and that name can't add a row or a column" {
  with_server(() => {
    expect send(gga(inside) + stem(1)) == reply("1,LOGGED")
    south_west = west_permit.replace(": 6", ": -6").replace(": 2", ": -2")
    switch_to(south_west.replace("west", `a,\"b\"\n9`))
    position = nmea.frame("GPGGA,{hhmmss(now())},6115.000,S,02445.000,W,5")
    expect send(position + stem(2)) == reply("2,LOGGED")
    wait(2s)

    expect log_columns(:harvest, ["permit"]) == ["a,\"b\"\n9", "west"]
    expect positions_in(:harvest) is [(latest, felling), _]
      and latest.ends_with(",-61.250000000,-24.750000000,5")
      and felling == latest
  })
}

test "whatever fails, the files catch up with the verdicts" {
  with_server(() => {
    announcement = stem(1)
    simulate(() => {
      _ = send(gga(inside) + announcement)
      wait(1s)
    })

    wait(10s)
    udp_connect_to("later", 8090)
    was_logged = send(gga(inside) + announcement, from: "later", patience: 2s) == reply("1,LOGGED")
    wait(2s)
    expect numbers_in(if was_logged { :harvest } else { :refused }) == ["1"]
    expect numbers_in(if was_logged { :refused } else { :harvest }).is_empty()
  })
}

test "a name that begins with a hyphen can't run as a formula in a spreadsheet" {
  with_permit(zoned_permit().replace("west", "-A1").replace(`"nest"`, `"-B2"`), () => {
    expect stem_at(1, spot(61.501, 24.5)) == reply("1,REFUSED,no_cut_zone")
    expect endings_in(:refused) == ["'-A1,no_cut_zone,'-B2"]
  })
}

// ## Files that know more than the store

type Tampering =
  | nothing
  | drop_a_row
  | older_columns
  | columns_swapped
  | another_stem
  | another_time  // A row has a saved stem's number, and not its time.
  | other_kind    // It has the other file's rows.
  | cut_in_a_row
  | open_quote
  | no_heading
  | emptied
  | not_text

// Returns the file's new contents, and whether they now have to be kept.
fn Tampering.apply(self, text: Str, other_text: Str) -> (List<u8>, Bool) {
  [heading, first, second] = text.lines() else panic("each file has two rows")
  rows = text.lines().map(line => line.split(',').list())
  (changed, is_precious): (Text, Bool) = match self {
    :nothing => (text, false)
    :drop_a_row => ("{heading}\r\n{second}\r\n", false)
    :older_columns => (rows.map(cells => cells[..8].join(",") + "\r\n").join(""), false)
    :columns_swapped => (rows.map(cells => "{cells[1]},{cells[0]}\n").join(""), false)
    :another_stem => ("{text}9{first}\r\n", true)
    :another_time => ("{heading}\r\n{first.replace("T09", "T08")}\r\n", true)
    :other_kind => (other_text, true)
    :cut_in_a_row => (text[..text.size - 30], true)
    :open_quote => ("{text}\"", true)
    :no_heading => ("{first}\r\n", true)
    :emptied => ("", true)
    :not_text => return (concat([text, [0xff]]), true)
  }

  (changed.into_bytes(), is_precious)
}

// Saves two stems of each kind, and stops the server.
fn fill_both_files() {
  for number in 1..=4 {
    _ = stem_at(number, if number <= 2 { inside } else { in_next_stand })
  }

  send_sigterm()
}

fn kept_files(kind: Kind) -> List<List<u8>?> {
  List.filled_by(6, i => read_file_bytes("{log_path(kind)}.kept-{i + 1}"))
}

test "a start keeps just the files that would be lost, each under the first free name" (
  is_taken: [Bool; 3],
  starts: [(Tampering, Tampering); 2],
) {
  kinds = Kind.all
  with_stand(_ => {
    fill_both_files()
    right = kinds.map(kind => read_file(log_path(kind)) else "")
    for i, _ in is_taken {
      if is_taken[i] {
        write_file("{log_path(:harvest)}.kept-{i + 1}", "kept earlier")
      }
    }

    var expected = kinds.map(kind => kept_files(kind))
    for (of_harvest, of_refused) in starts {
      var names = List<Text>()
      for at, tampering in [of_harvest, of_refused] {
        (contents, is_precious) = tampering.apply(right[at], right[1 - at])
        write_file(log_path(kinds[at]), contents)
        if is_precious and expected[at].find(none) is some(free) {
          expected[at][free] = contents
          names.push("{first_day}-{kinds[at].name}.csv.kept-{free + 1}")
        }
      }

      since = checkpoint()
      start([])
      send_sigterm()
      expect kinds.map(kind => kept_files(kind)) == expected
      expect kinds.map(kind => read_file(log_path(kind)) else "") == right
      expect names.all(name => since.was_logged(name))
    }
  })
}

test "whatever fails, a file that lists a lost stem is kept, and only once" {
  with_stand(_ => {
    fill_both_files()
    right = read_file(log_path(:harvest)) else ""
    (contents, _) = Tampering.another_stem.apply(right, "")
    write_file(log_path(:harvest), contents)
    simulate(() => {
      start([])
      wait(1s)
    })

    wait(10s)
    power_loss()
    start([])
    wait(2s)
    expect kept_files(:harvest).count(it => it == contents) == 1
    expect read_file(log_path(:harvest)) == right
  })
}

test "a file that can't be kept isn't replaced until it can be, and holds up no other" {
  with_stand(_ => {
    fill_both_files()
    kept = "{log_path(:harvest)}.kept-1"
    write_file(log_path(:harvest), "not a log")
    main_host().edit_disk(disk => disk.denied.push(kept))

    since = checkpoint()
    start([])
    expect stem_at(5, in_next_stand) == reply("5,REFUSED,outside_permit")
    wait(5s)
    expect read_file(log_path(:harvest)) == "not a log"
    expect numbers_in(:refused) == ["3", "4", "5"]
    expect since.log_lines().count(line => line.contains("can't keep")) == 1

    main_host().edit_disk(disk => disk.denied.clear())
    wait(2s)
    expect read_file(kept) == "not a log" and numbers_in(:harvest) == ["1", "2"]
  })
}

test "a failure to write is printed once, and so is its end, when no file is left behind" {
  with_stand(_ => {
    fill_both_files()
    write_file(log_path(:harvest), "not a log")
    main_host().edit_disk(disk => disk.denied.push("{log_path(:harvest)}.kept-1"))
    start([])
    wait(1s)

    since = checkpoint()
    main_host().edit_disk(disk => disk.denied.push(log_path(:refused)))
    expect stem_at(5, in_next_stand) == reply("5,REFUSED,outside_permit")
    wait(5s)
    expect numbers_in(:refused) == ["3", "4"]

    // The harvest file still can't be kept.
    main_host().edit_disk(disk => disk.denied.truncate(1))
    wait(5s)
    expect numbers_in(:refused) == ["3", "4", "5"]
    expect since.log_lines() is [line] and line.contains("out of date")

    main_host().edit_disk(disk => disk.denied.clear())
    wait(5s)
    expect since.log_lines() is [_, kept, last]
      and kept.starts_with("kept ")
      and last.contains("up to date again")
  })
}

test "a start that fails on its permit leaves the files alone" {
  with_stand(_ => {
    since = checkpoint()
    fill_both_files()
    write_file(log_path(:harvest), "not a log")
    write_file("permit.json", "not a permit")
    start([])
    expect since.exit_codes() == [0, 2] and read_file(log_path(:harvest)) == "not a log"
  })
}

test "a file is kept when its day's first stem comes, if the store had lost that whole day" {
  with_stand(_ => {
    lost = "stem,felled_at\r\n1,{first_day}T08:00:00.000Z\r\n"
    write_file(log_path(:harvest), lost)
    expect_logged([1], inside)
    wait(2s)
    expect read_file("{log_path(:harvest)}.kept-1") == lost and numbers_in(:harvest) == ["1"]

    // Later, the file is just overwritten.
    write_file(log_path(:harvest), lost)
    expect_logged([2], inside)
    wait(2s)
    expect read_file("{log_path(:harvest)}.kept-2") is none and numbers_in(:harvest) == ["1", "2"]
  })
}
