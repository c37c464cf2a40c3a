// Replacing the permit file while the server runs.
import tasks
import server/scenarios {
  becomes_true, checkpoint, main_host, power_loss, reload_config, remove_file, send_sigterm, start,
  stored_rows, wait, write_file,
}
import ../nmea
import ../permits { Checker }
import ../samples { east_permit, next_stand_permit, stand_permit }
import ./harness {
  advice, expect_logged, gga, in_next_stand, inside, now, outside, question, rename_over, reply,
  send, stem, stem_at, stems_in, switch_to, wait_until, with_permit, with_server, with_stand,
}

with scenarios

test "replacing the file switches the permit, and earlier verdicts stand" {
  with_server(() => {
    (logged, refused) = (stem(1), stem(2))
    expect send(gga(inside) + logged) == reply("1,LOGGED")
    expect send(gga(outside) + refused) == reply("2,REFUSED,outside_permit")

    write_file("permit.json", east_permit())
    wait(3s)
    expect send(stem(3)) == reply("3,LOGGED")
    expect send(logged + refused) == reply("1,LOGGED") + reply("2,REFUSED,outside_permit")
    expect send(gga(outside, quality: 1) + stem(4)) == reply("4,LOGGED")
    expect send(gga(inside) + stem(5)) == reply("5,REFUSED,outside_permit")
  })
}

test "a position that was inside the last permit is judged by the new one" {
  with_server(() => {
    _ = send(gga(inside))
    switch_to(east_permit())
    expect send(stem(1)) == reply("1,REFUSED,outside_permit")
  })
}

test "a permit that's replaced while the server waits to listen judges the first stem" {
  with_server(() => {
    power_loss()
    _ = tasks.all(
      () => start([]),
      () => {
        wait(400ms)
        write_file("permit.json", east_permit())
      },
    )
    expect send(gga(inside) + stem(1)) == reply("1,REFUSED,outside_permit")
  })
}

test "whenever a permit is replaced, it judges every stem from about a second later" {
  replaced_after = 250ms * each(0..16)
  with_server(() => {
    power_loss()
    _ = tasks.all(
      () => start([]),
      () => {
        wait(replaced_after)
        rename_over(east_permit())
        wait(1.1s)
      },
    )
    expect send(gga(inside) + stem(1)) == reply("1,REFUSED,outside_permit")
    expect send(gga(outside) + stem(2)) == reply("2,LOGGED")
  })
}

test "a permit file with a mistake is reported, and can't replace a permit or start the server" {
  with_server(() => {
    since = checkpoint()
    switch_to(east_permit().replace("62", "92"))
    expect becomes_true(5s, () => since.was_logged("isn't a latitude and a longitude"))
    expect send(gga(inside) + stem(1)) == reply("1,LOGGED")

    send_sigterm()
    start([])
    expect since.exit_codes() == [0, 2]
  })
}

test "a removed permit file is reported once, and again at SIGHUP, and its permit stays active" {
  with_stand(_ => {
    since = checkpoint()
    remove_file("permit.json")
    wait(5s)
    expect since.log_lines() is [line] and line.contains("reload: failed")
    expect_logged([1], inside)
    reload_config([])
    wait(2s)
    expect since.log_lines() is [first, second] and first == second
  })
}

test "each new permit file gets one report, even if it holds the same as the last" {
  (file, words) = each((stand_permit, "the active permit is"), ("not a permit", "reload: failed"))
  with_stand(_ => {
    for _ in 0..2 {
      since = checkpoint()
      rename_over(file)
      wait(5s)
      expect since.log_lines() is [line] and line.contains(words)
    }
  })
}

test "a permit file may have 4 MiB, and no more" {
  (size, verdict) = each((4 << 20, "LOGGED"), ((4 << 20) + 1, "REFUSED,outside_permit"))
  with_server(() => {
    switch_to(east_permit() + " ".repeat(size - east_permit().size))
    expect send(gga(outside) + stem(1)) == reply("1,{verdict}")
  })
}

// ## Permits that take time to check

const long_check = 5s

// A line of spaces stands for tens of thousands of corners.
fn long(permit: Str) -> Text { "{permit}\n    " }

data SlowChecker {}

SlowChecker is Checker {
  fn check(self, contents: [u8]) -> Checker.check {
    if contents.ends_with(long("")) and tasks.sleep(long_check) is not :woke { return :canceled }
    Checker.check(contents)
  }
}

// The sound ones all have the stand's boundary, and differ in their names.
table Version | is_sound: Bool | is_long: Bool {
  short_a     | true           | false
  short_b     | true           | false
  long_a      | true           | true
  long_b      | true           | true
  short_wrong | false          | false
  long_wrong  | false          | true
  removed     | false          | false
}

fn Version.contents(self) -> Text {
  named = stand_permit.replace("Stand 114", @name)
  permit = if @is_sound { named } else { named.replace("61.502", "91.502") }
  if @is_long { long(permit) } else { permit }
}

type StaySeconds = Int where 2 <= it <= 8

test "from 2 seconds after a rename, only the last sound permit judges, as soon as it's checked" (
  starts_long: Bool,
  renames: List<(Version, StaySeconds)>,
) with Checker = SlowChecker {} {
  first: Version = if starts_long { :long_a } else { :short_a }
  with_permit(first.contents(), () => {
    var last_sound = first, was_judging = true, rejected = Set<Version>(), checked_by = now()
    var number = 0, expected_rows = List<Text>()
    for (version, stay) in renames.first_items(8) {
      if version is :removed { remove_file("permit.json") } else { rename_over(version.contents()) }

      // It takes a second to notice the file. A mistake may cost the check that it interrupted.
      check_time = if version.is_long { long_check } else { 0s }
      if version.is_sound and version != last_sound {
        checked_by = now() + 1s + check_time
        last_sound = version
      } else if not (was_judging and (version.is_sound or rejected.has(version))) {
        checked_by = max(checked_by, now()) + 1s + check_time + long_check
      }

      renamed_at = now()
      for second in 2..=stay {
        wait_until(renamed_at + 1s * second)
        number += 1
        may_wait = now() <= checked_by
        replies = send(gga(inside) + stem(number) + question("7"))
        was_judging = replies == reply("{number},LOGGED") + advice("7,CLEAR")
        if was_judging {
          expected_rows.push("{last_sound.name},{number}")
          checked_by = renamed_at
          if not version.is_sound { rejected.add(version) }
        } else {
          expect may_wait and replies == reply("{number},RETRY") + advice("7,STOP,checking_permit")
        }
      }
    }

    expect stems_in(:harvest).sorted() == expected_rows.sorted()
    expect stored_rows("stems").size == expected_rows.size
  })
}

fn expect_checking(number: Int) {
  expect send(gga(inside) + stem(number) + question("7"))
    == reply("{number},RETRY") + advice("7,STOP,checking_permit")
}

test "a start with a long permit doesn't hold up the first switch" with Checker = SlowChecker {} {
  with_permit(long(stand_permit), () => {
    rename_over(next_stand_permit())
    wait(2s)
    expect stem_at(1, inside) == reply("1,REFUSED,outside_permit")
  })
}

test "while a permit is checked, new stems wait, and other sentences are handled as usual"
    with Checker = SlowChecker {} {
  with_stand(_ => {
    (logged, refused) = (stem(1), stem(2, dated: now() - 1m))
    verdicts = reply("1,LOGGED") + reply("2,REFUSED,no_position")
    expect send(gga(inside) + logged + refused) == verdicts
    rename_over(long(next_stand_permit()))
    wait(2s)

    // The first has a number that only the old permit has used.
    waiting = stem(1) + stem(3)
    expect send(gga(in_next_stand) + waiting) == reply("1,RETRY") + reply("3,RETRY")
    expect send(logged + refused) == verdicts
    expect send(gga(in_next_stand, quality: 0) + question("7") + question("x"))
      == advice("7,STOP,checking_permit") + advice(",STOP,unreadable_question")
    expect send(nmea.frame("PHRVS,x")) == reply(",REFUSED,unreadable_stem")
    expect stored_rows("stems").size == 2

    wait(long_check)
    expect send(gga(in_next_stand) + waiting) == reply("1,LOGGED") + reply("3,LOGGED")
    expect stems_in(:harvest) == ["Stand 114,1", "Stand 115,1", "Stand 115,3"]
  })
}

test "while a permit is checked, a repeat is only printed if it isn't the old permit's"
    with Checker = SlowChecker {} {
  with_stand(_ => {
    first = stem(1)
    expect send(gga(inside) + first) == reply("1,LOGGED")
    switch_to(next_stand_permit())
    second = stem(2)
    expect send(gga(in_next_stand) + second) == reply("2,LOGGED")
    switch_to(long(stand_permit.replace("114", "116")))
    expect_checking(3)

    since = checkpoint()
    expect send(first + second) == reply("1,LOGGED") + reply("2,LOGGED")
    expect since.log_lines() is [line] and line.contains("stem 1 ") and line.contains("Stand 114")
  })
}

test "contents that are active or were rejected hold up nothing" with Checker = SlowChecker {} {
  wrong = Version.long_wrong.contents()
  with_permit(long(stand_permit), () => {
    since = checkpoint()
    rename_over(wrong)
    expect becomes_true(7s, () => since.was_logged("isn't a latitude and a longitude"))

    for number in 0..20 {
      if number == 4 { reload_config([]) }
      if number == 8 or number == 16 { rename_over(wrong) }
      if number == 12 { rename_over(long(stand_permit)) }
      expect_logged([number], inside)
      wait(1s)
    }
  })
}

test "going back to the active permit ends a check at once" with Checker = SlowChecker {} {
  with_permit(long(stand_permit), () => {
    rename_over(long(next_stand_permit()))
    wait(1.1s)
    expect_checking(1)
    rename_over(long(stand_permit))
    wait(1.1s)
    expect_logged([1], inside)
    wait(2 * long_check)
    expect_logged([2], inside)
  })
}

test "a mistake that follows a sound permit doesn't bring back the one before"
    with Checker = SlowChecker {} {
  with_stand(_ => {
    rename_over(long(next_stand_permit()))
    wait(1.1s)
    if each(true, false) { rename_over("not a permit") } else { remove_file("permit.json") }
    wait(2s)
    expect_checking(1)
    wait(long_check)
    expect_logged([1], in_next_stand)
  })
}

test "SIGHUPs don't make a check start again" with Checker = SlowChecker {} {
  with_stand(_ => {
    for _ in 0..6 {
      switch_to(long(next_stand_permit()))
      wait(1s)
    }

    expect_logged([1], in_next_stand)
  })
}

test "a server that was held up looks at the permit file before it judges" {
  (file, verdict) = each((stand_permit, "LOGGED"), (long(next_stand_permit()), "RETRY"))
  with Checker = SlowChecker {} {
    with_stand(_ => {
      main_host().pause(3s)
      rename_over(file)
      expect send(gga(inside) + stem(1), patience: 5s) == reply("1,{verdict}")
    })
  }
}
