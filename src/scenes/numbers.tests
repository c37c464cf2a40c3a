// Repeated stems, and stem numbers that are used again.
import tasks
import server/scenarios {
  checkpoint, move_clock, power_loss, send_sigterm, start, stored_rows, udp_connect_to, wait,
  write_file,
}
import ../nmea
import ../samples { next_stand_permit, permit_with, stand_permit, zoned_permit }
import ./harness {
  Kind, Spot, announce, endings_in, expect_logged, gga, in_next_stand, inside, log_path, log_rows,
  now, reply, send, spot, stem, stem_at, stems_in, switch_to, wait_until, with_permit, with_server,
  with_stand,
}

with scenarios

test "a logged stem is counted once, however late its datagram is repeated" {
  with_server(() => {
    datagram = gga(inside) + stem(1)
    for delay in [0s, 1s, 13h, 11h] {
      move_clock(delay)
      expect send(datagram) == reply("1,LOGGED")
    }

    expect stored_rows("stems").size == 1
  })
}

test "a repeat gets the same verdict, and another tree can't have the same number" {
  with_server(() => {
    for _ in 0..2 {
      expect send(nmea.frame("PHRVS,1,090000")) == reply("1,REFUSED,no_position")
      expect send(nmea.frame("PHRVS,1,090001")) == reply("1,REFUSED,number_in_use")
      power_loss()
      start([])
    }

    expect stored_rows("stems").size == 2
  })
}

test "when several senders use one number at once, just one stem is logged" {
  with_server(() => {
    _ = send(gga(inside))
    replies = simulate(only: [], () => tasks.map_index(3, i => {
      udp_connect_to("sender-{i}", 8090)
      send(stem(1, dated: now() + 100ms * i), from: "sender-{i}", patience: 2s)
    }))

    expect replies.count(it => it == reply("1,LOGGED")) == 1
    expect replies.count(it => it == reply("1,REFUSED,number_in_use")) == 2
  })
}

// ## Each permit's own numbers

fn expect_in_use(number: Int, place: Spot) {
  expect stem_at(number, place) == reply("{number},REFUSED,number_in_use")
}

test "stem numbers start again with the next permit" {
  with_stand(_ => {
    expect_logged([1, 2], inside)
    switch_to(next_stand_permit())
    expect_logged([1, 2], in_next_stand)
    expect_in_use(1, in_next_stand)
    expect stems_in(:harvest).size == 4 and stems_in(:refused) == ["Stand 115,1"]
  })
}

test "a refused stem only uses up its number under its own permit" {
  with_stand(_ => {
    expect stem_at(5, spot(61.503, 24.5)) == reply("5,REFUSED,outside_permit")
    expect_in_use(5, inside)
    switch_to(next_stand_permit())
    expect_logged([5], in_next_stand)
  })
}

test "going back to a permit carries on with its numbers, even after a restart" {
  with_stand(_ => {
    expect_logged([1], inside)
    switch_to(next_stand_permit())
    expect_logged([1, 2], in_next_stand)
    if each(true, false) {
      send_sigterm()
      write_file("permit.json", stand_permit)
      start([])
    } else {
      switch_to(stand_permit)
    }

    expect_in_use(1, inside)
    expect_logged([2], inside)
  })
}

test "only a sound permit with another name frees a number" {
  with_stand(_ => {
    expect_logged([1], inside)
    switch_to(stand_permit.replace(`"max_age_seconds": 5`, `"max_age_seconds": 10`))
    expect_in_use(1, inside)
    switch_to(permit_with([]).replace("115", "116"))
    expect_in_use(1, inside)
    switch_to(stand_permit.replace("Stand", "stand"))
    expect_logged([1], inside)
  })
}

test "correcting a permit's corners, zones and qualities frees no number" {
  with_permit(next_stand_permit(), () => {
    expect_logged([1], in_next_stand)
    switch_to(zoned_permit().replace("[4, 5]", "[4]"))
    expect_in_use(1, inside)
    expect_logged([2], inside)
  })
}

test "names that differ by any byte have their own numbers" {
  // These are in JSON. The last two are as long as a name can be.
  names: List<Text> = [
    "a",
    "a ",
    `a\u0000`,
    `\u00e4`,
    `a\u0308`,
    "=a",
    "'=a",
    `\u0000`.repeat(199) + "a",
    `\u0000`.repeat(199) + "b",
  ]

  with_stand(_ => {
    for name in names {
      switch_to(stand_permit.replace("Stand 114", name))
      expect_logged([0, Int.max_value()], inside)
    }

    power_loss()
    start([])
    for name in names {
      switch_to(stand_permit.replace("Stand 114", name))
      expect_in_use(Int.max_value(), inside)
    }
  })
}

test "a stem waits for its positions, though another permit has used its number" {
  with_stand(_ => {
    expect_logged([1], inside)
    switch_to(next_stand_permit())
    t = now()
    _ = send(gga(in_next_stand))
    wait_until(t + 7s)
    expect announce(1, t + 1s) == reply("1,RETRY")
    _ = send(gga(in_next_stand))
    expect announce(1, t + 1s) == reply("1,LOGGED")
  })
}

test "a repeat isn't counted again under another permit, and uses up none of its numbers" {
  with_stand(_ => {
    datagram = gga(inside) + stem(1)
    expect send(datagram) == reply("1,LOGGED")
    switch_to(stand_permit.replace("114", "115"))
    move_clock(each(0s, 24h))
    expect send(datagram) == reply("1,LOGGED")
    expect stored_rows("stems").size == 1
    expect_logged([1], inside)
  })
}

test "when several senders use one number during a switch, each permit logs it once" {
  with_stand(_ => {
    expect_logged([1], inside)
    t = now()
    _ = simulate(
      only: [],
      () => tasks.all(
        () => switch_to(stand_permit.replace("114", "115")),
        () => tasks.map_index(3, i => {
          udp_connect_to("sender-{i}", 8090)
          sentence = stem(1, dated: t + 100ms * i)

          // One that comes during the permit's check is asked for again.
          if send(sentence, from: "sender-{i}", patience: 2s) == reply("1,RETRY") {
            wait(1s)
            expect not send(sentence, from: "sender-{i}", patience: 2s).contains("RETRY")
          }
        }),
      ),
    )

    // This one is only logged if they all came before the switch. It mustn't have a sender's time.
    wait(1s)
    _ = stem_at(1, inside)
    expect stems_in(:harvest) == ["Stand 114,1", "Stand 115,1"]
    expect endings_in(:refused) == List<Text>.filled(3, ",number_in_use,")
  })
}

test "a file keeps each permit's rows together, in the order of their numbers" {
  with_permit(next_stand_permit(), () => {
    expect_logged([10, 2], in_next_stand)
    switch_to(stand_permit)
    expect_logged([10, 9, 1], inside)
    expect stems_in(:harvest)
      == ["Stand 114,1", "Stand 114,9", "Stand 114,10", "Stand 115,2", "Stand 115,10"]
  })
}

test "both files order the names byte by byte, and a start orders an earlier day's too" {
  names: List<Text> = ["ä", "a 9", "a 10", "a", "Z", "=b", "1", "𐀀", "Ａ"]
  ordered: List<Text> = ["1,6", "'=b,5", "Z,4", "a,3", "a 10,2", "a 9,1", "ä,0", "Ａ,8", "𐀀,7"]
  with_stand(_ => {
    for number, name in names {
      switch_to(stand_permit.replace("Stand 114", name))
      expect_logged([number], inside)
      expect_in_use(number, inside)
    }

    move_clock(48h)
    send_sigterm()
    for kind in Kind.all {
      expect stems_in(kind) == ordered
      write_file(log_path(kind), "what an earlier version wrote\n")
    }

    start([])
    expect stems_in(:harvest) == ordered and stems_in(:refused) == ordered
  })
}

// ## A repeat under another permit

test "a repeat of another permit's stem is printed, since it may be a new tree" {
  with_stand(t => {
    sentence = stem(1)
    expect send(gga(inside) + sentence) == reply("1,LOGGED")
    before_repeat = checkpoint()
    expect send(sentence) == reply("1,LOGGED") and before_repeat.log_lines().is_empty()

    switch_to(next_stand_permit())
    for delay in [0h, 72h] {
      move_clock(delay)
      wait(2s)
      since = checkpoint()
      expect send(gga(spot(61.6, 24.5)) + sentence) == reply("1,LOGGED")
      expect since.log_lines() is [line]
        and line.contains("stem 1 ")
        and line.contains("Stand 114")
        and line.contains("{t}")
    }

    expect log_rows(:harvest) is [row] and row.starts_with("1,{t},")
    expect stored_rows("stems").size == 1
  })
}

type OneOfTwo = Int where 0 <= it <= 1
data Sending { permit: OneOfTwo, number: OneOfTwo, second: OneOfTwo, is_inside: Bool }

test "each stem that's answered has a row under the active permit, or else a line that says where" (
  sendings: List<Sending>,
) {
  with_stand(t => {
    var saved_under = Map<(Int, Int), Text>()
    for sending in sendings {
      name = "Stand {114 + sending.permit}"
      switch_to(stand_permit.replace("Stand 114", name))
      _ = send(gga(if sending.is_inside { inside } else { in_next_stand }))

      since = checkpoint()
      felled_at = t + 1s * sending.second
      expect not announce(sending.number, felled_at).contains("RETRY")
      first_name = copy saved_under.get_or_insert((sending.number, sending.second), name)
      if first_name == name {
        expect since.log_lines().is_empty()
      } else {
        expect since.log_lines() is [line]
          and ["stem {sending.number} ", first_name, "{felled_at}"].all(part => line.contains(part))
      }
    }

    expect stored_rows("stems").size == saved_under.size
  })
}
