// Which positions a stem is judged by.
import server/scenarios { move_clock, power_loss, set_disk_fault, start, wait }
import ../nmea
import ../samples { east_permit }
import ./harness {
  Kind, announce, garbled_longitude, gga, inside, log_path, log_rows, now, off_stand, outside,
  positions_in, reply, report, send, spot, stem, switch_to, wait_until, with_server, with_stand,
}

with scenarios

// ## The latest position

test "a stem is logged only from a good position, and otherwise the reason is given" {
  with_server(() => {
    expect send(gga(inside)) == ""
    expect send(stem(1)) == reply("1,LOGGED")
    expect send(gga(outside) + stem(2)) == reply("2,REFUSED,outside_permit")
    expect send(gga(spot(61.5, 25.0)) + stem(3)) == reply("3,REFUSED,on_boundary")
    expect send(gga(inside, quality: 1) + stem(4)) == reply("4,REFUSED,unaccepted_quality")
    expect send(gga(inside, quality: 0) + stem(5)) == reply("5,REFUSED,no_fix")
    expect send(gga(garbled_longitude) + stem(6)) == reply("6,REFUSED,unreadable_position")
    expect send(gga(inside, dated: now() + 1h) + stem(7)) == reply("7,REFUSED,clock_mismatch")
    wait(2s)
    expect send(gga(inside) + gga(outside) + stem(8)) == reply("8,REFUSED,conflicting_positions")
    expect send(gga(inside, quality: 5) + stem(9)) == reply("9,LOGGED")
  })
}

test "a stem is refused while there's no position" {
  with_server(() => {
    expect send(nmea.frame("PHRVS,1,090000")) == reply("1,REFUSED,no_position")
  })
}

test "a position goes stale, and a repeat of it doesn't refresh it" {
  with_server(() => {
    position = gga(inside)
    _ = send(position)
    wait(4s)
    expect send(stem(1)) == reply("1,LOGGED")
    wait(1s)
    expect send(position + stem(2)) == reply("2,REFUSED,stale_position")
  })
}

test "a position with a bad checksum neither moves the machine nor refreshes it" {
  with_server(() => {
    _ = send(gga(inside))
    expect send(gga(inside).replace(inside.longitude, outside.longitude) + stem(1))
      == reply("1,LOGGED")
    wait(6s)
    expect send(gga(outside).replace(outside.longitude, inside.longitude) + stem(2))
      == reply("2,REFUSED,stale_position")
  })
}

test "a late position doesn't put the machine back inside, even after a restart" {
  with_server(() => {
    late = gga(inside)
    wait(1s)
    expect send(gga(outside) + late + stem(1)) == reply("1,REFUSED,outside_permit")
    power_loss()
    start([])
    expect send(late + stem(2)) == reply("2,REFUSED,no_position")
  })
}

test "a late position from a machine whose clock is ahead doesn't undo a lost fix" {
  with_server(() => {
    _ = send(gga(inside, dated: now() + 1s))
    late = gga(inside, dated: now() + 1.4s)
    _ = send("$GPGGA,,,,,,0,00,99.99,,,,,,*48\r\n")
    expect send(late + stem(1)) == reply("1,REFUSED,no_fix")
    wait(500ms)
    expect send(gga(inside, dated: now() + 1.5s) + stem(2, dated: now() + 1.5s))
      == reply("2,LOGGED")
  })
}

test "a late position from a machine whose clock is ahead isn't taken after a quick restart" {
  with_server(() => {
    late = gga(inside, dated: now() + 1.9s)
    _ = send(gga(outside, dated: now() + 2s))
    power_loss()
    start([])
    expect send(late + stem(1)) == reply("1,REFUSED,no_position")

    // The server doesn't listen until it can take a new position.
    expect send(gga(inside) + stem(2)) == reply("2,LOGGED")
  })
}

test "a late position from a machine whose clock is far ahead doesn't undo an unreadable GGA" {
  with_server(() => {
    late = gga(inside, dated: now() + 4s)
    _ = send(gga(garbled_longitude, dated: now() + 5s))
    wait(2.5s)
    expect send(late + stem(1)) == reply("1,REFUSED,clock_mismatch")
  })
}

test "a repeat of an old, unreadable GGA doesn't cost a stem" {
  with_server(() => {
    garbled = gga(garbled_longitude)
    _ = send(garbled)
    wait(4s)
    expect send(gga(inside) + garbled + stem(1)) == reply("1,LOGGED")
  })
}

// ## Where a stem was felled

fn cells_inside(dated: Moment, quality: Int = 4) -> Text {
  "{dated},61.500000000,24.500000000,{quality}"
}

fn cells_outside(dated: Moment) -> Text { "{dated},61.503333333,24.500000000,4" }
const no_cells = ",,,"

test "a tree that was felled outside is refused, though its sentence arrives from inside" {
  with_stand(t => {
    report(t, off_stand)
    report(t + 3s, inside)
    expect announce(1, t + 0.5s) == reply("1,REFUSED,outside_permit")
    expect announce(2, t + 3s) == reply("2,LOGGED")
    expect positions_in(:refused) == [(cells_inside(t + 3s), cells_outside(t))]
  })
}

test "a tree that was felled with a poor fix or none is refused, though the fix is good now" {
  with_stand(t => {
    report(t, inside, quality: 1)
    report(t + 1s, inside, quality: 0)
    report(t + 2s, inside)
    expect announce(1, t + 0.5s) == reply("1,REFUSED,unaccepted_quality")
    expect announce(2, t + 1.5s) == reply("2,REFUSED,no_fix")
    expect positions_in(:refused)
      == [(cells_inside(t + 2s), cells_inside(t, quality: 1)), (cells_inside(t + 2s), no_cells)]
  })
}

test "a tree that was felled inside is refused if the machine has left" {
  with_stand(t => {
    report(t, inside)
    report(t + 1s, off_stand)
    expect announce(1, t + 0.5s) == reply("1,REFUSED,outside_permit")
    expect positions_in(:refused) == [(cells_outside(t + 1s), cells_inside(t))]
  })
}

test "a row has the felling position, whatever its reason" {
  with_stand(t => {
    report(t, inside)
    wait_until(t + 7s)
    expect announce(1, t + 6s) == reply("1,REFUSED,stale_position")
    expect announce(1, t + 1s) == reply("1,REFUSED,number_in_use")
    report(t + 8s, inside)
    expect announce(2, t + 6s) == reply("2,REFUSED,stem_time_mismatch")
    report(t + 9s, inside, quality: 0)
    expect announce(3, t) == reply("3,REFUSED,no_fix")
    expect positions_in(:refused).map(it => it.1) == List.filled(4, cells_inside(t))
  })
}

test "a position that was withdrawn doesn't vouch for a tree, once there's a newer one" {
  with_stand(t => {
    report(t, inside)
    wait_until(t + 1s)
    _ = send(nmea.frame("GPGGA,,,,,,0,00,99.99,,,,,,"))
    report(t + 4s, inside)
    expect announce(1, t + 0.5s) == reply("1,REFUSED,no_fix")
    expect announce(2, t + 3.5s) == reply("2,REFUSED,no_fix")
  })
}

test "a tree that was felled before the first position is refused" {
  with_stand(t => {
    report(t, inside)
    expect announce(1, t - 0.5s) == reply("1,REFUSED,no_position")
    expect announce(2, t - 61m) == reply("2,REFUSED,stem_time_mismatch")
  })
}

test "a tree is refused if it was felled too long after the position before it" {
  with_stand(t => {
    report(t, inside)
    report(t + 8s, inside)
    expect announce(1, t + 5s) == reply("1,LOGGED")
    expect announce(2, t + 5.001s) == reply("2,REFUSED,stem_time_mismatch")
  })
}

test "a position that came too late to be taken isn't a felling position" {
  with_stand(t => {
    report(t, off_stand)
    report(t + 2s, inside)
    report(t + 1s, inside)
    expect announce(1, t + 1.5s) == reply("1,REFUSED,outside_permit")
  })
}

test "a restart forgets the felling positions" {
  with_stand(t => {
    report(t, inside)
    power_loss()
    start([])
    report(t, inside)
    report(now(), inside)
    expect announce(1, t + 0.5s) == reply("1,REFUSED,no_position")
  })
}

test "a felling position is judged by the permit that's active when its stem is handled" {
  with_server(() => {
    west_tree = stem(1)
    _ = send(gga(inside))
    east_tree = stem(2)
    _ = send(gga(outside))
    switch_to(east_permit())
    expect send(gga(outside) + west_tree + east_tree)
      == reply("1,REFUSED,outside_permit") + reply("2,LOGGED")
  })
}

test "a stem that's 7.5 seconds late is logged, and keeps that verdict after a restart" {
  with_stand(t => {
    for second in 0..=8 { report(t + 1s * second, inside) }
    expect announce(1, t + 0.5s) == reply("1,LOGGED")
    expect positions_in(:harvest) == [(cells_inside(t + 8s), cells_inside(t))]
    rows = log_rows(:harvest)

    power_loss()
    start([])
    expect announce(1, t + 0.5s) == reply("1,LOGGED")
    wait(2s)
    expect log_rows(:harvest) == rows
  })
}

test "a stem that couldn't be saved for a while is logged once it can be" {
  with_stand(t => {
    report(t, inside)
    announcement = stem(1)
    set_disk_fault(:full)
    expect send(announcement, patience: 10s) == reply("1,RETRY")
    wait(20s)
    set_disk_fault(:ok)
    expect send(gga(inside) + announcement, patience: 10s) == reply("1,LOGGED")
  })
}

test "a stem may be up to an hour late, with 20 positions a second in that time" {
  with_stand(t => {
    move_clock(1h - 1m)
    for first in 0..70_800 by 100 {
      ggas = List.filled_by(100, i => {
        gga(if first + i == 1 { off_stand } else { inside }, dated: t + 50ms * (first + i))
      })

      _ = send(ggas.join(""), patience: 1ms)
    }

    report(t + 1h - 0.5s, inside)
    expect announce(1, t + 49ms) == reply("1,LOGGED")
    expect announce(2, t + 50ms) == reply("2,REFUSED,outside_permit")
    report(t + 1h + 0.2s, inside)
    expect announce(3, t + 100ms) == reply("3,REFUSED,stem_time_mismatch")
    expect announce(4, t + 1s) == reply("4,LOGGED")
    expect positions_in(:refused).map(it => it.1) == [cells_outside(t + 50ms), no_cells]
  })
}

test "a new stem that's a whole day late is taken for today's, since it has no date" {
  with_stand(t => {
    report(t, inside)
    move_clock(24h - 5s)
    report(t + 24h - 4s, inside)
    expect announce(1, t) == reply("1,LOGGED")
    expect positions_in(:harvest, "2027-03-02").map(it => it.1) == [cells_inside(t + 24h - 4s)]
  })
}

test "a tree that was felled outside isn't logged once the machine is back inside" {
  with_server(() => {
    (repeated, held_up) = (stem(1), stem(2))
    expect send(gga(outside) + repeated) == reply("1,REFUSED,outside_permit")
    expect send(gga(inside) + repeated) == reply("1,REFUSED,outside_permit")
    wait(6s)
    expect send(gga(inside) + held_up) == reply("2,REFUSED,outside_permit")
  })
}
