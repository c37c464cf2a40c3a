// Stems and positions that are held up on their way, and replayed after an outage.
import server/scenarios { move_clock, stored_rows, wait }
import ../nmea
import ../tracking { Gap }
import ./harness {
  Pause, Spot, advice, announce, garbled_latitude, gga, inside, now, numbers_in, off_stand,
  question, reply, report, send, stems_in, wait_until, with_stand,
}

with scenarios

// ## A day's work on a bad link
// This goes by where the machine really was at each felling, which only the test knows.

table Place | spot: Spot       | quality: Int {
  lawful    | inside           | 4
  unlawful  | off_stand        | 4
  poor_fix  | inside           | 1
  no_fix    | inside           | 0
  garbled   | garbled_latitude | 4
}

data Tree { number: Int, felled_at: Moment, is_lawful: Bool }

// The machine reports a place, and then fells a tree.
fn fell(number: Int, place: Place, before_felling: Pause) -> Tree {
  reported_at = now()
  report(reported_at, place.spot, place.quality)
  felled_at = reported_at + before_felling.length
  wait_until(felled_at + 1ms)
  Tree { number, felled_at, is_lawful: place is :lawful and before_felling is not :too_long }
}

// Stems queue up while the link is down.
data Leg { place: Place, before_felling: Pause, is_link_up: Bool }

test "a tree is only logged if it was felled in a lawful place, whenever its stem arrives" (
  legs: List<Leg>,
) {
  with_stand(_ => {
    var queued = List<Tree>()
    for number, leg in legs + [Leg { place: :lawful, before_felling: :instant, is_link_up: true }] {
      queued.push(fell(number, leg.place, leg.before_felling))
      if not leg.is_link_up { continue }

      for tree in queued {
        var answer = announce(tree.number, tree.felled_at)

        // A stem that waits is sent again from the place that's likeliest to get it logged.
        if answer == reply("{tree.number},RETRY") {
          report(now(), inside)
          answer = announce(tree.number, tree.felled_at)
        }

        expect tree.is_lawful or answer.contains(",REFUSED,")
      }

      queued.clear()
    }
  })
}

type RestSeconds = Int where 0 <= it <= 3_600

test "a lawful tree is logged, however late within the hour its stem arrives" (
  work: List<(Place, Pause, RestSeconds)>,
) {
  with_stand(_ => {
    var queued = List<Tree>()
    for number, (place, before_felling, rest) in work {
      queued.push(fell(number, place, before_felling))
      move_clock(1s * rest)
    }

    for tree in queued {
      report(now(), inside)

      // The stem arrives at some moment between these two readings of the clock.
      least_delay = now() - tree.felled_at
      answer = announce(tree.number, tree.felled_at)
      most_delay = now() - tree.felled_at

      // A sentence has no date, so one from an earlier day can be just what a new tree's would be.
      days = 24h * ((most_delay + 5s).ms() / 86_400_000)
      if days > 0s and least_delay - days <= 1h { continue }

      if tree.is_lawful and most_delay <= 1h { expect answer == reply("{tree.number},LOGGED") }
      if least_delay > 1h or not tree.is_lawful { expect answer.contains(",REFUSED,") }
    }
  })
}

// ## Replays

test "after the link was down, stems are judged by the positions that were held up with them" {
  with_stand(t => {
    wait_until(t + 20s)
    for second in 0..=20 {
      report(t + 1s * second, if second == 10 { off_stand } else { inside })
    }

    expect announce(1, t + 3s) == reply("1,LOGGED")
    expect announce(2, t + 10.5s) == reply("2,REFUSED,outside_permit")
  })
}

test "a stem that's replayed among its positions waits for the rest of them" {
  with_stand(t => {
    wait_until(t + 20s)
    for second in 0..=3 { report(t + 1s * second, inside) }
    expect announce(1, t + 3.5s) == reply("1,RETRY")
    expect stored_rows("stems").is_empty()

    for second in 4..=20 { report(t + 1s * second, inside) }
    expect announce(1, t + 3.5s) == reply("1,LOGGED")

    wait_until(t + 27s)
    expect announce(2, t + 25s) == reply("2,RETRY")
    expect announce(3, t + 25.001s) == reply("3,REFUSED,stale_position")
    wait(2s)
    expect numbers_in(:harvest) == ["1"] and numbers_in(:refused) == ["3"]
  })
}

test "a stem that's waiting leaves no trace, so another tree can take its number" {
  with_stand(t => {
    report(t, inside)
    wait_until(t + 7s)
    expect announce(1, t) == reply("1,RETRY")
    report(t + 7s, inside)
    expect announce(1, t + 7s) == reply("1,LOGGED")
    expect announce(1, t) == reply("1,REFUSED,number_in_use")
    expect stems_in(:harvest) == ["Stand 114,1"] and stems_in(:refused) == ["Stand 114,1"]
  })
}

test "a repeat or a used number doesn't wait, and no stem waits for over an hour" {
  with_stand(t => {
    report(t, inside)
    expect announce(1, t) == reply("1,LOGGED")
    move_clock(1h - 2s)
    expect announce(1, t) == reply("1,LOGGED")
    expect announce(1, t + 1s) == reply("1,REFUSED,number_in_use")
    expect announce(2, t) == reply("2,RETRY")
    wait(2s)
    expect announce(2, t) == reply("2,REFUSED,stale_position")
  })
}

test "an outage that's replayed in order costs no lawful tree, and logs no other" (
  places: List<Place>,
) {
  with_stand(t => {
    back_at = t + 1s * places.size + 10s
    wait_until(back_at)
    for number, place in places {
      report(t + 1s * number, place.spot, place.quality)
      expect announce(number, t + 1s * number + 0.5s) == reply("{number},RETRY")
    }

    for number, place in places {
      report(now(), inside)
      answer = announce(number, t + 1s * number + 0.5s)
      expect answer.contains(if place is :lawful { ",LOGGED" } else { ",REFUSED," })
    }
  })
}

// ## A loss of fix in a replay

test "a stem that's waiting outlasts a later GGA that gives no position" {
  gap = each(Gap.no_fix, Gap.unreadable_position, Gap.conflicting_positions)
  with_stand(t => {
    wait_until(t + 20s)
    for second in 0..=1 { report(t + 1s * second, inside) }
    expect announce(1, t + 1s) == reply("1,RETRY")

    match gap {
      :no_fix => report(t + 2s, inside, quality: 0)
      :unreadable_position => report(t + 2s, garbled_latitude)
      else => for place in [inside, off_stand] { report(t + 2s, place) }
    }

    expect announce(1, t + 1s) == reply("1,RETRY")
    expect announce(2, t + 2s) == reply("2,RETRY")
    expect announce(3, t + 8s) == reply("3,REFUSED,{gap.name}")
    expect send(question("7")) == advice("7,STOP,{gap.name}")

    for second in 3..=20 { report(t + 1s * second, inside) }
    expect announce(1, t + 1s) == reply("1,LOGGED")
    expect announce(2, t + 2s) == reply("2,REFUSED,{gap.name}")
  })
}

test "a loss of fix that's recent refuses a stem at once" {
  with_stand(t => {
    report(t, inside)
    report(t + 1s, inside, quality: 0)
    expect announce(1, t) == reply("1,REFUSED,no_fix")
    wait_until(t + 5.9s)
    expect announce(2, t) == reply("2,REFUSED,no_fix")
    wait_until(t + 6.001s)
    expect announce(3, t + 6s) == reply("3,RETRY")
    move_clock(1h)
    expect announce(4, t) == reply("4,REFUSED,no_fix")
  })
}

test "no stem waits behind a GGA that's undated or dated in the future" {
  (last_quality, is_dated) = (each(4, 0), each(false, true))
  with_stand(t => {
    wait_until(t + 20s)
    report(t, inside)
    report(t + 1s, inside, last_quality)
    _ = send(
      if is_dated { gga(inside, dated: now() + 10s) } else { nmea.frame("GPGGA,,,,,,0,00,,,,,,,") }
    )
    wait(each(0s, 20s))
    expect announce(1, t) == reply("1,REFUSED,{if is_dated { "clock_mismatch" } else { "no_fix" }}")
  })
}

test "a lawful tree is logged after a replay, whenever in it the stem is sent again" (
  outage: List<(Place, Bool)>,
) {
  with_stand(t => {
    var trees = List<Tree>()
    wait_until(t + 30s)
    for number, (place, conflicts) in outage.first_items(12) {
      dated = t + 1s * number
      report(dated, place.spot, place.quality)
      if conflicts { report(dated, Spot { ..inside, latitude: "6130.001" }) }

      is_lawful = place is :lawful and not conflicts
      trees.push(Tree { number, felled_at: dated + 0.5s, is_lawful })
      for tree in trees {
        expect announce(tree.number, tree.felled_at) == reply("{tree.number},RETRY")
      }
    }

    for tree in trees {
      report(now(), inside)
      answer = announce(tree.number, tree.felled_at)
      expect answer.contains(if tree.is_lawful { ",LOGGED" } else { ",REFUSED," })
    }
  })
}
