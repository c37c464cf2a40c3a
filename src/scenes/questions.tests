// The operator asks before felling.
import tasks
import server/scenarios { move_clock, set_disk_fault, stored_rows, udp_connect_to, wait }
import ../samples { zoned_permit }
import ./harness {
  Kind, Pause, advice, announce, endings_in, gga, inside, now, question, reply, report, send, spot,
  stem, stem_at, switch_to, with_permit, with_stand,
}

with scenarios

test "a question is answered in its turn among the lines, and leaves no trace" {
  with_permit(zoned_permit(), () => {
    expect send(question("7")) == advice("7,STOP,no_position")
    datagram =
      gga(spot(61.501, 24.5)) + question("7") + gga(inside, dated: now() + 1ms) + question("007")
    expect send(datagram) == advice("7,STOP,no_cut_zone,nest") + advice("7,CLEAR")
    wait(6s)
    expect send(question("8")) == advice("8,STOP,stale_position")
    expect send(question("x")) == advice(",STOP,unreadable_question")
    expect send(question("8").replace(",8", ",9")) == ""
    expect stored_rows("stems").is_empty() and endings_in(each(Kind.all)).is_empty()
    expect stem_at(7, inside) == reply("7,LOGGED")
  })
}

test "a question is judged afresh whatever its number, and promises a later stem nothing" {
  with_stand(_ => {
    expect send(gga(spot(61.501, 24.5)) + stem(1) + question("1"))
      == reply("1,LOGGED") + advice("1,CLEAR")
    expect send(question("2")) == advice("2,CLEAR")
    switch_to(zoned_permit())
    expect send(stem(2) + question("2"))
      == reply("2,REFUSED,no_cut_zone") + advice("2,STOP,no_cut_zone,nest")
  })
}

test "a stale position gives a question stale_position, however old it is" {
  age = each(6s, 2h, 13h, 24h)
  with_permit(zoned_permit(), () => {
    _ = send(gga(spot(61.501, 24.5)))
    move_clock(age)
    expect send(question("1")) == advice("1,STOP,stale_position")
  })
}

test "a question is answered while stems can't be saved" {
  with_permit(zoned_permit(), () => {
    set_disk_fault(:full)
    expect send(gga(inside) + stem(1), patience: 10s) == reply("1,RETRY")
    expect send(gga(inside) + question("1")) == advice("1,CLEAR")
  })
}

test "a question agrees with a stem after the server's clock is set back" {
  (age, step, answer, verdict) = each(
    (1s, -30s, "CLEAR", "LOGGED"),
    (20s, -18s, "STOP,stale_position", "RETRY"),
    (1s, -5m, "STOP,clock_mismatch", "REFUSED,clock_mismatch"),
  )

  with_stand(t => {
    report(t, inside)
    wait(age)
    _ = announce(1, t + age)
    move_clock(step)
    expect send(question("2")) == advice("2,{answer}")
    expect announce(2, t) == reply("2,{verdict}")
  })
}

test "a question doesn't move the clock that stems are judged by" {
  with_stand(t => {
    report(t, inside)
    wait(6s)
    if each(false, true) {
      expect send(question("1")) == advice("1,STOP,stale_position")
    }

    move_clock(-4s)
    expect announce(1, t) == reply("1,LOGGED")
  })
}

test "whatever fails, a question gets the right answer or none, and saves nothing" {
  with_permit(zoned_permit(), () => {
    answer = simulate(() => send(gga(spot(61.501, 24.5)) + stem(1) + question("2"), patience: 2s))
    expect answer == "" or answer.ends_with(advice("2,STOP,no_cut_zone,nest"))
    wait(10s)
    expect stored_rows("stems").size <= 1
  })
}

test "when several senders ask and announce at once, each gets its own answers" {
  with_permit(zoned_permit(), () => {
    _ = send(gga(inside))
    replies = simulate(only: [], () => tasks.map_index(3, i => {
      udp_connect_to("sender-{i}", 8090)
      send(question("{(i + 1) % 3}") + stem(i), from: "sender-{i}", patience: 2s)
    }))

    for i, answer in replies {
      expect answer == advice("{(i + 1) % 3},CLEAR") + reply("{i},LOGGED")
    }
  })
}

table Stop | latitude: F64 | longitude: F64 | quality: Int | answer: Str {
  west     | 61.5          | 24.5           | 4            | "CLEAR"
  east     | 61.5          | 24.51          | 5            | "CLEAR"
  seam     | 61.5          | 24.505         | 4            | "STOP,on_boundary"
  beyond   | 61.503        | 24.5           | 4            | "STOP,outside_permit"
  brook    | 61.499        | 24.5           | 4            | "STOP,no_cut_zone,brook"
  group    | 61.499        | 24.506         | 4            | "STOP,no_cut_zone,group"
  poor     | 61.501        | 24.5           | 1            | "STOP,unaccepted_quality"
  lost     | 61.5          | 24.5           | 0            | "STOP,no_fix"
}

test "a question gets CLEAR exactly when a stem with the position's time is logged" (
  drive: List<(Stop, Pause)>,
) {
  with_permit(zoned_permit(), () => {
    for number, (stop, pause) in drive {
      announcement = stem(number)
      _ = send(gga(spot(stop.latitude, stop.longitude), stop.quality))
      wait(pause.length)

      is_stale = pause.length >= 5s and stop is not :lost
      answer = if is_stale { "STOP,stale_position" } else { stop.answer }
      replies = send(question("{number}") + announcement)
      expect replies.starts_with(advice("{number},{answer}"))
      expect replies.ends_with(reply("{number},LOGGED")) == (answer == "CLEAR")
    }
  })
}
