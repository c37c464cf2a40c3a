// When the server's clock is set back.
import server/scenarios { move_clock, wait }
import ./harness {
  advice, announce, expect_logged, gga, inside, now, question, reply, report, send, stem,
  wait_until, with_stand,
}

with scenarios

test "a position isn't trusted again when a clock that was set back catches up with it" {
  with_stand(t => {
    (position, first) = (gga(inside, dated: t), stem(1))
    expect send(position + first) == reply("1,LOGGED")
    move_clock(-120s)

    // A repeat just after the step makes tracking start afresh.
    if each(false, true) { _ = send(position) }
    wait(121s)
    if each(false, true) { _ = send(position) }

    expect send(question("7")) == advice("7,STOP,clock_mismatch")
    expect announce(2, t + 1s) == reply("2,REFUSED,clock_mismatch")
    expect send(first) == reply("1,LOGGED")
    wait(3s)
    expect_logged([3], inside)
  })
}

test "a position ages while the clock that judges stems stands still" {
  with_stand(t => {
    expect_logged([1], inside)
    move_clock(-30s)
    wait(6.5s)
    expect send(question("7")) == advice("7,CLEAR")
    wait(0.5s)
    expect send(question("7")) == advice("7,STOP,clock_mismatch")
    wait(1s)
    expect send(question("7")) == advice("7,STOP,clock_mismatch")
    expect announce(2, t) == reply("2,REFUSED,clock_mismatch")
  })
}

test "a position that looked old when it came isn't trusted after a step back, but a stem waits" {
  with_stand(t => {
    wait_until(t + 20s)
    report(t, inside)
    move_clock(-18s)
    expect send(question("7")) == advice("7,STOP,clock_mismatch")
    expect announce(1, t) == reply("1,RETRY")
    report(now(), inside)
    expect announce(1, t) == reply("1,LOGGED")
  })
}

table Span    | length: Duration {
  second      | 1s
  few_seconds | 4s
  half_minute | 30s
  two_minutes | 2m
}

// `catch_up` waits for the clock to show an earlier GGA's time again, and may then repeat that GGA.
type Happening =
  | new_gga(is_held_up: Bool)
  | repeat_gga(back: u8)
  | pause(Span)
  | step_back(by: Span, and_a_day: Bool)
  | catch_up(back: u8, repeats: Bool)

// This goes by the time that has really passed, which only the test knows.
test "whatever the clock does, nothing is cleared or logged from a position that has aged" (
  happenings: List<(Happening, Bool)>,
) {
  with_stand(t => {
    report(t, inside)
    var taken: List<Moment> = [t], set_back = 0s, newest_made = t
    for number, (happening, fells) in happenings.first_items(12) {
      match happening {
        :new_gga(is_held_up) => {
          dated = if is_held_up { now() - 30s } else { now() }
          newest_made = max(newest_made, dated + set_back)
          if send(gga(inside, dated: dated) + question("7")) == advice("7,CLEAR")
              and not is_held_up {
            taken.push(dated)
          }
        }
        :repeat_gga(back) => _ = send(gga(inside, dated: taken.reversed()[back % taken.size]))
        :pause(span) => wait(span.length)
        :step_back(span, and_a_day) => {
          step = span.length + if and_a_day { 24h } else { 0s }
          move_clock(-step)
          set_back += step
        }
        :catch_up(back, repeats) => {
          dated = taken.reversed()[back % taken.size]
          ahead = Duration.from_ms((dated - now()).ms().floor_mod(86_400_000))
          if ahead < 10m { wait(ahead) }
          if repeats { _ = send(gga(inside, dated: dated)) }
        }
      }

      age = now() + set_back - newest_made
      replies = send(question("7") + if fells { stem(number) } else { "" })
      if age > 7s {
        expect not replies.contains("CLEAR") and not replies.contains("LOGGED")
      }

      if age < 5s and set_back == 0s { expect replies.starts_with(advice("7,CLEAR")) }
    }
  })
}
