// Datagrams, saving and shutting down. These tests run the real main on a simulated network, disk
// and clock, and scenes/ has a file of such tests for each other subject.
import tasks
import server/scenarios {
  checkpoint, power_loss, send_sigterm, set_disk_fault, start, stored_rows, udp_connect_to, wait,
}
import ./nmea
import ./scenes/harness {
  advice, gga, inside, numbers_in, question, reply, report, send, stem, with_server, with_stand,
}

with scenarios

test "whatever fails, a verdict that was sent is kept, and the stem is recorded once" {
  with_server(() => {
    announcement = stem(1)
    first = simulate(() => send(gga(inside) + announcement, patience: 2s))

    // A stem that wasn't saved has no felling position if the GGA was lost, or the server crashed.
    wait(10s)
    udp_connect_to("later", 8090)
    second = send(gga(inside) + announcement, from: "later", patience: 2s)
    expect second == reply("1,LOGGED") or second == reply("1,REFUSED,no_position")
    expect first == second or first == reply("1,RETRY") or first == ""

    power_loss()
    start([])
    expect send(announcement, from: "later", patience: 2s) == second
    expect stored_rows("stems").size == 1
  })
}

test "a datagram may hold several sentences, and only its stems are answered" {
  with_server(() => {
    datagram = nmea.frame("PHRVS,1,090000")
      + "noise\n"
      + nmea.frame("GPRMC,090000,A")
      + nmea.frame("PHRVS,x")
      + nmea.frame("PHRVS,2,090000").trim_end()
    expect send(datagram)
      == reply("1,REFUSED,no_position")
        + reply(",REFUSED,unreadable_stem")
        + reply("2,REFUSED,no_position")
    expect send(reply("1,LOGGED")) == ""
  })
}

test "a line is ignored unless it holds just a sentence, which needs no CR or line ending" {
  with_stand(t => {
    report(t, inside)
    since = checkpoint()
    bare = stem(1, dated: t).trim_end()
    expect send("{bare} \r\n") == ""
    expect send("{bare}\0") == ""
    expect send(`\s:r1*0A\` + "{bare}\r\n") == ""
    expect send("{bare}\r{question("7")}") == ""
    expect since.log_lines().is_empty()

    datagram = stem(1, dated: t + 1ms).trim_end() + "\n" + question("7").trim_end()
    expect send(datagram) == reply("1,LOGGED") + advice("7,CLEAR")
  })
}

test "a stem that can't be read is reported to the contractor too" {
  with_server(() => {
    since = checkpoint()
    expect send(gga(inside) + nmea.frame("PHRVS,17,noon")) == reply(",REFUSED,unreadable_stem")
    expect since.was_logged("PHRVS,17,noon") and stored_rows("stems").is_empty()
  })
}

test "a stem with a bad checksum gets no reply, and isn't recorded" {
  with_server(() => {
    expect send(nmea.frame("PHRVS,1,090000").replace(",1,", ",2,")) == ""
    expect send("$PHRVS,1,090000\r\n") == ""
    expect stored_rows("stems").is_empty()
  })
}

test "a stem that can't be saved is asked for again" {
  with_server(() => {
    set_disk_fault(:full)
    expect send(nmea.frame("PHRVS,1,090000"), patience: 10s) == reply("1,RETRY")
    set_disk_fault(:ok)
    expect send(nmea.frame("PHRVS,1,090000"), patience: 10s) == reply("1,REFUSED,no_position")
  })
}

test "a shutdown waits for a stem that's being saved" {
  with_server(() => {
    set_disk_fault(:slow(300ms))
    (answer, _) = tasks.all(
      () => send(gga(inside) + stem(1), patience: 5s),
      () => {
        wait(100ms)
        send_sigterm()
      },
    )
    expect answer == reply("1,LOGGED")
    expect numbers_in(:harvest) == ["1"]
  })
}

test "a shutdown is prompt and clean" {
  with_server(() => {
    since = checkpoint()
    send_sigterm()
    expect since.exit_codes() == [0] and checkpoint().at - since.at < 1000
  })
}
