// These tests run the real main on a simulated network, disk and clock.
import server/scenarios {
  checkpoint, power_loss, send_sigterm, set_disk_fault, start, stored_rows, udp_connect_to,
  write_bytes,
}
import ./nmea

with scenarios

fn with_server(scene: fn()) {
  scenarios.run(main, settings: ["--listen", "127.0.0.1:8090", "--data", "data"], () => {
    udp_connect_to("machine", 8090)
    scene()
  })
}

// Sends one datagram, and returns the reply, which is empty if there wasn't one.
fn send(datagram: Str, from: Str = "machine", patience: Duration = 100ms) -> Text {
  write_bytes(from, datagram, patience).bytes().utf8_lossy()
}

fn reply(fields: Str) -> Text { nmea.frame("PHRVR,{fields}") }

test "a stem is refused while there's no position" {
  with_server(() => {
    expect send(nmea.frame("PHRVS,1,090000")) == reply("1,REFUSED,no_position")
  })
}

test "a repeat gets the same verdict, and another tree can't have the same number" {
  with_server(() => {
    for _ in 0..2 {
      expect send(nmea.frame("PHRVS,1,090000")) == reply("1,REFUSED,no_position")
      expect send(nmea.frame("PHRVS,1,090001")) == reply("1,REFUSED,number_in_use")
      power_loss()
      start([])
    }

    expect stored_rows("stems").size == 2
  })
}

test "a datagram may hold several sentences, and only its stems are answered" {
  with_server(() => {
    datagram = nmea.frame("PHRVS,1,090000")
      + "noise\n"
      + nmea.frame("GPRMC,090000,A")
      + nmea.frame("PHRVS,x")
      + nmea.frame("PHRVS,2,090000").trim_end()
    expect send(datagram)
      == reply("1,REFUSED,no_position")
        + reply(",REFUSED,unreadable_stem")
        + reply("2,REFUSED,no_position")
    expect send(reply("1,LOGGED")) == ""
  })
}

test "a stem with a bad checksum gets no reply, and isn't recorded" {
  with_server(() => {
    expect send(nmea.frame("PHRVS,1,090000").replace(",1,", ",2,")) == ""
    expect send("$PHRVS,1,090000\r\n") == ""
    expect stored_rows("stems").is_empty()
  })
}

test "a stem that can't be saved is asked for again" {
  with_server(() => {
    set_disk_fault(:full)
    expect send(nmea.frame("PHRVS,1,090000"), patience: 10s) == reply("1,RETRY")
    set_disk_fault(:ok)
    expect send(nmea.frame("PHRVS,1,090000"), patience: 10s) == reply("1,REFUSED,no_position")
  })
}

test "a shutdown is prompt and clean" {
  with_server(() => {
    since = checkpoint()
    send_sigterm()
    expect since.exit_codes() == [0] and checkpoint().at - since.at < 1000
  })
}
