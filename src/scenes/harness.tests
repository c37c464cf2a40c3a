// What the scenes share. A scene runs the real main on a simulated network, disk and clock.
import csv
import server/scenarios {
  checkpoint, read_file, reload_config, remove_file, udp_connect_to, wait, write_bytes, write_file,
}
import ../main
import ../nmea
import ../samples { stand_permit, west_permit }

// ## The server and its permit

pub fn with_server(scene: fn()) { with_permit(west_permit, scene) }

pub fn with_permit(permit: Str, scene: fn()) {
  scenarios.run(
    main.main,
    settings: ["--listen", "127.0.0.1:8090", "--permit", "permit.json", "--data", "data"],
    files: [("permit.json", permit)],
    () => {
      udp_connect_to("machine", 8090)
      wait(1s)
      scene()
    },
  )
}

// The scene is given a time at which the server is already listening.
pub fn with_stand(scene: fn(Moment)) { with_permit(stand_permit, () => scene(now())) }

// Writes over the permit file, and sends SIGHUP.
pub fn switch_to(permit: Str) { reload_config([("permit.json", permit)]) }

// Puts a new file in its place, and leaves the server to notice.
pub fn rename_over(permit: Str) {
  remove_file("permit.json")
  write_file("permit.json", permit)
}

// ## Time

pub fn now() -> Moment { Moment.from_ms(checkpoint().at) }

pub fn hhmmss(moment: Moment) -> Text { "{moment}"[11..23].replace(":", "") }

// The machine's clock, as hhmmss.sss.
pub fn clock(offset: Duration = 0s) -> Text { hhmmss(now() + offset) }

pub fn wait_until(moment: Moment) {
  if moment > now() { wait(moment - now()) }
}

// ## Places

// Longitudes, which are named for where they lie in the west permit.
pub const inside = "02430.000"
pub const boundary = "02500.000"
pub const outside = "02530.000"

// Latitudes, which are named for where they lie in the stand's permit.
pub const in_stand = "6130.000"
pub const off_stand = "6130.200"

// The latitudes of their middles.
pub const in_114 = 61.5
pub const in_115 = 61.51

// ## Sentences

pub fn gga(longitude: Str, quality: Int = 4, offset: Duration = 0s) -> Text {
  nmea.frame("GNGGA,{clock(offset)},6130.000,N,{longitude},E,{quality},12,0.8,120.5,M,19.1,M,,")
}

pub fn dated_gga(dated: Moment, latitude: Str, quality: Int = 4) -> Text {
  nmea.frame("GNGGA,{hhmmss(dated)},{latitude},N,02430.000,E,{quality},12,0.8,120.5,M,19.1,M,,")
}

// Writes degrees north or east as a GGA does.
fn angle_field(degrees: F64, degree_digits: Int) -> Text {
  millionths = (degrees * 60e6).round().to_int() else panic("it's on the map")
  minutes = "{(millionths / 1_000_000 % 60).zero_pad(2)}.{(millionths % 1_000_000).zero_pad(6)}"
  "{(millionths / 60_000_000).zero_pad(degree_digits)}{minutes}"
}

pub fn gga_at(latitude: F64, longitude: F64, quality: Int = 4, offset: Duration = 0s) -> Text {
  place = "{angle_field(latitude, 2)},N,{angle_field(longitude, 3)},E"
  nmea.frame("GNGGA,{clock(offset)},{place},{quality},12,0.8,120.5,M,19.1,M,,")
}

pub fn stem(number: Int, offset: Duration = 0s) -> Text {
  nmea.frame("PHRVS,{number},{clock(offset)}")
}

pub fn question(number: Str) -> Text { nmea.frame("PHRVQ,{number}") }
pub fn reply(fields: Str) -> Text { nmea.frame("PHRVR,{fields}") }
pub fn advice(fields: Str) -> Text { nmea.frame("PHRVA,{fields}") }

// ## Playing the machine

// Sends one datagram, and returns the reply, which is empty if there wasn't one.
pub fn send(datagram: Str, from: Str = "machine", patience: Duration = 100ms) -> Text {
  write_bytes(from, datagram, patience).bytes().utf8_lossy()
}

// Sends a GGA at its own time, or at once if that has passed.
pub fn report(dated: Moment, latitude: Str, quality: Int = 4) {
  wait_until(dated)
  expect send(dated_gga(dated, latitude, quality)) == ""
}

pub fn announce(number: Int, felled_at: Moment) -> Text {
  send(nmea.frame("PHRVS,{number},{hhmmss(felled_at)}"))
}

pub fn stem_at(number: Int, latitude: F64, longitude: F64, quality: Int = 4) -> Text {
  send(gga_at(latitude, longitude, quality) + stem(number))
}

pub fn expect_logged(numbers: [Int], latitude: F64) {
  for number in numbers {
    expect stem_at(number, latitude, 24.5) == reply("{number},LOGGED")
  }
}

// ## Reading the log's files

pub fn log_path(kind: Str, date: Str = "2027-03-01") -> Text { "data/log/{date}-{kind}.csv" }

// A scene begins on 2027-03-01.
pub fn log_rows(kind: Str, date: Str = "2027-03-01") -> List<Text> {
  text = read_file("data/log/{date}-{kind}.csv") else return []
  text.lines()[1..].map(line => "{line}")
}

pub fn numbers_in(kind: Str, date: Str = "2027-03-01") -> List<Text> {
  log_rows(kind, date).map(row => "{row.cut(',').0}")
}

// Each row's cells for the latest position, and then for the felling position.
pub fn positions_in(kind: Str, date: Str = "2027-03-01") -> List<(Text, Text)> {
  wait(2s)
  log_rows(kind, date).map(row => {
    cells = row.split(',').list()
    (cells[4..8].join(","), cells[8..12].join(","))
  })
}

// Each row's cells from `block` on.
pub fn endings_in(kind: Str) -> List<Text> {
  wait(2s)
  csv.rows(log_rows(kind).join("\n"), ',').map(cells => cells[12..].join(","))
}

// Each row's permit and number.
pub fn stems_in(kind: Str, date: Str = "2027-03-01") -> List<Text> {
  wait(2s)
  csv.rows(log_rows(kind, date).join("\n"), ',').map(cells => "{cells[3]}: {cells[0]}")
}
