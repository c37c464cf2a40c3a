// What the scenes share. A scene runs the real main on a simulated network, disk and clock.
import csv
import server/scenarios {
  checkpoint, read_file, reload_config, remove_file, udp_connect_to, wait, write_bytes, write_file,
}
import ../main
import ../nmea
import ../samples { stand_permit, west_permit }

// ## The server and its permit

pub fn with_server(scene: fn()) { with_permit(west_permit, scene) }

pub fn with_permit(permit: Str, scene: fn()) {
  scenarios.run(
    main.main,
    settings: ["--listen", "127.0.0.1:8090", "--permit", "permit.json", "--data", "data"],
    files: [("permit.json", permit)],
    () => {
      udp_connect_to("machine", 8090)
      wait(1s)
      scene()
    },
  )
}

// The scene is given a time at which the server is already listening.
pub fn with_stand(scene: fn(Moment)) { with_permit(stand_permit, () => scene(now())) }

// Writes over the permit file, and sends SIGHUP.
pub fn switch_to(permit: Str) { reload_config([("permit.json", permit)]) }

// Puts a new file in its place, and leaves the server to notice.
pub fn rename_over(permit: Str) {
  remove_file("permit.json")
  write_file("permit.json", permit)
}

// ## Time

pub fn now() -> Moment { Moment.from_ms(checkpoint().at) }

pub fn hhmmss(moment: Moment) -> Text { "{moment}"[11..23].replace(":", "") }

pub fn wait_until(moment: Moment) {
  if moment > now() { wait(moment - now()) }
}

// ## Places

// A GGA's two fields, north and east.
pub data Spot { latitude: Text, longitude: Text }

pub fn spot(latitude: F64, longitude: F64) -> Spot {
  Spot { latitude: angle_field(latitude, 2), longitude: angle_field(longitude, 3) }
}

fn angle_field(degrees: F64, degree_digits: Int) -> Text {
  millionths = (degrees * 60e6).round().to_int() else panic("it's on the map")
  minutes = "{(millionths / 1_000_000 % 60).zero_pad(2)}.{(millionths % 1_000_000).zero_pad(6)}"
  "{(millionths / 60_000_000).zero_pad(degree_digits)}{minutes}"
}

// The middle of the stand. It's inside the west permit too, and in none of the zoned one's zones.
pub const inside: Spot = spot(61.5, 24.5)

pub const outside: Spot = spot(61.5, 25.5)                 // Only the east permit has this one.
pub const off_stand: Spot = spot(61.5 + 0.2 / 60.0, 24.5)  // It's just north of the stand.
pub const in_next_stand: Spot = spot(61.51, 24.5)

pub const garbled_latitude: Spot = Spot { ..inside, latitude: "north" }
pub const garbled_longitude: Spot = Spot { ..inside, longitude: "east" }

// ## Sentences
// A GGA or a stem is dated now, unless it's given a time.

pub fn gga(place: Spot, quality: Int = 4, dated: Moment? = none) -> Text {
  position = "{place.latitude},N,{place.longitude},E,{quality}"
  nmea.frame("GNGGA,{hhmmss(dated else now())},{position},12,0.8,120.5,M,19.1,M,,")
}

pub fn stem(number: Int, dated: Moment? = none) -> Text {
  nmea.frame("PHRVS,{number},{hhmmss(dated else now())}")
}

pub fn question(number: Str) -> Text { nmea.frame("PHRVQ,{number}") }
pub fn reply(fields: Str) -> Text { nmea.frame("PHRVR,{fields}") }
pub fn advice(fields: Str) -> Text { nmea.frame("PHRVA,{fields}") }

// ## Playing the machine

// Sends one datagram, and returns the reply, which is empty if there wasn't one.
pub fn send(datagram: Str, from: Str = "machine", patience: Duration = 100ms) -> Text {
  write_bytes(from, datagram, patience).bytes().utf8_lossy()
}

// Sends a GGA at its own time, or at once if that has passed.
pub fn report(dated: Moment, place: Spot, quality: Int = 4) {
  wait_until(dated)
  expect send(gga(place, quality, dated)) == ""
}

pub fn announce(number: Int, felled_at: Moment) -> Text { send(stem(number, felled_at)) }

// Sends a GGA and a stem together, and returns the reply.
pub fn stem_at(number: Int, place: Spot, quality: Int = 4) -> Text {
  send(gga(place, quality) + stem(number))
}

pub fn expect_logged(numbers: [Int], place: Spot) {
  for number in numbers { expect stem_at(number, place) == reply("{number},LOGGED") }
}

// ## Reading the log's files

pub fn log_path(kind: Str, date: Str = "2027-03-01") -> Text { "data/log/{date}-{kind}.csv" }

// A scene begins on 2027-03-01.
pub fn log_rows(kind: Str, date: Str = "2027-03-01") -> List<Text> {
  text = read_file("data/log/{date}-{kind}.csv") else return []
  text.lines()[1..].map(line => "{line}")
}

pub fn numbers_in(kind: Str, date: Str = "2027-03-01") -> List<Text> {
  log_rows(kind, date).map(row => "{row.cut(',').0}")
}

// Each row's cells for the latest position, and then for the felling position.
pub fn positions_in(kind: Str, date: Str = "2027-03-01") -> List<(Text, Text)> {
  wait(2s)
  log_rows(kind, date).map(row => {
    cells = row.split(',').list()
    (cells[4..8].join(","), cells[8..12].join(","))
  })
}

// Each row's cells from `block` on.
pub fn endings_in(kind: Str) -> List<Text> {
  wait(2s)
  csv.rows(log_rows(kind).join("\n"), ',').map(cells => cells[12..].join(","))
}

// Each row's permit and number.
pub fn stems_in(kind: Str, date: Str = "2027-03-01") -> List<Text> {
  wait(2s)
  csv.rows(log_rows(kind, date).join("\n"), ',').map(cells => "{cells[3]}: {cells[0]}")
}
