// What the scenes share. A scene runs the real main on a simulated network, disk and clock.
import csv
import server/scenarios {
  checkpoint, read_file, reload_config, remove_file, udp_connect_to, wait, write_bytes, write_file,
}
import ../main
import ../nmea
import ../samples { stand_permit, west_permit }

// ## The server and its permit

// Starts the server with the west permit.
pub fn with_server(scene: fn()) { with_permit(west_permit, scene) }

pub fn with_permit(permit: Str, scene: fn()) {
  scenarios.run(
    main.main,
    settings: ["--listen", "127.0.0.1:8090", "--permit", "permit.json", "--data", "data"],
    files: [("permit.json", permit)],
    () => {
      udp_connect_to("machine", 8090)
      wait(1s)
      scene()
    },
  )
}

// The scene is given a time at which the server is already listening.
pub fn with_stand(scene: fn(Moment)) { with_permit(stand_permit, () => scene(now())) }

// Writes over the permit file, and sends SIGHUP.
pub fn switch_to(permit: Str) { reload_config([("permit.json", permit)]) }

// Puts a new file in its place, and leaves the server to notice.
pub fn rename_over(permit: Str) {
  remove_file("permit.json")
  write_file("permit.json", permit)
}

// ## Time

pub fn now() -> Moment { Moment.from_ms(checkpoint().at) }

pub fn hhmmss(moment: Moment) -> Text { "{moment}"[11..23].replace(":", "") }

pub fn wait_until(moment: Moment) {
  if moment > now() { wait(moment - now()) }
}

// These are named for how they compare with the sample permits' `max_age_seconds`.
pub table Pause | length: Duration {
  instant       | 0s
  brief         | 1s
  max_age       | 5s
  too_long      | 5.001s
}

// ## Places

// A GGA's two fields, north and east.
pub data Spot { latitude: Text, longitude: Text }

pub fn spot(latitude: F64, longitude: F64) -> Spot {
  Spot { latitude: angle_field(latitude, 2), longitude: angle_field(longitude, 3) }
}

fn angle_field(degrees: F64, degree_digits: Int) -> Text {
  millionths = (degrees * 60e6).round().to_int() else panic("it's on the map")
  minutes = "{(millionths / 1_000_000 % 60).zero_pad(2)}.{(millionths % 1_000_000).zero_pad(6)}"
  "{(millionths / 60_000_000).zero_pad(degree_digits)}{minutes}"
}

// The middle of the stand. It's inside the west permit too, and in none of the zoned one's zones.
pub const inside: Spot = spot(61.5, 24.5)

pub const outside: Spot = spot(61.5, 25.5)                 // Only the east permit has this one.
pub const off_stand: Spot = spot(61.5 + 0.2 / 60.0, 24.5)  // It's just north of the stand.
pub const in_next_stand: Spot = spot(61.51, 24.5)

pub const garbled_latitude: Spot = Spot { ..inside, latitude: "north" }
pub const garbled_longitude: Spot = Spot { ..inside, longitude: "east" }

// ## Sentences
// A GGA or a stem is dated now, unless it's given a time.

pub fn gga(place: Spot, quality: Int = 4, dated: Moment? = none) -> Text {
  position = "{place.latitude},N,{place.longitude},E,{quality}"
  nmea.frame("GNGGA,{hhmmss(dated else now())},{position},12,0.8,120.5,M,19.1,M,,")
}

pub fn stem(number: Int, dated: Moment? = none) -> Text {
  nmea.frame("PHRVS,{number},{hhmmss(dated else now())}")
}

pub fn question(number: Str) -> Text { nmea.frame("PHRVQ,{number}") }
pub fn reply(fields: Str) -> Text { nmea.frame("PHRVR,{fields}") }
pub fn advice(fields: Str) -> Text { nmea.frame("PHRVA,{fields}") }

// ## Playing the machine

// Sends one datagram, and returns the reply, which is empty if there wasn't one.
pub fn send(datagram: Str, from: Str = "machine", patience: Duration = 100ms) -> Text {
  write_bytes(from, datagram, patience).bytes().utf8_lossy()
}

// Sends a GGA at its own time, or at once if that has passed.
pub fn report(dated: Moment, place: Spot, quality: Int = 4) {
  wait_until(dated)
  expect send(gga(place, quality, dated)) == ""
}

pub fn announce(number: Int, felled_at: Moment) -> Text { send(stem(number, felled_at)) }

// Sends a GGA and a stem together, and returns the reply.
pub fn stem_at(number: Int, place: Spot, quality: Int = 4) -> Text {
  send(gga(place, quality) + stem(number))
}

pub fn expect_logged(numbers: [Int], place: Spot) {
  for number in numbers { expect stem_at(number, place) == reply("{number},LOGGED") }
}

// ## Reading the log's files

pub type Kind = harvest | refused

// Every scene begins on this day.
pub const first_day = "2027-03-01"

pub fn log_path(kind: Kind, date: Str = first_day) -> Text { "data/log/{date}-{kind.name}.csv" }

// The lines below the headings, just as they're written.
pub fn log_rows(kind: Kind) -> List<Text> {
  text = read_file(log_path(kind)) else return []
  text.lines()[1..].map(line => "{line}")
}

// Each row's cells under these headings, joined by commas.
pub fn log_columns(kind: Kind, headings: [Str], date: Str = first_day) -> List<Text> {
  rows = csv.rows(read_file(log_path(kind, date)) else return [], ',')
  columns = headings.map(heading => rows[0].find(heading) else panic("there's no {heading}"))
  expect rows.all(cells => cells.size == rows[0].size)
  rows[1..].map(cells => columns.map(column => cells[column]).join(","))
}

pub fn numbers_in(kind: Kind, date: Str = first_day) -> List<Text> {
  log_columns(kind, ["stem"], date)
}

// The files are about a second behind the verdicts. The helpers below wait for them.
fn wait_for_files() { wait(2s) }

// Each row's cells for the latest position, and then for the felling position.
pub fn positions_in(kind: Kind, date: Str = first_day) -> List<(Text, Text)> {
  wait_for_files()
  latest = log_columns(kind, ["position_at", "latitude", "longitude", "quality"], date)
  felled_headings = ["felled_position_at", "felled_latitude", "felled_longitude", "felled_quality"]
  felling = log_columns(kind, felled_headings, date)
  List.filled_by(latest.size, row => (latest[row], felling[row]))
}

// Each row's block, and a refusal's reason and zone.
pub fn endings_in(kind: Kind) -> List<Text> {
  wait_for_files()
  match kind {
    :harvest => log_columns(kind, ["block"])
    :refused => log_columns(kind, ["block", "reason", "zone"])
  }
}

pub fn stems_in(kind: Kind) -> List<Text> {
  wait_for_files()
  log_columns(kind, ["permit", "stem"])
}
