// What the machine's sentences mean.
must not panic

import ./nmea
import ./permits { Quality }
import ./points { Latitude, Longitude, Point }
import ./time_of_day { TimeOfDay }

pub type StemNumber = Int where it >= 0

// A felled tree, as the machine announces it.
pub data Stem { number: StemNumber, time: TimeOfDay }

// What a GGA sentence says about the machine's position.
pub type Report =
  | fix(time: TimeOfDay, quality: Quality, point: Point)
  | no_fix(time: TimeOfDay?)      // A receiver that has just started doesn't know the time either.
  | unreadable(time: TimeOfDay?)  // It has the right checksum, but a field is wrong.

// When the machine made the report, if it says.
pub spec fn Report.time(self) -> TimeOfDay? {
  match self {
    :fix(time, _, _) => time
    :no_fix(time) | :unreadable(time) => time
  }
}

pub type Sentence =
  | gga(Report)
  | stem(Stem)
  | unreadable_stem       // It has the right checksum, but its fields are wrong.
  | question(StemNumber)  // May a tree be felled here and now? Its number is only echoed.
  | unreadable_question
  | unsupported
  | damaged  // It has a bad checksum, or none.

pub fn parse(line: [u8]) -> Sentence {
  claim (result is :damaged) == (nmea.checked_body(line) is none)
  claim if nmea.checked_body(line) is some(checked) { result == meaning(checked.parts(',')) }

  // A GGA keeps its time whatever its other fields hold, since that's how a late one is known.
  claim if result is :gga(report) and nmea.checked_body(line) is some(checked) {
    report.time()
      == if checked.parts(',') is [_, time, ..] { time_of_day.written_in(time) } else { none }
  }

  body = nmea.checked_body(line) else return :damaged
  (address, rest) = body.cut(',')
  fields = (rest else []).split(',').list()

  if address == "PHRVS" {
    :stem(parse_stem(fields) else return :unreadable_stem)
  } else if address == "PHRVQ" {
    :question(parse_question(fields) else return :unreadable_question)
  } else if is_gga(address) {
    :gga(parse_gga(fields))
  } else {
    :unsupported
  }
}

fn parse_stem(fields: [[u8]]) -> Stem? {
  claim result == stem_meaning(fields)

  [number, time] = fields else return none
  Stem { number: try StemNumber.of(try number.parse_digits(10)), time: try time_of_day.parse(time) }
}

fn parse_question(fields: [[u8]]) -> StemNumber? {
  claim result == question_meaning(fields)

  [number] = fields else return none
  StemNumber.of(try number.parse_digits(10))
}

// The first two letters name the kind of receiver, such as GP or GN. A P begins a custom sentence.
fn is_gga(address: [u8]) -> Bool {
  address.size == 5 and address.ends_with("GGA") and not address.starts_with("P")
}

fn parse_gga(fields: [[u8]]) -> Report {
  claim result == gga_meaning(fields)

  time = time_of_day.parse(fields.first() else return :unreadable(none))
  parse_position(time, fields) else :unreadable(time)
}

fn parse_position(time: TimeOfDay?, fields: [[u8]]) -> Report? {
  [_, latitude, north_south, longitude, east_west, quality, ..] = fields else return none
  code = try quality.parse_digits(10)

  // With no fix, many receivers go on sending their last coordinates.
  if code == 0 { return :no_fix(time) }

  point = Point {
    latitude: try Latitude.of(try parse_coordinate(latitude, 2, north_south, "N", "S")),
    longitude: try Longitude.of(try parse_coordinate(longitude, 3, east_west, "E", "W")),
  }

  :fix(try time, try Quality.of(code), point)
}

// Reads degrees and minutes that are run together, so that 4807.038 is 48° 7.038'.
fn parse_coordinate(
  field: [u8],
  degree_digits: Size,
  hemisphere: [u8],
  positive: Str,
  negative: Str,
) -> Int? {
  degrees = try (try field.slice(0, degree_digits)).parse_digits(10)
  minutes = try nmea.parse_decimal(field[degree_digits..], 2, points.minute_places)
  if degrees > 180 or not (0 <= minutes < 60 * points.per_minute) { return none }

  size = degrees * points.per_degree + minutes
  if hemisphere == positive { size } else if hemisphere == negative { -size } else { none }
}

// ## What the fields mean
// This states the format for the claims above, and shares no code or constants with the parser.

spec fn meaning(parts: [[u8]]) -> Sentence {
  [address, ..] = parts else return :unsupported
  if address == "PHRVS" {
    if stem_meaning(parts[1..]) is some(stem) { :stem(stem) } else { :unreadable_stem }
  } else if address == "PHRVQ" {
    if question_meaning(parts[1..]) is some(number) {
      :question(number)
    } else {
      :unreadable_question
    }
  } else if address.size == 5 and address[0] != 'P' and address[2..] == "GGA" {
    :gga(gga_meaning(parts[1..]))
  } else {
    :unsupported
  }
}

spec fn stem_meaning(fields: [[u8]]) -> Stem? {
  if fields.size != 2 or not nmea.are_digits(fields[0]) { return none }

  number = value_of_digits(fields[0], 10)
  time = time_of_day.written_in(fields[1]) else return none
  if number < 1 << 63 { Stem { number, time } } else { none }
}

spec fn question_meaning(fields: [[u8]]) -> StemNumber? {
  if fields.size != 1 or not nmea.are_digits(fields[0]) { return none }

  number = value_of_digits(fields[0], 10)
  if number < 1 << 63 { number } else { none }
}

// The fields are the time, the latitude, N or S, the longitude, E or W, and the quality.
spec fn gga_meaning(fields: [[u8]]) -> Report {
  if fields.is_empty() { return :unreadable(none) }

  time = time_of_day.written_in(fields[0])
  if fields.size < 6 or not nmea.are_digits(fields[5]) { return :unreadable(time) }

  quality = value_of_digits(fields[5], 10)
  if quality == 0 { return :no_fix(time) }

  made_at = time else return :unreadable(none)
  from_equator = angle(fields[1], 2) else return :unreadable(time)
  from_greenwich = angle(fields[3], 3) else return :unreadable(time)
  is_valid = quality <= 9
    and from_equator <= 90 * 60_000_000_000
    and from_greenwich <= 180 * 60_000_000_000
    and (fields[2] == "N" or fields[2] == "S")
    and (fields[4] == "E" or fields[4] == "W")
  if not is_valid { return :unreadable(time) }

  latitude = if fields[2] == "S" { -from_equator } else { from_equator }
  longitude = if fields[4] == "W" { -from_greenwich } else { from_greenwich }
  :fix(made_at, quality, Point { latitude, longitude })
}

// Some digits of degrees and then a decimal of minutes, in billionths of a minute.
spec fn angle(field: [u8], degree_digits: Size) -> Int? {
  claim if result is some(size) { size >= 0 }

  if field.size < degree_digits or not nmea.are_digits(field[..degree_digits]) { return none }

  minutes = nmea.decimal_units(field[degree_digits..], 2, 9) else return none
  if minutes >= 60_000_000_000 { return none }
  value_of_digits(field[..degree_digits], 10) * 60_000_000_000 + minutes
}
