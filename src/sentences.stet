// What the machine's sentences mean.
must not panic

import ./nmea
import ./permits { Quality }
import ./points { Latitude, Longitude, Point }
import ./time_of_day { TimeOfDay }

pub type StemNumber = Int where it >= 0

// A felled tree, as the machine announces it.
pub data Stem { number: StemNumber, time: TimeOfDay }

// What a GGA sentence says about the machine's position.
pub type Report =
  | fix(time: TimeOfDay, quality: Quality, point: Point)
  | no_fix(time: TimeOfDay?)  // A receiver that has just started doesn't know the time either.
  | unreadable                // It has the right checksum, but its fields are wrong.

pub type Sentence =
  | gga(Report)
  | stem(Stem)
  | unreadable_stem  // It has the right checksum, but its fields are wrong.
  | unsupported
  | damaged  // It has a bad checksum, or none.

pub fn parse(line: [u8]) -> Sentence {
  claim (result is :damaged) == (nmea.checked_body(line) is none)

  body = nmea.checked_body(line) else return :damaged
  (address, rest) = body.cut(',')
  fields = (rest else []).split(',').list()

  if address == "PHRVS" {
    :stem(parse_stem(fields) else return :unreadable_stem)
  } else if is_gga(address) {
    :gga(parse_gga(fields) else :unreadable)
  } else {
    :unsupported
  }
}

fn parse_stem(fields: [[u8]]) -> Stem? {
  [number, time] = fields else return none
  Stem { number: try StemNumber.of(try number.parse_digits(10)), time: try time_of_day.parse(time) }
}

// The first two letters name the kind of receiver, such as GP or GN. A P begins a custom sentence.
fn is_gga(address: [u8]) -> Bool {
  address.size == 5 and address.ends_with("GGA") and not address.starts_with("P")
}

fn parse_gga(fields: [[u8]]) -> Report? {
  [time, latitude, north_south, longitude, east_west, quality, ..] = fields else return none
  code = try quality.parse_digits(10)

  // With no fix, many receivers go on sending their last coordinates.
  if code == 0 { return :no_fix(time_of_day.parse(time)) }

  point = Point {
    latitude: try Latitude.of(try parse_coordinate(latitude, 2, north_south, "N", "S")),
    longitude: try Longitude.of(try parse_coordinate(longitude, 3, east_west, "E", "W")),
  }

  :fix(try time_of_day.parse(time), try Quality.of(code), point)
}

// Reads degrees and minutes that are run together, so that 4807.038 is 48° 7.038'.
fn parse_coordinate(
  field: [u8],
  degree_digits: Size,
  hemisphere: [u8],
  positive: Str,
  negative: Str,
) -> Int? {
  degrees = try (try field.slice(0, degree_digits)).parse_digits(10)
  minutes = try nmea.parse_decimal(field[degree_digits..], 2, points.minute_places)
  if degrees > 180 or not (0 <= minutes < 60 * points.per_minute) { return none }

  size = degrees * points.per_degree + minutes
  if hemisphere == positive { size } else if hemisphere == negative { -size } else { none }
}
