// Places on the map. A coordinate is a whole number of billionths of a minute of arc, which holds
// both NMEA's minutes and a permit's decimal degrees exactly, to nine places.

pub const minute_places = 9
pub const per_minute = 1_000_000_000
pub const per_degree = 60 * per_minute

// North and east are positive.
pub type Latitude = Int where -90 * per_degree <= it <= 90 * per_degree
pub type Longitude = Int where -180 * per_degree <= it <= 180 * per_degree

pub data Point { latitude: Latitude, longitude: Longitude }

const per_nanodegree = per_degree / 1_000_000_000

// Rounds to nine places, which is about 0.1 mm. Returns none if a coordinate is out of range.
pub fn Point.from_degrees(latitude: F64, longitude: F64) -> Point? {
  Point {
    latitude: try Latitude.of(try from_degrees(latitude)),
    longitude: try Longitude.of(try from_degrees(longitude)),
  }
}

fn from_degrees(degrees: F64) -> Int? {
  (try (degrees * 1e9).round().to_int()).checked_mul(per_nanodegree)
}

// Writes a coordinate in degrees, to nine places.
pub fn degrees_text(coordinate: Longitude) -> Text {
  (F64(coordinate) / F64(per_degree)).to_fixed(9)
}

pub fn Point.degrees_text(self) -> Text { "{degrees_text(@latitude)} {degrees_text(@longitude)}" }

expect Point.from_degrees(61.5, -0.000000001)
  == Point { latitude: 61 * per_degree + 30 * per_minute, longitude: -60 }

expect Point.from_degrees(each(90.000000001, -91.0, 1e300, F64.infinity()), 0.0) is none
expect Point.from_degrees(0.0, each(180.000000001, -181.0)) is none

test "degrees are kept exactly, to nine places" {
  text = each("179.999999999", "-180.000000000", "24.123456789", "-0.000000001", "0.000000000")
  expect Point.from_degrees(0.0, text.to_float() else panic("a number")) is some(point)
    and degrees_text(point.longitude) == text
}

test "a coordinate is written to the nearest ninth place" (coordinate: Longitude) {
  expect degrees_text(coordinate).replace(".", "").to_int() is some(nanodegrees)
    and (60 * nanodegrees - coordinate).abs() <= 30
}
