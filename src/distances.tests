fn point(latitude: F64, longitude: F64) -> Point {
  Point.from_degrees(latitude, longitude) else panic("it's on the map")
}

// ## A model that works another way

// Places a point in space, in metres from the Earth's center, by WGS 84's two semi-axes.
fn in_space(latitude: F64, longitude: F64) -> (F64, F64, F64) {
  (major, minor) = (6_378_137.0, 6_356_752.314245)
  reduced = (minor * latitude.to_radians().sin()).atan2(major * latitude.to_radians().cos())
  (from_axis, turn) = (major * reduced.cos(), longitude.to_radians())
  (from_axis * turn.cos(), from_axis * turn.sin(), minor * reduced.sin())
}

fn degrees(from: Int, to: Int, share: F64) -> F64 { (F64(from) + share * F64(to - from)) / 60e9 }

// Up to a kilometre, the straight line is within 2 micrometres of the way over the ground.
fn chord(origin: Point, from: Point, to: Point, share: F64) -> F64 {
  (x, y, z) = in_space(F64(origin.latitude) / 60e9, F64(origin.longitude) / 60e9)
  (edge_x, edge_y, edge_z) = in_space(
    degrees(from.latitude, to.latitude, share),
    degrees(from.longitude, to.longitude, share),
  )

  ((x - edge_x).powi(2) + (y - edge_y).powi(2) + (z - edge_z).powi(2)).sqrt()
}

// Searches ever smaller parts of the edge for its nearest point.
fn true_metres(origin: Point, from: Point, to: Point) -> F64 {
  var low = 0.0, high = 1.0
  for _ in 0..14 {
    shares = List.filled_by(21, i => low + (high - low) * F64(i) / 20.0)
    best = shares.find_min_by(share => chord(origin, from, to, share)) else panic("there are 21")
    low = shares[max(best - 1, 0)]
    high = shares[min(best + 1, 20)]
  }

  chord(origin, from, to, low)
}

test "the ruler and the model agree with distances that were worked out elsewhere" {
  brook = (point(61.499, 24.496), point(61.499, 24.504))
  nest = (point(61.501, 24.5), point(61.501, 24.5))
  (origin, (from, to), metres) = each(
    (point(61.49913, 24.5), brook, 14.49),
    (point(61.499, 24.49573), brook, 14.38),
    (point(61.49914, 24.5), brook, 15.60),
    (point(61.499, 24.4957), brook, 15.98),
    (point(61.501, 24.50093), nest, 49.53),
    (point(61.501, 24.50096), nest, 51.12),
  )

  expect (Ruler(origin).metres_to_edge(from, to) - metres).abs() <= 0.005
  expect (true_metres(origin, from, to) - metres).abs() <= 0.005
}

// The edge has to be reached at its true distance, and not at any that's too short for it.
fn expect_within_allowance(origin: Point, from: Point, to: Point) {
  metres = true_metres(origin, from, to)
  too_short = min((metres - 0.01) / 1.01, 1000.0)
  if metres <= 1000.0 { expect Ruler(origin).reaches(from, to, metres) }
  if too_short >= 0.0 { expect not Ruler(origin).reaches(from, to, too_short) }
}

// Moves a point by roughly so many metres.
fn moved(from: Point, metres: F64, bearing: Int) -> Point {
  (latitude, angle) = (F64(from.latitude) / 60e9, F64(bearing).to_radians())
  point(
    latitude + metres * angle.cos() / 111_700.0,
    F64(from.longitude) / 60e9 + metres * angle.sin() / 111_700.0 / latitude.to_radians().cos(),
  )
}

test "a distance only errs towards reaching, at the limits of latitude, length and range" {
  corner = point(each(-80.0, 0.0, 45.0, 80.0), 179.0)
  other = each(corner, point(80.0, -179.0), point(-80.0, 178.0), point(79.99, 178.9))
  for metres in [0.0, 0.004, 0.011, 1.0, 999.0, 1011.0] {
    for bearing in 0..360 by 30 {
      expect_within_allowance(moved(corner, metres, bearing), corner, other)
    }
  }
}

type Thousandths = Int where 0 <= it <= 1_000
type Bearing = Int where 0 <= it < 360
type Halvings = Int where 0 <= it <= 30

fn in_range(north: Thousandths, east: Thousandths) -> Point {
  point(0.16 * F64(north) - 80.0, 0.358 * F64(east) - 179.0)
}

fn part_way(from: Point, to: Point, share: F64) -> Point {
  point(degrees(from.latitude, to.latitude, share), degrees(from.longitude, to.longitude, share))
}

test "a distance only errs towards reaching, beside any edge" (
  start: (Thousandths, Thousandths),
  heading_for: (Thousandths, Thousandths),
  shortened: Halvings,
  along: Thousandths,
  bearing: Bearing,
) {
  from = in_range(start.0, start.1)
  to = part_way(from, in_range(heading_for.0, heading_for.1), 0.5.powi(shortened))
  for metres in [0.0, 0.02, 15.0, 400.0, 999.0, 2000.0] {
    expect_within_allowance(
      moved(part_way(from, to, F64(along) / 1000.0), metres, bearing),
      from,
      to,
    )
  }
}

test "nothing is reached from a pole, or across the 180th meridian" {
  origin = point(each(-90.0, 80.0, 90.0), each(-180.0, 180.0))
  expect not Ruler(origin).reaches(point(80.0, -179.0), point(80.0, 179.0), 1000.0)
}
