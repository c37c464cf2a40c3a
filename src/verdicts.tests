import ./areas { Area }
import ./permits { Quality }
import ./points { Longitude, Point }
import ./polygons { Polygon }
import ./tracking { Timing }
import ./zones { Zone }

// A position from this long before the felling.
fn fix(before: Duration = 0s, quality: Quality = 4, longitude: Longitude = 5) -> Position {
  :known(Fix { made_at: Moment.epoch() - before, quality, point: Point { latitude: 0, longitude } })
}

// Judges a stem in a triangle that spans the longitudes 0 to 10 at the machine's latitude. The age
// is the latest position's.
fn outcome(
  age: Duration = 1s,
  felled_after_fix: Duration = 0s,
  quality: Quality = 4,
  longitude: Longitude = 5,
  felling: Position = fix(),
  no_cut_zones: List<Zone> = [],
  real_age: Duration = 1s,
) -> Text {
  area = Polygon([
    Point { latitude: -10, longitude: 0 },
    Point { latitude: -10, longitude: 20 },
    Point { latitude: 10, longitude: 0 },
  ])
  permit = Permit {
    name: "triangle",
    accepted_qualities: [2, 4],
    max_age: 5s,
    area: Area.plain(area),
    no_cut_zones,
  }

  position = fix(felled_after_fix, quality, longitude)
  made_at = Moment.epoch() - felled_after_fix
  timing = Timing { made_at, since_taken: real_age, since_made: real_age }
  match judge(Moment.epoch(), Latest { position, timing }, felling, permit, now: made_at + age) {
    :logged => "logged"
    :refused(refusal) => refusal.reason()
  }
}

expect outcome(age: each(-2s, 0s, 5s)) == "logged"
expect outcome(age: each(5s + 1ms, 24h)) == "stale_position"
expect outcome(age: each(-2s - 1ms, -24h)) == "clock_mismatch"

expect outcome(real_age: 7s) == "logged"
expect outcome(real_age: each(7s + 1ms, 24h)) == "clock_mismatch"
expect outcome(age: 8s, real_age: 8s) == "stale_position"
expect outcome(felling: fix(longitude: 11), real_age: 8s) == "outside_permit"

// The hour is by the server's clock, which is a second after the latest position.
expect outcome(felled_after_fix: each(1s - 1h, -5s - 1ms, -5s, 5s)) == "logged"
expect outcome(felled_after_fix: each(1s - 1h - 1ms, 5s + 1ms)) == "stem_time_mismatch"
expect outcome(age: 6s, felled_after_fix: -2h) == "stale_position"
expect outcome(felled_after_fix: -2h, quality: 1) == "stem_time_mismatch"

expect outcome(quality: each(2, 4)) == "logged"
expect outcome(quality: each(1, 3, 5, 9)) == "unaccepted_quality"

expect outcome(longitude: each(1, 9)) == "logged"
expect outcome(longitude: each(0, 10)) == "on_boundary"
expect outcome(longitude: each(-1, 11)) == "outside_permit"

expect outcome(felling: fix(before: 5s, quality: 2, longitude: each(1, 9))) == "logged"
expect outcome(felling: :unknown(:no_fix)) == "no_fix"
expect outcome(felling: fix(before: 5s + 1ms, quality: 1, longitude: 11)) == "stem_time_mismatch"
expect outcome(felling: fix(quality: 1, longitude: 11)) == "unaccepted_quality"
expect outcome(felling: fix(longitude: 10)) == "on_boundary"
expect outcome(felling: fix(longitude: 11)) == "outside_permit"

test "the latest position's reason comes before the felling position's" {
  felling = each(Position.unknown(:no_fix), fix(before: 6s), fix(quality: 1))
  expect outcome(age: 6s, felling: felling) == "stale_position"
  expect outcome(longitude: 11, felling: felling) == "outside_permit"
}

test "a zone is only the reason if every other check passes" {
  everywhere: List<Zone> = [
    Zone { name: "nest", margin_metres: 1.0, shape: :point(Point { latitude: 0, longitude: 5 }) },
  ]
  expect outcome(no_cut_zones: everywhere) == "no_cut_zone"
  expect outcome(age: 6s, no_cut_zones: everywhere) == "stale_position"
  expect outcome(longitude: 11, no_cut_zones: everywhere) == "outside_permit"
  expect outcome(felling: fix(quality: 1), no_cut_zones: everywhere) == "unaccepted_quality"
  expect outcome(felling: fix(longitude: 10), no_cut_zones: everywhere) == "on_boundary"
}
