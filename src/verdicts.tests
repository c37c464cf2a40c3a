import ./permits { Quality }
import ./points { Longitude, Point }
import ./polygons { Polygon }
import ./tracking { Fix }

// Judges a stem in a triangle that spans the longitudes 0 to 10 at the machine's latitude.
fn outcome(
  age: Duration = 1s,
  felled_after_fix: Duration = 0s,
  quality: Quality = 4,
  longitude: Longitude = 5,
) -> Text {
  area = Polygon([
    Point { latitude: -10, longitude: 0 },
    Point { latitude: -10, longitude: 20 },
    Point { latitude: 10, longitude: 0 },
  ])
  permit = Permit { name: "triangle", accepted_qualities: [2, 4], max_age: 5s, area }
  fix = Fix { taken_at: Moment.epoch(), quality, point: Point { latitude: 0, longitude } }
  match judge(fix.taken_at + felled_after_fix, :known(fix), permit, now: fix.taken_at + age) {
    :logged => "logged"
    :refused(refusal) => refusal.reason()
  }
}

expect outcome(age: each(-2s, 0s, 5s)) == "logged"
expect outcome(age: each(5s + 1ms, 24h)) == "stale_position"
expect outcome(age: each(-2s - 1ms, -24h)) == "clock_mismatch"

expect outcome(felled_after_fix: each(-5s, 5s)) == "logged"
expect outcome(felled_after_fix: each(-5s - 1ms, 5s + 1ms)) == "stem_time_mismatch"

expect outcome(quality: each(2, 4)) == "logged"
expect outcome(quality: each(1, 3, 5, 9)) == "unaccepted_quality"

expect outcome(longitude: each(1, 9)) == "logged"
expect outcome(longitude: each(0, 10)) == "on_boundary"
expect outcome(longitude: each(-1, 11)) == "outside_permit"
