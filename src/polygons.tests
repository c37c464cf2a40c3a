import sim

fn point(east: Int, north: Int) -> Point { Point { latitude: north, longitude: east } }

fn polygon(corners: [(Int, Int)]) -> Polygon {
  Polygon(corners.map(((east, north)) => point(east, north)))
}

test "every point of a notched stand is located, whichever way its corners go" {
  corners = [(1, 1), (9, 1), (9, 5), (7, 5), (5, 3), (3, 5), (1, 5)]
  stand = polygon(if each(false, true) { corners.reversed() } else { copy corners[..] })
  map = [
    "...........",
    ".+++...+++.",
    ".+##+.+##+.",
    ".+###+###+.",
    ".+#######+.",
    ".+++++++++.",
    "...........",
  ]
  for row, line in map {
    for east, symbol in line.bytes {
      expected: Location = match symbol {
        '#' => :inside
        '+' => :on_boundary
        else => :outside
      }

      expect stand.locate(point(east, 6 - row)) == expected
    }
  }
}

test "the smallest step off a very long edge is noticed" {
  far = 90 * points.per_degree
  huge = polygon([(-far, -far), (far, -far), (far, far)])
  expect huge.locate(point(far - 7, far - 7)) == :on_boundary
  expect huge.locate(point(far - 7, far - 8)) == :inside
  expect huge.locate(point(far - 7, far - 6)) == :outside
}

test "repeated corners are dropped, and a corner may lie on a straight side" {
  expect polygon([(0, 0), (2, 0), (2, 0), (4, 0), (0, 4), (0, 0)]).corners.size == 4
}

test "corners that don't enclose one area are refused" {
  expect polygon([]) fails :too_few_corners
  expect polygon([(0, 0), (1, 1), (0, 0)]) fails :too_few_corners
  expect polygon([(0, 0), (1, 1), (2, 2)]) fails :edges_meet(_, _)
  expect polygon([(0, 0), (4, 4), (4, 0), (0, 4)]) fails :edges_meet(_, _)
  expect polygon([(0, 0), (4, 0), (4, 4), (2, 0), (0, 4)]) fails :edges_meet(_, _)

  east = 179 * points.per_degree
  expect polygon([(east, 0), (-east, 0), (east, 9)]) fails :crosses_antimeridian
}

// ## A model that works another way

// A small grid makes ties common.
type Step = Int where -4 <= it <= 4

// Adds up the angles that the edges fill, as seen from the point. They make a whole turn from
// inside, and cancel out from outside. From the boundary, a corner is underfoot or an edge fills
// half a turn.
fn locate_by_angles(corners: [Point], from: Point) -> Location {
  offsets =
    corners.map(it => (F64(it.longitude - from.longitude), F64(it.latitude - from.latitude)))
  var total = 0.0
  for at, (x, y) in offsets {
    (next_x, next_y) = offsets[(at + 1) % offsets.size]
    angle = (x * next_y - y * next_x).atan2(x * next_x + y * next_y)
    if (x == 0.0 and y == 0.0) or angle.abs() > 3.141 { return :on_boundary }
    total += angle
  }

  if total.abs() > 1.0 { :inside } else { :outside }
}

test "a polygon agrees with the model everywhere" (candidates: List<(Step, Step)>) {
  // Few random lists make a polygon, so this grows one from the corners that fit.
  var corners: List<(Int, Int)> = [(-4, -3), (3, -4), (0, 4)]
  for candidate in candidates {
    var grown = copy corners
    grown.insert(Sim.below(corners.size), candidate)
    _ = polygon(grown) catch _ { continue }
    corners = grown
  }

  area = polygon(corners)
  for east in -5..=5 {
    for north in -5..=5 {
      expect area.locate(point(east, north)) == locate_by_angles(area.corners, point(east, north))
    }
  }
}
