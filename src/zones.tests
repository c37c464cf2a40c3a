// At the equator, a step is 11.1 metres either way.
fn point(east: Int, north: Int) -> Point {
  step = points.per_degree / 10_000
  Point { latitude: north * step, longitude: east * step }
}

// Draws the ground that's covered, from (-2, -2) to (6, 6), with north at the top.
fn covered_by(shape: Shape, margin_metres: Margin) -> Text {
  zones = [Zone { name: "zone", margin_metres, shape }]
  rows = List.filled_by(9, row => {
    var line = ""
    for east in -2..=6 {
      line.push(if first_covering(zones, point(east, 6 - row)) is none { '.' } else { '#' })
    }

    line
  })

  rows.join("\n")
}

fn square() -> List<Point> { [point(0, 0), point(4, 0), point(4, 4), point(0, 4)] }

test "a point covers a disc" {
  expect covered_by(:point(point(2, 2)), 35.5) == """
    .........
    ...###...
    ..#####..
    .#######.
    .#######.
    .#######.
    ..#####..
    ...###...
    .........
    """
}

test "a line isn't closed, and has no interior" {
  expect covered_by(:line(square()), 12.0) == """
    .........
    ..#####..
    .#######.
    ..######.
    .....###.
    ..######.
    .#######.
    ..#####..
    .........
    """
}

test "a boundary covers its interior, and its margin on every side" {
  expect covered_by(:boundary(Polygon(square())), 12.0) == """
    .........
    ..#####..
    .#######.
    .#######.
    .#######.
    .#######.
    .#######.
    ..#####..
    .........
    """
}

test "with no margin, a line covers just itself, even if it crosses itself or repeats a corner" {
  corners = [point(0, 0), point(4, 4), point(4, 4), point(4, 0), point(0, 4), point(0, 0)]
  expect covered_by(:line(corners), 0.0) == """
    .........
    .........
    ..#...#..
    ..##.##..
    ..#.#.#..
    ..##.##..
    ..#...#..
    .........
    .........
    """
}

test "the first zone that covers a point is named, even if another is nearer" {
  zones = [
    Zone { name: "far", margin_metres: 25.0, shape: :point(point(2, 0)) },
    Zone { name: "near", margin_metres: 25.0, shape: :point(point(0, 0)) },
  ]

  expect first_covering(zones, point(0, 0)) == "far"
  expect first_covering(zones, point(-1, 0)) == "near"
  expect first_covering(zones, point(-3, 0)) is none
  expect first_covering([], point(0, 0)) is none
}
