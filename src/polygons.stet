// The ground within a boundary. Its edges are straight lines in latitude and longitude, and the
// arithmetic is exact, so rounding never moves a point across one.
must not panic

import ./points { Point }

// The last corner is joined to the first.
pub type Polygon { pub readonly corners: List<Point> }
  claim @corners.size >= 3

pub type Location = inside | on_boundary | outside

data Edge { from: Point, to: Point }

// Returns the edge that starts at a corner.
fn Polygon.edge(self, at: Size) -> Edge {
  require at < @corners.size

  Edge { from: @corners[at], to: @corners[if at + 1 == @corners.size { 0 } else { at + 1 }] }
}

// This is positive if the point is to the left of the edge's line, and zero if it's on that line.
fn Edge.side(self, point: Point) -> i128 {
  i128(@to.longitude - @from.longitude) * (point.latitude - @from.latitude)
    - i128(@to.latitude - @from.latitude) * (point.longitude - @from.longitude)
}

fn is_between(value: Int, a: Int, b: Int) -> Bool { min(a, b) <= value <= max(a, b) }

fn Edge.has(self, point: Point) -> Bool {
  is_between(point.latitude, @from.latitude, @to.latitude)
    and is_between(point.longitude, @from.longitude, @to.longitude)
    and @side(point) == 0
}

// A corner at the point's own latitude counts as south of it, so that where two edges meet there,
// the boundary isn't counted twice.
fn Edge.passes_east_of(self, point: Point) -> Bool {
  claim result == (rises_east_of(point, @from, @to) or rises_east_of(point, @to, @from))
  claim if result { max(@from.longitude, @to.longitude) > point.longitude }

  match (@from.latitude > point.latitude, @to.latitude > point.latitude) {
    (false, true) => @side(point) > 0
    (true, false) => @side(point) < 0
    else => false
  }
}

pub fn Polygon.locate(self, point: Point) -> Location {
  claim (result is :inside) == @encloses(point)
  claim (result is :on_boundary) == @touches(point)

  // However the crossings are counted, a point that's beyond all the corners is never inside.
  claim if result is :inside {
    @corners.any(corner => corner.latitude > point.latitude)
      and @corners.any(corner => corner.latitude <= point.latitude)
      and @corners.any(corner => corner.longitude > point.longitude)
      and @corners.any(corner => corner.longitude < point.longitude)
  }

  var is_inside = false
  for at in 0..@corners.size {
    invariant is_inside == (@crossings(point, at) % 2 == 1)
    invariant every i in 0..at { not lies_between(point, @corners[i], @corner_after(i)) }

    // With no corner to the west, each pass over the point's latitude is a crossing, and a closed
    // boundary makes an even number of those.
    invariant if at > 0 and @corners.all(corner => corner.longitude >= point.longitude) {
      is_inside
        == ((@corners[0].latitude > point.latitude)
          != (@corner_after(at - 1).latitude > point.latitude))
    }

    edge = @edge(at)
    if edge.has(point) { return :on_boundary }
    if edge.passes_east_of(point) { is_inside = not is_inside }
  }

  if is_inside { :inside } else { :outside }
}

// ## What "inside" means

// A point is inside if it's off the boundary, and a walk due east from it crosses the boundary an
// odd number of times.
pub spec fn Polygon.encloses(self, point: Point) -> Bool {
  not @touches(point) and @crossings(point, @corners.size) % 2 == 1
}

pub spec fn Polygon.touches(self, point: Point) -> Bool {
  any i in 0..@corners.size { lies_between(point, @corners[i], @corner_after(i)) }
}

// Counts the crossings of the first few edges.
spec fn Polygon.crossings(self, point: Point, edges: Int) -> Int {
  claim result >= 0

  if not (0 < edges <= @corners.size) { return 0 }
  (a, b) = (@corners[edges - 1], @corner_after(edges - 1))
  is_crossed = rises_east_of(point, a, b) or rises_east_of(point, b, a)
  @crossings(point, edges - 1) + if is_crossed { 1 } else { 0 }
}

pub spec fn Polygon.corner_after(self, i: Int) -> Point {
  require 0 <= i < @corners.size

  if i + 1 < @corners.size { @corners[i + 1] } else { @corners[0] }
}

// The line from `south` to `north` reaches the point's latitude, and is east of the point there.
// Its longitude there is a weighted average of its ends', and both sides are multiplied by the
// weights' sum.
spec fn rises_east_of(point: Point, south: Point, north: Point) -> Bool {
  (below, above) = (point.latitude - south.latitude, north.latitude - point.latitude)
  below >= 0
    and above > 0
    and south.longitude * above + north.longitude * below > point.longitude * (above + below)
}

// The point is in line with `a` and `b`, and isn't beyond either.
spec fn lies_between(point: Point, a: Point, b: Point) -> Bool {
  (a.longitude - point.longitude) * (b.latitude - point.latitude)
      == (b.longitude - point.longitude) * (a.latitude - point.latitude)
    and min(a.latitude, b.latitude) <= point.latitude <= max(a.latitude, b.latitude)
    and min(a.longitude, b.longitude) <= point.longitude <= max(a.longitude, b.longitude)
}

// ## Checking the corners

// Why some corners don't make a polygon. An edge is named by the corner where it starts.
pub type Flaw = too_few_corners | crosses_antimeridian | edges_meet(first: Point, second: Point)

pub Flaw is Shown {
  fn text(self) -> LogLine {
    match self {
      :too_few_corners => "it needs at least three different corners"
      :crosses_antimeridian => "it can't cross the 180th meridian"
      :edges_meet(first, second) =>
        "the edges that start at {first.degrees_text()} and {second.degrees_text()} cross or touch"
    }
  }
}

// The corners may go in either direction, and the first may be repeated at the end.
pub fn Polygon.new(corners: [Point]) -> Polygon fails Flaw {
  claim if succeeds { result.is_made_from(corners) }

  var distinct = copy corners
  distinct.dedup()
  if distinct.first() == distinct.last() { _ = distinct.pop() }
  if distinct.size < 3 { fail :too_few_corners }

  polygon = Polygon { corners: distinct }
  edges = List.filled_by(distinct.size, at => polygon.edge(at))
  if edges.any(edge => edge.crosses_antimeridian()) { fail :crosses_antimeridian }
  check_edges_are_apart(edges)
  polygon
}

// Only repeats are dropped, and the order is kept.
pub spec fn Polygon.is_made_from(self, corners: [Point]) -> Bool {
  kept = corners.deduped()
  @corners == if kept.first() == kept.last() { kept[..max(kept.size - 1, 0)] } else { kept }
}

// Such an edge would be taken the long way around the world.
fn Edge.crosses_antimeridian(self) -> Bool {
  (@to.longitude - @from.longitude).abs() > 180 * points.per_degree
}

// A boundary that crosses itself usually has its corners in the wrong order, and would then cover
// land that the permit doesn't. Each edge is compared only with those at the same latitudes.
fn check_edges_are_apart(edges: [Edge]) fails Flaw {
  var from_south = List.filled_by(edges.size, at => at)
  from_south.sort_by_int(at => edges[at].south())

  for rank, at in from_south {
    for other in from_south[rank + 1..] {
      if edges[other].south() > edges[at].north() { break }

      (first, second) = (min(at, other), max(at, other))
      is_flawed = if second == first + 1 {
        edges[first].is_retraced_by(edges[second])
      } else if first == 0 and second == edges.size - 1 {
        edges[second].is_retraced_by(edges[first])
      } else {
        edges[first].meets(edges[second])
      }

      if is_flawed { fail :edges_meet(edges[first].from, edges[second].from) }
    }
  }
}

fn Edge.south(self) -> Int { min(@from.latitude, @to.latitude) }
fn Edge.north(self) -> Int { max(@from.latitude, @to.latitude) }

fn Edge.is_retraced_by(self, next: Edge) -> Bool { @has(next.to) or next.has(@from) }

fn Edge.meets(self, other: Edge) -> Bool {
  @has(other.from)
    or @has(other.to)
    or other.has(@from)
    or other.has(@to)
    or (@separates_ends_of(other) and other.separates_ends_of(self))
}

fn Edge.separates_ends_of(self, other: Edge) -> Bool {
  (from, to) = (@side(other.from), @side(other.to))
  (from < 0 and to > 0) or (from > 0 and to < 0)
}
