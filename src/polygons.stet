// A permit's area. Its edges are straight lines in latitude and longitude, and the arithmetic is
// exact, so rounding never moves a point across one.
import ./points { Point }

// The last corner is joined to the first.
pub type Polygon { pub readonly corners: List<Point> }

pub type Location = inside | on_boundary | outside

data Edge { from: Point, to: Point }

// Returns the edge that starts at a corner.
fn Polygon.edge(self, at: Size) -> Edge {
  require at < @corners.size

  Edge { from: @corners[at], to: @corners[if at + 1 == @corners.size { 0 } else { at + 1 }] }
}

// This is positive if the point is to the left of the edge's line, and zero if it's on that line.
fn Edge.side(self, point: Point) -> i128 {
  i128(@to.longitude - @from.longitude) * (point.latitude - @from.latitude)
    - i128(@to.latitude - @from.latitude) * (point.longitude - @from.longitude)
}

fn is_between(value: Int, a: Int, b: Int) -> Bool { min(a, b) <= value <= max(a, b) }

fn Edge.has(self, point: Point) -> Bool {
  is_between(point.latitude, @from.latitude, @to.latitude)
    and is_between(point.longitude, @from.longitude, @to.longitude)
    and @side(point) == 0
}

// A corner at the point's own latitude counts as south of it, so that where two edges meet there,
// the boundary isn't counted twice.
fn Edge.passes_east_of(self, point: Point) -> Bool {
  match (@from.latitude > point.latitude, @to.latitude > point.latitude) {
    (false, true) => @side(point) > 0
    (true, false) => @side(point) < 0
    else => false
  }
}

// A point is inside if a walk due east from it crosses the boundary an odd number of times.
pub fn Polygon.locate(self, point: Point) -> Location {
  var is_inside = false
  for at in 0..@corners.size {
    edge = @edge(at)
    if edge.has(point) { return :on_boundary }
    if edge.passes_east_of(point) { is_inside = not is_inside }
  }

  if is_inside { :inside } else { :outside }
}

// ## Checking the corners

// Why some corners don't make a polygon. An edge is named by the corner where it starts.
pub type Flaw = too_few_corners | crosses_antimeridian | edges_meet(first: Point, second: Point)

pub Flaw is Shown {
  fn text(self) -> LogLine {
    match self {
      :too_few_corners => "it needs at least three different corners"
      :crosses_antimeridian => "it can't cross the 180th meridian"
      :edges_meet(first, second) =>
        "the edges that start at {first.degrees_text()} and {second.degrees_text()} cross or touch"
    }
  }
}

// The corners may go in either direction, and the first may be repeated at the end.
pub fn Polygon.new(corners: [Point]) -> Polygon fails Flaw {
  var distinct = copy corners
  distinct.dedup()
  if distinct.first() == distinct.last() { _ = distinct.pop() }
  if distinct.size < 3 { fail :too_few_corners }

  polygon = Polygon { corners: distinct }
  edges = List.filled_by(distinct.size, at => polygon.edge(at))
  if edges.any(edge => edge.crosses_antimeridian()) { fail :crosses_antimeridian }
  check_edges_are_apart(edges)
  polygon
}

// Such an edge would be taken the long way around the world.
fn Edge.crosses_antimeridian(self) -> Bool {
  (@to.longitude - @from.longitude).abs() > 180 * points.per_degree
}

// A boundary that crosses itself usually has its corners in the wrong order, and would then cover
// land that the permit doesn't. Each edge is compared only with those at the same latitudes.
fn check_edges_are_apart(edges: [Edge]) fails Flaw {
  var from_south = List.filled_by(edges.size, at => at)
  from_south.sort_by_int(at => edges[at].south())

  for rank, at in from_south {
    for other in from_south[rank + 1..] {
      if edges[other].south() > edges[at].north() { break }

      (first, second) = (min(at, other), max(at, other))
      is_flawed = if second == first + 1 {
        edges[first].is_retraced_by(edges[second])
      } else if first == 0 and second == edges.size - 1 {
        edges[second].is_retraced_by(edges[first])
      } else {
        edges[first].meets(edges[second])
      }

      if is_flawed { fail :edges_meet(edges[first].from, edges[second].from) }
    }
  }
}

fn Edge.south(self) -> Int { min(@from.latitude, @to.latitude) }
fn Edge.north(self) -> Int { max(@from.latitude, @to.latitude) }

fn Edge.is_retraced_by(self, next: Edge) -> Bool { @has(next.to) or next.has(@from) }

fn Edge.meets(self, other: Edge) -> Bool {
  @has(other.from)
    or @has(other.to)
    or other.has(@from)
    or other.has(@to)
    or (@separates_ends_of(other) and other.separates_ends_of(self))
}

fn Edge.separates_ends_of(self, other: Edge) -> Bool {
  (from, to) = (@side(other.from), @side(other.to))
  (from < 0 and to > 0) or (from > 0 and to < 0)
}
