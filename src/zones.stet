// The ground that a permit protects, such as streams, nests and retention groups.
must not panic

import ./distances { Ruler }
import ./permits { PlaceName }
import ./points { Point }
import ./polygons { Polygon }

pub type Margin = F64 where 0.0 <= it <= 1000.0, "must be 0 to 1,000"

// A line's last corner isn't joined to its first.
pub type Shape = point(Point) | line(List<Point>) | boundary(Polygon)

pub data Zone { name: PlaceName, margin_metres: Margin, shape: Shape }

// A Ruler isn't accurate enough nearer the poles, and doesn't see across the 180th meridian.
pub fn Shape.is_within_limits(self) -> Bool {
  match self {
    :point(corner) => is_within_limits(corner)
    :line(corners) => corners.all(is_within_limits)
    :boundary(polygon) => polygon.corners.all(is_within_limits)
  }
}

fn is_within_limits(corner: Point) -> Bool {
  corner.latitude.abs() <= 80 * points.per_degree
    and corner.longitude.abs() <= 179 * points.per_degree
}

// Names the first zone that covers the point.
pub fn first_covering(zones: [Zone], point: Point) -> PlaceName? {
  claim (result is none) == leave_free(zones, point)
  claim if result is some(name) { is_first_to_cover(zones, name, point) }

  ruler = Ruler(point)
  (try zones.first_where(zone => zone.covers_origin_of(ruler))).name
}

fn Zone.covers_origin_of(self, ruler: Ruler) -> Bool {
  match @shape {
    :point(corner) => ruler.reaches(corner, corner, @margin_metres)
    :line(corners) => reaches_line(ruler, corners, @margin_metres)
    :boundary(polygon) => polygon.locate(ruler.origin) is not :outside
      or reaches_line(ruler, polygon.corners, @margin_metres)
      or (polygon.corners is [first, .., last] and ruler.reaches(last, first, @margin_metres))
  }
}

fn reaches_line(ruler: Ruler, corners: [Point], margin: Margin) -> Bool {
  for at in 1..corners.size {
    if ruler.reaches(corners[at - 1], corners[at], margin) { return true }
  }

  false
}

// ## What "covers" means

pub spec fn leave_free(zones: [Zone], point: Point) -> Bool {
  every zone in zones { not zone.covers(point) }
}

pub spec fn is_first_to_cover(zones: [Zone], name: Str, point: Point) -> Bool {
  any at in 0..zones.size {
    zones[at].name == name
      and zones[at].covers(point)
      and every i in 0..at { not zones[i].covers(point) }
  }
}

// The ruler's own answers are only tested.
spec fn Zone.covers(self, point: Point) -> Bool {
  ruler = Ruler(point)
  match @shape {
    :point(corner) => ruler.reaches(corner, corner, @margin_metres)
    :line(corners) => any i in 1..corners.size {
      ruler.reaches(corners[i - 1], corners[i], @margin_metres)
    }
    :boundary(polygon) => polygon.encloses(point)
      or polygon.touches(point)
      or any i in 0..polygon.corners.size {
        ruler.reaches(polygon.corners[i], polygon.corner_after(i), @margin_metres)
      }
  }
}
