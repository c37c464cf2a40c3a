// Distances on the ground, on WGS 84, of up to about a kilometre.
must not panic

import ./points { Point }

const equator_radius = 6_378_137.0
const flattening = 1.0 / 298.257223563
const eccentricity_squared = flattening * (2.0 - flattening)

// Measures from one point, on a flat map that has the ground's own scales there. An edge that's
// straight in latitude and longitude is straight on that map too, however long it is.
pub type Ruler { pub readonly origin: Point, north_scale: F64, east_scale: F64 }

pub fn Ruler.new(origin: Point) -> Ruler {
  claim result.origin == origin

  radians_per_unit = (1.0 / F64(points.per_degree)).to_radians()
  latitude = F64(origin.latitude) * radians_per_unit

  // The ellipsoid's radii of curvature, across the meridian and along it.
  squeeze = 1.0 - eccentricity_squared * latitude.sin().powi(2)
  across = equator_radius / squeeze.sqrt()
  along = across * (1.0 - eccentricity_squared) / squeeze

  Ruler {
    origin,
    north_scale: along * radians_per_unit,
    east_scale: across * latitude.cos() * radians_per_unit,
  }
}

// This is true if any of the edge is at most `metres` away, and false if all of it is further than
// that by 1% and 1 cm. It's for up to 1,000 metres, and edges within latitudes ±80 and longitudes
// ±179. The two ends may be the same.
pub fn Ruler.reaches(self, from: Point, to: Point, metres: F64) -> Bool {
  // The map's scale is out by under 0.1% at that range. Adding half of the allowance leaves room
  // for that on both sides, and for the rounding of corners.
  @metres_to_edge(from, to) <= metres * 1.005 + 0.005
}

fn Ruler.metres_to_edge(self, from: Point, to: Point) -> F64 {
  (east, north) = @offset(@origin, from)
  (run, rise) = @offset(from, to)

  // How far along the edge its nearest point is, from 0 to 1.
  share = if from == to {
    0.0
  } else {
    (-(east * run + north * rise) / (run * run + rise * rise)).clamp(0.0, 1.0)
  }

  ((east + share * run).powi(2) + (north + share * rise).powi(2)).sqrt()
}

// In metres east and north.
fn Ruler.offset(self, from: Point, to: Point) -> (F64, F64) {
  (
    F64(to.longitude - from.longitude) * @east_scale,
    F64(to.latitude - from.latitude) * @north_scale,
  )
}
