// Places on the map. A coordinate is a whole number of billionths of a minute of arc, which holds
// both NMEA's minutes and a permit's decimal degrees exactly, to nine places.

pub const minute_places = 9
pub const per_minute = 1_000_000_000
pub const per_degree = 60 * per_minute

// North and east are positive.
pub type Latitude = Int where -90 * per_degree <= it <= 90 * per_degree
pub type Longitude = Int where -180 * per_degree <= it <= 180 * per_degree

pub data Point { latitude: Latitude, longitude: Longitude }
