// Places on the WGS 84 ellipsoid, and where they lie from the radar.
import ./geodesic { across_of, parallel_of, sight_of }

pub type Latitude = F64 where -90.0 <= it <= 90.0
pub type Longitude = F64 where -180.0 <= it <= 180.0
pub data Place { latitude: Latitude, longitude: Longitude }

// A point on a flat map around the radar, which keeps bearings and distances from the radar true.
// The bearing is in radians clockwise from north, from -pi to pi.
pub data Polar { bearing: F64, km: F64 }

// This is the mean radius. It's only for how much the flat map stretches ground that's far away.
pub const earth_radius_km = 6371.008_8

pub fn Place.seen_from(self, radar: Place) -> Polar {
  (from, to) = (parallel_of(radar.latitude), parallel_of(@latitude))
  across = across_of(@longitude - radar.longitude)
  var lead = 0.0
  for _ in 0..geodesic.rounds {
    lead = sight_of(from, to, across, lead).arc(from, to).better_lead(lead, from, to)
  }

  sight = sight_of(from, to, across, lead)
  Polar { bearing: sight.east.atan2(sight.north), km: sight.arc(from, to).km() }
}

// Takes a longitude that has run on past the date line back into range.
fn wrapped(longitude: F64) -> F64 {
  if longitude.abs() > 180.0 { longitude - 360.0.copysign(longitude) } else { longitude }
}

pub fn Place.opposite(self) -> Place {
  Place { latitude: -@latitude, longitude: wrapped(@longitude + 180.0) }
}

// Undoes `Place.seen_from`.
pub fn Polar.place(self, radar: Place) -> Place {
  (latitude, east) = geodesic.end_of(parallel_of(radar.latitude), @bearing, @km)
  Place { latitude, longitude: wrapped(radar.longitude + east) }
}
