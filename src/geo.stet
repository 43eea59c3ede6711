// Places on the earth, and where they lie from the radar.
import math { tau }
import ./sweep { Grid }

pub type Latitude = F64 where -90.0 <= it <= 90.0
pub type Longitude = F64 where -180.0 <= it <= 180.0
pub data Place { latitude: Latitude, longitude: Longitude }

// A point on a flat map around the radar, which keeps bearings and distances from the radar true.
// The bearing is in radians clockwise from north, from -pi to pi.
pub data Polar { bearing: F64, km: F64 }

pub const earth_radius_km = 6371.008_8

pub fn Place.seen_from(self, radar: Place) -> Polar {
  (from, to) = (radar.latitude.to_radians(), @latitude.to_radians())
  across = (@longitude - radar.longitude).to_radians()
  east = to.cos() * across.sin()
  north = from.cos() * to.sin() - from.sin() * to.cos() * across.cos()
  up = from.sin() * to.sin() + from.cos() * to.cos() * across.cos()
  Polar { bearing: east.atan2(north), km: earth_radius_km * east.hypot(north).atan2(up) }
}

pub data Cell { ray: Size, gate: Size }

// Returns none beyond the last gate.
pub fn Polar.cell(self, grid: Grid) -> Cell? {
  gate = try (@km / grid.gate_km()).floor().to_int(0, grid.gates - 1)
  ray = (@bearing / tau * F64(grid.rays)).floor().to_int() else panic("a bearing is finite")
  Cell { ray: ray.floor_mod(grid.rays), gate }
}
