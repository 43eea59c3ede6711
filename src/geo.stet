// Places on the earth, and where they lie from the radar.
import math { pi, tau }
import ./sweep { Grid }

pub type Latitude = F64 where -90.0 <= it <= 90.0
pub type Longitude = F64 where -180.0 <= it <= 180.0
pub data Place { latitude: Latitude, longitude: Longitude }

// A point on a flat map around the radar, which keeps bearings and distances from the radar true.
// The bearing is in radians clockwise from north, from -pi to pi.
pub data Polar { bearing: F64, km: F64 }

pub const earth_radius_km = 6371.008_8

pub fn Place.seen_from(self, radar: Place) -> Polar {
  (from, to) = (radar.latitude.to_radians(), @latitude.to_radians())
  across = (@longitude - radar.longitude).to_radians()
  east = to.cos() * across.sin()
  north = from.cos() * to.sin() - from.sin() * to.cos() * across.cos()
  up = from.sin() * to.sin() + from.cos() * to.cos() * across.cos()
  Polar { bearing: east.atan2(north), km: earth_radius_km * east.hypot(north).atan2(up) }
}

// Closed lines, with all their corners in one pair of lists. `ring_ends` says where each line's
// corners end, and `polygon_ends` where each polygon's do.
pub data Boundary {
  longitudes: List<F64> = [],
  latitudes: List<F64> = [],
  ring_ends: List<Size> = [],
  polygon_ends: List<Size> = [],
}

// This leaves room for `projected` to fill its last group.
pub fn Boundary.reserve(edit self, corners: Size) {
  @longitudes.reserve(corners + 8)
  @latitudes.reserve(corners + 8)
}

pub fn Boundary.add_ring(edit self, corners: [Place]) {
  for corner in corners {
    @longitudes.push(corner.longitude)
    @latitudes.push(corner.latitude)
  }

  @ring_ends.push(@longitudes.size)
}

pub inline fn Boundary.end_polygon(edit self) { @polygon_ends.push(@longitudes.size) }

// One of a boundary's polygons. A ring that's inside another is a hole.
data Polygon { longitudes: List<F64> = [], latitudes: List<F64> = [], ring_ends: List<Size> = [] }

fn Boundary.polygons(take self) -> List<Polygon> {
  if @polygon_ends.size == 1 {
    return [
      Polygon {
        longitudes: take @longitudes,
        latitudes: take @latitudes,
        ring_ends: take @ring_ends,
      },
    ]
  }

  var polygons = List<Polygon>(), start: Size = 0
  for end in @polygon_ends {
    first = @ring_ends.partition_point(at => at <= start)
    rings = @ring_ends[first..@ring_ends.partition_point(at => at <= end)]
    polygons.push(Polygon {
      longitudes: copy @longitudes[start..end],
      latitudes: copy @latitudes[start..end],
      ring_ends: rings.map(at => Size(at - start)),
    })

    start = end
  }

  polygons
}

// GeoJSON's edges are straight in longitude and latitude, and an outline's are straight on the flat
// map. Over this many degrees, the two are within a few meters.
const longest_edge = 0.1

// In degrees east and north. An edge goes the short way round, which may be over the date line.
inline fn Polygon.edge(self, from: Size, to: Size) -> (F64, F64) {
  east = @longitudes[to] - @longitudes[from]
  (
    if east.abs() > 180.0 { east - 360.0.copysign(east) } else { east },
    @latitudes[to] - @latitudes[from],
  )
}

inline fn Polygon.degrees_between(self, from: Size, to: Size) -> F64 {
  (east, north) = @edge(from, to)
  max(east.abs(), north.abs())
}

simd fn Polygon.has_long_edge(self) -> Bool {
  var start: Size = 0, long_edges = 0
  for end in @ring_ends {
    if start == end { continue }
    for from in start..end - 1 {
      long_edges += Int(@degrees_between(from, from + 1) > longest_edge)
    }

    long_edges += Int(@degrees_between(end - 1, start) > longest_edge)
    start = end
  }

  long_edges > 0
}

fn Polygon.with_short_edges(self) -> Polygon {
  var cut = Polygon {}, start: Size = 0
  for end in @ring_ends {
    for from in start..end {
      to = if from + 1 == end { start } else { from + 1 }
      (east, north) = @edge(from, to)
      pieces = max((@degrees_between(from, to) / longest_edge).ceil(), 1.0)
      for piece in 0..(pieces.to_int() else panic("a corner is finite")) {
        along = F64(piece) / pieces
        cut.longitudes.push(@longitudes[from] + along * east)
        cut.latitudes.push(@latitudes[from] + along * north)
      }
    }

    cut.ring_ends.push(cut.longitudes.size)
    start = end
  }

  cut
}

// A polygon on the flat map.
pub data Outline { bearings: List<F64>, kms: List<F64>, ring_ends: List<Size> }

// From the radar to the point that's opposite it.
const half_way_round_km = pi * earth_radius_km

pub fn Outline.is_on_far_side(self) -> Bool {
  @kms.first() is some(km) and km > half_way_round_km / 2.0
}

// The map stretches that point into its whole rim, and would turn a polygon round it inside out.
// This gives the polygon's mirror image, on a map with that point in the middle.
pub fn Outline.seen_from_far_side(self) -> Outline {
  Outline { ..self, kms: @kms.map(km => max(half_way_round_km - km, 0.0)) }
}

pub fn Boundary.seen_from(take self, radar: Place) -> List<Outline> {
  var outlines = List<Outline>()
  for polygon in take @polygons() {
    short = if polygon.has_long_edge() { polygon.with_short_edges() } else { polygon }
    outlines.push(short.projected(radar))
  }

  outlines
}

// Gives each corner exactly what `Place.seen_from` does, and reuses the lists.
fn Polygon.projected(take self, radar: Place) -> Outline {
  var xs = take @longitudes, ys = take @latitudes
  corners = xs.size
  xs.grow_to(corners.round_up(8), 0.0)
  ys.grow_to(corners.round_up(8), 0.0)
  for first in 0..xs.size by 8 * groups_at_once {
    end = min(first + 8 * groups_at_once, xs.size)
    project(radar, edit xs[first..end], edit ys[first..end])
  }

  xs.truncate(corners)
  ys.truncate(corners)
  Outline { bearings: xs, kms: ys, ring_ends: take @ring_ends }
}

const groups_at_once = 32

// Turns longitudes and latitudes into bearings and distances, in groups of eight. As one loop, each
// pass would be too long for the processor to overlap it with the next.
simd fn project(radar: Place, edit xs: [F64], edit ys: [F64]) {
  require xs.size == ys.size, xs.size <= 8 * groups_at_once

  (sin_from, cos_from) = (radar.latitude.to_radians().sin(), radar.latitude.to_radians().cos())
  var east = [[0.0; 8]; groups_at_once], north = [[0.0; 8]; groups_at_once]
  var up = [[0.0; 8]; groups_at_once], level = [[0.0; 8]; groups_at_once]
  for group in 0..xs.size / 8 {
    for k in 0..8 {
      to = ys[8 * group + k].to_radians()
      across = (xs[8 * group + k] - radar.longitude).to_radians()
      east[group][k] = to.cos() * across.sin()
      north[group][k] = cos_from * to.sin() - sin_from * to.cos() * across.cos()
      up[group][k] = sin_from * to.sin() + cos_from * to.cos() * across.cos()
    }
  }

  for group in 0..xs.size / 8 {
    for k in 0..8 { xs[8 * group + k] = east[group][k].atan2(north[group][k]) }
    for k in 0..8 { level[group][k] = east[group][k].hypot(north[group][k]) }
  }

  for group in 0..xs.size / 8 {
    for k in 0..8 {
      ys[8 * group + k] = earth_radius_km * level[group][k].atan2(up[group][k])
    }
  }
}

// A sine takes far less work if its angle is below this, in radians.
pub const small_angle = 0.05

// The terms that the short series leaves out are too small for an F64 to hold.
pub inline fn sine(angle: F64, is_small: Bool) -> F64 {
  if not is_small { return angle.sin() }
  square = angle * angle
  series = square.mul_add(-1.0 / 5040.0, 1.0 / 120.0).mul_add(square, -1.0 / 6.0)
  (angle * square).mul_add(series, angle)
}

pub data Cell { ray: Size, gate: Size }

// Returns none beyond the last gate.
pub fn Polar.cell(self, grid: Grid) -> Cell? {
  claim if result is some(cell) { cell.ray < grid.rays and cell.gate < grid.gates }

  gate = try (@km / grid.gate_km()).floor().to_int(0, grid.gates - 1)
  ray = (@bearing / tau * F64(grid.rays)).floor().to_int() else panic("a bearing is finite")
  Cell { ray: ray.floor_mod(grid.rays), gate }
}

// Undoes `Place.seen_from`.
pub fn Polar.place(self, radar: Place) -> Place {
  (from, arc) = (radar.latitude.to_radians(), @km / earth_radius_km)
  (east, north) = (arc.sin() * @bearing.sin(), arc.sin() * @bearing.cos())
  to_pole = from.sin() * arc.cos() + from.cos() * north
  to_equator = from.cos() * arc.cos() - from.sin() * north
  longitude = radar.longitude + east.atan2(to_equator).to_degrees()
  Place {
    latitude: to_pole.atan2(east.hypot(to_equator)).to_degrees(),
    longitude: if longitude.abs() > 180.0 {
      longitude - 360.0.copysign(longitude)
    } else {
      longitude
    },
  }
}

pub fn Cell.middle(self, grid: Grid) -> Polar {
  turns = (F64(@ray) + 0.5) / F64(grid.rays)
  Polar {
    bearing: tau * if turns > 0.5 { turns - 1.0 } else { turns },
    km: (F64(@gate) + 0.5) * grid.gate_km(),
  }
}
