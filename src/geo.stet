// Places on the WGS 84 ellipsoid, and where they lie from the radar.
import math { pi }
import ./geodesic { Across, Parallel, Sight, across_of, parallel_of, sight_of }

pub type Latitude = F64 where -90.0 <= it <= 90.0
pub type Longitude = F64 where -180.0 <= it <= 180.0
pub data Place { latitude: Latitude, longitude: Longitude }

// A point on a flat map around the radar, which keeps bearings and distances from the radar true.
// The bearing is in radians clockwise from north, from -pi to pi.
pub data Polar { bearing: F64, km: F64 }

// This is the mean radius. It's only for how much the flat map stretches ground that's far away.
pub const earth_radius_km = 6371.008_8

pub fn Place.seen_from(self, radar: Place) -> Polar {
  (from, to) = (parallel_of(radar.latitude), parallel_of(@latitude))
  across = across_of(@longitude - radar.longitude)
  var lead = 0.0
  for _ in 0..geodesic.rounds {
    lead = sight_of(from, to, across, lead).arc(from, to).better_lead(lead, from, to)
  }

  sight = sight_of(from, to, across, lead)
  Polar { bearing: sight.east.atan2(sight.north), km: sight.arc(from, to).km() }
}

// Takes a longitude that has run on past the date line back into range.
fn wrapped(longitude: F64) -> F64 {
  if longitude.abs() > 180.0 { longitude - 360.0.copysign(longitude) } else { longitude }
}

fn Place.opposite(self) -> Place {
  Place { latitude: -@latitude, longitude: wrapped(@longitude + 180.0) }
}

// Closed lines, with all their corners in one pair of lists. `ring_ends` says where each line's
// corners end, and `polygon_ends` where each polygon's do.
pub data Boundary {
  longitudes: List<F64> = [],
  latitudes: List<F64> = [],
  ring_ends: List<Size> = [],
  polygon_ends: List<Size> = [],
}

// This leaves room for `projected` to fill its last group.
pub fn Boundary.reserve(edit self, corners: Size) {
  @longitudes.reserve(corners + 8)
  @latitudes.reserve(corners + 8)
}

pub fn Boundary.add_ring(edit self, corners: [Place]) {
  for corner in corners {
    @longitudes.push(corner.longitude)
    @latitudes.push(corner.latitude)
  }

  @ring_ends.push(@longitudes.size)
}

pub inline fn Boundary.end_polygon(edit self) { @polygon_ends.push(@longitudes.size) }

// One of a boundary's polygons. A ring that's inside another is a hole.
data Polygon { longitudes: List<F64> = [], latitudes: List<F64> = [], ring_ends: List<Size> = [] }

fn Boundary.polygons(take self) -> List<Polygon> {
  if @polygon_ends.size == 1 {
    return [
      Polygon {
        longitudes: take @longitudes,
        latitudes: take @latitudes,
        ring_ends: take @ring_ends,
      },
    ]
  }

  var polygons = List<Polygon>(), start: Size = 0
  for end in @polygon_ends {
    first = @ring_ends.partition_point(at => at <= start)
    rings = @ring_ends[first..@ring_ends.partition_point(at => at <= end)]
    polygons.push(Polygon {
      longitudes: copy @longitudes[start..end],
      latitudes: copy @latitudes[start..end],
      ring_ends: rings.map(at => Size(at - start)),
    })

    start = end
  }

  polygons
}

// GeoJSON's edges are straight in longitude and latitude, and an outline's are straight on the flat
// map. So long edges are cut into pieces, of at most this many degrees each way. The usual ones
// stay within 5 cm of the true edge, and the fine ones within half a millimeter.
pub table Cut | degrees: F64 {
  usual       | 0.01
  fine        | 0.001
}

// The most ground that can be between a piece of this length and the true edge.
pub inline fn Cut.most_km2_astray(self, km: F64) -> F64 {
  longest_km = 160.0 * @degrees
  0.003 * @degrees * km * if km < longest_km { km } else { longest_km }
}

// In degrees east and north. An edge goes the short way round, which may be over the date line.
inline fn Polygon.edge(self, from: Size, to: Size) -> (F64, F64) {
  east = @longitudes[to] - @longitudes[from]
  (
    if east.abs() > 180.0 { east - 360.0.copysign(east) } else { east },
    @latitudes[to] - @latitudes[from],
  )
}

inline fn Polygon.degrees_between(self, from: Size, to: Size) -> F64 {
  (east, north) = @edge(from, to)
  max(east.abs(), north.abs())
}

simd fn Polygon.has_long_edge(self, longest_edge: F64) -> Bool {
  var start: Size = 0, long_edges = 0
  for end in @ring_ends {
    if start == end { continue }
    for from in start..end - 1 {
      long_edges += Int(@degrees_between(from, from + 1) > longest_edge)
    }

    long_edges += Int(@degrees_between(end - 1, start) > longest_edge)
    start = end
  }

  long_edges > 0
}

fn Polygon.with_short_edges(self, longest_edge: F64) -> Polygon {
  var cut = Polygon {}, start: Size = 0
  for end in @ring_ends {
    for from in start..end {
      to = if from + 1 == end { start } else { from + 1 }
      (east, north) = @edge(from, to)
      pieces = max((@degrees_between(from, to) / longest_edge).ceil(), 1.0)
      for piece in 0..(pieces.to_int() else panic("a corner is finite")) {
        along = F64(piece) / pieces
        cut.longitudes.push(@longitudes[from] + along * east)
        cut.latitudes.push(@latitudes[from] + along * north)
      }
    }

    cut.ring_ends.push(cut.longitudes.size)
    start = end
  }

  cut
}

// A polygon on the flat map. The map stretches the point that's opposite the radar into its whole
// rim, and would turn a polygon round that inside out. So one that's on the far side of the earth
// is on a map with that point in the middle.
pub data Outline {
  bearings: List<F64>,
  kms: List<F64>,
  ring_ends: List<Size>,
  is_on_far_side: Bool = false,
}

// Passes on each edge's two corners.
pub inline fn Outline.each_edge(self, visit: fn(Size, Size)) {
  var start: Size = 0
  for end in @ring_ends {
    for from in start..end {
      visit(from, if from + 1 == end { start } else { from + 1 })
    }

    start = end
  }
}

fn Polygon.is_on_far_side(self, radar: Place) -> Bool {
  (some(longitude), some(latitude)) = (@longitudes.first(), @latitudes.first()) else return false
  Place { latitude, longitude }.seen_from(radar).km > pi / 2.0 * earth_radius_km
}

pub fn Boundary.seen_from(take self, radar: Place, cut: Cut = :usual) -> List<Outline> {
  var outlines = List<Outline>()
  for polygon in take @polygons() {
    is_on_far_side = polygon.is_on_far_side(radar)
    short = if polygon.has_long_edge(cut.degrees) {
      polygon.with_short_edges(cut.degrees)
    } else {
      polygon
    }

    outline = short.projected(if is_on_far_side { radar.opposite() } else { radar })
    outlines.push(Outline { ..outline, is_on_far_side })
  }

  outlines
}

// Gives each corner exactly what `Place.seen_from` does, and reuses the lists.
fn Polygon.projected(take self, radar: Place) -> Outline {
  var xs = take @longitudes, ys = take @latitudes
  corners = xs.size
  xs.grow_to(corners.round_up(8), 0.0)
  ys.grow_to(corners.round_up(8), 0.0)
  for first in 0..xs.size by 8 * groups_at_once {
    end = min(first + 8 * groups_at_once, xs.size)
    project(radar, edit xs[first..end], edit ys[first..end])
  }

  xs.truncate(corners)
  ys.truncate(corners)
  Outline { bearings: xs, kms: ys, ring_ends: take @ring_ends }
}

const groups_at_once = 32

// Turns longitudes and latitudes into bearings and distances, in groups of eight. As one loop, each
// pass would be too long for the processor to overlap it with the next.
simd fn project(radar: Place, edit xs: [F64], edit ys: [F64]) {
  require xs.size == ys.size, xs.size <= 8 * groups_at_once

  from = parallel_of(radar.latitude)
  var sin = [[0.0; 8]; groups_at_once], cos = [[0.0; 8]; groups_at_once]
  var across_sin = [[0.0; 8]; groups_at_once], across_cos = [[0.0; 8]; groups_at_once]
  var east = [[0.0; 8]; groups_at_once], north = [[0.0; 8]; groups_at_once]
  var up = [[0.0; 8]; groups_at_once], lead = [[0.0; 8]; groups_at_once]
  for group in 0..xs.size / 8 {
    for k in 0..8 {
      to = parallel_of(ys[8 * group + k])
      (sin[group][k], cos[group][k]) = (to.sin, to.cos)
    }

    for k in 0..8 {
      across = across_of(xs[8 * group + k] - radar.longitude)
      (across_sin[group][k], across_cos[group][k]) = (across.sin, across.cos)
    }
  }

  for _ in 0..=geodesic.rounds {
    for group in 0..xs.size / 8 {
      for k in 0..8 {
        to = Parallel { sin: sin[group][k], cos: cos[group][k] }
        across = Across { sin: across_sin[group][k], cos: across_cos[group][k] }
        sight = sight_of(from, to, across, lead[group][k])
        (east[group][k], north[group][k], up[group][k]) = (sight.east, sight.north, sight.up)
      }
    }

    for group in 0..xs.size / 8 {
      for k in 0..8 {
        to = Parallel { sin: sin[group][k], cos: cos[group][k] }
        arc = Sight { east: east[group][k], north: north[group][k], up: up[group][k] }.arc(from, to)
        lead[group][k] = arc.better_lead(lead[group][k], from, to)
        ys[8 * group + k] = arc.km()
      }
    }
  }

  for group in 0..xs.size / 8 {
    for k in 0..8 { xs[8 * group + k] = east[group][k].atan2(north[group][k]) }
  }
}

// Undoes `Place.seen_from`.
pub fn Polar.place(self, radar: Place) -> Place {
  (latitude, east) = geodesic.end_of(parallel_of(radar.latitude), @bearing, @km)
  Place { latitude, longitude: wrapped(radar.longitude + east) }
}
