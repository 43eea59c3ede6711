// Cuts a polygon's long edges into pieces.
import ./boundary { Polygon }

// GeoJSON's edges are straight in longitude and latitude, and an outline's are straight on the flat
// map. So long edges are cut into pieces, of at most this many degrees each way. The usual ones
// stay within 5 cm of the true edge, and the fine ones within half a millimeter.
pub table Cut | degrees: F64 {
  usual       | 0.01
  fine        | 0.001
}

// The longest piece runs across a square of the cut's degrees at the equator. For one degree,
// that's 157 km, which is rounded up here.
const most_km_per_degree = 160.0

// On the ground, a true edge turns by at most twice the longitude that it spans. An arc that's L
// long and turns by T radians has T L^2 / 12 between it and its chord. For one degree, that's (2 pi
// / 180) / 12 of L^2, or 0.0029, which is rounded up here.
const most_astray_per_degree = 0.003

// The most ground that can be between a line of this length on the map and the true edge. One
// that's longer than any piece counts as several of the longest. `Footprint.of` refuses a district
// by this.
pub inline fn Cut.most_km2_astray(self, km: F64) -> F64 {
  longest_km = most_km_per_degree * @degrees
  most_astray_per_degree * @degrees * km * if km < longest_km { km } else { longest_km }
}

pub fn Cut.apply(self, take polygon: Polygon) -> Polygon {
  if has_long_edge(polygon, @degrees) { with_short_edges(polygon, @degrees) } else { polygon }
}

// How many degrees east and north an edge goes. It goes the short way round, which may be over the
// date line.
inline fn span_of(polygon: Polygon, from: Size, to: Size) -> (F64, F64) {
  east = polygon.longitudes[to] - polygon.longitudes[from]
  (
    if east.abs() > 180.0 { east - 360.0.copysign(east) } else { east },
    polygon.latitudes[to] - polygon.latitudes[from],
  )
}

inline fn degrees_between(polygon: Polygon, from: Size, to: Size) -> F64 {
  (east, north) = span_of(polygon, from, to)
  max(east.abs(), north.abs())
}

simd fn has_long_edge(polygon: Polygon, longest_edge: F64) -> Bool {
  var start: Size = 0, long_edges = 0
  for end in polygon.ring_ends {
    if start == end { continue }
    for from in start..end - 1 {
      long_edges += Int(degrees_between(polygon, from, from + 1) > longest_edge)
    }

    long_edges += Int(degrees_between(polygon, end - 1, start) > longest_edge)
    start = end
  }

  long_edges > 0
}

fn with_short_edges(polygon: Polygon, longest_edge: F64) -> Polygon {
  var cut = Polygon {}, start: Size = 0
  for end in polygon.ring_ends {
    for from in start..end {
      to = if from + 1 == end { start } else { from + 1 }
      (east, north) = span_of(polygon, from, to)
      pieces = max((degrees_between(polygon, from, to) / longest_edge).ceil(), 1.0)
      for piece in 0..(pieces.to_int() else panic("a corner is finite")) {
        along = F64(piece) / pieces
        cut.longitudes.push(polygon.longitudes[from] + along * east)
        cut.latitudes.push(polygon.latitudes[from] + along * north)
      }
    }

    cut.ring_ends.push(cut.longitudes.size)
    start = end
  }

  cut
}
