// The plain version of footprint.stet, which the tests hold it to. It cuts the turn into wedges at
// every bearing where anything happens, so that no two lines cross in a wedge. Then it sorts the
// edges in each, and measures every strip in every gate.
import math { pi, tau }
import ./cell { Cell }
import ./shapes { Ring, polar_of }
import ./sweep { Grid }

// `km2` is the whole area, including what's out of the radar's range.
pub data Footprint { km2: F64 = 0.0, cells: Map<Cell, F64> = Map() }

// This is on a map that keeps areas true.
fn radius_of(km: F64) -> F64 { 2.0 * 6371.008_8 * (km / 2.0 / 6371.008_8).sin() }

data Point { east: F64, north: F64 }

fn Point.new(bearing: F64, radius: F64) -> Point {
  Point { east: radius * bearing.sin(), north: radius * bearing.cos() }
}

fn Point.cross(self, other: Point) -> F64 { @east * other.north - @north * other.east }

fn Point.dot(self, other: Point) -> F64 { @east * other.east + @north * other.north }

data Edge { polygon: Size, from: Point, along: Point }

fn Edge.bearing_at(self, share: F64) -> F64 {
  bearing = (@from.east + share * @along.east).atan2(@from.north + share * @along.north)
  if bearing < 0.0 { bearing + tau } else { bearing }
}

// How far along this edge its line meets the other's.
fn Edge.share_at(self, other: Edge) -> F64 {
  (other.from.cross(other.along) - @from.cross(other.along)) / @along.cross(other.along)
}

// How far the edge's line is from the radar, in a direction.
fn Edge.radius_at(self, toward: Point) -> F64 { @from.cross(@along) / toward.cross(@along) }

fn Edge.is_met(self, toward: Point) -> Bool {
  // Within a billionth of a turn, an edge is taken to run through the radar.
  ends_dot = @from.dot(@from) + @from.dot(@along)
  if @from.cross(@along).abs() < -ends_dot * tau / F64(1 << 30) { return false }
  0.0 < toward.cross(@from) / @along.cross(toward) < 1.0 and @radius_at(toward) > 1e-12
}

// Where it crosses or comes nearest to a circle.
fn Edge.shares_at(self, radius: F64) -> List<F64> {
  nearest = -@from.dot(@along) / @along.dot(@along)
  reach = (
    radius * radius / @along.dot(@along) - (@from.cross(@along) / @along.dot(@along)).powi(2)
  ).sqrt()
  [nearest - reach, nearest, nearest + reach]
}

// Each corner's bearing is rounded to a whole tick.
fn edges_of(polygons: [List<Ring>], ticks: F64) -> List<Edge> {
  var edges = List<Edge>()
  for polygon, rings in polygons {
    for ring in rings {
      corners = ring.map(((east, north)) => {
        corner = polar_of(east, north)
        Point((corner.bearing / tau * ticks).round() / ticks * tau, radius_of(corner.km))
      })

      for index, from in corners {
        to = corners[(index + 1) % ring.size]
        along = Point { east: to.east - from.east, north: to.north - from.north }
        edges.push(Edge { polygon, from, along })
      }
    }
  }

  edges
}

fn cuts_of(edges: [Edge], radii: [F64], grid: Grid) -> List<F64> {
  var cuts = List.filled_by(grid.rays + 1, ray => tau * F64(ray) / F64(grid.rays))
  cuts.extend([pi / 2.0, pi, 1.5 * pi])
  for index, edge in edges {
    var shares = radii.flat_map(radius => edge.shares_at(radius)) + [0.0]
    for other in edges[..index] {
      if 0.0 <= other.share_at(edge) <= 1.0 { shares.push(edge.share_at(other)) }
    }

    cuts.append(shares.filter(share => 0.0 <= share <= 1.0).map(share => edge.bearing_at(share)))
  }

  cuts.sorted_by(cut => cut)
}

// An edge that a wedge meets: its radius half way across, and the area between it and the radar.
data Crossing { radius: F64, km2: F64 }

// Returns the far end of each strip, and then its near end.
fn strips_in(edges: [Edge], from: F64, to: F64) -> List<Crossing> {
  middle = Point((from + to) / 2.0, 1.0)
  var inside = Set<Size>(), ends = List<Crossing>()
  for edge in edges.filter(edge => edge.is_met(middle)).sorted_by(edge => -edge.radius_at(middle)) {
    was_outside = inside.is_empty()
    if not inside.add(edge.polygon) { inside.swap_remove(edge.polygon) }
    if was_outside == inside.is_empty() { continue }

    // Rounding can throw these far out, for an edge that points almost straight at the radar.
    most = edge.from.dot(edge.from).sqrt() + edge.along.dot(edge.along).sqrt()
    [a, b] = [from, to].map(bearing => min(edge.radius_at(Point(bearing, 1.0)).abs(), most))
      else panic("there are two")
    ends.push(Crossing { radius: edge.radius_at(middle), km2: a * b * (to - from).sin() / 2.0 })
  }

  if ends.size % 2 == 1 { ends.push(Crossing { radius: 0.0, km2: 0.0 }) }
  ends
}

pub fn Footprint.new(polygons: [List<Ring>], grid: Grid) -> Footprint {
  radii = List.filled_by(grid.gates + 1, gate => radius_of(F64(gate) * grid.gate_km()))
  edges = edges_of(polygons, F64(grid.rays << 46))
  cuts = cuts_of(edges, radii, grid)
  var footprint = Footprint {}
  for index in 1..cuts.size {
    (from, to) = (cuts[index - 1], cuts[index])
    if from == to { continue }
    ray = ((from + to) / 2.0 / tau * F64(grid.rays)).to_int_clamped(0, grid.rays - 1)
    for strip in strips_in(edges, from, to).chunks(2) {
      (far, near) = (strip[0], strip[1])
      footprint.km2 += far.km2 - near.km2
      for gate in 0..grid.gates {
        (inner, outer) = (radii[gate], radii[gate + 1])
        if far.radius <= inner or near.radius >= outer { continue }
        outside = if far.radius < outer { far.km2 } else { (to - from) * outer * outer / 2.0 }
        inside = if near.radius > inner { near.km2 } else { (to - from) * inner * inner / 2.0 }
        footprint.cells.get_or_insert(Cell { ray, gate }, 0.0) += outside - inside
      }
    }
  }

  footprint
}
