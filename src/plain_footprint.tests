// The plain version of footprint.stet, which the tests hold it to. It takes one crossing at a time,
// sorts them all, and measures every strip in every gate.
import math { pi, tau }
import ./geo { Cell, Polar, earth_radius_km }
import ./sweep { Grid }

pub type Ring = List<Polar>

data Strip { slice: Int, near_km: F64, far_km: F64 }

pub type Footprint { grid: Grid, per_ray: Int, slice_radians: F64, strips: List<Strip> }

// `first` has the lower bearing.
data Edge { first: Polar, second: Polar }

// An edge goes the short way round the radar, which may be through south, where bearings jump.
fn Edge.passes_south(self) -> Bool { @second.bearing - @first.bearing > pi }

fn Edge.radians(self) -> F64 {
  between = @second.bearing - @first.bearing
  if @passes_south() { tau - between } else { between }
}

// How far the edge is from the radar, at a bearing between those of its ends.
fn Edge.km_at(self, bearing: F64) -> F64 {
  (a, b) = (@first, @second)
  twice_area = (a.km * b.km * (b.bearing - a.bearing).sin()).abs()
  if twice_area == 0.0 { return 0.0 }
  width = (a.km * (bearing - a.bearing).sin()).abs() + (b.km * (b.bearing - bearing).sin()).abs()

  // Rounding can throw this far out, for an edge that points almost straight at the radar.
  min(twice_area / width, max(a.km, b.km))
}

fn edges_of(rings: [Ring]) -> List<Edge> {
  var edges = List<Edge>()
  for ring in rings {
    for index, a in ring {
      b = ring[(index + 1) % ring.size]
      edges.push(
        if a.bearing <= b.bearing {
          Edge { first: a, second: b }
        } else {
          Edge { first: b, second: a }
        }
      )
    }
  }

  edges
}

// Slices are made thin enough to cross the boundary about this often, and twice more for each edge.
const least_crossings = 4096

fn slices_per_ray(edges: [Edge], grid: Grid) -> Int {
  wanted_radians = edges.sum(edge => edge.radians()) / F64(least_crossings + 2 * edges.size)
  (tau / F64(grid.rays) / wanted_radians).ceil().to_int_clamped(1, 1 << 30)
}

pub fn Footprint.new(polygons: [List<Ring>], grid: Grid) -> Footprint {
  per_ray = slices_per_ray(edges_of(polygons.flatten()), grid)
  slices = per_ray * grid.rays
  all = polygons.flat_map(rings => strips_of(edges_of(rings), slices))
  var strips = List<Strip>()
  for strip in all.sorted_by(strip => (strip.slice, strip.near_km)) {
    if edit strips.last() is some(last)
        and last.slice == strip.slice
        and strip.near_km < last.far_km {
      last.far_km = max(last.far_km, strip.far_km)
    } else {
      strips.push(strip)
    }
  }

  Footprint { grid, per_ray, slice_radians: tau / F64(slices), strips }
}

// The strips of one polygon.
fn strips_of(edges: [Edge], slices: Int) -> List<Strip> {
  slice_radians = tau / F64(slices)
  var crossings = List<(Int, F64)>()
  for edge in edges {
    // Both edges at a corner get the same slice for it, so none is crossed twice or missed there.
    first = slice_after(edge.first.bearing, slice_radians)
    second = slice_after(edge.second.bearing, slice_radians)
    (from, to) = if edge.passes_south() { (second, first + slices) } else { (first, second) }
    for slice in from..to {
      crossings.push((slice.floor_mod(slices), edge.km_at((F64(slice) + 0.5) * slice_radians)))
    }
  }

  crossings.sort_by(crossing => crossing)
  var strips = List<Strip>()
  for line in crossings.chunks_by(crossing => crossing.0) {
    // A line ends outside, so pair its crossings from there. If one is left, it began inside.
    for far in reverse 0..line.size {
      if (line.size - far) % 2 == 0 { continue }
      near_km = if far == 0 { 0.0 } else { line[far - 1].1 }
      strips.push(Strip { slice: line[far].0, near_km, far_km: line[far].1 })
    }
  }

  strips
}

// The first slice whose middle line is at or past a bearing.
fn slice_after(bearing: F64, slice_radians: F64) -> Int {
  (bearing / slice_radians - 0.5).ceil().to_int() else panic("a bearing is finite")
}

// This is the area on the globe. The flat map would make a district 2,000 km away 2% too large.
fn Footprint.km2_between(self, near_km: F64, far_km: F64) -> F64 {
  diameter = 2.0 * earth_radius_km
  length = diameter * ((far_km - near_km) / diameter).sin()
  length * @slice_radians * earth_radius_km * ((far_km + near_km) / diameter).sin()
}

// The whole area, including what's out of the radar's range.
pub fn Footprint.km2(self) -> F64 {
  @strips.sum(strip => @km2_between(strip.near_km, strip.far_km))
}

// Passes on each piece that's in range, with its cell and its area. A cell may have many pieces.
pub fn Footprint.each_piece(self, visit: fn(Cell, F64)) {
  gate_km = @grid.gate_km()
  whole_km2 = List.filled_by(@grid.gates, gate => {
    @km2_between(F64(gate) * gate_km, F64(gate + 1) * gate_km)
  })

  for strip in @strips {
    first_gate = (strip.near_km / gate_km).floor().to_int(0, @grid.gates - 1) else continue
    for gate in first_gate..@grid.gates {
      (inner, outer) = (F64(gate) * gate_km, F64(gate + 1) * gate_km)
      (near_km, far_km) = (max(strip.near_km, inner), min(strip.far_km, outer))
      if near_km >= strip.far_km { break }
      if near_km >= far_km { continue }
      is_whole = near_km == inner and far_km == outer
      km2 = if is_whole { whole_km2[gate] } else { @km2_between(near_km, far_km) }
      visit(Cell { ray: strip.slice / @per_ray, gate }, km2)
    }
  }
}
