// Finds the cells that a district's border runs through.
//
// A footprint can't tell a very small tip or islet from rounding, and doesn't say whether any
// ground is out of range. But `peaks` has to know of any ground, however little.
import math { pi, tau }
import ./cell { Cell }
import ./outline { Outline }
import ./sweep { Grid }

// `leaves_range` says whether any of the ground is out of the radar's range.
pub data Border { cells: Set<Cell> = Set(), leaves_range: Bool = false }

// A border has to get this far into a cell, so that one along its side isn't rounded into it.
const margin_mm = 10.0

// A corner on the flat map, in whole millimeters east and north of the radar.
type Corner = (Int, Int)

fn corner_of(outline: Outline, index: Size) -> Corner {
  (bearing, mm) = (outline.bearings[index], outline.kms[index] * 1e6)
  (
    (mm * bearing.sin()).round().to_int() else panic("a corner is on the earth"),
    (mm * bearing.cos()).round().to_int() else panic("a corner is on the earth"),
  )
}

// An edge that's drawn twice is left out, since it has no ground on one side that the other lacks.
fn single_edges(outline: Outline) -> Set<(Corner, Corner)> {
  corners = List.filled_by(outline.kms.size, index => corner_of(outline, index))
  var edges = Set<(Corner, Corner)>()
  outline.each_edge((first, second) => {
    (a, b) = (corners[first], corners[second])
    edge = if a < b { (a, b) } else { (b, a) }
    if a != b and not edges.add(edge) { edges.swap_remove(edge) }
  })

  edges
}

// In millimeters from the radar.
data Offset { east: F64, north: F64 }

fn Offset.new(corner: Corner) -> Offset { Offset { east: F64(corner.0), north: F64(corner.1) } }

fn Offset.mm(self) -> F64 { @east.hypot(@north) }

fn Offset.bearing(self) -> F64 { @east.atan2(@north) }

// How far it is to the right of a line from the radar.
fn Offset.right_of(self, bearing: F64) -> F64 { @east * bearing.cos() - @north * bearing.sin() }

// An edge, or a part of one.
data Segment { from: Offset, to: Offset }

fn Segment.at(self, share: F64) -> Offset {
  Offset {
    east: @from.east + share * (@to.east - @from.east),
    north: @from.north + share * (@to.north - @from.north),
  }
}

// The part that's inside a line, given how far inside it any point is.
fn Segment.cut(self, inside: fn(Offset) -> F64) -> Segment? {
  (first, last) = (inside(@from) - margin_mm, inside(@to) - margin_mm)
  if first <= 0.0 and last <= 0.0 { return none }
  Segment {
    from: if first < 0.0 { @at(first / (first - last)) } else { @from },
    to: if last < 0.0 { @at(first / (first - last)) } else { @to },
  }
}

// The part that's in a ray. The only ray of a grid has no sides.
fn Segment.in_ray(self, ray: Int, grid: Grid) -> Segment? {
  if grid.rays == 1 { return self }
  width = tau / F64(grid.rays)
  past_start = try @cut(end => end.right_of(F64(ray) * width))
  past_start.cut(end => -end.right_of(F64(ray + 1) * width))
}

// The middle of a segment can be nearer to the radar than its ends.
fn Segment.nearest_mm(self) -> F64 {
  (east, north) = (@to.east - @from.east, @to.north - @from.north)
  share = -(@from.east * east + @from.north * north) / (east * east + north * north)
  if 0.0 < share < 1.0 { @at(share).mm() } else { min(@from.mm(), @to.mm()) }
}

fn Segment.farthest_mm(self) -> F64 { max(@from.mm(), @to.mm()) }

fn whole_steps(length: F64, step: F64) -> Int {
  (length / step).floor().to_int() else panic("an edge is on the earth")
}

fn Border.add(edit self, edge: Segment, grid: Grid) {
  (gate_mm, width) = (10.0 * F64(grid.gate_cm), tau / F64(grid.rays))
  if whole_steps(edge.farthest_mm() - margin_mm, gate_mm) >= grid.gates { @leaves_range = true }

  // An edge goes the short way round the radar, which may be through south, where bearings jump.
  (a, b) = (edge.from.bearing(), edge.to.bearing())
  (low, high) = (min(a, b), max(a, b))
  (start, end) = if high - low > pi { (high, low + tau) } else { (low, high) }
  for ray in whole_steps(start, width)..=whole_steps(end, width) {
    part = edge.in_ray(ray, grid) else continue
    first = whole_steps(part.nearest_mm() + margin_mm, gate_mm)
    last = whole_steps(part.farthest_mm() - margin_mm, gate_mm)
    for gate in first..min(last + 1, grid.gates) {
      @cells.add(Cell { ray: ray.floor_mod(grid.rays), gate })
    }
  }
}

pub fn Border.new(polygons: [Outline], grid: Grid) -> Border {
  var border = Border {}
  for outline in polygons {
    if outline.is_on_far_side {
      border.leaves_range = true
      continue
    }

    for (from, to) in single_edges(outline) {
      border.add(Segment { from: Offset(from), to: Offset(to) }, grid)
    }
  }

  border
}
