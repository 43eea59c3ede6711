// How much of a district's ground lies in each cell.
//
// Each of the district's sides makes a triangle with the radar. Those of the sides that enter the
// ground are added, and those of the sides that leave it are taken away. All that's exact, so
// ground of any shape gets its true area in every cell, however narrow it is.
import ./cell { Cell }
import ./cutting { Cut }
import ./edges { Line, ticks_per_ray }
import ./outline { Outline }
import ./quick_math { larger, sine, small_angle, smaller }
import ./sides { Side }
import ./sweep { Grid }

// `radii` has the start of each gate on the map, and the end of the last. `within` has the area
// inside each of those, for each radian of bearing.
pub type GateAreas {
  pub readonly grid: Grid,
  gates_per_km: F64,
  radii: List<F64>,
  within: List<F64>,
}

pub fn GateAreas.new(grid: Grid) -> GateAreas {
  radii = List.filled_by(grid.gates + 1, gate => edges.radius_of(F64(gate) * grid.gate_km()))
  GateAreas {
    grid,
    gates_per_km: 1.0 / grid.gate_km(),
    within: radii.map(radius => radius * radius / 2.0),
    radii,
  }
}

// Everything that's out of range is in the gate after the last.
inline fn GateAreas.gate_at(self, radius: F64) -> Size {
  // A radius is a little less than its distance along the ground.
  var gate: Size = (radius * @gates_per_km).to_int_clamped(0, @grid.gates)
  while gate < @grid.gates and @radii[gate + 1] <= radius { gate += 1 }
  gate
}

inline fn GateAreas.of_gate(self, gate: Size) -> F64 { @within[gate + 1] - @within[gate] }

// Some neighboring gates of a ray. Either the same ticks cover them all from end to end, or the
// boundary runs through each, and their areas are listed.
pub data Run { ray: u16, from: u16, to: u16, cover: Cover }
pub type Cover = whole(ticks: Int) | listed(first: u32)

pub type Area = F64 where it > 0.0

// `km2` is the whole area, including what's out of the radar's range.
pub type Footprint {
  pub readonly km2: Area,
  tick_radians: F64,
  pub readonly runs: List<Run>,
  listed_km2: List<F64>,
}
  claim every later in 0..@runs.size {
    every earlier in 0..later { @runs[earlier].ray <= @runs[later].ray }
  }

// What the sides that run through one gate come to. `km2` is their triangles' area in the gate.
// `ticks` is the width of those that come no nearer, and so cover all the gates before it.
data Tally { ticks: Int = 0, km2: F64 = 0.0 }

// The tallies of the ray in hand, with one more for all that's out of range. Those in use are from
// `nearest` up to `end`, and `ticks` is their total.
data Tallies { gates: List<Tally>, nearest: Size, end: Size = 0, ticks: Int = 0 }

// Returns none for a district that's too thin to measure, with its edges cut as they are.
pub fn Footprint.of(
  take polygons: List<Outline>,
  areas: GateAreas,
  cut: Cut = :usual,
) -> Footprint? {
  (rays, tick_radians) = (areas.grid.rays, edges.tick_radians(areas.grid.rays))

  // No radar sees the far side of the earth, so only the area of that ground is needed.
  far = sides.sides_of(polygons.filter(outline => outline.is_on_far_side), rays)
  polygons.retain(outline => not outline.is_on_far_side)
  near = sides.sides_of(polygons, rays)
  km2 = try Area.of(km2_inside(near, tick_radians) + km2_inside(far, tick_radians))

  // The map's edges aren't quite the true ones, and that mustn't be a 50th of the area.
  astray = km2_astray(near, cut, tick_radians) + km2_astray(far, cut, tick_radians)
  if km2 > 50.0 * astray { shared_out(km2, near, areas) } else { none }
}

fn km2_inside(all: [Side], tick_radians: F64) -> F64 {
  all.sum(side => F64(sign_of(side)) * triangle_km2(side.line, tick_radians))
}

fn km2_astray(all: [Side], cut: Cut, tick_radians: F64) -> F64 {
  all.sum(side => cut.most_km2_astray(side.line.most_length(tick_radians)))
}

inline fn sign_of(side: Side) -> Int { 2 * Int(side.enters) - 1 }

inline fn triangle_km2(line: Line, tick_radians: F64) -> F64 {
  radians = line.radians(tick_radians)
  line.from.radius * line.to.radius * sine(radians, radians < small_angle).abs() / 2.0
}

// Shares out a district's ground among the cells. It takes the sides a ray at a time, in the order
// in which they start.
fn shared_out(km2: Area, all: [Side], areas: GateAreas) -> Footprint {
  tick_radians = edges.tick_radians(areas.grid.rays)
  var footprint = Footprint { km2, tick_radians, runs: [], listed_km2: [] }
  var tallies = Tallies {
    gates: List.filled(areas.grid.gates + 1, Tally {}),
    nearest: areas.grid.gates,
  }

  var in_ray = List<Size>(), started: Size = 0, ray = 0
  while started < all.size or not in_ray.is_empty() {
    if in_ray.is_empty() { ray = max(ray, all[started].line.from.tick / ticks_per_ray) }

    (start, end) = (ray * ticks_per_ray, (ray + 1) * ticks_per_ray)
    while started < all.size and all[started].line.from.tick < end {
      in_ray.push(started)
      started += 1
    }

    for index in in_ray {
      line = all[index].line
      part = Line {
        from: line.at(max(line.from.tick, start), tick_radians),
        to: line.at(min(line.to.tick, end), tick_radians),
      }

      tallies.add(part, sign_of(all[index]), tick_radians, areas)
    }

    footprint.add_ray(u16(ray), areas, edit tallies)
    in_ray.retain(index => all[index].line.to.tick > end)
    ray += 1
  }

  // The copies have no spare room, and every district's footprint is kept.
  Footprint {
    km2,
    tick_radians,
    runs: copy footprint.runs[..],
    listed_km2: copy footprint.listed_km2[..],
  }
}

// Adds the triangle of a line that's all in the ray, or takes it away.
inline fn Tallies.add(edit self, line: Line, sign: Int, tick_radians: F64, areas: GateAreas) {
  (width, radians) = (sign * (line.to.tick - line.from.tick), line.radians(tick_radians))
  (km2, last) = (triangle_km2(line, tick_radians), areas.gate_at(line.most_radius()))

  // This works in from the farthest gate. `within` is the area that's nearer than the gate's end.
  var gate = last, within = km2
  if line.least_radius(tick_radians) < areas.radii[last] {
    triangle = Triangle(line, km2, radians)
    while triangle.least_radius < areas.radii[gate] {
      nearer = triangle.km2_within(areas.radii[gate])
      @gates[gate].km2 += F64(sign) * (within - nearer)
      (gate, within) = (gate - 1, nearer)
    }
  }

  @gates[gate].km2 += F64(sign) * (within - radians * areas.within[gate])
  @gates[gate].ticks += width
  @ticks += width
  (@nearest, @end) = (min(@nearest, gate), max(@end, last + 1))
}

// A line and the radar. The line passes `height` from the radar, and its ends are `from` and `to`
// along it from there.
data Triangle { height: F64, from: F64, to: F64, least_radius: F64 }

inline fn Triangle.new(line: Line, km2: F64, radians: F64) -> Triangle {
  (a, b) = (line.from.radius, line.to.radius)
  chord = 2.0 * sine(radians / 2.0, radians < small_angle)
  length = ((b - a) * (b - a) + a * b * chord * chord).sqrt()
  (height, from) = (2.0 * km2 / length, a * (b - a - b * chord * chord / 2.0) / length)
  to = from + length
  least_radius = smaller(if from < 0.0 < to { height } else { a }, smaller(a, b))
  Triangle { height, from, to, least_radius }
}

// For a circle that the line goes into. There that's a smaller triangle, and elsewhere it's
// sectors.
inline fn Triangle.km2_within(self, radius: F64) -> F64 {
  reach = larger((radius - @height) * (radius + @height), 0.0).sqrt()
  var radians = 0.0
  if @from < -reach { radians += @radians_between(@from, -reach) }
  if reach < @to { radians += @radians_between(reach, @to) }
  (@height * (smaller(@to, reach) - larger(@from, -reach)) + radians * radius * radius) / 2.0
}

// Rounding would spoil this for a point that's almost at the radar, but none outside a circle is.
inline fn Triangle.radians_between(self, from: F64, to: F64) -> F64 {
  tangent = @height * (to - from) / (@height * @height + from * to)
  if tangent > 0.01 { return tangent.atan() }

  // The terms that this series leaves out are too small for an F64 to hold.
  square = tangent * tangent
  tangent * (1.0 - square * (1.0 / 3.0 - square * (1.0 / 5.0 - square * (1.0 / 7.0))))
}

// Rounding can leave this between two sides that lie on each other. It's 0.1 micrometers at 100 km.
const rounding_radians = 1e-12

// Turns the tallies into runs, and clears them.
fn Footprint.add_ray(edit self, ray: u16, areas: GateAreas, edit tallies: Tallies) {
  proved require every run in @runs { run.ray <= ray }
  claim every run in @runs { run.ray <= ray }

  gates = areas.grid.gates
  end = min(replace(edit tallies.end, 0), gates)
  var gate = replace(edit tallies.nearest, gates), inside = replace(edit tallies.ticks, 0)
  edit found = tallies.gates
  var from = 0
  while from < gates {
    while gate < end and found[gate] == Tally {} { gate += 1 }
    if gate >= end { gate = gates }
    if from < gate and F64(inside) * @tick_radians > rounding_radians {
      @runs.push(Run { ray, from: u16(from), to: u16(gate), cover: :whole(inside) })
    }

    if gate == gates { break }
    from = gate
    first = u32(@listed_km2.size)
    while gate < end and found[gate] != Tally {} {
      tally = replace(edit found[gate], Tally {})
      inside -= tally.ticks
      km2 = tally.km2 + F64(inside) * @tick_radians * areas.of_gate(gate)
      @listed_km2.push(larger(km2, 0.0))  // Rounding can take it a hair below 0.
      gate += 1
    }

    @runs.push(Run { ray, from: u16(from), to: u16(gate), cover: :listed(first) })
    from = gate
  }

  found[gates] = Tally {}
}

// The gates of a ray that have some of the ground.
pub fn Footprint.runs_in(self, ray: Int) -> [Run] {
  claim result == @runs.filter(run => run.ray == ray)

  from = @runs.partition_point(run => run.ray < ray)
  var to = from
  while to < @runs.size and @runs[to].ray == ray {
    invariant @runs[from..to] == @runs[..to].filter(run => run.ray == ray)

    to += 1
  }

  @runs[from..to]
}

// How much of the ground is in one gate of a run.
pub spec fn Footprint.piece(self, areas: GateAreas, run: Run, gate: Int) -> F64 {
  opaque

  match run.cover {
    :whole(count) if 0 <= gate < areas.within.size - 1 =>
      F64(count) * @tick_radians * (areas.within[gate + 1] - areas.within[gate])
    :whole(_) => 0.0
    :listed(first) => @listed_km2.get(first + gate - run.from) else 0.0
  }
}

pub inline fn Footprint.km2_in(self, areas: GateAreas, run: Run, gate: Size) -> F64 {
  claim identical(result, @piece(areas, run, gate))

  match run.cover {
    :whole(count) => F64(count) * @tick_radians * areas.of_gate(gate)
    :listed(first) => @listed_km2[Int(first) + gate - run.from]
  }
}

// The rays from the first that has some of the ground to the last, or an empty range.
pub fn Footprint.rays(self) -> (Int, Int) {
  claim every run in @runs { result.0 <= run.ray < result.1 }

  (@runs.first().map(run => Int(run.ray)) else 0, @runs.last().map(run => Int(run.ray) + 1) else 0)
}

// How much of a district's ground is in a cell.
pub data Piece { cell: Cell, km2: F64 }

// A square centimeter. Rounding lists far less than this for a cell that the border only touches,
// as one that passes through the radar touches every first gate.
const rounding_km2 = 1e-10

pub fn Footprint.pieces(self, areas: GateAreas) -> List<Piece> {
  claim every run in @runs {
    every gate in Int(run.from)..run.to {
      if run.cover is :whole(_) or @piece(areas, run, gate) > 1e-10 {
        any found in result { found.cell.ray == run.ray and found.cell.gate == gate }
      }
    }
  }

  claim every found in result {
    any run in @runs {
      run.ray == found.cell.ray
        and run.from <= found.cell.gate < run.to
        and identical(found.km2, @piece(areas, run, found.cell.gate))
    }
  }

  var pieces = List<Piece>()
  for run in @runs {
    for gate in Int(run.from)..run.to {
      km2 = @km2_in(areas, run, gate)
      if run.cover is :whole(_) or km2 > rounding_km2 {
        pieces.push(Piece { cell: Cell { ray: run.ray, gate }, km2 })
      }
    }
  }

  pieces
}
