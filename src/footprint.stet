// How much of a district's ground lies in each cell.
//
// Each ray is cut into thin slices. Where the middle line of a slice crosses the boundary, it goes
// into or out of the district, and each stretch inside is a strip. Lengths along the slice are
// exact, and the slices are cut to suit the district, so even one that's smaller than a cell gets
// its true area.
import ./geo { Cell, Outline, earth_radius_km, sine, small_angle }
import ./slices { Crossings, Row, larger, smaller }
import ./sweep { Grid }

const diameter = 2.0 * earth_radius_km

// The area within `km` of the radar, for each radian of bearing. This is on the globe, since the
// flat map would make a district 2,000 km away 2% too large.
inline fn km2_within(km: F64, is_near: Bool) -> F64 {
  half_chord = sine(km * (1.0 / diameter), is_near)
  half_chord * half_chord * (diameter * earth_radius_km)
}

// `within` has that area at the start of each gate, and at the end of the last.
pub type GateAreas { pub readonly grid: Grid, within: List<F64> }

pub fn GateAreas.new(grid: Grid) -> GateAreas {
  within = List.filled_by(grid.gates + 1, gate => km2_within(F64(gate) * grid.gate_km(), false))
  GateAreas { grid, within }
}

inline fn GateAreas.of_gate(self, gate: Size) -> F64 { @within[gate + 1] - @within[gate] }

// Some neighboring gates of a ray. Either the same slices cover them all from end to end, or the
// boundary runs through each, and their areas are listed.
pub data Run { ray: u16, from: u16, to: u16, cover: Cover }
pub type Cover = whole(slices: u32) | listed(first: u32)

// `km2` is the whole area, including what's out of the radar's range.
pub type Footprint {
  pub readonly km2: F64,
  slice_radians: F64,
  pub readonly runs: List<Run>,
  listed_km2: List<F64>,
}
  claim every later in 0..@runs.size {
    every earlier in 0..later { @runs[earlier].ray <= @runs[later].ray }
  }

// What the crossings in one gate come to: how many more go in than come out, and the sum of the
// areas within them, where going in counts as negative.
data Tally { entries: Int = 0, km2: F64 = 0.0 }

// The tallies of the ray in hand, with one more for all that's out of range. The rest is for all
// the rays so far, lane by lane.
data Tallies { gates: List<Tally>, nearest_km: Row, farthest_km: Row, km2: Row }

// A district that's too thin to measure has no area, and no runs.
pub fn Footprint.new(take polygons: List<Outline>, areas: GateAreas) -> Footprint {
  far = polygons.filter(outline => outline.is_on_far_side)
  polygons.retain(outline => not outline.is_on_far_side)
  nothing = Footprint { km2: 0.0, slice_radians: 0.0, runs: [], listed_km2: [] }
  var footprint = measured(polygons, areas) else return nothing

  // No radar sees the far side of the earth, so only the area of that ground is needed.
  if not far.is_empty() {
    footprint.km2 += (measured(far, areas) else return nothing).km2
  }

  footprint
}

const fewest_crossings = 1 << 12
const most_crossings = 1 << 20  // These take about 30 MB.

// Only a slice's middle line is measured, so a border that runs along it can gain or lose the whole
// slice. This cuts thinner ones until that's a 500th of the area, and gives up if it stays over a
// 50th.
fn measured(polygons: [Outline], areas: GateAreas) -> Footprint? {
  spans = polygons.map(outline => {
    (nearest, farthest) = slices.reach_of(outline)
    km2_within(farthest, false) - km2_within(nearest, false)
  })

  var crossings = fewest_crossings
  loop {
    footprint = sliced(polygons, areas, crossings)
    slice_km2 = footprint.slice_radians * (spans.max() else 0.0)
    if slice_km2 <= footprint.km2 / 500.0 { return footprint }
    if crossings >= most_crossings {
      return if slice_km2 <= footprint.km2 / 50.0 { footprint } else { none }
    }

    crossings *= 4
  }
}

fn sliced(polygons: [Outline], areas: GateAreas, least_crossings: Int) -> Footprint {
  crossings = Crossings(polygons, areas.grid.rays, least_crossings)
  (per_ray, slice_radians) = (crossings.per_ray, crossings.slice_radians)
  var footprint = Footprint { km2: 0.0, slice_radians, runs: [], listed_km2: [] }
  var tallies = Tallies {
    gates: List.filled(areas.grid.gates + 1, Tally {}),
    nearest_km: [F64.infinity(); 8],
    farthest_km: [0.0; 8],
    km2: [0.0; 8],
  }

  var ray = 0
  crossings.each_group((first_slice, rows) => {
    var from = first_slice
    while from < min(first_slice + 8, per_ray * areas.grid.rays) {
      if from >= (ray + 1) * per_ray {
        footprint.add_ray(u16(ray), areas, edit tallies)
        ray = from / per_ray
      }

      to = min(first_slice + 8, (ray + 1) * per_ray)
      tallies.add(rows, from - first_slice, to - first_slice, areas.grid)
      from = to
    }
  })

  footprint.add_ray(u16(ray), areas, edit tallies)
  footprint.km2 = tallies.km2.sum() * slice_radians

  // The copies have no spare room, and every district's footprint is kept.
  Footprint {
    ..footprint,
    runs: copy footprint.runs[..],
    listed_km2: copy footprint.listed_km2[..],
  }
}

// Adds the strips in the lanes from `from` up to `to`.
simd fn Tallies.add(edit self, rows: [Row], from: Int, to: Int, grid: Grid) {
  require 0 <= from <= to <= 8, rows.size >= 2

  last = rows[rows.size - 1]
  for lane in 0..8 { @farthest_km[lane] = larger(last[lane], @farthest_km[lane]) }
  var far_lanes = 0
  for lane in 0..8 { far_lanes += Int(last[lane] >= small_angle * diameter) }
  (gates_per_km, gates) = (1.0 / grid.gate_km(), F64(grid.gates))
  for pair in 0..rows.size / 2 {
    (near, far) = (rows[2 * pair], rows[2 * pair + 1])
    var inner = [0.0; 8], outer = [0.0; 8], first = [u32(0); 8], final = [u32(0); 8]
    if far_lanes == 0 {
      for lane in 0..8 { inner[lane] = km2_within(near[lane], true) }
      for lane in 0..8 { outer[lane] = km2_within(far[lane], true) }
    } else {
      for lane in 0..8 { inner[lane] = km2_within(near[lane], false) }
      for lane in 0..8 { outer[lane] = km2_within(far[lane], false) }
    }

    for lane in 0..8 { first[lane] = gate_at(near[lane], gates_per_km, gates) }
    for lane in 0..8 { final[lane] = gate_at(far[lane], gates_per_km, gates) }
    for lane in 0..8 {
      km = if near[lane] > 0.0 { near[lane] } else { far[lane] }
      @nearest_km[lane] = smaller(if km > 0.0 { km } else { F64.infinity() }, @nearest_km[lane])
      @km2[lane] += if (from <= lane) & (lane < to) { outer[lane] - inner[lane] } else { 0.0 }
    }

    for lane in from..to {
      @gates[first[lane]].entries += 1
      @gates[first[lane]].km2 -= inner[lane]
      @gates[final[lane]].entries -= 1
      @gates[final[lane]].km2 += outer[lane]
    }
  }
}

// Everything that's out of range is in the gate after the last.
inline fn gate_at(km: F64, gates_per_km: F64, gates: F64) -> u32 {
  u32(smaller(km * gates_per_km, gates).to_int_clamped(0, 65_535))
}

// Turns the tallies into runs, and clears them.
fn Footprint.add_ray(edit self, ray: u16, areas: GateAreas, edit tallies: Tallies) {
  proved require every run in @runs { run.ray <= ray }
  claim every run in @runs { run.ray <= ray }

  (gates_per_km, gates) = (1.0 / areas.grid.gate_km(), areas.grid.gates)
  nearest = gate_at(tallies.nearest_km.min() else 0.0, gates_per_km, F64(gates))
  farthest = gate_at(tallies.farthest_km.max() else 0.0, gates_per_km, F64(gates))
  end = min(Int(farthest) + 1, gates)
  edit found = tallies.gates

  // The only crossings before the nearest are at the radar, where slices begin inside.
  var gate = min(Int(nearest), end), inside = 0, from = 0
  if gate > 0 { inside = replace(edit found[0], Tally {}).entries }
  while from < gates {
    while gate < end and found[gate] == Tally {} { gate += 1 }
    if inside > 0 and from < gate {
      @runs.push(Run { ray, from: u16(from), to: u16(gate), cover: :whole(u32(inside)) })
    }

    if gate == end { break }
    from = gate
    first = u32(@listed_km2.size)
    while gate < end and found[gate] != Tally {} {
      tally = replace(edit found[gate], Tally {})
      inside += tally.entries
      km2 = tally.km2 + F64(tally.entries) * areas.within[gate] + F64(inside) * areas.of_gate(gate)
      @listed_km2.push(larger(km2, 0.0) * @slice_radians)  // Rounding can take it a hair below 0.
      gate += 1
    }

    @runs.push(Run { ray, from: u16(from), to: u16(gate), cover: :listed(first) })
    from = gate
  }

  found[gates] = Tally {}
}

// The gates of a ray that have some of the ground.
pub fn Footprint.runs_in(self, ray: Int) -> [Run] {
  claim result == @runs.filter(run => run.ray == ray)

  from = @runs.partition_point(run => run.ray < ray)
  var to = from
  while to < @runs.size and @runs[to].ray == ray {
    invariant @runs[from..to] == @runs[..to].filter(run => run.ray == ray)

    to += 1
  }

  @runs[from..to]
}

// How much of the ground is in one gate of a run.
pub spec fn Footprint.piece(self, areas: GateAreas, run: Run, gate: Int) -> F64 {
  opaque

  match run.cover {
    :whole(count) if 0 <= gate < areas.within.size - 1 =>
      F64(count) * @slice_radians * (areas.within[gate + 1] - areas.within[gate])
    :whole(_) => 0.0
    :listed(first) => @listed_km2.get(first + gate - run.from) else 0.0
  }
}

pub inline fn Footprint.km2_in(self, areas: GateAreas, run: Run, gate: Size) -> F64 {
  claim identical(result, @piece(areas, run, gate))

  match run.cover {
    :whole(count) => F64(count) * @slice_radians * areas.of_gate(gate)
    :listed(first) => @listed_km2[Int(first) + gate - run.from]
  }
}

// The rays from the first that has some of the ground to the last, or an empty range.
pub fn Footprint.rays(self) -> (Int, Int) {
  claim every run in @runs { result.0 <= run.ray < result.1 }

  (@runs.first().map(run => Int(run.ray)) else 0, @runs.last().map(run => Int(run.ray) + 1) else 0)
}

// How much of a district's ground is in a cell.
pub data Piece { cell: Cell, km2: F64 }

// A square centimeter. Rounding lists far less than this for a cell that the border only touches,
// as one that passes through the radar touches every first gate.
const rounding_km2 = 1e-10

pub fn Footprint.pieces(self, areas: GateAreas) -> List<Piece> {
  claim every run in @runs {
    every gate in Int(run.from)..run.to {
      if run.cover is :whole(_) or @piece(areas, run, gate) > 1e-10 {
        any found in result { found.cell.ray == run.ray and found.cell.gate == gate }
      }
    }
  }

  claim every found in result {
    any run in @runs {
      run.ray == found.cell.ray
        and run.from <= found.cell.gate < run.to
        and identical(found.km2, @piece(areas, run, found.cell.gate))
    }
  }

  var pieces = List<Piece>()
  for run in @runs {
    for gate in Int(run.from)..run.to {
      km2 = @km2_in(areas, run, gate)
      if run.cover is :whole(_) or km2 > rounding_km2 {
        pieces.push(Piece { cell: Cell { ray: run.ray, gate }, km2 })
      }
    }
  }

  pieces
}
