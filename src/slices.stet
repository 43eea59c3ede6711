// Cuts each ray into thin slices, and finds where the middle line of each crosses a boundary.
import math { pi, tau }
import ./geo { Outline, Polar, sine, small_angle }
import ./sweep { RayCount }

// One distance for each of eight neighboring slices, which are a group.
pub type Row = [F64; 8]

// `first` has the lower bearing.
data Edge { first: Polar, second: Polar }

// An edge goes the short way round the radar, which may be through south, where bearings jump.
inline fn Edge.passes_south(self) -> Bool { @second.bearing - @first.bearing > pi }

inline fn Edge.radians(self) -> F64 {
  between = @second.bearing - @first.bearing
  if @passes_south() { tau - between } else { between }
}

// Passes on each edge's two corners, the one with the lower bearing first.
inline fn each_edge(outline: Outline, visit: fn(Size, Size)) {
  var start: Size = 0
  for end in outline.ring_ends {
    for a in start..end {
      b = if a + 1 == end { start } else { a + 1 }

      // A ragged boundary turns at random, so this mustn't be a branch.
      flip = (b - a) * Int(outline.bearings[a] > outline.bearings[b])
      visit(a + flip, b - flip)
    }

    start = end
  }
}

inline fn edge_between(outline: Outline, first: Size, second: Size) -> Edge {
  Edge {
    first: Polar { bearing: outline.bearings[first], km: outline.kms[first] },
    second: Polar { bearing: outline.bearings[second], km: outline.kms[second] },
  }
}

// Slices are made thin enough to cross the boundary about this often, and twice more for each edge.
const least_crossings = 4096

fn slices_per_ray(outline: Outline, rays: RayCount) -> Int {
  var radians = 0.0
  each_edge(outline, (first, second) => {
    radians += edge_between(outline, first, second).radians()
  })

  wanted_radians = radians / F64(least_crossings + 2 * outline.kms.size)
  (tau / F64(rays) / wanted_radians).ceil().to_int_clamped(1, 1 << 30)
}

// The first slice whose middle line is at or past each bearing.
simd fn slices_after(bearings: [F64], slice_radians: F64) -> List<Int> {
  var slices = List.filled(bearings.size, 0)
  for index, bearing in bearings {
    // Adding 1.5 * 2^52 leaves a whole number in the lowest bits, and there are under 2^46 slices.
    rounder = 6_755_399_441_055_744.0
    slice = (bearing / slice_radians - 0.5).ceil()
    slices[index] = Int.wrap((slice + rounder).bits() -% rounder.bits())
  }

  slices
}

// The slices from `from` up to `to`, counted clockwise from north.
data Fan { from: Int, to: Int }

// Passes on each edge's corners, the fan of slices that it crosses, and the number of the first of
// those as the edge's bearings count it. An edge that passes north has two fans.
inline fn each_fan(outline: Outline, after: [Int], slices: Int, visit: fn(Size, Size, Fan, Int)) {
  each_edge(outline, (first, second) => {
    // Both edges at a corner get the same slice for it, so none is crossed twice or missed there.
    var from = after[first], to = after[second]
    if edge_between(outline, first, second).passes_south() { (from, to) = (to, from + slices) }
    var start = if from < 0 { from + slices } else if from >= slices { from - slices } else { from }
    loop {
      count = max(min(to - from, slices - start), 0)
      visit(first, second, Fan { from: start, to: start + count }, from)
      (from, start) = (from + count, 0)
      if from >= to { break }
    }
  })
}

// Groups of slices that the boundary crosses, one after another. Far-flung islands can have
// billions of empty slices between them, so only these get a place in the table.
data Arc { slices: Fan, first_place: Int }

fn arcs_of(outline: Outline, after: [Int], slices: Int) -> List<Arc> {
  var fans = List<Fan>(), current = Fan { from: 0, to: 0 }
  each_fan(outline, after, slices, (_, _, fan, _) => {
    if fan.from > current.to or fan.to < current.from {
      fans.push(current)
      current = fan
    }

    current = Fan { from: min(current.from, fan.from), to: max(current.to, fan.to) }
  })

  fans.push(current)
  fans.sort_by_int(fan => fan.from)
  var arcs = List<Arc>()
  for fan in fans {
    (from, to) = (fan.from.round_down(8), fan.to.round_up(8))
    if edit arcs.last() is some(last) and from <= last.slices.to {
      last.slices.to = max(last.slices.to, to)
    } else {
      arcs.push(Arc { slices: Fan { from, to }, first_place: places_in(arcs) })
    }
  }

  arcs
}

fn places_in(arcs: [Arc]) -> Int {
  arcs.last().map(arc => arc.first_place + arc.slices.to - arc.slices.from) else 0
}

// `near` is the arc of the fan before, which is nearly always this one's too.
inline fn place_of(fan: Fan, arcs: [Arc], edit near: Arc) -> Int {
  if fan.from < near.slices.from or fan.from > near.slices.to {
    near = arcs[arcs.partition_point(arc => arc.slices.to < fan.from)]
  }

  near.first_place + fan.from - near.slices.from
}

// Each group has an even number of rows, enough for all the crossings of any of its slices. The
// spare places are 0, as if the slice crossed the boundary at the radar.
pub type Crossings {
  pub readonly per_ray: Int,
  pub readonly slice_radians: F64,
  arcs: List<Arc>,
  group_ends: List<Size>,
  rows: List<Row>,
}

pub fn Crossings.new(outline: Outline, rays: RayCount) -> Crossings {
  per_ray = slices_per_ray(outline, rays)
  slices = per_ray * rays
  slice_radians = tau / F64(slices)
  after = slices_after(outline.bearings, slice_radians)
  arcs = arcs_of(outline, after, slices)

  // This first holds how many more crossings each slice has than the one before it.
  var next_row = List.filled(places_in(arcs) + 1, 0), near = copy arcs[0]
  each_fan(outline, after, slices, (_, _, fan, _) => {
    place = place_of(fan, arcs, edit near)
    next_row[place] += 1
    next_row[place + fan.to - fan.from] -= 1
  })

  var group_ends = List<Size>(), row_count: Size = 0, crossings = 0
  for group in 0..next_row.size / 8 {
    var most = 0
    for edit slot in next_row.chunk(group, 8) {
      crossings += slot
      (most, slot) = (max(most, crossings), row_count)
    }

    row_count += most.round_up(2)
    group_ends.push(row_count)
  }

  var rows = List.filled(row_count, [0.0; 8])
  each_fan(outline, after, slices, (first, second, fan, first_slice) => {
    edge = edge_between(outline, first, second)
    place = place_of(fan, arcs, edit near)
    edit next = next_row[place..place + fan.to - fan.from]
    if edge.second.bearing - edge.first.bearing < small_angle {
      cross(edge, true, first_slice, slice_radians, place, edit next, edit rows)
    } else {
      cross(edge, false, first_slice, slice_radians, place, edit next, edit rows)
    }
  })

  Crossings { per_ray, slice_radians, arcs, group_ends, rows }
}

// Writes down how far the edge is from the radar, in each slice that it crosses.
inline fn cross(
  edge: Edge,
  is_small: Bool,
  first_slice: Int,
  slice_radians: F64,
  first_place: Int,
  edit next_row: [Int],
  edit rows: [Row],
) {
  (a, b) = (edge.first, edge.second)
  twice_area = (a.km * b.km * sine(b.bearing - a.bearing, is_small)).abs()
  farthest = if twice_area == 0.0 { 0.0 } else { larger(a.km, b.km) }
  var middle = F64(first_slice) + 0.5
  for index, edit row in next_row {
    bearing = middle * slice_radians
    width = (a.km * sine(bearing - a.bearing, is_small)).abs()
      + (b.km * sine(b.bearing - bearing, is_small)).abs()

    // Rounding can throw this far out, for an edge that points almost straight at the radar.
    rows[row][(first_place + index) & 7] = smaller(twice_area / width, farthest)
    row += 1
    middle += 1.0
  }
}

// Unlike `min` and `max`, these take one instruction. They return `b` if `a` isn't a number.
pub inline fn smaller(a: F64, b: F64) -> F64 {
  if a < b { a } else { b }
}

pub inline fn larger(a: F64, b: F64) -> F64 {
  if a > b { a } else { b }
}

// Passes on each group that's crossed, clockwise from north: its first slice, and its crossings
// from the nearest to the farthest. So each pair of rows goes into the district and out again.
pub inline fn Crossings.each_group(edit self, visit: fn(Int, [Row])) {
  var start: Size = 0
  for arc in @arcs {
    for slice in arc.slices.from..arc.slices.to by 8 {
      end = @group_ends[(arc.first_place + slice - arc.slices.from) / 8]
      if start < end {
        sort_lanes(edit @rows[start..end])
        visit(slice, @rows[start..end])
      }

      start = end
    }
  }
}

// Up to this many rows are quicker to sort by inserting each into all eight lanes at once.
const most_inserted = 256

simd fn sort_lanes(edit rows: [Row]) {
  if rows.size > most_inserted {
    for lane in 0..8 {
      var kms = rows.map(row => row[lane])
      kms.sort_by(km => km)
      for index, km in kms { rows[index][lane] = km }
    }

    return
  }

  for count in 1..rows.size {
    var new = rows[count]
    for index in 0..count {
      var row = rows[index], low = [0.0; 8]
      for lane in 0..8 { low[lane] = smaller(row[lane], new[lane]) }
      for lane in 0..8 { new[lane] = larger(row[lane], new[lane]) }
      rows[index] = low
    }

    rows[count] = new
  }
}
