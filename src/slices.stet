// Cuts each ray into thin slices, and finds where the middle line of each crosses a boundary.
import math { pi, tau }
import ./geo { Outline, Polar, sine, small_angle }
import ./sweep { RayCount }

// One distance for each of eight neighboring slices, which are a group.
pub type Row = [F64; 8]

// `first` has the lower bearing.
data Edge { first: Polar, second: Polar }

// An edge goes the short way round the radar, which may be through south, where bearings jump.
inline fn Edge.passes_south(self) -> Bool { @second.bearing - @first.bearing > pi }

inline fn Edge.radians(self) -> F64 {
  between = @second.bearing - @first.bearing
  if @passes_south() { tau - between } else { between }
}

// Passes on each edge's two corners, the one with the lower bearing first.
pub inline fn each_edge(outline: Outline, visit: fn(Size, Size)) {
  var start: Size = 0
  for end in outline.ring_ends {
    for a in start..end {
      b = if a + 1 == end { start } else { a + 1 }

      // A ragged boundary turns at random, so this mustn't be a branch.
      flip = (b - a) * Int(outline.bearings[a] > outline.bearings[b])
      visit(a + flip, b - flip)
    }

    start = end
  }
}

inline fn edge_between(outline: Outline, first: Size, second: Size) -> Edge {
  Edge {
    first: Polar { bearing: outline.bearings[first], km: outline.kms[first] },
    second: Polar { bearing: outline.bearings[second], km: outline.kms[second] },
  }
}

// Returns two distances from the radar that the whole of a polygon's boundary lies between.
pub fn reach_of(outline: Outline) -> (F64, F64) {
  var nearest = F64.infinity(), farthest = 0.0, widest = 0.0
  each_edge(outline, (first, second) => {
    edge = edge_between(outline, first, second)
    nearest = smaller(smaller(edge.first.km, edge.second.km), nearest)
    farthest = larger(larger(edge.first.km, edge.second.km), farthest)
    widest = larger(edge.radians(), widest)
  })

  // The middle of an edge can be nearer than its ends.
  (smaller(nearest, farthest) * (widest / 2.0).cos(), farthest)
}

fn slices_per_ray(polygons: [Outline], rays: RayCount, least_crossings: Int) -> Int {
  var radians = 0.0
  for outline in polygons {
    each_edge(outline, (first, second) => {
      radians += edge_between(outline, first, second).radians()
    })
  }

  edges = polygons.sum(outline => outline.kms.size)
  wanted_radians = radians / F64(least_crossings + 2 * edges)
  (tau / F64(rays) / wanted_radians).ceil().to_int_clamped(1, 1 << 30)
}

// There are under 2^46 slices in all, and bearings count them both ways from north.
type Slice = Int where -(1 << 48) <= it <= 1 << 48

// The first slice whose middle line is at or past each bearing.
simd fn slices_after(bearings: [F64], slice_radians: F64) -> List<Int> {
  var slices = List.filled(bearings.size, 0)
  for index, bearing in bearings {
    // Adding 1.5 * 2^52 leaves a whole number in the lowest bits.
    rounder = 6_755_399_441_055_744.0
    slice = (bearing / slice_radians - 0.5).ceil()
    slices[index] = Int.wrap((slice + rounder).bits() -% rounder.bits())
  }

  slices
}

// The slices that an edge crosses, on one side of north. `start` is the first of them, counted
// clockwise from north, until it's changed to that slice's place in the table. `middle` is where
// the middle line of that slice is, counted as the edge's bearings are.
data Fan { first: u32, second: u32, middle: F64, start: Slice, count: u32 }

fn fans_of(outline: Outline, slices: Slice, slice_radians: F64) -> List<Fan> {
  after = slices_after(outline.bearings, slice_radians)
  var fans = List<Fan>()
  fans.reserve(after.size + 64)
  each_edge(outline, (first, second) => {
    // Both edges at a corner get the same slice for it, so none is crossed twice or missed there.
    var from: Slice = after[first], to: Slice = after[second]
    if edge_between(outline, first, second).passes_south() { (from, to) = (to, from + slices) }
    var start: Slice = if from < 0 { from + slices } else { from }
    loop {
      count = max(min(to - from, slices - start), 0)
      middle = F64(from) + 0.5
      fans.push(Fan { first: u32(first), second: u32(second), middle, start, count: u32(count) })
      (from, start) = (from + count, 0)
      if from >= to { break }
    }
  })

  fans
}

// Groups of slices that the boundary crosses, one after another. Far-flung islands can have
// billions of empty slices between them, so only these get a place in the table.
data Arc { from: Slice, to: Slice, first_place: Slice = 0 }

fn arcs_of(fans: [Fan]) -> List<Arc> {
  var pieces = List<Arc>(), from: Slice = 0, to: Slice = 0
  for fan in fans {
    if fan.start > to or fan.start + fan.count < from {
      pieces.push(Arc { from: from.round_down(8), to: to.round_up(8) })
      (from, to) = (fan.start, fan.start)
    }

    (from, to) = (min(from, fan.start), max(to, fan.start + fan.count))
  }

  pieces.push(Arc { from: from.round_down(8), to: to.round_up(8) })
  pieces.sort_by_int(piece => piece.from)
  var arcs = List<Arc>()
  for piece in pieces {
    if edit arcs.last() is some(last) and piece.from <= last.to {
      last.to = max(last.to, piece.to)
    } else {
      arcs.push(Arc { ..piece, first_place: places_in(arcs) })
    }
  }

  arcs
}

fn places_in(arcs: [Arc]) -> Int {
  arcs.last().map(arc => arc.first_place + arc.to - arc.from) else 0
}

// Gives each fan its place, and returns how many more fans each place has than the one before it.
fn place_fans(edit fans: [Fan], arcs: [Arc]) -> List<Int> {
  var changes = List.filled(places_in(arcs) + 1, 0), arc = copy arcs[0]
  for edit fan in fans {
    if fan.start < arc.from or fan.start > arc.to {
      arc = arcs[arcs.partition_point(other => other.to < fan.start)]
    }

    fan.start += arc.first_place - arc.from
    changes[fan.start] += 1
    changes[fan.start + fan.count] -= 1
  }

  changes
}

// A group that's crossed. Its rows run from the end of the one before it.
data Group { first_slice: Slice, end: Size }

// Each group has an even number of rows, enough for all the crossings of any of its slices, from
// the nearest to the farthest. The spare places are 0, as if the slice crossed the boundary at the
// radar.
type Table { groups: List<Group> = [], rows: List<Row> = [] }

pub type Crossings {
  pub readonly per_ray: Int where it >= 1,
  pub readonly slice_radians: F64,
  table: Table,
}

// The slices are thin enough to cross the boundary about `least_crossings` times, and twice more
// for each edge.
pub fn Crossings.new(polygons: [Outline], rays: RayCount, least_crossings: Int) -> Crossings {
  per_ray = slices_per_ray(polygons, rays, least_crossings)
  slices: Slice = per_ray * rays
  table = if polygons is [only] { table_of(only, slices) } else { union_of(polygons, slices) }
  Crossings { per_ray, slice_radians: tau / F64(slices), table }
}

// Passes on each group that's crossed, clockwise from north: its first slice, and its rows. Each
// pair of rows goes into the district and out again.
pub inline fn Crossings.each_group(self, visit: fn(Int, [Row])) { @table.each_group(visit) }

inline fn Table.each_group(self, visit: fn(Int, [Row])) {
  var start: Size = 0
  for group in @groups {
    visit(group.first_slice, @rows[start..group.end])
    start = group.end
  }
}

// Where a group's slices go into a polygon, and come out again.
data Strips { first_slice: Slice, near: Row, far: Row }

// Polygons may overlap, and then their ground counts once.
fn union_of(polygons: [Outline], slices: Slice) -> Table {
  var all = List<Strips>(), union = Table {}
  for outline in polygons {
    table_of(outline, slices).each_group((first_slice, rows) => {
      for pair in rows.chunks(2) {
        all.push(Strips { first_slice, near: pair[0], far: pair[1] })
      }
    })
  }

  all.sort_by_int(strips => strips.first_slice)
  for group in all.chunks_by(strips => strips.first_slice) {
    // Strips cover the same ground however their ends are paired. So pair them in order, and then
    // begin each no nearer than the last one ended.
    var nears = group.map(strips => strips.near), fars = group.map(strips => strips.far)
    sort_lanes(edit nears)
    sort_lanes(edit fars)
    for index in 1..group.size {
      for lane in 0..8 {
        nears[index][lane] = larger(nears[index][lane], fars[index - 1][lane])
      }
    }

    for index, near in nears { union.rows.extend([near, fars[index]]) }
    union.groups.push(Group { first_slice: group[0].first_slice, end: union.rows.size })
  }

  union
}

fn table_of(outline: Outline, slices: Slice) -> Table {
  slice_radians = tau / F64(slices)
  var fans = fans_of(outline, slices, slice_radians)
  arcs = arcs_of(fans)

  // Each place's change in the count gives way to the row that its next crossing goes in.
  var next_row = place_fans(edit fans, arcs)
  var group_ends = List<Size>(), row_count: Size = 0, crossings = 0
  for group in 0..next_row.size / 8 {
    var most = 0
    for edit slot in next_row.chunk(group, 8) {
      crossings += slot
      (most, slot) = (max(most, crossings), row_count)
    }

    row_count += most.round_up(2)
    group_ends.push(row_count)
  }

  var rows = List.filled(row_count, [0.0; 8])
  if cross_narrow(outline, fans, slice_radians, edit next_row, edit rows) < fans.size {
    _ = cross_wide(outline, fans, slice_radians, edit next_row, edit rows)
  }

  var groups = List<Group>(), start: Size = 0
  for arc in arcs {
    for first_slice in arc.from..arc.to by 8 {
      end = group_ends[(arc.first_place + first_slice - arc.from) / 8]
      if start < end {
        sort_lanes(edit rows[start..end])
        groups.push(Group { first_slice, end })
      }

      start = end
    }
  }

  Table { groups, rows }
}

// Narrow and wide edges have a function each, or the wide ones' sine would be worked out for all.
simd fn cross_narrow(
  outline: Outline,
  fans: [Fan],
  slice_radians: F64,
  edit next_row: [Int],
  edit rows: [Row],
) -> Size {
  cross_all(outline, fans, true, slice_radians, edit next_row, edit rows)
}

simd fn cross_wide(
  outline: Outline,
  fans: [Fan],
  slice_radians: F64,
  edit next_row: [Int],
  edit rows: [Row],
) -> Size {
  cross_all(outline, fans, false, slice_radians, edit next_row, edit rows)
}

// Crossings are worked out eight at a time and queued, and later moved to their rows. So no branch
// depends on how many slices each edge crosses.
const queue_size = 256

// Takes only the fans of narrow edges, or only those of wide ones, and returns how many that was.
inline fn cross_all(
  outline: Outline,
  fans: [Fan],
  is_small: Bool,
  slice_radians: F64,
  edit next_row: [Int],
  edit rows: [Row],
) -> Size {
  var kms = [0.0; queue_size + 8], places = [0; queue_size + 8], queued: Size = 0, taken: Size = 0
  for fan in fans {
    edge = edge_between(outline, fan.first, fan.second)
    if (edge.second.bearing - edge.first.bearing < small_angle) != is_small { continue }
    taken += 1
    var done: u32 = 0
    loop {
      if queued > queue_size {
        move_to_rows(kms[..queued], places[..queued], edit next_row, edit rows)
        queued = 0
      }

      cross(edge, is_small, fan.middle + F64(done), slice_radians, edit kms[queued..queued + 8])
      first_place = fan.start + done
      for lane in 0..8 { places[queued + lane] = first_place + lane }
      count = min(fan.count - done, 8)
      queued += count
      done += count
      if done == fan.count { break }
    }
  }

  move_to_rows(kms[..queued], places[..queued], edit next_row, edit rows)
  taken
}

fn move_to_rows(kms: [F64], places: [Int], edit next_row: [Int], edit rows: [Row]) {
  require kms.size == places.size

  for index, place in places {
    edit row = next_row[place]
    rows[row][place & 7] = kms[index]
    row += 1
  }
}

const lanes: Row = [0.0, 1.0, 2.0, 3.0, 4.0, 5.0, 6.0, 7.0]

// Finds how far the edge is from the radar in eight slices, from the one at `middle` on.
inline fn cross(edge: Edge, is_small: Bool, middle: F64, slice_radians: F64, edit kms: [F64]) {
  require kms.size == 8

  (a, b) = (edge.first, edge.second)
  twice_area = (a.km * b.km * sine(b.bearing - a.bearing, is_small)).abs()
  farthest = if twice_area == 0.0 { 0.0 } else { larger(a.km, b.km) }
  var row: Row = [0.0; 8]
  for lane in 0..8 {
    bearing = (middle + lanes[lane]) * slice_radians
    width = (a.km * sine(bearing - a.bearing, is_small)).abs()
      + (b.km * sine(b.bearing - bearing, is_small)).abs()

    // Rounding can throw this far out, for an edge that points almost straight at the radar.
    row[lane] = smaller(twice_area / width, farthest)
  }

  for lane in 0..8 { kms[lane] = row[lane] }
}

// Unlike `min` and `max`, these take one instruction. They return `b` if `a` isn't a number.
pub inline fn smaller(a: F64, b: F64) -> F64 {
  if a < b { a } else { b }
}

pub inline fn larger(a: F64, b: F64) -> F64 {
  if a > b { a } else { b }
}

// Up to this many rows are quicker to sort by inserting each into all eight lanes at once.
const most_inserted = 256

simd fn sort_lanes(edit rows: [Row]) {
  if rows.size > most_inserted {
    for lane in 0..8 {
      var kms = rows.map(row => row[lane])
      kms.sort_by(km => km)
      for index, km in kms { rows[index][lane] = km }
    }

    return
  }

  for count in 1..rows.size {
    var new = rows[count]
    for index in 0..count {
      var row = rows[index], low = [0.0; 8]
      for lane in 0..8 { low[lane] = smaller(row[lane], new[lane]) }
      for lane in 0..8 { new[lane] = larger(row[lane], new[lane]) }
      rows[index] = low
    }

    rows[count] = new
  }
}
