// A boundary's edges, on a map round the radar that keeps areas true.
import math { pi, tau }
import ./geo { Outline, earth_radius_km, sine, small_angle }
import ./sweep { RayCount }

// Bearings are counted in whole slices, clockwise from north, so that widths add up exactly. A
// slice is at most 10 nanometers wide at 100 km.
pub const slices_per_ray = 1 << 46

pub fn slice_radians(rays: RayCount) -> F64 { tau / F64(rays * slices_per_ray) }

// `radius` is in kilometers on the map.
pub data Point { slice: Int, radius: F64 }

// The ground within `km` of the radar has the area of a flat disc with this radius. Using `km`
// itself would make a district 2,000 km away 2% too large.
pub inline fn radius_of(km: F64) -> F64 {
  half_angle = smaller(km * (0.5 / earth_radius_km), pi / 2.0)
  2.0 * earth_radius_km * sine(half_angle, half_angle < small_angle)
}

// Unlike `min` and `max`, these take one instruction. They return `b` if `a` isn't a number.
pub inline fn smaller(a: F64, b: F64) -> F64 {
  if a < b { a } else { b }
}

pub inline fn larger(a: F64, b: F64) -> F64 {
  if a > b { a } else { b }
}

// It's straight on the map, and runs clockwise for less than half a turn, without passing north.
pub data Line { from: Point, to: Point }

pub inline fn Line.radians(self, slice_radians: F64) -> F64 {
  F64(@to.slice - @from.slice) * slice_radians
}

pub inline fn Line.radius_at(self, slice: Int, slice_radians: F64) -> F64 {
  if slice == @from.slice { return @from.radius }
  if slice == @to.slice { return @to.radius }
  (past, left) = (F64(slice - @from.slice) * slice_radians, F64(@to.slice - slice) * slice_radians)
  is_small = past + left < small_angle
  width = @from.radius * sine(past, is_small) + @to.radius * sine(left, is_small)
  @from.radius * @to.radius * sine(past + left, is_small).abs() / width
}

pub inline fn Line.at(self, slice: Int, slice_radians: F64) -> Point {
  Point { slice, radius: @radius_at(slice, slice_radians) }
}

// The middle of a line can be nearer than its ends, but none of it is nearer than this.
pub inline fn Line.least_radius(self, slice_radians: F64) -> F64 {
  radians = @radians(slice_radians)
  smaller(@from.radius, @to.radius) * (1.0 - radians * radians / 8.0)
}

pub inline fn Line.most_radius(self) -> F64 { larger(@from.radius, @to.radius) }

// The line is no longer than this, and very nearly as long if it's narrow.
pub inline fn Line.most_length(self, slice_radians: F64) -> F64 {
  (a, b, radians) = (@from.radius, @to.radius, @radians(slice_radians))
  ((b - a) * (b - a) + a * b * radians * radians).sqrt()
}

// The first slice from `now` on where this line is nearer than the other, while both last.
//
// The answer comes from the ends of the stretch that they share, which are the same whenever it's
// asked. So however it's rounded, two lines can't each be the nearer, or keep changing places.
pub inline fn Line.first_nearer(self, other: Line, now: Int, slice_radians: F64) -> Int? {
  if @least_radius(slice_radians) > other.most_radius() { return none }
  (start, end) = (max(@from.slice, other.from.slice), min(@to.slice, other.to.slice))
  (a, b) = (@radius_at(start, slice_radians), other.radius_at(start, slice_radians))
  (c, d) = (@radius_at(end, slice_radians), other.radius_at(end, slice_radians))
  if (a >= b) & (c >= d) { return none }
  if (a <= b) & (c <= d) { return now }

  // Along a line, 1 over the radius is a sine wave. So is the difference of two of those.
  (first_gap, last_gap) = ((1.0 / a - 1.0 / b).abs(), (1.0 / c - 1.0 / d).abs())
  radians = F64(end - start) * slice_radians
  past = (first_gap * radians.sin().abs()).atan2(last_gap + first_gap * radians.cos())
  crossing = start + ((past / slice_radians).round().to_int() else panic("no radius is 0"))
  if a < b {
    return if now < crossing { now } else { none }
  }

  if crossing < end { max(crossing, now) } else { none }
}

// What crossing an edge toward the radar does. A polygon's own edges each go in or out by turns.
pub type Step = by_turns | enters | leaves

// `next` is an edge that carries on from this one's end, and which then isn't `is_first`. That only
// saves looking for its place among the others.
pub data Edge { line: Line, step: Step, next: u32? = none, is_first: Bool = true }

// Has the second edge carry on from the first, if it can.
pub inline fn link(edit edges: [Edge], first: Size, second: Size) {
  if edges[first].line.to == edges[second].line.from
      and edges[first].step == edges[second].step
      and edges[first].next is none
      and edges[second].is_first {
    edges[first].next = u32(second)
    edges[second].is_first = false
  }
}

// A micrometer. A corner that's nearer than this is at the radar.
const least_radius = 1e-9

// A line that points at the radar, or ends there, has no ground between it and the radar.
inline fn add_line(edit edges: List<Edge>, line: Line) {
  if line.from.slice == line.to.slice { return }
  if not (line.from.radius > least_radius and line.to.radius > least_radius) { return }
  edges.push(Edge { line, step: :by_turns })
  if edges.size < 2 { return }
  link(edit edges, edges.size - 2, edges.size - 1)
  link(edit edges, edges.size - 1, edges.size - 2)
}

// An edge goes the short way round the radar. If that's through north, it's cut in two there.
pub fn edges_of(outline: Outline, rays: RayCount) -> List<Edge> {
  slices = rays * slices_per_ray
  corners = List.filled_by(outline.kms.size, index => {
    slice = (outline.bearings[index] / tau * F64(slices)).round().to_int()
      else panic("a bearing is finite")
    Point {
      slice: if slice < 0 { slice + slices } else { slice },
      radius: radius_of(outline.kms[index]),
    }
  })

  var edges = List<Edge>()
  edges.reserve(corners.size + corners.size / 4)
  outline.each_edge((a, b) => {
    // A ragged boundary turns at random, so this mustn't be a branch.
    flip = (b - a) * Int(corners[a].slice > corners[b].slice)
    (low, high) = (corners[a + flip], corners[b - flip])

    // Rounding would spoil any radius along an edge that runs through the radar, or within a
    // billionth of a turn of that. It has no ground before it either.
    past_half = high.slice - low.slice - slices / 2
    if past_half.abs() < slices >> 30 { return }
    if past_half < 0 {
      add_line(edit edges, Line { from: low, to: high })
    } else {
      whole = Line { from: high, to: Point { ..low, slice: low.slice + slices } }
      north = whole.at(slices, slice_radians(rays))
      add_line(edit edges, Line { from: high, to: north })
      add_line(edit edges, Line { from: Point { ..north, slice: 0 }, to: low })
    }
  })

  edges
}
