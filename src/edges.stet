// A boundary's edges, on a map round the radar that keeps areas true.
import math { pi, tau }
import ./geo { earth_radius_km }
import ./outline { Outline }
import ./quick_math { larger, sine, small_angle, smaller }
import ./sweep { RayCount }

// Bearings are counted in whole ticks, clockwise from north, so that widths add up exactly. A tick
// is at most 10 nanometers wide at 100 km.
pub const ticks_per_ray = 1 << 46

pub fn tick_radians(rays: RayCount) -> F64 { tau / F64(rays * ticks_per_ray) }

// `radius` is in kilometers on the map.
pub data Point { tick: Int, radius: F64 }

// The ground within `km` of the radar has the area of a flat disc with this radius. Using `km`
// itself would make a district 2,000 km away 2% too large.
pub inline fn radius_of(km: F64) -> F64 {
  half_angle = smaller(km * (0.5 / earth_radius_km), pi / 2.0)
  2.0 * earth_radius_km * sine(half_angle, half_angle < small_angle)
}

// It's straight on the map, and runs clockwise for less than half a turn, without passing north.
pub data Line { from: Point, to: Point }

pub inline fn Line.radians(self, tick_radians: F64) -> F64 {
  F64(@to.tick - @from.tick) * tick_radians
}

pub inline fn Line.radius_at(self, tick: Int, tick_radians: F64) -> F64 {
  if tick == @from.tick { return @from.radius }
  if tick == @to.tick { return @to.radius }
  (past, left) = (F64(tick - @from.tick) * tick_radians, F64(@to.tick - tick) * tick_radians)
  is_small = past + left < small_angle
  width = @from.radius * sine(past, is_small) + @to.radius * sine(left, is_small)
  @from.radius * @to.radius * sine(past + left, is_small).abs() / width
}

pub inline fn Line.at(self, tick: Int, tick_radians: F64) -> Point {
  Point { tick, radius: @radius_at(tick, tick_radians) }
}

// The middle of a line can be nearer than its ends, but none of it is nearer than this.
pub inline fn Line.least_radius(self, tick_radians: F64) -> F64 {
  radians = @radians(tick_radians)
  smaller(@from.radius, @to.radius) * (1.0 - radians * radians / 8.0)
}

pub inline fn Line.most_radius(self) -> F64 { larger(@from.radius, @to.radius) }

// The line is no longer than this, and very nearly as long if it's narrow.
pub inline fn Line.most_length(self, tick_radians: F64) -> F64 {
  (a, b, radians) = (@from.radius, @to.radius, @radians(tick_radians))
  ((b - a) * (b - a) + a * b * radians * radians).sqrt()
}

// The first tick from `now` on where this line is nearer than the other, while both last.
//
// The answer comes from the ends of the stretch that they share, which are the same whenever it's
// asked. So however it's rounded, two lines can't each be the nearer, or keep changing places.
pub inline fn Line.first_nearer(self, other: Line, now: Int, tick_radians: F64) -> Int? {
  if @least_radius(tick_radians) > other.most_radius() { return none }
  (start, end) = (max(@from.tick, other.from.tick), min(@to.tick, other.to.tick))
  (a, b) = (@radius_at(start, tick_radians), other.radius_at(start, tick_radians))
  (c, d) = (@radius_at(end, tick_radians), other.radius_at(end, tick_radians))
  if (a >= b) & (c >= d) { return none }
  if (a <= b) & (c <= d) { return now }

  // Along a line, 1 over the radius is a sine wave. So is the difference of two of those.
  (first_gap, last_gap) = ((1.0 / a - 1.0 / b).abs(), (1.0 / c - 1.0 / d).abs())
  radians = F64(end - start) * tick_radians
  past = (first_gap * radians.sin().abs()).atan2(last_gap + first_gap * radians.cos())
  crossing = start + ((past / tick_radians).round().to_int() else panic("no radius is 0"))
  if a < b {
    return if now < crossing { now } else { none }
  }

  if crossing < end { max(crossing, now) } else { none }
}

// What crossing an edge toward the radar does. A polygon's own edges each go in or out by turns.
pub type Step = by_turns | enters | leaves

// `next` is an edge that carries on from this one's end, and which then isn't `is_first`. That only
// saves looking for its place among the others.
pub data Edge { line: Line, step: Step, next: u32? = none, is_first: Bool = true }

// Has the second edge carry on from the first, if it can.
pub inline fn link(edit edges: [Edge], first: Size, second: Size) {
  if edges[first].line.to == edges[second].line.from
      and edges[first].step == edges[second].step
      and edges[first].next is none
      and edges[second].is_first {
    edges[first].next = u32(second)
    edges[second].is_first = false
  }
}

// A micrometer. A corner that's nearer than this is at the radar.
const least_radius = 1e-9

// A line that points at the radar, or ends there, has no ground between it and the radar.
inline fn add_line(edit edges: List<Edge>, line: Line) {
  if line.from.tick == line.to.tick { return }
  if not (line.from.radius > least_radius and line.to.radius > least_radius) { return }
  edges.push(Edge { line, step: :by_turns })
  if edges.size < 2 { return }
  link(edit edges, edges.size - 2, edges.size - 1)
  link(edit edges, edges.size - 1, edges.size - 2)
}

// An edge goes the short way round the radar. If that's through north, it's cut in two there.
pub fn edges_of(outline: Outline, rays: RayCount) -> List<Edge> {
  ticks = rays * ticks_per_ray
  corners = List.filled_by(outline.kms.size, index => {
    tick = (outline.bearings[index] / tau * F64(ticks)).round().to_int()
      else panic("a bearing is finite")
    Point {
      tick: if tick < 0 { tick + ticks } else { tick },
      radius: radius_of(outline.kms[index]),
    }
  })

  var edges = List<Edge>()
  edges.reserve(corners.size + corners.size / 4)
  outline.each_edge((a, b) => {
    // A ragged boundary turns at random, so this mustn't be a branch.
    flip = (b - a) * Int(corners[a].tick > corners[b].tick)
    (low, high) = (corners[a + flip], corners[b - flip])

    // Rounding would spoil any radius along an edge that runs through the radar, or within a
    // billionth of a turn of that. It has no ground before it either.
    past_half = high.tick - low.tick - ticks / 2
    if past_half.abs() < ticks >> 30 { return }
    if past_half < 0 {
      add_line(edit edges, Line { from: low, to: high })
    } else {
      whole = Line { from: high, to: Point { ..low, tick: low.tick + ticks } }
      north = whole.at(ticks, tick_radians(rays))
      add_line(edit edges, Line { from: high, to: north })
      add_line(edit edges, Line { from: Point { ..north, tick: 0 }, to: low })
    }
  })

  edges
}
