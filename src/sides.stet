// Finds a district's sides, which are the parts of its edges that have its ground on just one side.
//
// A beam turns clockwise from north, and keeps the edges that it meets in order, from the farthest
// to the nearest. It stops at every corner and wherever two edges cross, so no ground is too narrow
// for it. Rings may cross themselves or each other, and polygons may overlap.
import ./edges { Edge, Line }
import ./lineup { Lineup, Slot, ends }
import ./outline { Outline }
import ./sweep { RayCount }

// Crossing a side toward the radar `enters` the district's ground, or else leaves it. `follows` is
// an earlier side that this one may carry on from.
pub data Side { line: Line, enters: Bool, follows: u32? }

// Polygons are joined this many at a time, so that most edges which others cover are dropped before
// it's found where they all cross.
const most_joined = 16

// Returns the sides of the ground that's in any of the polygons, in the order in which they start.
pub fn sides_of(polygons: [Outline], rays: RayCount) -> List<Side> {
  if polygons is [only] {
    return trace(edges.edges_of(only, rays), edges.tick_radians(rays))
  }

  // The sides of each group of polygons are the edges from which the whole is traced.
  var all = List<Edge>()
  for some_of in polygons.chunks(max(polygons.size.ceil_div(most_joined), 1)) {
    first = all.size
    for side in sides_of(some_of, rays) {
      all.push(Edge { line: side.line, step: if side.enters { :enters } else { :leaves } })
      if side.follows is some(earlier) { edges.link(edit all, first + earlier, all.size - 1) }
    }
  }

  trace(all, edges.tick_radians(rays))
}

// An edge that the beam is on. `depth` is how many polygons have the ground just nearer than it,
// unless it `has_moved` since that was counted. `side` is the last side that was drawn for it.
data Met { edge: u32 = 0, line: Line, depth: Int = 0, side: u32? = none, has_moved: Bool = false }

// Where an edge ends, or where one starts that carries on from no other.
data Stop { tick: Int, edge: u32, is_start: Bool }

// `met` is by slot, and `slots` is by edge. `crossings` says when to look at a slot and the next
// again, and `unchecked` has those to look at now. `moved` has the slots whose depths may be out of
// date, and `undrawn` those whose sides may be. `searched` is the last slot that took a search.
type Beam {
  tick_radians: F64,
  now: Int = 0,
  order: Lineup = Lineup(),
  met: List<Met>,
  slots: List<Slot>,
  crossings: Heap<(Int, Slot)> = Heap(),
  unchecked: List<Slot> = [],
  moved: List<Slot> = [],
  undrawn: List<Slot> = [],
  searched: Slot = ends,
  sides: List<Side> = [],
}

fn stops_of(all: [Edge]) -> List<Stop> {
  // At each bearing the ends come first, since the sort is stable.
  var stops = List<Stop>()
  stops.reserve(2 * all.size)
  for index, edge in all {
    stops.push(Stop { tick: edge.line.to.tick, edge: u32(index), is_start: false })
  }

  for index, edge in all {
    if edge.is_first {
      stops.push(Stop { tick: edge.line.from.tick, edge: u32(index), is_start: true })
    }
  }

  stops.sort_by_int(stop => stop.tick)
  stops
}

fn trace(all: [Edge], tick_radians: F64) -> List<Side> {
  any_edge = all.first() else return []
  var beam = Beam {
    tick_radians,
    met: [Met { line: any_edge.line }],
    slots: List.filled(all.size, ends),
  }

  beam.sides.reserve(all.size + all.size / 4)
  stops = stops_of(all)
  var done: Size = 0
  while done < stops.size {
    beam.now = stops[done].tick
    if beam.crossings.peek() is some(crossing) { beam.now = min(beam.now, crossing.0) }
    while done < stops.size and stops[done].tick == beam.now {
      stop = stops[done]
      if stop.is_start { beam.start(all, stop.edge) } else { beam.end(all, stop.edge) }
      done += 1
    }

    beam.put_in_order()
    beam.count_depths(all)
    while beam.undrawn.pop() is some(slot) { beam.draw(slot) }
  }

  take beam.sides
}

// Notes that a slot has another edge, or another just beyond it.
inline fn Beam.touch(edit self, slot: Slot) {
  @unchecked.push(@order.previous(slot))
  if slot != ends and not replace(edit @met[slot].has_moved, true) { @moved.push(slot) }
}

inline fn Beam.start(edit self, all: [Edge], edge: u32) {
  line = all[edge].line

  // Where a ring turns back, two edges start together, and one search does for both.
  is_twin = @searched != ends and @met[@searched].line.from == line.from
  beyond = if is_twin {
    @searched
  } else {
    @order.last_where(other => @met[other].line.first_nearer(line, @now, @tick_radians) != @now)
  }

  slot = @order.add_after(beyond)
  if slot == @met.size { @met.push(Met { edge, line }) } else { @met[slot] = Met { edge, line } }
  @slots[edge] = slot
  @searched = if is_twin { ends } else { slot }
  @touch(slot)
  @unchecked.push(slot)
}

inline fn Beam.end(edit self, all: [Edge], edge: u32) {
  slot = @slots[edge]
  if all[edge].next is some(next) {
    (@met[slot].edge, @met[slot].line, @slots[next]) = (next, all[next].line, slot)
    @unchecked.push(@order.previous(slot))
    @unchecked.push(slot)
    @undrawn.push(slot)
  } else {
    nearer = @order.next(slot)
    @order.remove(slot)
    @met[slot].has_moved = false
    @touch(nearer)
  }
}

// A slot that was removed still has its last edge.
inline fn Beam.is_on(self, slot: Slot) -> Bool { slot != ends and @met[slot].line.to.tick > @now }

// Swaps any neighbors that are in the wrong order, and notes when others will be.
inline fn Beam.put_in_order(edit self) {
  while @crossings.peek() is some(crossing) and crossing.0 == @now {
    @unchecked.push(crossing.1)
    @crossings.pop((a, b) => a.0 < b.0)
  }

  while @unchecked.pop() is some(far) {
    near = @order.next(far)
    if not @is_on(far) or near == ends { continue }
    tick = @met[far].line.first_nearer(@met[near].line, @now, @tick_radians) else continue
    if tick > @now {
      @crossings.push((tick, far), (a, b) => a.0 < b.0)
      continue
    }

    (was_far, was_near) = (@met[far], @met[near])
    @met[far] = Met { ..was_near, has_moved: was_far.has_moved }
    @met[near] = Met { ..was_far, has_moved: was_near.has_moved }
    (@slots[was_near.edge], @slots[was_far.edge]) = (far, near)
    @touch(far)
    @touch(near)
    @unchecked.push(near)
  }
}

// Counts the depths again, from each slot that has moved up to the first that's still right.
inline fn Beam.count_depths(edit self, all: [Edge]) {
  if @moved.size > 1 {
    @moved.retain(slot => not @met[@order.previous(slot)].has_moved)
  }

  // In any other order, a depth that's out of date would be passed on to all the nearer slots.
  if @moved.size > 1 {
    @moved.sort_by(
      slot => @met[slot].line.radius_at(min(@now, @met[slot].line.to.tick), @tick_radians)
    )
  }

  while @moved.pop() is some(first) {
    if not @is_on(first) { continue }
    var slot = first, beyond = @met[@order.previous(first)].depth
    while slot != ends {
      depth = match all[@met[slot].edge].step {
        :by_turns => 1 - beyond
        :enters => beyond + 1
        :leaves => beyond - 1
      }

      if not @met[slot].has_moved and depth == @met[slot].depth { break }
      (@met[slot].depth, @met[slot].has_moved) = (depth, false)
      @undrawn.push(slot)
      (slot, beyond) = (@order.next(slot), depth)
    }
  }
}

// Starts or stops a slot's side, as its depth says. A side is drawn to its edge's end, and cut
// short if that turns out to be too far.
inline fn Beam.draw(edit self, slot: Slot) {
  (was_inside, is_inside) = (@met[@order.previous(slot)].depth > 0, @met[slot].depth > 0)
  is_side = was_inside != is_inside
  (line, last) = (@met[slot].line, @met[slot].side)
  if last is some(index) and @sides[index].line.to.tick > @now {
    if is_side and is_inside == @sides[index].enters { return }
    @sides[index].line.to = line.at(@now, @tick_radians)
  }

  @met[slot].side = none
  if not is_side { return }
  rest = Line { ..line, from: line.at(@now, @tick_radians) }
  @sides.push(Side { line: rest, enters: is_inside, follows: last })
  @met[slot].side = u32(@sides.size - 1)
}
