// Where the readers of coordinates.stet have got to, in the words of spelling.stet.
part of coordinates

// The boundary has all that comes before the position at `at`.
spec fn is_before(boundary: Boundary, text: [u8], first: Int, at: Int?) -> Bool {
  spelling.has_rings(boundary, text, first)
    and (at is none
      or boundary.polygon_ends == spelling.polygon_ends(text, first, boundary.longitudes.size))
    and (at is none or spelling.corner(text, first, boundary.longitudes.size) == at)
}

// The boundary has all that comes before `end`, which is after `depth` closing brackets.
spec fn is_closed(boundary: Boundary, text: [u8], first: Int, depth: Int, end: Int) -> Bool {
  count = boundary.longitudes.size
  last = spelling.corners_end(text, first, count)
  spelling.has_rings(boundary, text, first)
    and boundary.polygon_ends
      == spelling.polygon_ends(text, first, if depth == 1 { count - 1 } else { count })
    and spelling.closed(text, last, depth) is some(at)
    and at == end
}

// The boundary has the corners up to `end`, and may be in the middle of a ring.
spec fn is_in_ring(boundary: Boundary, text: [u8], first: Int, end: Int) -> Bool {
  count = boundary.longitudes.size
  spelling.has_corners(boundary, text, first)
    and boundary.ring_ends == spelling.ring_ends(text, first, count - 1)
    and boundary.polygon_ends == spelling.polygon_ends(text, first, count - 1)
    and spelling.corners_end(text, first, count) is some(at)
    and at == end
}

proof fn run_is_corners(text: [u8], first: Int, had: Int, start: Int, count: Int) {
  require count >= 0, spelling.corners_end(text, first, had) is some(end) and end == start
  require spelling.run_end(text, start, count) is not none
  decreases count
  claim spelling.corners_end(text, first, had + count) == spelling.run_end(text, start, count)
  claim spelling.ring_ends(text, first, had + count - 1) == spelling.ring_ends(text, first, had - 1)
  claim spelling.polygon_ends(text, first, had + count - 1)
    == spelling.polygon_ends(text, first, had - 1)
  claim every index in had..had + count {
    spelling.corner(text, first, index)
      == spelling.after(',', text, spelling.run_end(text, start, index - had))
  }

  if count > 0 {
    prove spelling.after(',', text, spelling.run_end(text, start, count - 1)) is not none
    run_is_corners(text, first, had, start, count - 1)
  }
}

proof fn run_stays_in_ring(
  was: Boundary,
  now: Boundary,
  text: [u8],
  first: Int,
  start: Int,
  end: Int,
) {
  require is_in_ring(was, text, first, start), spelling.has_run(was, now, text, start, end)
  claim is_in_ring(now, text, first, end)

  run_is_corners(text, first, was.longitudes.size, start, now.longitudes.size - was.longitudes.size)
}

// A comma after one or two closing brackets leads to the next ring or polygon.
proof fn comma_leads_on(boundary: Boundary, text: [u8], first: Int, depth: Int, end: Int) {
  require 1 <= depth <= 2, is_closed(boundary, text, first, depth, end)
  claim is_before(
    boundary,
    text,
    first,
    spelling.opened(text, spelling.after(',', text, end), depth),
  )
}
