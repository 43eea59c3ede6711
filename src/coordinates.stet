// Reads the coordinates of a GeoJSON polygon, which are nearly all of a districts file, straight
// into a Boundary. It gives up on anything unusual or wrong, and leaves that to the JSON library.
part proofs/coordinates

import json
import ./boundary { Boundary }
import ./spelling
import ./usual_positions

// `end` is the place after the last bracket.
pub data Coordinates { boundary: Boundary, is_multi: Bool, end: Size }

// Reads those of a polygon or a multipolygon, which begin at `start` or after spaces there.
pub fn read(text: [u8], start: Size) -> Coordinates? {
  // The corners, rings and polygons are just those that the text spells, up to its closing
  // brackets.
  claim if result is some(found) {
    depth = if found.is_multi { 3 } else { 2 }
    spelling.opened(text, start, depth) is some(first)
      and spelling.has_rings(found.boundary, text, first)
      and found.boundary.polygon_ends
        == spelling.polygon_ends(text, first, found.boundary.longitudes.size)
      and spelling.closed(
        text,
        spelling.corners_end(text, first, found.boundary.longitudes.size),
        depth,
      ) is some(end)
      and end == found.end
  }

  var boundary = Boundary {}
  boundary.reserve(brackets_in(text[start..]))
  third = try after('[', text, try after('[', text, try after('[', text, start)))
  is_multi = after('[', text, third) is not none
  end = try if is_multi {
    read_polygons(text, start, edit boundary)
  } else {
    read_rings(text, start, edit boundary)
  }

  Coordinates { boundary, is_multi, end }
}

simd fn brackets_in(text: [u8]) -> Size { text.count(byte => byte == '[') }

// Each of the functions below returns the place after what it has read.

fn read_polygons(text: [u8], start: Size, edit boundary: Boundary) -> Size? {
  proved require boundary.longitudes.size == boundary.latitudes.size
  claim every first: Int {
    if result is some(end)
        and is_before(old boundary, text, first, spelling.opened(text, start, 3)) {
      is_closed(boundary, text, first, 3, end)
    }
  }

  var at = try after('[', text, start)
  loop {
    invariant every first: Int {
      if is_before(old boundary, text, first, spelling.opened(text, start, 3)) {
        is_before(boundary, text, first, spelling.opened(text, at, 2))
      }
    }

    end = try read_rings(text, at, edit boundary)
    prove every first: Int {
      if is_closed(boundary, text, first, 2, end) {
        is_before(boundary, text, first, spelling.opened(text, spelling.after(',', text, end), 2))
      }
    } by {
      if is_closed(boundary, text, first, 2, end) { comma_leads_on(boundary, text, first, 2, end) }
    }

    at = after(',', text, end) else return after(']', text, end)
  }
}

fn read_rings(text: [u8], start: Size, edit boundary: Boundary) -> Size? {
  proved require boundary.longitudes.size == boundary.latitudes.size
  claim boundary.longitudes.size == boundary.latitudes.size
  claim every first: Int {
    if result is some(end)
        and is_before(old boundary, text, first, spelling.opened(text, start, 2)) {
      is_closed(boundary, text, first, 2, end)
    }
  }

  var at = try after('[', text, start)
  loop {
    invariant every first: Int {
      if is_before(old boundary, text, first, spelling.opened(text, start, 2)) {
        is_before(boundary, text, first, spelling.opened(text, at, 1))
      }
    }

    end = try read_ring(text, at, edit boundary)
    prove every first: Int {
      if is_closed(boundary, text, first, 1, end) {
        is_before(boundary, text, first, spelling.opened(text, spelling.after(',', text, end), 1))
      }
    } by {
      if is_closed(boundary, text, first, 1, end) { comma_leads_on(boundary, text, first, 1, end) }
    }

    at = after(',', text, end) else {
      boundary.end_polygon()
      return after(']', text, end)
    }
  }
}

fn read_ring(text: [u8], start: Size, edit boundary: Boundary) -> Size? {
  proved require boundary.longitudes.size == boundary.latitudes.size
  claim boundary.longitudes.size == boundary.latitudes.size
  claim every first: Int {
    if result is some(end)
        and is_before(old boundary, text, first, spelling.opened(text, start, 1)) {
      is_closed(boundary, text, first, 1, end)
    }
  }

  // If the positions aren't usual, trying the quick way at each would only slow them.
  var at = try after('[', text, start), next_try = start
  loop {
    invariant every first: Int {
      if is_before(old boundary, text, first, spelling.opened(text, start, 1)) {
        is_before(boundary, text, first, at)
      }
    }

    closed = try read_position(text, at, edit boundary)
    var end = closed
    if closed >= next_try {
      spec was = boundary
      end = usual_positions.read(text, closed, edit boundary)
      prove every first: Int {
        if is_in_ring(was, text, first, closed) { is_in_ring(boundary, text, first, end) }
      } by {
        if is_in_ring(was, text, first, closed) {
          run_stays_in_ring(was, boundary, text, first, closed, end)
        }
      }

      if end == closed { next_try = closed + 1024 }
    }

    prove every first: Int {
      if is_before(old boundary, text, first, spelling.opened(text, start, 1)) {
        is_in_ring(boundary, text, first, end)
      }
    }

    at = after(',', text, end) else {
      boundary.ring_ends.push(boundary.longitudes.size)
      return after(']', text, end)
    }
  }
}

fn read_position(text: [u8], start: Size, edit boundary: Boundary) -> Size? {
  proved require boundary.longitudes.size == boundary.latitudes.size
  claim boundary.longitudes.size == boundary.latitudes.size
  claim if result is some(end) { end <= text.size }
  claim every first: Int {
    if result is some(end) and is_before(old boundary, text, first, start) {
      is_in_ring(boundary, text, first, end)
    }
  }

  (longitude, middle) = try read_number(text, try after('[', text, start))
  (latitude, end) = try read_number(text, try after(',', text, middle))
  if not (longitude.abs() <= 180.0 and latitude.abs() <= 90.0) { return none }
  boundary.longitudes.push(longitude)
  boundary.latitudes.push(latitude)
  prove spelling.position_end(text, start) is none
    or spelling.is_position(text, start, longitude, latitude)
  height = after(',', text, end) else return after(']', text, end)
  after(']', text, (try read_number(text, height)).1)
}

const spaces = ascii_set(" \t\r\n")
const number_marks = ascii_set("0123456789+-.eE")

pub fn after(mark: u8, text: [u8], start: Size) -> Size? {
  claim result == spelling.after(mark, text, start)
  claim if result is some(end) { end <= text.size }

  at = text.skip(start, spaces)
  if text.get(at) == mark { at + 1 } else { none }
}

// Returns the number too.
fn read_number(text: [u8], before: Size) -> (F64, Size)? {
  claim if result is some((value, end)) {
    spelling.number_after(text, before) is some(span)
      and span.1 == end
      and spelling.is_number(text, span, value)
  }

  start = text.skip(before, spaces)
  end = text.skip(start, number_marks)
  (try json.try_decode<F64>(try text[start..end].utf8()), end)
}
