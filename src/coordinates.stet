// Reads the coordinates of a GeoJSON polygon, which are nearly all of a districts file, straight
// into a Boundary. It gives up on anything unusual or wrong, and leaves that to the JSON library.
import json
import ./geo { Boundary }
import ./usual_positions

// `end` is the place after the last bracket.
pub data Coordinates { boundary: Boundary, is_multi: Bool, end: Size }

// Reads those of a polygon or a multipolygon, which begin at `start` or after spaces there.
pub fn read(text: [u8], start: Size) -> Coordinates? {
  var boundary = Boundary {}
  boundary.reserve(brackets_in(text[start..]))
  third = try after('[', text, try after('[', text, try after('[', text, start)))
  is_multi = after('[', text, third) is not none
  end = try if is_multi {
    read_polygons(text, start, edit boundary)
  } else {
    read_rings(text, start, edit boundary)
  }

  Coordinates { boundary, is_multi, end }
}

simd fn brackets_in(text: [u8]) -> Size { text.count(byte => byte == '[') }

// Each of the functions below returns the place after what it has read.

fn read_polygons(text: [u8], start: Size, edit boundary: Boundary) -> Size? {
  proved require boundary.longitudes.size == boundary.latitudes.size

  var at = try after('[', text, start)
  loop {
    end = try read_rings(text, at, edit boundary)
    at = after(',', text, end) else return after(']', text, end)
  }
}

fn read_rings(text: [u8], start: Size, edit boundary: Boundary) -> Size? {
  proved require boundary.longitudes.size == boundary.latitudes.size
  claim boundary.longitudes.size == boundary.latitudes.size

  var at = try after('[', text, start)
  loop {
    end = try read_ring(text, at, edit boundary)
    at = after(',', text, end) else return after(']', text, end)
  }
}

fn read_ring(text: [u8], start: Size, edit boundary: Boundary) -> Size? {
  proved require boundary.longitudes.size == boundary.latitudes.size
  claim boundary.longitudes.size == boundary.latitudes.size

  // If the positions aren't usual, trying the quick way at each would only slow them.
  var at = try after('[', text, start), next_try = start
  loop {
    closed = try read_position(text, at, edit boundary)
    var end = closed
    if closed >= next_try {
      end = usual_positions.read(text, closed, edit boundary)
      if end == closed { next_try = closed + 1024 }
    }

    at = after(',', text, end) else {
      boundary.ring_ends.push(boundary.longitudes.size)
      return after(']', text, end)
    }
  }
}

fn read_position(text: [u8], start: Size, edit boundary: Boundary) -> Size? {
  (longitude, middle) = try read_number(text, try after('[', text, start))
  (latitude, end) = try read_number(text, try after(',', text, middle))
  if not (longitude.abs() <= 180.0 and latitude.abs() <= 90.0) { return none }
  boundary.longitudes.push(longitude)
  boundary.latitudes.push(latitude)
  height = after(',', text, end) else return after(']', text, end)
  after(']', text, (try read_number(text, height)).1)
}

const spaces = ascii_set(" \t\r\n")
const number_marks = ascii_set("0123456789+-.eE")

pub fn after(mark: u8, text: [u8], start: Size) -> Size? {
  at = text.skip(start, spaces)
  if text.get(at) == mark { at + 1 } else { none }
}

// Returns the number too.
fn read_number(text: [u8], before: Size) -> (F64, Size)? {
  start = text.skip(before, spaces)
  end = text.skip(start, number_marks)
  (try json.try_decode<F64>(try text[start..end].utf8()), end)
}
