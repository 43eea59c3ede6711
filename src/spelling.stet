// What the text of GeoJSON coordinates says. Only claims use this, to describe the quick readers.
// A place in the text is none if what should come before it isn't there.
import json
import ./boundary { Boundary }

pub const spaces = ascii_set(" \t\r\n")
pub const number_marks = ascii_set("0123456789+-.eE")

// The place after a mark, which may have spaces before it.
pub spec fn after(mark: u8, text: [u8], start: Int?) -> Int? {
  opaque

  from = try start
  if from < 0 or from > text.size { return none }
  at = text.skip(from, spaces)
  if text.get(at) == mark { at + 1 } else { none }
}

// Where a number starts and ends. It may have spaces before it.
pub spec fn number_after(text: [u8], before: Int?) -> (Int, Int)? {
  opaque

  claim if result is some((start, end)) { 0 <= start <= end <= text.size }

  from = try before
  if from < 0 or from > text.size { return none }
  start = text.skip(from, spaces)
  (start, text.skip(start, number_marks))
}

// The value of the digits from `from` up to `to`, with zeros in place of any from `end` on.
pub spec fn digits_value(text: [u8], from: Int, to: Int, end: Int) -> Int {
  decreases to - from

  if to <= from { return 0 }
  10 * digits_value(text, from, to - 1, end)
    + if to <= end and text.get(to - 1) is some(digit) { Int(digit) - 48 } else { 0 }
}

// A number like -73.25, with one to three digits before its point and one to eight after it.
pub spec fn is_decimal(text: [u8], start: Int, point: Int, end: Int, value: F64) -> Bool {
  opaque

  is_negative = text.get(start) == '-'
  first = start + Int(is_negative)
  whole = digits_value(text, first, point, point)
  fraction = digits_value(text, point + 1, point + 9, end)
  0 <= start
    and end <= text.size
    and 1 <= point - first <= 3
    and 2 <= end - point <= 9
    and text[point] == '.'
    and (every at in first..end { at == point or text[at] is '0'..='9' })
    and (first + 1 == point or text[first] != '0')
    and 0 <= whole < 1000
    and 0 <= fraction < 100_000_000
    and identical(value, decimal(is_negative, i32(whole), i32(fraction)))
}

// Both sides of this division are exact, so it gives the F64 that's nearest to the decimal.
pub spec fn decimal(is_negative: Bool, whole: i32, hundred_millionths: i32) -> F64 {
  size = (F64(whole) * 100_000_000.0 + F64(hundred_millionths)) / 100_000_000.0
  if is_negative { -size } else { size }
}

pub spec fn is_number(text: [u8], span: (Int, Int)?, value: F64) -> Bool {
  opaque

  (start, end) = span else return false
  0 <= start <= end <= text.size
    and (json.means(text[start..end], value)
      or any point in start..end { is_decimal(text, start, point, end, value) })
}

pub spec fn longitude_in(text: [u8], position: Int?) -> (Int, Int)? {
  number_after(text, after('[', text, position))
}

pub spec fn latitude_in(text: [u8], position: Int?) -> (Int, Int)? {
  number_after(text, after(',', text, (try longitude_in(text, position)).1))
}

// A position may have a height, which is skipped.
pub spec fn position_end(text: [u8], position: Int?) -> Int? {
  opaque

  (_, end) = try latitude_in(text, position)
  height = after(',', text, end) else return after(']', text, end)
  after(']', text, (try number_after(text, height)).1)
}

pub spec fn is_position(text: [u8], position: Int?, longitude: F64, latitude: F64) -> Bool {
  opaque

  position_end(text, position) is not none
    and is_number(text, longitude_in(text, position), longitude)
    and is_number(text, latitude_in(text, position), latitude)
    and longitude.abs() <= 180.0
    and latitude.abs() <= 90.0
}

// The end of `count` more positions of a ring, each after a comma.
pub spec fn run_end(text: [u8], start: Int, count: Int) -> Int? {
  if count <= 0 { return start }
  position_end(text, after(',', text, run_end(text, start, count - 1)))
}

pub spec fn is_in_run(text: [u8], start: Int, index: Int, longitude: F64, latitude: F64) -> Bool {
  is_position(text, after(',', text, run_end(text, start, index)), longitude, latitude)
}

// The boundary has gained just the positions that come after `start`, up to `end`.
pub spec fn has_run(was: Boundary, now: Boundary, text: [u8], start: Int, end: Int) -> Bool {
  (had, count) = (was.longitudes.size, now.longitudes.size - was.longitudes.size)
  count >= 0
    and was.latitudes.size == had
    and now.latitudes.size == had + count
    and now.ring_ends == was.ring_ends
    and now.polygon_ends == was.polygon_ends
    and (run_end(text, start, count) is some(last) and last == end)
    and (every index in 0..had {
      identical(now.longitudes[index], was.longitudes[index])
        and identical(now.latitudes[index], was.latitudes[index])
    })
    and every index in had..had + count {
      is_in_run(text, start, index - had, now.longitudes[index], now.latitudes[index])
    }
}

// The first position of the ring, the polygon or the multipolygon at `start`, by how deep it lies.
pub spec fn opened(text: [u8], start: Int?, depth: Int) -> Int? {
  if depth <= 0 { start } else { opened(text, after('[', text, start), depth - 1) }
}

// The place after that many closing brackets.
pub spec fn closed(text: [u8], start: Int?, depth: Int) -> Int? {
  if depth <= 0 { start } else { after(']', text, closed(text, start, depth - 1)) }
}

// The position after the one that ends here: in the same ring, the next ring or the next polygon.
pub spec fn next_position(text: [u8], end: Int?) -> Int? {
  opaque

  after(',', text, end)
    else opened(text, after(',', text, closed(text, end, 1)), 1)
    else opened(text, after(',', text, closed(text, end, 2)), 2)
}

// Where a corner is, counted from 0 at `first`.
pub spec fn corner(text: [u8], first: Int, index: Int) -> Int? {
  if index <= 0 {
    first
  } else {
    next_position(text, position_end(text, corner(text, first, index - 1)))
  }
}

pub spec fn corners_end(text: [u8], first: Int, count: Int) -> Int? {
  if count <= 0 { none } else { position_end(text, corner(text, first, count - 1)) }
}

// A ring ends at each of the first corners that has no comma after it.
pub spec fn ring_ends(text: [u8], first: Int, count: Int) -> [Int] {
  if count <= 0 { return [] }
  earlier = ring_ends(text, first, count - 1)
  if after(',', text, corners_end(text, first, count)) is none {
    earlier + [count]
  } else {
    earlier
  }
}

// A polygon ends with each of those rings that has no comma after it.
pub spec fn polygon_ends(text: [u8], first: Int, count: Int) -> [Int] {
  if count <= 0 { return [] }
  (earlier, end) = (polygon_ends(text, first, count - 1), corners_end(text, first, count))
  if after(',', text, end) is none and after(',', text, after(']', text, end)) is none {
    earlier + [count]
  } else {
    earlier
  }
}

// The boundary's corners are the text's, from `first` on and in order.
pub spec fn has_corners(boundary: Boundary, text: [u8], first: Int) -> Bool {
  boundary.longitudes.size == boundary.latitudes.size
    and every index, longitude in boundary.longitudes {
      is_position(text, corner(text, first, index), longitude, boundary.latitudes[index])
    }
}

// So are its rings.
pub spec fn has_rings(boundary: Boundary, text: [u8], first: Int) -> Bool {
  has_corners(boundary, text, first)
    and boundary.ring_ends == ring_ends(text, first, boundary.longitudes.size)
}
