// Reads the coordinates of a GeoJSON polygon, which are nearly all of a districts file, straight
// into a Boundary. It gives up on anything unusual or wrong, and leaves that to the JSON library.
import hint
import json
import ./geo { Boundary }

// `end` is the place after the last bracket.
pub data Coordinates { boundary: Boundary, is_multi: Bool, end: Size }

// Reads those of a polygon or a multipolygon, which begin at `start` or after spaces there.
pub fn read(text: [u8], start: Size) -> Coordinates? {
  var boundary = Boundary {}
  third = try after('[', text, try after('[', text, try after('[', text, start)))
  is_multi = after('[', text, third) is not none
  end = try if is_multi {
    read_list(text, start, at => read_rings(text, at, edit boundary))
  } else {
    read_rings(text, start, edit boundary)
  }

  Coordinates { boundary, is_multi, end }
}

// Each of the functions below returns the place after what it has read.

fn read_rings(text: [u8], start: Size, edit boundary: Boundary) -> Size? {
  read_list(text, start, ring => {
    end = read_list(text, ring, at => read_position(text, at, edit boundary))
    boundary.ring_ends.push(boundary.longitudes.size)
    end
  })
}

inline fn read_list(text: [u8], start: Size, read_item: fn(Size) -> Size?) -> Size? {
  var at = try after('[', text, start)
  loop {
    end = try read_item(at)
    at = after(',', text, end) else return after(']', text, end)
  }
}

inline fn read_position(text: [u8], start: Size, edit boundary: Boundary) -> Size? {
  (longitude, middle) = try read_number(text, try after('[', text, start))
  (latitude, end) = try read_number(text, try after(',', text, middle))
  if not (longitude.abs() <= 180.0 and latitude.abs() <= 90.0) { return none }
  boundary.longitudes.push(longitude)
  boundary.latitudes.push(latitude)
  if after(']', text, end) is some(closed) { return closed }
  (_, after_height) = try read_any_number(text, past_spaces(text, try after(',', text, end)))
  after(']', text, after_height)
}

const spaces = ascii_set(" \t\r\n")

// There's usually one space or none.
inline fn past_spaces(text: [u8], start: Size) -> Size {
  if start >= text.size or text[start] > ' ' { return start }
  if start + 1 < text.size and text[start] == ' ' and text[start + 1] > ' ' { return start + 1 }
  text.skip(start, spaces)
}

pub inline fn after(mark: u8, text: [u8], start: Size) -> Size? {
  if start < text.size and text[start] == mark { return start + 1 }
  at = past_spaces(text, start)
  if at < text.size and text[at] == mark { at + 1 } else { none }
}

// Returns the number too. This takes the usual kind itself, which has up to three digits, a point
// and up to fifteen more.
inline fn read_number(text: [u8], before: Size) -> (F64, Size)? {
  start = past_spaces(text, before)
  if start > text.size - 24 { return read_any_number(text, start) }
  bytes = text[start..start + 24]
  is_negative = bytes[0] == '-'
  var point = 0
  if is_negative { point = 1 }
  var whole = Int(bytes[point]) - '0'
  if not (0 <= whole <= 9) { return none }
  point += 1
  for _ in 0..2 {
    if whole == 0 or not bytes[point].is_digit() { break }
    whole = 10 * whole + (Int(bytes[point]) - '0')
    point += 1
  }

  (first, places) = eight_places(bytes.load_le64(point + 1))
  if bytes[point] != '.' or places == 0 { return read_any_number(text, start) }
  var end = point + 1 + places

  // Both sides of this division are exact, so it's rounded just as the library's answer is.
  var size = F64(whole * 100_000_000 + first) / 100_000_000.0
  if places == 8 {
    (second, more_places) = eight_places(bytes.load_le64(end))
    if more_places == 8 { return read_any_number(text, start) }
    size = F64.from_decimal((whole * 100_000_000 + first) * 10_000_000 + second / 10, -15)
    end += more_places
  }

  if bytes[end] | 0x20 == 'e' { return read_any_number(text, start) }
  (if is_negative { -size } else { size }, start + end)
}

type Places = Int where 0 <= it <= 8

// Reads the digits that eight bytes begin with, as if zeros took the place of the other bytes.
// Returns that number, and how many digits there were.
inline fn eight_places(bytes: u64) -> (u32, Places) {
  values = bytes ^ 0x3030_3030_3030_3030

  // A byte above 9 has its top bit set, or gets it here. A carry only spoils the bytes after it.
  others = (((values +% 0x7676_7676_7676_7676) | values) >> 7) & 0x0101_0101_0101_0101
  digits = values & (others -% 1) & ~others
  pairs = ((digits *% ((10 << 8) | 1)) >> 8) & 0x00ff_00ff_00ff_00ff
  fours = ((pairs *% ((100 << 16) | 1)) >> 16) & 0x0000_ffff_0000_ffff
  (u32((fours *% ((10_000 << 32) | 1)) >> 32), others.trailing_zeros() / 8)
}

const number_marks = ascii_set("0123456789+-.eE")

fn read_any_number(text: [u8], start: Size) -> (F64, Size)? {
  hint.no_inline()
  end = text.skip(start, number_marks)
  (try json.try_decode<F64>(try text[start..end].utf8()), end)
}
