// Reads a run of GeoJSON positions in vector loops, if they're written in the usual way: like
// `[-73.25, 19.5], [`, with or without the spaces, and with one to eight places. Such a number is
// all in the eight bytes on each side of its point, and so is what parts it from the one before.
import masks
import ./geo { Boundary }

// The places of up to 64 points, and the bytes on each side of them.
data Points { at: [Size; 64] = [0; 64], before: [u64; 64] = [0; 64], after: [u64; 64] = [0; 64] }

// `start` is the place after a position's closing bracket, and so is the result.
pub simd fn read(text: [u8], start: Size, edit boundary: Boundary) -> Size {
  if start <= 8 { return start }
  var points = Points {}, numbers = [0.0; 64], fractions = [u64(0); 64]

  // `ends[index]` is where the number before that one ends.
  var ends = [0; 65], bracket = start - 1
  loop {
    found = find_points(text, bracket, edit points)
    ends[0] = bracket
    for index in 0..64 {
      (fraction, places) = eight_places(points.after[index])
      fractions[index] = fraction
      ends[index + 1] = points.at[index] + 1 + Int(places)
    }

    for index in 0..64 {
      has_places = ends[index + 1] != points.at[index] + 1
      length = u64.wrap(points.at[index] -% ends[index])
      number = number_of(points.before[index], length, fractions[index], index % 2 == 0)
      numbers[index] = if has_places { number } else { unusual }
    }

    // A position is only known to have ended if the longitude after it is usual too.
    usual = masks.first_set_bit(masks.bitmask_x64(index => numbers[index] == unusual))
    positions = max(min(usual, found) - 1, 0) / 2
    for pair in 0..positions { boundary.longitudes.push(numbers[2 * pair]) }
    for pair in 0..positions { boundary.latitudes.push(numbers[2 * pair + 1]) }
    bracket = Size(ends[2 * positions])
    if positions < 31 { return bracket + 1 }
  }
}

// This stands for a number that has to be read some other way.
const unusual = 1000.0

// Returns how many it found. It stops at 64 bytes that have none, since those aren't usual.
inline fn find_points(text: [u8], start: Size, edit points: Points) -> Size {
  require start >= 8

  var count: Size = 0
  for at in start..text.size - 72 by 64 {
    bytes = text[at - 8..at + 73]
    var left = masks.bitmask_x64(k => bytes[8 + k] == '.')
    if left == 0 { break }
    while left != 0 {
      if count >= 64 { return 64 }
      point = masks.first_set_bit(left)
      left = masks.clear_first_set_bit(left)
      points.at[count] = at + point
      points.before[count] = bytes.load_le64(point)
      points.after[count] = bytes.load_le64(point + 9)
      count += 1
    }
  }

  count
}

const zeros: u64 = 0x3030_3030_3030_3030

// Has a 1 in the first byte that's above 9, and in none before it.
inline fn above_nine(values: u64) -> u64 {
  (((values +% 0x7676_7676_7676_7676) | values) >> 7) & 0x0101_0101_0101_0101
}

// Reads eight digits, of which the first is in the lowest byte.
inline fn value_of(digits: u64) -> u64 {
  pairs = ((digits *% 10) +% (digits >> 8)) & 0x00ff_00ff_00ff_00ff
  fours = ((pairs *% 100) +% (pairs >> 16)) & 0x0000_ffff_0000_ffff
  (fours & 0xffff) * 10_000 + (fours >> 32)
}

// Reads the digits that eight bytes begin with, as if zeros took the place of the other bytes.
// Returns that number, and how many digits there were.
inline fn eight_places(bytes: u64) -> (u64, u64) {
  others = above_nine(bytes ^ zeros)
  kept = (others -% 1) & ~others
  places = ((kept & 0x0101_0101_0101_0101) *% 0x0101_0101_0101_0101) >> 56
  (value_of((bytes ^ zeros) & kept), places)
}

// Some bytes, with the first of them lowest.
data Unread { bytes: u64, length: u64 }

inline fn Unread.starts_with(self, mark: u64) -> Bool { @bytes & 0xff == mark }

inline fn Unread.without(self, mark: u64) -> Unread {
  has_mark = @starts_with(mark)
  Unread {
    bytes: if has_mark { @bytes >> 8 } else { @bytes },
    length: if has_mark { @length -% 1 } else { @length },
  }
}

// The last `length` bytes of `before` are all that's between the number before and this one's
// point. Every lane is worked out, even one that holds nonsense, so the arithmetic has to wrap.
// `is_usual` then throws those out.
inline fn number_of(before: u64, length: u64, fraction: u64, is_longitude: Bool) -> F64 {
  gap = Unread { bytes: before >> Int(((0 -% length) <<% 3) & 63), length }
  comma = gap.without(']')
  bracket = comma.without(',').without(' ')
  sign = bracket.without('[')
  whole = sign.without('-')
  digits = (before ^ zeros) & (u64.max_value() <<% Int(((0 -% whole.length) <<% 3) & 63))
  is_usual = (length -% 1 < 8)
    & (gap.starts_with(']') == is_longitude)
    & comma.starts_with(',')
    & (bracket.starts_with('[') == is_longitude)
    & (whole.length -% 1 < 3)
    & (above_nine(digits) == 0)
    & ((whole.length == 1) | (not whole.starts_with('0')))

  // Both sides of this division are exact, so it's rounded just as the library's answer is.
  size = exactly(value_of(digits) *% 100_000_000 +% fraction) / 100_000_000.0
  number = if sign.starts_with('-') { -size } else { size }
  if is_usual & (size <= if is_longitude { 180.0 } else { 90.0 }) { number } else { unusual }
}

// Converts a number below 2^52, which AVX2 has no instruction for.
inline fn exactly(number: u64) -> F64 {
  F64.from_bits(number | 0x4330_0000_0000_0000) - 4_503_599_627_370_496.0
}
