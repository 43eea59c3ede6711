// Reads a run of GeoJSON positions in vector loops, if they're written in the usual way: like
// `[-73.25, 19.5], [`, with or without the spaces, and with one to eight places. Such a number is
// all in the eight bytes on each side of its point, and so is what parts it from the one before.
part proofs/usual_positions

import masks { Lane64 }
import ./boundary { Boundary }
import ./spelling

// The places of up to 64 points, and the bytes on each side of them.
data Points { at: [Size; 64] = [0; 64], before: [u64; 64] = [0; 64], after: [u64; 64] = [0; 64] }

// `start` is the place after a position's closing bracket, and so is the result.
pub simd fn read(text: [u8], start: Size, edit boundary: Boundary) -> Size {
  proved require boundary.longitudes.size == boundary.latitudes.size, start <= text.size
  claim spelling.has_run(old boundary, boundary, text, start, result)
  claim result <= text.size

  if start <= 8 { return start }
  var points = Points {}, numbers = [0.0; 64], fractions = [u64(0); 64]

  // `ends[index]` is where the number before that one ends.
  var ends = [0; 65], bracket = start - 1
  loop {
    invariant 0 <= bracket < text.size
      and spelling.has_run(old boundary, boundary, text, start, bracket + 1)

    found = find_points(text, bracket, edit points)
    ends[0] = bracket
    for index in 0..64 {
      invariant ends[0] == bracket and every done in 0..index {
        (fraction, places) = eight_places(points.after[done])
        fractions[done] == fraction and ends[done + 1] == points.at[done] + 1 + places
      }

      (fraction, places) = eight_places(points.after[index])
      fractions[index] = fraction
      ends[index + 1] = points.at[index] + 1 + Int(places)
    }

    for index in 0..64 {
      invariant every done in 0..min(index, found) {
        numbers[done] == unusual
          or is_usual_number(
            text,
            ends[done],
            points.at[done],
            ends[done + 1],
            done % 2 == 0,
            numbers[done],
          )
      }

      has_places = ends[index + 1] != points.at[index] + 1
      length = u64.wrap(points.at[index] -% ends[index])
      number = number_of(points.before[index], length, fractions[index], index % 2 == 0)
      proof if index < found and has_places and number != unusual {
        prove points.is_of(text, index) and (index == 0 or points.is_of(text, index - 1))
        lane_is_right(
          text,
          ends[index],
          points.at[index],
          points.before[index],
          points.after[index],
          index % 2 == 0,
        )
      }

      numbers[index] = if has_places { number } else { unusual }
    }

    // A position is only known to have ended if the longitude after it is usual too.
    usual = masks.first_set_bit(masks.bitmask_x64(index => numbers[index] == unusual))
    positions = max(min(usual, found) - 1, 0) / 2
    spec was = boundary
    spec (had, done) = (was.longitudes.size, was.longitudes.size - old boundary.longitudes.size)
    proof pairs_are_a_run(text, start, done, points.at, ends, numbers, positions)
    for pair in 0..positions { boundary.longitudes.push(numbers[2 * pair]) }
    for pair in 0..positions { boundary.latitudes.push(numbers[2 * pair + 1]) }

    prove every index in had..had + positions {
      identical(boundary.longitudes[index], numbers[2 * (index - had)])
        and identical(boundary.latitudes[index], numbers[2 * (index - had) + 1])
    }

    prove positions == 0 or points.is_of(text, 2 * positions)
    bracket = Size(ends[2 * positions])
    if positions < 31 { return bracket + 1 }
  }
}

// This stands for a number that has to be read some other way.
const unusual = 1000.0

// Returns how many it found. It stops at 64 bytes that have none, since those aren't usual.
inline fn find_points(text: [u8], start: Size, edit points: Points) -> Size {
  require start >= 8
  claim result <= 64 and every index in 0..result { points.is_of(text, index) }

  var count: Size = 0
  for at in start..text.size - 72 by 64 {
    // A point that's missed only makes the next number look unusual, so this needn't say "all".
    invariant count <= 64 and every index in 0..count { points.is_of(text, index) }

    bytes = text[at - 8..at + 73]
    var left = masks.bitmask_x64(k => bytes[8 + k] == '.')
    if left == 0 { break }
    while left != 0 {
      invariant every k in 0..64 {
        if has_bit(left, k) { bytes[8 + k] == '.' }
      }

      if count >= 64 { return 64 }
      point = masks.first_set_bit(left)
      left = masks.clear_first_set_bit(left)
      points.at[count] = at + point
      points.before[count] = bytes.load_le64(point)
      points.after[count] = bytes.load_le64(point + 9)
      proof loads_word(bytes, point + 9)
      prove points.is_of(text, count)
      count += 1
    }
  }

  count
}

const zeros: u64 = 0x3030_3030_3030_3030

// Has a 1 in the first byte that's above 9, and in none before it.
inline fn above_nine(values: u64) -> u64 {
  (((values +% 0x7676_7676_7676_7676) | values) >> 7) & 0x0101_0101_0101_0101
}

// Reads eight digits, of which the first is in the lowest byte.
inline fn value_of(digits: u64) -> u64 {
  claim result < 1 << 30
  claim if every index in 0..8 { byte_of(digits, index) <= 9 } {
    result
      == 10_000_000 * byte_of(digits, 0)
        + 1_000_000 * byte_of(digits, 1)
        + 100_000 * byte_of(digits, 2)
        + 10_000 * byte_of(digits, 3)
        + 1000 * byte_of(digits, 4)
        + 100 * byte_of(digits, 5)
        + 10 * byte_of(digits, 6)
        + byte_of(digits, 7)
  }

  pairs = ((digits *% 10) +% (digits >> 8)) & 0x00ff_00ff_00ff_00ff
  fours = ((pairs *% 100) +% (pairs >> 16)) & 0x0000_ffff_0000_ffff
  (fours & 0xffff) * 10_000 + (fours >> 32)
}

// Reads the digits that eight bytes begin with, as if zeros took the place of the other bytes.
// Returns that number, and how many digits there were.
inline fn eight_places(bytes: u64) -> (u64, u64) {
  claim result.1 <= 8 and are_digits(bytes, 0, Int(result.1))
  claim result.0 == digits_of(bytes, 0, Int(result.1))

  others = above_nine(bytes ^ zeros)
  kept = (others -% 1) & ~others
  places = ((kept & 0x0101_0101_0101_0101) *% 0x0101_0101_0101_0101) >> 56
  prove every index in 0..8 {
    byte_of((bytes ^ zeros) & kept, index) == digit_of(bytes, index, 0, Int(places))
  } by bits

  (value_of((bytes ^ zeros) & kept), places)
}

// Some bytes, with the first of them lowest.
data Unread { bytes: u64, length: u64 }

inline fn Unread.starts_with(self, mark: u64) -> Bool { @bytes & 0xff == mark }

inline fn Unread.without(self, mark: u64) -> Unread {
  has_mark = @starts_with(mark)
  Unread {
    bytes: if has_mark { @bytes >> 8 } else { @bytes },
    length: if has_mark { @length -% 1 } else { @length },
  }
}

// The last `length` bytes of `before` are all that's between the number before and this one's
// point. Every lane is worked out, even one that holds nonsense, so the arithmetic has to wrap.
// `is_usual` then throws those out.
inline fn number_of(before: u64, length: u64, fraction: u64, is_longitude: Bool) -> F64 {
  spec first = first_digit_in(before, length, is_longitude)
  spec is_negative = byte_of(before, start_in(before, length, is_longitude)) == '-'
  claim if result != unusual and fraction < 100_000_000 {
    is_usual_word(before, length, is_longitude)
      and 0 <= digits_of(before, first, 8) < 1000
      and identical(
        result,
        spelling.decimal(is_negative, i32(digits_of(before, first, 8)), i32(fraction)),
      )
      and result.abs() <= if is_longitude { 180.0 } else { 90.0 }
  }

  gap = Unread { bytes: before >> Int(((0 -% length) <<% 3) & 63), length }
  comma = gap.without(']')
  bracket = comma.without(',').without(' ')
  sign = bracket.without('[')
  whole = sign.without('-')
  digits = (before ^ zeros) & (u64.max_value() <<% Int(((0 -% whole.length) <<% 3) & 63))
  is_usual = (length -% 1 < 8)
    & (gap.starts_with(']') == is_longitude)
    & comma.starts_with(',')
    & (bracket.starts_with('[') == is_longitude)
    & (whole.length -% 1 < 3)
    & (above_nine(digits) == 0)
    & ((whole.length == 1) | (not whole.starts_with('0')))

  proof if is_usual {
    prove gap.is_end_of(before)
    mark_is_skipped(gap, before, ']')
    mark_is_skipped(comma, before, ',')
    mark_is_skipped(comma.without(','), before, ' ')
    mark_is_skipped(bracket, before, '[')
    mark_is_skipped(sign, before, '-')
    mark_is_skipped(whole, before, '0')
    prove first == 8 - whole.length and sign.starts_with('-') == is_negative
    last_bytes_are_digits(before, whole.length)
  }

  // Both sides of this division are exact, so it's rounded just as the library's answer is.
  size = (F64(i32.wrap(value_of(digits))) * 100_000_000.0 + F64(i32.wrap(fraction))) / 100_000_000.0
  number = if sign.starts_with('-') { -size } else { size }
  if is_usual & (size <= if is_longitude { 180.0 } else { 90.0 }) { number } else { unusual }
}
