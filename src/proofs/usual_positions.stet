// Why the tricks of usual_positions.stet read the numbers that the text spells.
part of usual_positions

spec fn byte_of(word: u64, index: Int) -> Int {
  if 0 <= index < 8 { Int((word >> (8 * index)) & 0xff) } else { 0 }
}

// The value of a word's bytes from `from` up to `to` as digits, with zeros for the others.
spec fn digit_of(word: u64, index: Int, from: Int, to: Int) -> Int {
  if from <= index < to { byte_of(word, index) - 48 } else { 0 }
}

spec fn digits_of(word: u64, from: Int, to: Int) -> Int {
  10_000_000 * digit_of(word, 0, from, to)
    + 1_000_000 * digit_of(word, 1, from, to)
    + 100_000 * digit_of(word, 2, from, to)
    + 10_000 * digit_of(word, 3, from, to)
    + 1000 * digit_of(word, 4, from, to)
    + 100 * digit_of(word, 5, from, to)
    + 10 * digit_of(word, 6, from, to)
    + digit_of(word, 7, from, to)
}

spec fn are_digits(word: u64, from: Int, to: Int) -> Bool {
  every index in 0..8 {
    if from <= index < to { 48 <= byte_of(word, index) <= 57 }
  }
}

// Where a number starts in the word before its point, if `length` bytes follow the one before.
spec fn start_in(before: u64, length: Int, is_longitude: Bool) -> Int {
  comma = 8 - length + Int(is_longitude)
  comma + 1 + Int(byte_of(before, comma + 1) == ' ') + Int(is_longitude)
}

spec fn first_digit_in(before: u64, length: Int, is_longitude: Bool) -> Int {
  start = start_in(before, length, is_longitude)
  start + Int(byte_of(before, start) == '-')
}

spec fn is_usual_word(before: u64, length: Int, is_longitude: Bool) -> Bool {
  (start, first) =
    (start_in(before, length, is_longitude), first_digit_in(before, length, is_longitude))
  1 <= length <= 8
    and byte_of(before, 8 - length + Int(is_longitude)) == ','
    and (not is_longitude
      or (byte_of(before, 8 - length) == ']' and byte_of(before, start - 1) == '['))
    and 5 <= first <= 7
    and are_digits(before, first, 8)
    and (first == 7 or byte_of(before, first) != '0')
}

spec fn Unread.is_end_of(self, word: u64) -> Bool {
  @length <= 8 and @bytes == if @length == 0 { 0 } else { word >> (64 - 8 * Int(@length)) }
}

proof fn mark_is_skipped(unread: Unread, word: u64, mark: u64) {
  require unread.is_end_of(word), mark != 0
  claim unread.starts_with(mark) == (byte_of(word, 8 - Int(unread.length)) == mark)
  claim unread.without(mark).is_end_of(word)
  claim unread.without(mark).length == unread.length - Int(unread.starts_with(mark))
}

proof fn last_bytes_are_digits(word: u64, length: u64) {
  spec digits = (word ^ zeros) & (u64.max_value() <<% Int(((0 -% length) <<% 3) & 63))

  require 1 <= length <= 3, above_nine(digits) == 0

  claim are_digits(word, 8 - Int(length), 8) by bits
  claim every index in 0..8 {
    byte_of(digits, index) == digit_of(word, index, 8 - Int(length), 8)
  } by bits
}

// The text from `from` up to `end` has what parts two numbers, and then a usual number.
spec fn is_usual_number(
  text: [u8],
  from: Int,
  point: Int,
  end: Int,
  is_longitude: Bool,
  value: F64,
) -> Bool {
  opaque

  comma = from + Int(is_longitude)
  start = comma + 1 + Int(text.get(comma + 1) == ' ') + Int(is_longitude)
  text.get(comma) == ','
    and (not is_longitude or (text.get(from) == ']' and text.get(start - 1) == '['))
    and spelling.is_decimal(text, start, point, end, value)
    and value.abs() <= if is_longitude { 180.0 } else { 90.0 }
}

// The word has the eight bytes of the text at `at`.
spec fn is_word(word: u64, text: [u8], at: Int) -> Bool {
  0 <= at
    and at + 8 <= text.size
    and every index in 0..8 { byte_of(word, index) == text[at + index] }
}

proof fn loads_word(text: [u8], at: Int) {
  require 0 <= at, at + 8 <= text.size
  claim is_word(text.load_le64(at), text, at)
}

proof fn word_has_digits(word: u64, text: [u8], at: Int, from: Int, to: Int) {
  require is_word(word, text, at), 0 <= from <= to <= 8
  claim digits_of(word, from, to) == spelling.digits_value(text, at + from, at + 8, at + to)
}

spec fn Points.is_of(self, text: [u8], index: Lane64) -> Bool {
  text.get(@at[index]) == '.'
    and is_word(@before[index], text, @at[index] - 8)
    and is_word(@after[index], text, @at[index] + 1)
}

proof fn lane_is_right(
  text: [u8],
  from: Int,
  point: Size,
  before: u64,
  after: u64,
  is_longitude: Bool,
) {
  spec (fraction, places) = (eight_places(after).0, eight_places(after).1)
  spec length = u64.wrap(point -% from)
  spec value = number_of(before, length, fraction, is_longitude)

  require text.get(point) == '.', is_word(before, text, point - 8), is_word(after, text, point + 1)
  require 0 <= from <= text.size, places > 0, value != unusual

  claim is_usual_number(text, from, point, point + 1 + places, is_longitude, value)

  start = point - 8 + start_in(before, length, is_longitude)
  word_has_digits(after, text, point + 1, 0, places)

  prove spelling.is_decimal(text, start, point, point + 1 + places, value)
}

// A usual number that has a comma or a bracket after it is all that a reader of JSON would take.
proof fn decimal_is_number(text: [u8], before: Int, start: Int, point: Int, end: Int, value: F64) {
  require spelling.is_decimal(text, start, point, end, value),
    text.get(end) is some(',') | some(']')
  require start == before or (start == before + 1 and text.get(before) == ' ')
  claim spelling.number_after(text, before) is some(span) and span.1 == end
  claim spelling.is_number(text, spelling.number_after(text, before), value)
}

proof fn mark_is_next(mark: u8, text: [u8], from: Int, at: Int) {
  require text.get(at) == mark, mark is ',' | '[' | ']'
  require at == from or (at == from + 1 and text.get(from) == ' ')
  claim spelling.after(mark, text, from) is some(end) and end == at + 1
  claim every other: u8 { other == mark or spelling.after(other, text, from) is none }
}

proof fn pair_is_position(
  text: [u8],
  bracket: Int,
  points: (Int, Int),
  middle: Int,
  end: Int,
  longitude: F64,
  latitude: F64,
) {
  spec position = spelling.after(',', text, bracket + 1)

  require is_usual_number(text, bracket, points.0, middle, true, longitude)
  require is_usual_number(text, middle, points.1, end, false, latitude), text.get(end) == ']'

  claim spelling.is_position(text, position, longitude, latitude)
  claim spelling.position_end(text, position) is some(next) and next == end + 1

  opening = bracket + 2 + Int(text.get(bracket + 2) == ' ')
  mark_is_next('[', text, bracket + 2, opening)
  decimal_is_number(text, opening + 1, opening + 1, points.0, middle, longitude)
  mark_is_next(',', text, middle, middle)
  decimal_is_number(
    text,
    middle + 1,
    middle + 1 + Int(text.get(middle + 1) == ' '),
    points.1,
    end,
    latitude,
  )
}

// The first `count` of these numbers are usual, and follow one another in the text.
spec fn are_usual(
  text: [u8],
  points: [Size; 64],
  ends: [Int; 65],
  numbers: [F64; 64],
  count: Int,
) -> Bool {
  count <= 64 and every index in 0..count {
    is_usual_number(
      text,
      ends[index],
      points[index],
      ends[index + 1],
      index % 2 == 0,
      numbers[index],
    )
  }
}

proof fn pairs_are_a_run(
  text: [u8],
  start: Int,
  done: Int,
  points: [Size; 64],
  ends: [Int; 65],
  numbers: [F64; 64],
  pairs: Int,
) {
  require done >= 0,
    0 <= pairs < 32,
    pairs == 0 or are_usual(text, points, ends, numbers, 2 * pairs + 1)
  require spelling.run_end(text, start, done) is some(end) and end == ends[0] + 1
  decreases pairs
  claim spelling.run_end(text, start, done + pairs) is some(end) and end == ends[2 * pairs] + 1
  claim every pair in 0..pairs {
    spelling.is_in_run(text, start, done + pair, numbers[2 * pair], numbers[2 * pair + 1])
  }

  if pairs > 0 {
    last = 2 * pairs - 2
    pairs_are_a_run(text, start, done, points, ends, numbers, pairs - 1)
    pair_is_position(
      text,
      ends[last],
      (points[last], points[last + 1]),
      ends[last + 1],
      ends[last + 2],
      numbers[last],
      numbers[last + 1],
    )
  }
}
