import sim

// Reads a number as the corner of a polygon, with room after it for the quick way or without.
fn longitude_of(number: Str, padding: Size) -> F64? {
  read("[[[{number}, 0]]]{" ".repeat(padding)}", 0).map(found => found.boundary.longitudes[0])
}

fn expect_as_library_reads(number: Str) {
  wanted = json.try_decode<F64>(number)
  in_range = if wanted is some(value) and value.abs() <= 180.0 { wanted } else { none }
  for padding in [0, 30] {
    expect longitude_of(number, padding).map(x => x.bits()) == in_range.map(x => x.bits())
  }
}

test "numbers are read or refused just as the library would" {
  numbers =
    "0 -0 -0.0 73 73.5 -179.99999999 180.0 180.000001 1000.5 0.1e2 1.5E+1 1.12345678e1 1e999 "
      + "72.12345678901234 72.123456789012345 72.1234567890123456789 0.00000001 "
      + "01.5 -01.5 00.5 1. .5 -.5 +1.5 - --1.0 1.5.5 1.e1 1.5e 1.5- 0x1 NaN 1.5é 1.1234567: 1./"
  for number in numbers.words() { expect_as_library_reads(number) }
}

test "so is any decimal" (whole: u8, is_negative: Bool, length: u8) {
  var number = "{if is_negative { "-" } else { "" }}{whole}."
  for _ in 0..length % 20 { number.add_int(Sim.below(10)) }
  trace(number)
  expect_as_library_reads(number)
}

test "rings are read with any spaces, and with heights" {
  space = each("", " ", "\r\n\t  ")
  polygon = "_[_[_[_1.5_,_2.5_]_,_[_3_,_-4.25_,_900.5_]_]_,_[_[_5.0_,_6.0_]_]_]".replace("_", space)
  boundary = Boundary {
    longitudes: [1.5, 3.0, 5.0],
    latitudes: [2.5, -4.25, 6.0],
    ring_ends: [2, 3],
  }

  expect read(polygon + "}", 0) == Coordinates { boundary, is_multi: false, end: polygon.size }
  expect read("[{polygon}]", 0) == Coordinates { boundary, is_multi: true, end: polygon.size + 2 }
}

test "anything else is left to the library" {
  for text in "[] [[]] [[[]]] [[[1]]] [[[1,91]]] [[[1,2],]] [[[1,2][3,4]]] [[[1,2]] [[[[[1,2]]]]]".words() {
    expect read(text, 0) is none
  }
}
