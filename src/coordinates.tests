import sim

// Returns false if the ring is left to the library, and otherwise expects the library's answer.
fn is_read_rightly(ring: Str) -> Bool {
  found = read("[{ring}]", 0) else return false
  if found.end != ring.size + 2 { return false }
  wanted = json.try_decode<List<List<F64>>>(ring) else panic("it isn't valid JSON")
  expect found.boundary.longitudes.map(x => x.bits()) == wanted.map(at => at[0].bits())
  expect found.boundary.latitudes.map(y => y.bits()) == wanted.map(at => at[1].bits())
  expect wanted.all(at => at[0].abs() <= 180.0 and at[1].abs() <= 90.0)
  true
}

// Tries a number in both places of a position, alone and in a run of usual ones.
fn expect_as_library_reads(number: Str) {
  size = json.try_decode<F64>(number)?.abs() else F64.infinity()
  for others in ["", "[1.5, 2.5], ".repeat(15)] {
    expect is_read_rightly("[{others}[{number}, 0.5], {others}[0, 0]]") == (size <= 180.0)
    expect is_read_rightly("[{others}[0.5,{number}],{others}[0, 0]]") == (size <= 90.0)
  }
}

test "numbers are read or refused just as the library would" {
  numbers = "0 -0 -0.0 73 73.5 -179.99999999 90.0 90.00000001 180.0 180.000001 1000.5 0.1e2 1.5E+1 "
    + "1.12345678e1 1e999 "
    + "72.12345678901234 72.123456789012345 72.1234567890123456789 0.00000001 "
    + "01.5 -01.5 00.5 1. .5 -.5 +1.5 - --1.0 1.5.5 1.e1 1.5e 1.5- 0x1 NaN 1.5é 1.1234567: 1./"
  for number in numbers.words() { expect_as_library_reads(number) }
}

test "so is any decimal" (whole: u8, is_negative: Bool, length: u8) {
  var number = "{if is_negative { "-" } else { "" }}{whole}."
  for _ in 0..length % 20 { number.add_int(Sim.below(10)) }
  trace(number)
  expect_as_library_reads(number)
}

test "rings are read with any spaces, and with heights" {
  space = each("", " ", "\r\n\t  ")
  polygon = "_[_[_[_1.5_,_2.5_]_,_[_3_,_-4.25_,_900.5_]_]_,_[_[_5.0_,_6.0_]_]_]".replace("_", space)
  boundary = Boundary {
    longitudes: [1.5, 3.0, 5.0],
    latitudes: [2.5, -4.25, 6.0],
    ring_ends: [2, 3],
    polygon_ends: [3],
  }

  expect read(polygon + "}", 0) == Coordinates { boundary, is_multi: false, end: polygon.size }
  expect read("[{polygon}]", 0) == Coordinates { boundary, is_multi: true, end: polygon.size + 2 }
}

test "anything else is left to the library" {
  texts = "[] [[]] [[[]]] [[[1]]] [[[1,91]]] [[[1,2],]] [[[1,2][3,4]]] [[[1,2]] [[[[[1,2]]]]]"
  for text in texts.words() { expect read(text, 0) is none }
}

fn any_usual_number(most: Int) -> Text {
  var number = "{sim.one_of(["", "-"])}{Sim.below(sim.one_of([1, 10, most]))}."
  for _ in 0..=Sim.below(8) { number.add_int(Sim.below(10)) }
  number
}

fn any_usual_ring(corners: Int) -> Text {
  space = sim.one_of(["", " "])
  positions =
    List.filled_by(corners, _ => "[{any_usual_number(180)},{space}{any_usual_number(90)}]")
  "[{positions.join(",{space}")}]"
}

test "a usual ring is read the quick way, up to its last few corners" (extra: u8) {
  ring = any_usual_ring(Int(extra) + 30)
  expect is_read_rightly(ring)
  var boundary = Boundary {}
  text = "  {ring}"
  _ = usual_positions.read(
    text,
    (text.find(']') else panic("it has a position")) + 1,
    edit boundary,
  )
  expect boundary.longitudes.size >= Int(extra) + 15
}

test "no damage to a usual ring gets past the quick way" (mark: u8) {
  ring = any_usual_ring(20)
  marks = "[],.-+eE019 /:\n"
  new = marks[mark % marks.size..][..1]
  for at in 0..ring.size / 2 {
    for damaged in [ring[..at] + new + ring[at + 1..], ring[..at] + new + ring[at..]] {
      trace(damaged)
      _ = is_read_rightly(damaged)
    }

    _ = is_read_rightly(ring[..at] + ring[at + 1..])
  }
}
