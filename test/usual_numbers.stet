// Reads two million usual numbers with the built vector loops, and expects the JSON library's very
// bits. The proofs stop at the digits, and leave the rounding of their division to this.
import json
import random
import /src/boundary { Boundary }
import /src/usual_positions

fn any_number(edit rng: random.Rng, limit: Int) -> Text {
  var number = "{["", "-"][rng.below(2)]}{rng.below([1, 10, limit][rng.below(3)])}."
  for _ in 0..=rng.below(8) { number.add_int(rng.below(10)) }
  number
}

fn is_read_rightly(edit rng: random.Rng) -> Bool {
  space = ["", " "][rng.below(2)]
  var ring = "[[0.0, 0.0]"
  start = ring.size
  for _ in 0..1020 {
    ring.add(",{space}[{any_number(edit rng, 180)},{space}{any_number(edit rng, 90)}]")
  }

  ring.add("]")
  wanted = json.try_decode<List<List<F64>>>(ring) else panic("it's valid JSON")
  var boundary = Boundary {}
  _ = usual_positions.read(ring, start, edit boundary)

  // The last few positions are left to the slow way.
  boundary.longitudes.size >= 1000 and every index, longitude in boundary.longitudes {
    longitude.bits() == wanted[index + 1][0].bits()
      and boundary.latitudes[index].bits() == wanted[index + 1][1].bits()
  }
}

fn main() -> u8 {
  var rng = random.new(1)
  for ring in 0..1000 {
    if not is_read_rightly(edit rng) {
      Log.line("ring {ring} wasn't read as the library reads it")
      return 1
    }
  }

  0
}
