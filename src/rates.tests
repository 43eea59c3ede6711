import ./plain
import ./samples { echo, formulas, formulas_with_hail }

fn rates_of(laws: Formulas, echoes: [Echo]) -> List<F64?> {
  bytes = samples.ray_bytes(echoes)
  ray = sweep.ray_of(bytes, echoes.size, 0)
  row = echoes.map(each => classes.class_of(each))
  converter = Converter(laws)
  var rates = List.filled(echoes.size, F32.nan())
  converter.convert(ray, row, edit rates)
  List.filled_by(row.size, gate => if converter.observes(row[gate]) {
    F64(rates[gate])
  } else {
    none
  })
}

fn rounded_rate(laws: Formulas, sample: Echo) -> Text {
  rates_of(laws, [sample])[0].map(rate => rate.to_fixed(2)) else "none"
}

fn expect_plain_rates(laws: Formulas, echoes: [Echo]) {
  for gate, fast in rates_of(laws, echoes) {
    match (fast, plain.rate(laws, echoes[gate])) {
      (some(got), some(wanted)) => expect plain.is_within_tolerance(got, wanted)
      (got, wanted) => expect got == wanted
    }
  }
}

test "rates that were worked out by hand" {
  expect rounded_rate(formulas, samples.shower) == "12.20"  // 0.017 * 10^(4 * 0.714)

  // 0.0067 * 10^(5 * 0.927 - 0.2 * 3.43)
  expect rounded_rate(formulas, samples.downpour) == "59.58"
  expect rounded_rate(formulas, samples.clear_air) == "0.00"
  expect rounded_rate(formulas, each(samples.insects, samples.hillside, samples.gap)) == "none"
}

test "hail is set aside unless it has a formula, which caps its strength" {
  expect rounded_rate(formulas, samples.hailstones) == "none"
  expect rounded_rate(formulas_with_hail, samples.hailstones) == "60.84"  // 0.01 * 10^(5.3 * 0.714)
}

test "flat drops have to be both strong and flat" {
  converter = Converter(formulas_with_hail)
  expect converter.formula(:rain, echo(3000, 50, 990)) == :flat_drops
  expect converter.formula(:rain, each(echo(2999, 50, 990), echo(3000, 49, 990))) == :round_drops
  expect converter.formula(:hail, echo(6200, 300, 940)) == :hail
  expect converter.formula(each(Class.clutter, Class.dry, Class.unseen), samples.downpour) is none
}

test "any formulas give the plain version's rates" (laws: Formulas, seed: u32, length: u8) {
  expect_plain_rates(laws, samples.weather(seed, Int(length) + 1))
}

test "every strength gives the plain version's rate" {
  flatness: i16 = each(0, 200)
  expect_plain_rates(formulas_with_hail, List.filled_by(8100, at => echo(i16(at), flatness, 990)))
}

test "the most extreme formulas give the plain version's rates" {
  (a, b, c) = (each(0.000_001, 10.0), each(0.000_001, 2.0), each(-10.0, 10.0))
  laws = Formulas {
    round_drops: RoundDrops { a, b },
    flat_drops: FlatDrops { a, b, c, from_dbz: 0, from_db: 0 },
    hail: Hail { a, b, cap_dbz: 100 },
  }

  corners = [echo(500, 599, 1000), echo(5499, 599, 1000), echo(5700, 200, 990), echo(7999, 0, 990)]
  expect_plain_rates(laws, corners + samples.weather(1, 500))
}

test "one echo in a ray of clear air gets its rate" {
  lone = each(samples.drizzle, samples.hailstones)
  for gate in 0..2 * stretch + 5 {
    var echoes = List.filled(2 * stretch + 5, samples.clear_air)
    echoes[gate] = lone
    expect_plain_rates(formulas_with_hail, echoes)
  }
}

test "every scale has a logarithm in the range that the proofs of the exponents take" (a: Scale) {
  for scale in [a, 0.000_001, 10.0] { expect -19.94 <= scale.log2() <= 3.33 }
}

test "a law that wasn't turned round is refused" {
  text = json.encode(formulas)
  expect json.try_decode<Formulas>(text) == formulas
  expect json.try_decode<Formulas>(text.replace("0.017", "200")) is none
}
