import ./plain
import ./samples { echo }

fn classified(echoes: [Echo], open_gates: Size) -> List<Class> {
  bytes = samples.ray_bytes(echoes)
  var classes = List.filled(echoes.size, Class.rain)
  classify(sweep.ray_of(bytes, echoes.size, 0), open_gates, edit classes)
  classes
}

test "textbook echoes get their classes" {
  expect class_of(each(samples.drizzle, samples.shower, samples.downpour)) == :rain
  expect class_of(samples.hailstones) == :hail
  expect class_of(each(samples.insects, samples.hillside)) == :clutter
  expect class_of(samples.clear_air) == :dry
  expect class_of(samples.gap) == :unseen
}

test "flatness tells heavy rain from hail of the same strength" {
  expect class_of(echo(5300, 250, 980)) == :rain
  expect class_of(echo(5300, 0, 980)) == :hail
}

test "melting hail is hail" { expect class_of(echo(6200, 300, 940)) == :hail }

test "an echo that fits nothing is clutter" {
  expect class_of(each(echo(32_767, 0, 990), echo(3000, -900, 990), echo(3000, 0, 9900)))
    == :clutter
}

test "a tie is never rain" {
  expect class_of(echo(5000, 0, 990)) == :hail
  expect class_of(echo(3000, 0, 900)) == :clutter
}

test "an echo that lacks a measurement can't be scored" {
  expect class_of(each(echo(3000, not_measured, 990), echo(3000, 0, not_measured))) == :unseen
}

test "clear air behind a blocked beam is unseen" {
  expect classified([samples.clear_air, samples.clear_air, samples.shower], 1)
    == [:dry, :unseen, :unseen]
}

test "any echo gets the plain version's class" (any_echo: Echo) {
  expect class_of(any_echo) == plain.class(any_echo)
}

test "a ray gets the plain version's classes" (seed: u32, length: u8, blocked: u8) {
  echoes = samples.weather(seed, Int(length) + blocked + 1)
  expected = List.filled_by(echoes.size, gate => {
    if gate <= length { plain.class(echoes[gate]) } else { Class.unseen }
  })

  expect classified(echoes, Int(length) + 1) == expected
}

test "echoes on every slope and corner get the plain version's class" {
  for strength in 0..=8250 by 250 {
    for flatness in -650..=1250 by 50 {
      for uniformity in [50, 100, 150, 200] + List.filled_by(14, step => 800 + 25 * step) {
        sample = echo(i16(strength), i16(flatness), i16(uniformity))
        expect class_of(sample) == plain.class(sample)
      }
    }
  }
}

test "the corners of plain rain are rain" {
  corner = echo(each(500, 4600), each(-125, 400), each(926, 1050))
  expect is_plain_rain(corner) and plain.class(corner) == :rain
}

test "one echo in a ray of clear air isn't skipped" {
  lone = each(echo(500, 0, 990), samples.gap)
  for gate in 0..2 * stretch + 5 {
    var echoes = List.filled(2 * stretch + 5, echo(499, 0, 990))
    echoes[gate] = lone
    expect classified(echoes, echoes.size) == echoes.map(sample => plain.class(sample))
  }
}
