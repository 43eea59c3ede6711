import ./classes { Class }
import ./plain
import ./samples { clear_air, downpour, echo, gap, hailstones, insects, shower }
import ./sweep { Echo }

// `echoes` has the band's cells, ray by ray.
fn BandTotals.add_echoes(edit self, converter: Converter, echoes: [Echo], seconds: Seconds) {
  var bytes = echoes.chunks(@gates).list().flat_map(ray => samples.ray_bytes(ray))
  bytes.grow_by(sweep.spare_bytes, 0x88)  // This looks like an echo, and mustn't be counted.
  @add(converter, Rays(@gates, bytes), seconds)
}

fn described(totals: CellTotals) -> Text {
  "{totals.mm.to_fixed(2)} mm, {totals.observed} observed, {totals.set_aside} set aside"
}

test "each class adds to its own total" {
  var totals = BandTotals(5, [5])
  converter = Converter(samples.formulas)
  totals.add_echoes(converter, [shower, hailstones, insects, clear_air, gap], 900)
  totals.add_echoes(converter, [shower, downpour, gap, insects, gap], 1800)
  expect List.filled_by(5, gate => described(totals.cell(0, gate))) == [
    "9.15 mm, 2700 observed, 0 set aside",
    "29.79 mm, 1800 observed, 900 set aside",
    "0.00 mm, 0 observed, 900 set aside",
    "0.00 mm, 900 observed, 1800 set aside",
    "0.00 mm, 0 observed, 0 set aside",
  ]
  expect totals.counts == Counts { rain: 3, hail: 1, clutter: 2, dry: 1, unseen: 3 }
}

test "hail with a formula is observed" {
  var totals = BandTotals(1, [1])
  totals.add_echoes(Converter(samples.formulas_with_hail), [hailstones], 1800)
  expect described(totals.cell(0, 0)) == "30.42 mm, 1800 observed, 0 set aside"
}

test "nothing behind a blocked beam is added" {
  var totals = BandTotals(40, [each(0, 31, 32, 39)])
  hidden = each(shower, hailstones, insects, clear_air)
  totals.add_echoes(Converter(samples.formulas_with_hail), [hidden; 40], 300)
  expect totals.cell(0, 39) == CellTotals { mm: 0.0, observed: 0, set_aside: 0 }
}

test "a season of drizzle isn't rounded away after a flood" {
  set_time_limit(120s)

  // The rate is Z / 100, so that's 1,000 mm an hour at 50 dBZ, and 0.1 at 10.
  round_drops = rates.RoundDrops { a: 0.01, b: 1.0 }
  converter = Converter(rates.Formulas { ..samples.formulas, round_drops })
  var totals = BandTotals(1, [1])
  totals.add_echoes(converter, [echo(4999, 0, 990)], 10_800)
  flood = totals.cell(0, 0).mm
  for _ in 0..36_000 { totals.add_echoes(converter, [echo(1000, 0, 990)], 300) }
  expect flood > 2990.0 and (totals.cell(0, 0).mm - flood).to_fixed(2) == "300.00"
}

// One cell at a time, with the rates that `cells` prints.
fn add_plainly(
  edit cells: [CellTotals],
  converter: Converter,
  echoes: [Echo],
  open_gates: Size,
  seconds: Seconds,
) -> Counts {
  row = List.filled_by(echoes.size, gate => {
    if gate < open_gates { plain.class(echoes[gate]) } else { Class.unseen }
  })

  var found = List.filled(echoes.size, F32(0))
  bytes = samples.ray_bytes(echoes)
  converter.convert(sweep.ray_of(bytes, echoes.size, 0), row, edit found)
  for gate, edit cell in cells {
    cell.mm = F64(found[gate]).mul_add(F64(seconds) / 3600.0, cell.mm)
    if converter.observes(row[gate]) {
      cell.observed += seconds
      if row[gate] is not :dry { cell.raining += seconds }
    } else if row[gate] is not :unseen {
      cell.set_aside += seconds
      if row[gate] is :hail { cell.lost_hail = true }
    }
  }

  counts.of_ray(row)
}

fn expect_plain_totals(gates: GateCount, open_gates: [Size], seed: u16, converter: Converter) {
  var totals = BandTotals(gates, open_gates), wanted_counts = Counts {}
  var wanted =
    List.filled(open_gates.size * gates, CellTotals { mm: 0.0, observed: 0, set_aside: 0 })
  for index, seconds in [u32(300), 70_001, 1] {
    echoes = samples.showers(u32(seed) + u32(index), wanted.size)
    totals.add_echoes(converter, echoes, seconds)
    for ray, open in open_gates {
      edit cells = wanted.chunk(ray, gates)
      wanted_counts.add(add_plainly(edit cells, converter, echoes.chunk(ray, gates), open, seconds))
    }
  }

  expect totals.counts == wanted_counts
  for index, cell in wanted { expect totals.cell(index / gates, index % gates) == cell }
}

test "a band's totals are exactly the plain version's" (
  formulas: rates.Formulas,
  last_gate: u8,
  blocked: [u8; 3],
  seed: u16,
) {
  gates = Int(last_gate) + 1
  open_gates = blocked.map(count => Size(max(gates - count / 4, 0)))
  expect_plain_totals(gates, open_gates, seed, Converter(formulas))
}

test "so are those of a band with several batches" {
  converter = Converter(each(samples.formulas, samples.formulas_with_hail))
  expect_plain_totals(1000, [1000, 120, 0, 1000, 999], 1, converter)
  expect_plain_totals(2, List.filled_by(130, ray => Size(ray % 3)), 2, converter)
}
