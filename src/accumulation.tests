import ./samples

test "each class adds to its own total" {
  var totals = RayTotals(5)
  converter = Converter(samples.formulas)
  totals.add(converter, [:rain, :hail, :clutter, :dry, :unseen], [8.0, 0.0, 0.0, 0.0, 0.0], 900)
  totals.add(converter, [:rain, :rain, :unseen, :clutter, :unseen], [2.0, 6.0, 0.0, 0.0, 0.0], 1800)
  expect List.filled_by(5, gate => totals.cell(gate)) == [
    CellTotals { mm: 3.0, observed: 2700, set_aside: 0 },
    CellTotals { mm: 3.0, observed: 1800, set_aside: 900 },
    CellTotals { mm: 0.0, observed: 0, set_aside: 900 },
    CellTotals { mm: 0.0, observed: 900, set_aside: 1800 },
    CellTotals { mm: 0.0, observed: 0, set_aside: 0 },
  ]
}

test "hail with a formula is observed" {
  var totals = RayTotals(1)
  totals.add(Converter(samples.formulas_with_hail), [:hail], [60.0], 1800)
  expect totals.cell(0) == CellTotals { mm: 30.0, observed: 1800, set_aside: 0 }
}

test "a season of drizzle isn't rounded away after a flood" {
  var totals = RayTotals(1)
  converter = Converter(samples.formulas)
  totals.add(converter, [:rain], [3000.0], 3600)
  for _ in 0..36_000 { totals.add(converter, [:rain], [0.0625], 300) }
  expect totals.cell(0).mm.to_fixed(3) == "3187.500"
}
