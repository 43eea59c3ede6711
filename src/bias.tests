fn pair_in(gate: Size, gauge_mm: F64, radar_mm: F64) -> Pair {
  Pair { cell: Cell { ray: 0, gate }, gauge_mm, radar_mm }
}

// Gauges that caught these amounts, each in a cell of its own where the radar found 10 mm.
fn against_ten(amounts: [F64]) -> List<Pair> {
  List.filled_by(amounts.size, gate => pair_in(gate, amounts[gate], 10.0))
}

fn verdict_on(amounts: [F64]) -> Verdict { judge(against_ten(amounts), Settings {}).verdict }

test "five wet gauges that agree give their median ratio" {
  bias = judge(against_ten([14.0, 11.0, 12.5, 12.0, 13.0]), Settings {})
  expect bias == Bias { wet: 5, agreeing: 5, verdict: :steady(1.25) }
  expect bias.correct(8.0) == 10.0
}

test "four are too few, however many dry ones there are" {
  dry: List<Pair> = [pair_in(4, 0.99, 1.0), pair_in(5, 9.0, 0.0)]
  bias = judge(against_ten([20.0; 4]) + dry, Settings {})
  expect bias == Bias { wet: 4, agreeing: 0, verdict: :too_few }
  expect bias.correct(8.0) == 8.0
  expect verdict_on([]) == :too_few
}

test "a gauge is wet from exactly wet_mm" {
  pairs = [pair_in(0, 1.0, 1.0)]
  expect judge(pairs, Settings { least_wet_gauges: 1 }).verdict == :steady(1.0)
}

test "a third of the gauges may be wild, but no more" {
  expect verdict_on([1.0, 20.0, 20.0, 20.0, 20.0, 9999.0]) == :steady(2.0)
  expect verdict_on([1.0, 20.0, 20.0, 20.0, 9999.0]) == :unsteady
}

test "scatter isn't a bias" {
  bias = judge(against_ten([3.0, 6.0, 12.0, 24.0, 48.0]), Settings {})
  expect bias == Bias { wet: 5, agreeing: 1, verdict: :unsteady }
  expect bias.correct(8.0) == 8.0
}

test "two camps of gauges aren't a steady bias" {
  expect verdict_on([5.0, 5.0, 5.0, 20.0, 20.0, 20.0]) == :unsteady
}

test "the wet gauges in a cell count as one, with their median ratio" {
  (amounts, factor): (List<F64>, F64) =
    each(([90.0, 10.0, 20.0], 2.0), ([40.0, 5.0, 900.0, 10.0], 2.0), ([0.0, 0.5, 25.0], 2.5))

  pairs = amounts.map(mm => pair_in(0, mm, 10.0))
  expect judge(pairs, Settings { least_wet_gauges: 1 })
    == Bias { wet: 1, agreeing: 1, verdict: :steady(factor) }
}

test "cells in different rays count separately" {
  pairs = List.filled_by(5, ray => Pair { ..pair_in(0, 20.0, 10.0), cell: Cell { ray, gate: 0 } })
  expect judge(pairs, Settings {}).verdict == :steady(2.0)
}

test "a crowded cell can't outvote the others, or make them agree" {
  crowd = List.filled(20, pair_in(9, 25.0, 10.0))
  expect judge(against_ten([12.5; 4]) + crowd, Settings {})
    == Bias { wet: 5, agreeing: 4, verdict: :steady(1.25) }
  expect judge(against_ten([3.0, 6.0, 12.0, 48.0]) + crowd, Settings {}).verdict == :unsteady
}

test "a factor at the limit is applied, and one beyond it isn't" {
  (gauge_mm, radar_mm, verdict) = each(
    (30.0, 10.0, Verdict.steady(3.0)),
    (10.0, 30.0, :steady(1.0 / 3.0)),
    (30.01, 10.0, :beyond_limit(30.01 / 10.0)),
    (10.0, 30.01, :beyond_limit(10.0 / 30.01)),
  )

  pairs = List.filled_by(each(5, 6), gate => pair_in(gate, gauge_mm, radar_mm))
  expect judge(pairs, Settings {}).verdict == verdict
}

test "too few gauges, and then too little agreement, come before the limit" {
  expect verdict_on([9999.0; 4]) == :too_few
  expect verdict_on([100.0, 200.0, 400.0, 800.0, 1600.0]) == :unsteady
}

test "a correction lies among the ratios, in whatever order they come" (amounts: List<u8>) {
  pairs = against_ten(amounts.map(amount => F64(amount)))
  settings = Settings { least_wet_gauges: 2, most_factor: 100.0 }
  bias = judge(pairs, settings)
  expect judge(pairs.reversed(), settings) == bias
  if bias.verdict is :steady(factor) {
    expect pairs.any(pair => 0.0 < pair.ratio() <= factor)
      and pairs.any(pair => pair.ratio() >= factor)
  }
}

test "no amount is corrected by more than the limit" (amounts: List<u16>, tenths: u8) {
  most_factor = 1.0 + F64(tenths) / 10.0
  pairs = against_ten(amounts.map(amount => F64(amount)))
  mm = judge(pairs, Settings { least_wet_gauges: 1, most_factor }).correct(8.0)
  expect 8.0 / most_factor <= mm <= 8.0 * most_factor
}
