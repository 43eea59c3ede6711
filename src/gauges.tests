const header = "name,latitude,longitude,mm\n"

test "a blank reading is missing, and isn't 0" {
  expect parse(header + "Colaba, 18.9, 72.8, 0\nSion,19,72.9,\n") == [
    Gauge { name: "Colaba", latitude: 18.9, longitude: 72.8, mm: 0.0 },
    Gauge { name: "Sion", latitude: 19.0, longitude: 72.9, mm: none },
  ]
}

test "impossible numbers are refused" {
  row = each("a,0,0,-999", "a,0,0,NaN", "a,0,0,inf", "a,91,0,1", "a,0,181,1", "a,,0,1")
  expect parse(header + row) fails csv.RecordError { line: 2, .. }
}

test "a gauge can't be listed twice" {
  expect parse(header + "a,0,0,1\nb,0,0,1\na ,0,0,1\n") fails ListedTwice { name: "a" }
}

test "nor can it with its name typed another way" {
  again = each("PONDICHÉRY", "Pondiche\u{301}ry", "Pondichéry\u{a0}")
  expect parse(header + "Pondichéry,0,0,1\n{again},0,0,1\n") fails ListedTwice { .. }
}

// One cell out to 30 km, with rain at 8 mm an hour for some of an hour, and the rest set aside.
fn compared(
  latitude: F64,
  mm: Reading?,
  rain_seconds: u32,
  lost_hail: Bool = false,
  outage: Seconds = 0,
) -> Comparison {
  found = CellTotals {
    mm: 8.0 * F64(rain_seconds) / 3600.0,
    observed: rain_seconds,
    set_aside: 3600 - rain_seconds,
    lost_hail,
    raining: rain_seconds,
  }

  grid = Grid { rays: 1, gates: 1, gate_cm: 3_000_000 }
  gauge = Gauge { name: "a", latitude, longitude: 0.0, mm }
  cell = gauge.cell(Place { latitude: 0.0, longitude: 0.0 }, grid)
  gauge.compare(
    cell.map(own => Above { cell: own, totals: found }),
    Period { from: 0, length: 3600 },
    outage,
    bias.Settings {},
  )
}

test "a gauge is paired only if it has a reading, and the radar watched it" {
  pair = Pair { cell: Cell { ray: 0, gate: 0 }, gauge_mm: 9.0, radar_mm: 8.0 }
  expect compared(0.1, 9.0, each(3240, 3600)) == :paired(pair)
  expect compared(0.1, 9.0, each(0, 3239)) == :unobserved
  expect compared(0.3, 9.0, 3600) == :out_of_range
  expect compared(0.1, none, 3600) == :no_reading
}

test "a gauge is under hail only if nothing else rules it out" {
  expect compared(0.1, each(0.0, 9.0), each(3240, 3599), lost_hail: true) == :under_hail
  expect compared(0.1, 9.0, 3239, lost_hail: true) == :unobserved
  expect compared(0.3, 9.0, 3599, lost_hail: true) == :out_of_range
  expect compared(0.1, none, 3599, lost_hail: true) == :no_reading
}

test "an outage rules out only a gauge that would be wet" {
  expect compared(0.1, 9.0, 3270, outage: 327) is :paired(_)
  expect compared(0.1, each(1.0, 9.0), 3270, outage: 328) == :unobserved
  expect compared(0.1, 0.9, 3270, outage: 328) is :paired(_)
  expect compared(0.1, 9.0, 3270, lost_hail: true, outage: 328) == :under_hail
}
