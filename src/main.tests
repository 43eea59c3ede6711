// What the tests in end_to_end/ share. They run the real main on a simulated machine.
import server/scenarios { CommandResult, run_command, write_file }
import ./samples { clear_air, downpour, gap, hailstones, insects, quarters, shower, steady_rain }
import ./shapes { Ring, box, district }
import ./site_file { equator_site, plain_site, write_site }
import ./sweep { Echo, Grid }

// 2027-07-01T06:00:00Z
pub const start = 1_814_421_600

pub const quarter_hour = "--site site --from 2027-07-01T11:30:00+05:30 --to 2027-07-01T06:15:00Z"
pub const hour = "--site site --from 2027-07-01T06:00:00Z --to 2027-07-01T07:00:00Z"
pub const day = "--site site --from 2027-07-01T06:00:00Z --to 2027-07-02T06:00:00Z"

// One ray of six 10 km gates.
pub const rings = Grid { rays: 1, gates: 6, gate_cm: 1_000_000 }

// Rays of 9 degrees out to 20 km, which make more than one band.
pub const fine = Grid { rays: 40, gates: 1000, gate_cm: 2000 }

// `seconds` is how long after the start it is. `echo_at` is given a ray and a gate.
pub fn write_sweep(name: Str, seconds: Int, grid: Grid, echo_at: fn(Int, Int) -> Echo) {
  write_file(name, samples.sweep_file(start + seconds, grid, echo_at))
}

// A sweep of two rays, some seconds after the start.
pub fn write_halves(name: Str, seconds: Int, east: [Echo], west: [Echo]) {
  grid = Grid { rays: 2, gates: east.size, gate_cm: 1_000_000 }
  write_sweep(name, seconds, grid, (ray, gate) => {
    if ray == 0 { east[gate] } else { west[gate] }
  })
}

pub fn write_districts(features: [Text], name: Str = "districts") {
  write_file(name, `{"features": [` + features.join(",") + "]}")
}

pub fn write_gauges(rows: [Text], name: Str = "gauges") {
  write_file(name, "name,latitude,longitude,mm\n" + rows.map(row => "{row}\n").join(""))
}

// Up to five gauges, each in a cell of its own where the radar finds 1.02 mm, followed by some that
// can't be used.
pub fn write_town_gauges(amounts: [F64]) {
  places = ["0.02,0.02", "-0.02,0.02", "-0.02,-0.02", "0.02,-0.02", "0.1,0.1"]
  towns = List.filled_by(amounts.size, index => "town {index},{places[index]},{amounts[index]}")
  write_gauges(towns + ["hidden,0.12,-0.12,5", "far,1,1,5", "broken,-0.1,0.1,", "=dry,-0.1,-0.1,0"])
}

// Each reading has the gate that its gauge is in. No two gauges are at quite the same place.
pub fn write_readings(readings: [(Int, F64)]) {
  write_gauges(List.filled_by(readings.size, index => {
    (gate, mm) = readings[index]
    "gauge {index},{19.0 + 0.000_1 * F64(index)},{73.048 + 0.095 * F64(gate)},{mm}"
  }))
}

pub fn write_five_apart(mm: F64) { write_readings(List.filled_by(5, gate => (gate, mm))) }

pub fn contents_of(name: Str) -> List<u8> {
  scenarios.read_file_bytes(name) else panic("it was just written")
}

const mixed_rays = [
  [shower, downpour, hailstones],
  [insects, clear_air, gap],
  [clear_air, clear_air, clear_air],
  [clear_air, clear_air, shower],
]

// A radar on the equator, with three districts. The sweeps "wet" and "mixed" are from the start,
// and "dry" is from five minutes later.
pub fn with_equator(scene: fn()) {
  scenarios.run(main, autostart: false, () => {
    write_site(equator_site)
    write_sweep("mixed", 0, quarters, (ray, gate) => mixed_rays[ray][gate])
    write_sweep("wet", 0, quarters, (_, _) => shower)
    write_sweep("dry", 300, quarters, (_, _) => clear_air)
    write_districts([
      district("Town", [[box(0.01, 0.01, 0.05, 0.05)]]),
      district("Behind the hill", [[box(-0.15, 0.1, -0.1, 0.15)]]),
      district("Far, far away", [[box(1.0, 0.0, 1.2, 0.1)]]),
    ])
    scene()
  })
}

// An hour of steady rain on a plain, from the one sweep "rain".
pub fn with_plain(scene: fn()) {
  scenarios.run(main, autostart: false, () => {
    write_site(plain_site)
    write_districts([district("Plain", [[box(73.1, 18.9, 73.3, 19.1)]])])
    write_sweep("rain", 0, rings, (_, _) => steady_rain)
    scene()
  })
}

// "Both" is half in each ray's second gate. "West" is in one of those, and the others are in the
// east's first, second and third gates. "Most" is "Both" with less of the east. "Edge" has a little
// of the east's second gate beside its first, and "Rim" has a little of it beside its third.
fn box_named(name: Str) -> Ring {
  match name {
    "Both" => box(72.93, 19.11, 73.07, 19.16)
    "Most" => box(72.93, 19.11, 73.05, 19.16)
    "Edge" => box(73.02, 18.97, 73.1, 19.03)
    "Rim" => box(73.1855, 18.97, 73.27, 19.03)
    "West" => box(72.83, 18.97, 72.89, 19.03)
    "Near" => box(73.02, 18.97, 73.08, 19.03)
    "East" => box(73.11, 18.97, 73.17, 19.03)
    "Far" => box(73.21, 18.97, 73.27, 19.03)
    else => panic("there's no district {name}")
  }
}

// The plain, with some of the districts that suit the sweeps of `write_halves`.
pub fn with_halves(names: [Str], scene: fn()) {
  with_plain(() => {
    write_districts(names.map(name => district(name, [[box_named(name)]])))
    scene()
  })
}

pub fn printed(lines: [Str]) -> CommandResult { CommandResult { stdout: lines.join("\n") + "\n" } }

pub fn refused(message: Str) -> CommandResult {
  CommandResult { exit_code: 2, stderr: "rainfall: {message}\n" }
}

pub const totals_header =
  "district,km2,mm,uncorrected_mm,observed_percent,set_aside_percent,unseen_percent"

pub fn totals(rest: Str) -> CommandResult {
  run_command("totals {quarter_hour} --districts districts {rest}")
}

// Returns the plain's row, and the summary's line on the correction.
pub fn plain_totals(rest: Str) -> (Text, Text) {
  result = run_command("totals {hour} --districts districts {rest}")
  expect result.exit_code == 0
  (result.stdout.lines()[1], result.stderr.lines()[1])
}

// The period is from 06:00 until a later time of that day.
pub fn run_peaks(until: Str, rest: Str) -> CommandResult {
  period = "--from 2027-07-01T06:00:00Z --to 2027-07-01T{until}Z"
  run_command("peaks --site site --districts districts {period} {rest}")
}

pub fn peak_rows(until: Str, rest: Str) -> List<Text> {
  result = run_peaks(until, rest)
  expect result.exit_code == 0
  expect result.stdout.lines()[0]
    == "district,km2,verdict,over_km2,under_km2,unknown_km2,"
      + "peak_mm,peak_latitude,peak_longitude,reached_at"
  result.stdout.lines()[1..].map(row => Text(row))
}
