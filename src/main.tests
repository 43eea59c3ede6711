// These tests, and those in end_to_end/, run the real main on a simulated machine.
import random
import server/scenarios { CommandResult, run_command, write_file }
import ./plain
import ./samples {
  clear_air, cloudburst, downpour, gap, hailstones, insects, melting_hail, moths, quarters, shower,
  steady_rain,
}
import ./shapes { box, district }
import ./site_file { Hill, SiteFile, equator_site, plain_site, write_site }
import ./sweep { Echo, Grid }
import ./windows { Peak }

// 2027-07-01T06:00:00Z
pub const start = 1_814_421_600

pub fn write_districts(features: [Text], name: Str = "districts") {
  write_file(name, `{"features": [` + features.join(",") + "]}")
}

// `seconds` is how long after the start it is. `echo_at` is given a ray and a gate.
pub fn write_sweep(name: Str, seconds: Int, grid: Grid, echo_at: fn(Int, Int) -> Echo) {
  write_file(name, samples.sweep_file(start + seconds, grid, echo_at))
}

pub fn write_gauges(rows: [Text], name: Str = "gauges") {
  write_file(name, "name,latitude,longitude,mm\n" + rows.map(row => "{row}\n").join(""))
}

pub fn contents_of(name: Str) -> List<u8> {
  scenarios.read_file_bytes(name) else panic("it was just written")
}

const mixed_rays = [
  [shower, downpour, hailstones],
  [insects, clear_air, gap],
  [clear_air, clear_air, clear_air],
  [clear_air, clear_air, shower],
]

// A radar on the equator, with three districts. The sweeps "wet" and "mixed" are from the start,
// and "dry" is from five minutes later.
pub fn with_equator(scene: fn()) {
  scenarios.run(main, autostart: false, () => {
    write_site(equator_site)
    write_sweep("mixed", 0, quarters, (ray, gate) => mixed_rays[ray][gate])
    write_sweep("wet", 0, quarters, (_, _) => shower)
    write_sweep("dry", 300, quarters, (_, _) => clear_air)
    write_districts([
      district("Town", [[box(0.01, 0.01, 0.05, 0.05)]]),
      district("Behind the hill", [[box(-0.15, 0.1, -0.1, 0.15)]]),
      district("Far, far away", [[box(1.0, 0.0, 1.2, 0.1)]]),
    ])
    scene()
  })
}

pub fn printed(lines: [Str]) -> CommandResult { CommandResult { stdout: lines.join("\n") + "\n" } }

pub fn refused(message: Str) -> CommandResult {
  CommandResult { exit_code: 2, stderr: "rainfall: {message}\n" }
}

pub const quarter_hour = "--site site --from 2027-07-01T11:30:00+05:30 --to 2027-07-01T06:15:00Z"

pub fn totals(rest: Str) -> CommandResult {
  run_command("totals {quarter_hour} --districts districts {rest}")
}

pub const totals_header =
  "district,km2,mm,uncorrected_mm,observed_percent,set_aside_percent,unseen_percent"

// Up to five gauges, each in a cell of its own where the radar finds 1.02 mm, followed by some that
// can't be used.
pub fn write_town_gauges(amounts: [F64]) {
  places = ["0.02,0.02", "-0.02,0.02", "-0.02,-0.02", "0.02,-0.02", "0.1,0.1"]
  towns = List.filled_by(amounts.size, index => "town {index},{places[index]},{amounts[index]}")
  write_gauges(towns + ["hidden,0.12,-0.12,5", "far,1,1,5", "broken,-0.1,0.1,", "=dry,-0.1,-0.1,0"])
}

// One ray of six 10 km gates.
pub const rings = Grid { rays: 1, gates: 6, gate_cm: 1_000_000 }

// An hour of steady rain on a plain, from the one sweep "rain".
pub fn with_plain(scene: fn()) {
  scenarios.run(main, autostart: false, () => {
    write_site(plain_site)
    write_districts([district("Plain", [[box(73.1, 18.9, 73.3, 19.1)]])])
    write_sweep("rain", 0, rings, (_, _) => steady_rain)
    scene()
  })
}

// Each reading has the gate that its gauge is in. No two gauges are at quite the same place.
pub fn write_readings(readings: [(Int, F64)]) {
  write_gauges(List.filled_by(readings.size, index => {
    (gate, mm) = readings[index]
    "gauge {index},{19.0 + 0.000_1 * F64(index)},{73.048 + 0.095 * F64(gate)},{mm}"
  }))
}

pub fn write_five_apart(mm: F64) { write_readings(List.filled_by(5, gate => (gate, mm))) }

pub const hour = "--site site --from 2027-07-01T06:00:00Z --to 2027-07-01T07:00:00Z"
pub const day = "--site site --from 2027-07-01T06:00:00Z --to 2027-07-02T06:00:00Z"

// Returns the plain's row, and the summary's line on the correction.
pub fn plain_totals(rest: Str) -> (Text, Text) {
  result = run_command("totals {hour} --districts districts {rest}")
  expect result.exit_code == 0
  (result.stdout.lines()[1], result.stderr.lines()[1])
}

// Rays of 9 degrees out to 20 km, which make more than one band.
pub const fine = Grid { rays: 40, gates: 1000, gate_cm: 2000 }

// A sweep of two rays, some seconds after the start.
pub fn write_halves(name: Str, seconds: Int, east: [Echo], west: [Echo]) {
  grid = Grid { rays: 2, gates: east.size, gate_cm: 1_000_000 }
  write_sweep(name, seconds, grid, (ray, gate) => {
    if ray == 0 { east[gate] } else { west[gate] }
  })
}

// "Both" is half in each ray's second gate. "West" is in one of those, and the others are in the
// east's first, second and third gates. "Most" is "Both" with less of the east. "Edge" has a little
// of the east's second gate beside its first, and "Rim" has a little of it beside its third.
pub fn with_halves(names: [Str], scene: fn()) {
  with_plain(() => {
    write_districts(names.map(name => district(name, [
      [
        match name {
          "Both" => box(72.93, 19.11, 73.07, 19.16)
          "Most" => box(72.93, 19.11, 73.05, 19.16)
          "Edge" => box(73.02, 18.97, 73.1, 19.03)
          "Rim" => box(73.1855, 18.97, 73.27, 19.03)
          "West" => box(72.83, 18.97, 72.89, 19.03)
          "Near" => box(73.02, 18.97, 73.08, 19.03)
          "East" => box(73.11, 18.97, 73.17, 19.03)
          "Far" => box(73.21, 18.97, 73.27, 19.03)
          else => panic("there's no district {name}")
        },
      ],
    ])))

    scene()
  })
}

// The period is from 06:00 until a later time of that day.
pub fn run_peaks(until: Str, rest: Str) -> CommandResult {
  period = "--from 2027-07-01T06:00:00Z --to 2027-07-01T{until}Z"
  run_command("peaks --site site --districts districts {period} {rest}")
}

pub fn peak_rows(until: Str, rest: Str) -> List<Text> {
  result = run_peaks(until, rest)
  expect result.exit_code == 0
  expect result.stdout.lines()[0]
    == "district,km2,verdict,over_km2,under_km2,unknown_km2,"
      + "peak_mm,peak_latitude,peak_longitude,reached_at"
  result.stdout.lines()[1..].map(row => Text(row))
}

test "peaks finds a storm that straddles the hour, if the window is long enough" with scenarios {
  with_halves(["Both", "West", "Near"], () => {
    write_halves("a", 0, [clear_air, clear_air], [clear_air, clear_air])
    write_halves("b", 1800, [clear_air, cloudburst], [clear_air, steady_rain])
    write_halves("c", 5400, [clear_air, clear_air], [clear_air, clear_air])
    expect peak_rows("08:00:00", "--mm 100 --minutes 60 a b c") == [
      "Both,81.5,over,40.8,40.8,0.0,123.10,19.000,73.142,2027-07-01T07:18:45Z",
      "West,42.0,under,0.0,42.0,0.0,7.84,19.000,72.858,",
      "Near,42.0,under,0.0,42.0,0.0,,,,",
    ]
    expect peak_rows("08:00:00", "--mm 100 --minutes 30 c a b") == [
      "Both,81.5,under,0.0,81.5,0.0,61.55,19.000,73.142,",
      "West,42.0,under,0.0,42.0,0.0,3.92,19.000,72.858,",
      "Near,42.0,under,0.0,42.0,0.0,,,,",
    ]
  })
}

test "peaks compares depths as they're printed, and counts no rain before --from" with scenarios {
  with_halves(["Both", "West"], () => {
    write_halves("a", -1200, [clear_air, steady_rain], [clear_air, steady_rain])
    expect peak_rows("06:25:00", "--mm 3.27 a") == [
      "Both,81.5,over,81.5,0.0,0.0,3.27,19.000,73.142,2027-07-01T06:24:59Z",
      "West,42.0,over,42.0,0.0,0.0,3.27,19.000,72.858,2027-07-01T06:24:59Z",
    ]
  })
}

test "ground isn't under if it missed too much, or might be over with the rest" with scenarios {
  with_halves(["Near", "East", "West", "Far"], () => {
    write_halves("a", 0, [clear_air, steady_rain, clear_air], [clear_air, clear_air, clear_air])
    write_halves("b", 1500, [moths, moths, clear_air], [clear_air, moths, clear_air])
    write_halves("c", 1860, [clear_air, steady_rain, clear_air], [clear_air, moths, clear_air])
    write_halves("d", 1861, [clear_air, steady_rain, clear_air], [clear_air, clear_air, clear_air])
    expect peak_rows("07:00:00", "--mm 7.5 a b c d") == [
      "Near,42.0,under,0.0,42.0,0.0,,,,",
      "East,42.0,unknown,0.0,0.0,42.0,7.06,19.000,73.142,",
      "West,42.0,unknown,0.0,0.0,42.0,,,,",
      "Far,42.0,under,0.0,42.0,0.0,,,,",
    ]
  })
}

test "a short outage leaves an hour's peak unknown, unless it's over" with scenarios {
  with_halves(["Both", "West"], () => {
    write_site(SiteFile { ..plain_site, sweep_holds_seconds: 6600 })
    write_halves("a", 0, [clear_air, clear_air], [clear_air, clear_air])
    write_halves("b", 7200, [clear_air, cloudburst], [clear_air, clear_air])
    expect peak_rows("09:00:00", "--mm 100 --minutes 60 a b") == [
      "Both,81.5,over,40.8,0.0,40.8,123.10,19.000,73.142,2027-07-01T08:48:45Z",
      "West,42.0,unknown,0.0,0.0,42.0,,,,",
    ]
  })
}

test "ground that had hail, or is blocked or out of range, is never under" with scenarios {
  with_halves(["Near", "Both", "West", "Far"], () => {
    write_site(SiteFile {
      ..plain_site,
      blocked: [Hill { from_deg: 180, to_deg: 360, beyond_km: 10.0 }],
    })

    write_halves("a", 0, [clear_air, cloudburst], [clear_air, clear_air])
    write_halves("b", 1200, [melting_hail; 2], [clear_air, clear_air])
    write_halves("c", 1500, [clear_air, cloudburst], [clear_air, clear_air])
    expect peak_rows("07:00:00", "--mm 100 a b c") == [
      "Near,42.0,unknown,0.0,0.0,42.0,,,,",
      "Both,81.5,over,40.8,0.0,40.8,112.84,19.000,73.142,2027-07-01T06:53:45Z",
      "West,42.0,unknown,0.0,0.0,42.0,,,,",
      "Far,42.0,unknown,0.0,0.0,42.0,,,,",
    ]
  })
}

// An hour of cloudburst in the east's second gate, with steady rain all round it.
fn write_cloudburst() {
  write_halves("a", 0, [steady_rain, cloudburst, steady_rain], [steady_rain; 3])
}

test "--least-km2 doesn't flag a district for a speck, which can still be seen" with scenarios {
  with_halves(["Edge", "East", "West"], () => {
    write_cloudburst()
    others: List<Text> = [
      "East,42.0,over,42.0,0.0,0.0,123.10,19.000,73.142,2027-07-01T06:48:45Z",
      "West,42.0,under,0.0,42.0,0.0,7.84,19.000,72.858,",
    ]

    expect peak_rows("07:00:00", "--mm 100 --least-km2 5 a")
      == ["Edge,55.9,under,4.8,51.2,0.0,123.10,19.000,73.142,"] + others
    expect peak_rows("07:00:00", "--mm 100 a")
      == ["Edge,55.9,over,4.8,51.2,0.0,123.10,19.000,73.142,2027-07-01T06:48:45Z"] + others
  })
}

test "exactly --least-km2 is no speck" with scenarios {
  with_halves(["Edge"], () => {
    write_cloudburst()
    expect peak_rows("07:00:00", "--mm 50 --minutes 30 --least-km2 4.8 a")
      == ["Edge,55.9,over,4.8,51.2,0.0,61.55,19.000,73.142,2027-07-01T06:24:23Z"]
    expect peak_rows("07:00:00", "--mm 50 --minutes 30 --least-km2 4.9 a")
      == ["Edge,55.9,under,4.8,51.2,0.0,61.55,19.000,73.142,"]
  })
}

test "half of a district is no speck" with scenarios {
  with_halves(["East", "Both", "Most"], () => {
    write_cloudburst()
    expect peak_rows("07:00:00", "--mm 100 --minutes 60 --least-km2 50 a") == [
      "East,42.0,over,42.0,0.0,0.0,123.10,19.000,73.142,2027-07-01T06:48:45Z",
      "Both,81.5,over,40.8,40.8,0.0,123.10,19.000,73.142,2027-07-01T06:48:45Z",
      "Most,69.9,under,29.1,40.8,0.0,123.10,19.000,73.142,",
    ]
  })
}

test "a district with a speck is unknown if the rest of it is" with scenarios {
  with_halves(["Edge", "Rim"], () => {
    write_halves("a", 0, [steady_rain, cloudburst, moths], [steady_rain; 3])
    expect peak_rows("07:00:00", "--mm 100 --least-km2 5 a") == [
      "Edge,55.9,under,4.8,51.2,0.0,123.10,19.000,73.142,",
      "Rim,59.1,unknown,2.5,0.0,56.6,123.10,19.000,73.142,",
    ]
  })
}

test "a speck that had hail set aside, or was missed too long, isn't called under" with scenarios {
  (echo, seconds, verdict) =
    each((hailstones, 1, "unknown"), (gap, 361, "unknown"), (gap, 360, "under"))
  with_halves(["Edge"], () => {
    write_halves("a", 0, [clear_air, cloudburst], [clear_air, clear_air])
    write_halves("b", 1800, [clear_air, echo], [clear_air, clear_air])
    write_halves("c", 1800 + seconds, [clear_air, clear_air], [clear_air, clear_air])
    expect peak_rows("07:00:00", "--mm 50 --least-km2 5 a b c")
      == ["Edge,55.9,{verdict},4.8,51.2,0.0,61.55,19.000,73.142,"]
  })
}

// Each sweep's time from the start, and its echoes in the east's two gates and then the west's.
type Drawn = (Int, List<Echo>)

fn plain_seconds(sweeps: [Drawn], cell: Int, holds: Int, has_hail: Bool) -> List<plain.Second> {
  converter = rates.Converter(if has_hail { samples.formulas_with_hail } else { samples.formulas })
  List.filled_by(300, second => {
    latest = sweeps.last_where(sweep => sweep.0 <= second < sweep.0 + holds)
    echo = latest.map(sweep => sweep.1[cell]) else gap
    class = plain.class(echo)
    is_observed = class is :rain | :dry or (class is :hail and has_hail)
    plain.Second {
      rate: if is_observed { F64(converter.rate(class, echo)) } else { none },
      is_lost_hail: class is :hail and not has_hail,
    }
  })
}

test "peaks matches the plain version" (seed: u32, has_hail: Bool) with scenarios {
  set_time_limit(120s)
  var rng = random.new(seed), sweeps = List<Drawn>(), time = -rng.below(90)
  echoes = [clear_air, steady_rain, shower, downpour, cloudburst]
  others = [hailstones, insects, gap]
  while time < 320 {
    // Only the short sweeps have cells that may not be observed, so that some ground is under.
    is_short = rng.below(4) == 0
    sweeps.push(
      (
        time,
        List.filled_by(4, _ => {
          if is_short and rng.below(3) == 0 { others[rng.below(3)] } else { echoes[rng.below(5)] }
        }),
      )
    )

    time += 1 + rng.below(if is_short { 9 } else { 70 })
  }

  (holds, minutes) = (55 + rng.below(30), 1 + rng.below(5))
  threshold = 1 + rng.below(200 * minutes)
  wanted = [1, 3].map(cell => {
    plain.peak(plain_seconds(sweeps, cell, holds, has_hail), threshold, 60 * minutes)
  })

  // These are in tenths, and on both sides of the 29.1 km2 that "Most" has in the east.
  least = [1, 291, 292, 1_000_000][rng.below(4)]
  with_halves(["East", "West", "Both", "Most"], () => {
    write_site(SiteFile { ..plain_site, has_hail_formula: has_hail, sweep_holds_seconds: holds })
    for index, (at, found) in sweeps { write_halves("s{index}", at, found[..2], found[2..]) }
    files = List.filled_by(sweeps.size, index => "s{index}").join(" ")
    rest = "--mm {Threshold.units(threshold)} --minutes {minutes} {files}"
    expect peak_rows("06:05:00", rest) == plain_rows(wanted[0], wanted[1], 0)
    expect peak_rows("06:05:00", "--least-km2 {tenths(least)} {rest}")
      == plain_rows(wanted[0], wanted[1], least)
  })
}

fn tenths(count: Int) -> Text { "{count / 10}.{count % 10}" }

fn plain_rows(east: Peak, west: Peak, least: Int) -> List<Text> {
  [
    plain_row("East", [(east, 4196, "73.142")], least),
    plain_row("West", [(west, 4196, "72.858")], least),
    plain_row("Both", [(east, 4076, "73.142"), (west, 4076, "72.858")], least),
    plain_row("Most", [(east, 2911, "73.142"), (west, 4076, "72.858")], least),
  ]
}

// Each cell comes with the district's area in it, and the longitude of its middle. Those areas
// are in hundredths of a km2, and `least` is in tenths.
fn plain_row(name: Str, cells: [(Peak, Int, Str)], least: Int) -> Text {
  var km2 = [0; 3], most = 0, peak = ",,", first: u32? = none
  for (found, area, longitude) in cells {
    km2[
      match found.verdict {
        :over(_) => 0
        :under => 1
        :unknown => 2
      }
    ] += area
    if found.verdict is :over(at) { first = min(first else at, at) }
    if found.hundredths > most {
      most = Int(found.hundredths)
      peak = "{Threshold.units(most)},19.000,{longitude}"
    }
  }

  whole = (cells.sum(cell => cell.1) + 5) / 10
  for edit area in km2 { area = (area + 5) / 10 }
  if km2[0] < least and 2 * km2[0] < whole { first = none }
  is_unknown = km2[2] > 0 or cells.any(cell => cell.0.has_gap)
  verdict = if first is not none { "over" } else if is_unknown { "unknown" } else { "under" }
  reached = first.map(at => "2027-07-01T06:0{at / 60}:{Int(at % 60).zero_pad(2)}Z") else ""
  "{name},{tenths(whole)},{verdict},{km2.map(area => tenths(area)).join(",")},{peak},{reached}"
}

test "a place may be negative, but never -0.000, and a name is written as in totals"
    with scenarios {
  with_equator(() => {
    names = ["West", "West, far", "=West"]
    write_districts(names.map(name => district(name, [[box(-0.05, -0.01, -0.01, 0.01)]])))
    write_halves("a", 0, [clear_air], [shower])
    write_site(SiteFile { ..equator_site, latitude: -0.000_1 })
    expect peak_rows("06:05:00", "--mm 5 a") == [
      "West,9.8,under,0.0,9.8,0.0,1.02,0.000,-0.045,",
      `"West, far",9.8,under,0.0,9.8,0.0,1.02,0.000,-0.045,`,
      `"'=West","9.8","under","0.0","9.8","0.0","1.02","0.000","-0.045",""`,
    ]
  })
}

test "with no sweep in the period, all the ground is unknown" with scenarios {
  with_halves(["Both"], () => {
    write_halves("late", 3600, [cloudburst; 2], [cloudburst; 2])
    expect peak_rows("07:00:00", "--mm 1 late") == ["Both,81.5,unknown,0.0,0.0,81.5,,,,"]
  })
}

test "a corrected rate that's too large to count is refused" with scenarios {
  with_halves(["East"], () => {
    write_site(SiteFile {
      ..plain_site,
      flat_drops: `"a": 10, "b": 2, "c": 10`,
      bias: `"least_wet_gauges": 1, "most_factor": 1000`,
    })

    write_halves("a", 0, [shower, samples.echo(5500, 590, 990)], [clear_air, clear_air])
    expect peak_rows("07:00:00", "--mm 100 a")[0].ends_with(",2027-07-01T06:00:01Z")
    write_readings([(0, 1220.0)])
    expect run_peaks("07:00:00", "--mm 100 --gauges gauges a")
      == refused("a corrected rate is over 10^19 mm an hour")
  })
}
