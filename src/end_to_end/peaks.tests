// Where and when heavy rain fell, and when a district may be called under.
import random
import server/scenarios
import /src/main {
  peak_rows, refused, run_peaks, with_equator, with_halves, with_plain, write_districts,
  write_halves, write_readings,
}
import /src/plain
import /src/rates
import /src/samples {
  clear_air, cloudburst, downpour, gap, hailstones, insects, melting_hail, moths, shower,
  steady_rain,
}
import /src/shapes { box, district }
import /src/site_file { Hill, SiteFile, equator_site, plain_site, write_site }
import /src/sweep { Echo }
import /src/windows { Peak, Threshold }

test "peaks finds a storm that straddles the hour, if the window is long enough" with scenarios {
  with_halves(["Both", "West", "Near"], () => {
    write_halves("a", 0, [clear_air, clear_air], [clear_air, clear_air])
    write_halves("b", 1800, [clear_air, cloudburst], [clear_air, steady_rain])
    write_halves("c", 5400, [clear_air, clear_air], [clear_air, clear_air])
    expect peak_rows("08:00:00", "--mm 100 --minutes 60 a b c") == [
      "Both,81.5,over,40.8,40.8,0.0,123.10,19.000,73.142,2027-07-01T07:18:45Z",
      "West,42.0,under,0.0,42.0,0.0,7.84,19.000,72.858,",
      "Near,42.0,under,0.0,42.0,0.0,,,,",
    ]
    expect peak_rows("08:00:00", "--mm 100 --minutes 30 c a b") == [
      "Both,81.5,under,0.0,81.5,0.0,61.55,19.000,73.142,",
      "West,42.0,under,0.0,42.0,0.0,3.92,19.000,72.858,",
      "Near,42.0,under,0.0,42.0,0.0,,,,",
    ]
  })
}

test "peaks compares depths as they're printed, and counts no rain before --from" with scenarios {
  with_halves(["Both", "West"], () => {
    write_halves("a", -1200, [clear_air, steady_rain], [clear_air, steady_rain])
    expect peak_rows("06:25:00", "--mm 3.27 a") == [
      "Both,81.5,over,81.5,0.0,0.0,3.27,19.000,73.142,2027-07-01T06:24:59Z",
      "West,42.0,over,42.0,0.0,0.0,3.27,19.000,72.858,2027-07-01T06:24:59Z",
    ]
  })
}

test "ground isn't under if it missed too much, or might be over with the rest" with scenarios {
  with_halves(["Near", "East", "West", "Far"], () => {
    write_halves("a", 0, [clear_air, steady_rain, clear_air], [clear_air, clear_air, clear_air])
    write_halves("b", 1500, [moths, moths, clear_air], [clear_air, moths, clear_air])
    write_halves("c", 1860, [clear_air, steady_rain, clear_air], [clear_air, moths, clear_air])
    write_halves("d", 1861, [clear_air, steady_rain, clear_air], [clear_air, clear_air, clear_air])
    expect peak_rows("07:00:00", "--mm 7.5 a b c d") == [
      "Near,42.0,under,0.0,42.0,0.0,,,,",
      "East,42.0,unknown,0.0,0.0,42.0,7.06,19.000,73.142,",
      "West,42.0,unknown,0.0,0.0,42.0,,,,",
      "Far,42.0,under,0.0,42.0,0.0,,,,",
    ]
  })
}

test "a short outage leaves an hour's peak unknown, unless it's over" with scenarios {
  with_halves(["Both", "West"], () => {
    write_site(SiteFile { ..plain_site, sweep_holds_seconds: 6600 })
    write_halves("a", 0, [clear_air, clear_air], [clear_air, clear_air])
    write_halves("b", 7200, [clear_air, cloudburst], [clear_air, clear_air])
    expect peak_rows("09:00:00", "--mm 100 --minutes 60 a b") == [
      "Both,81.5,over,40.8,0.0,40.8,123.10,19.000,73.142,2027-07-01T08:48:45Z",
      "West,42.0,unknown,0.0,0.0,42.0,,,,",
    ]
  })
}

test "ground that had hail, or is blocked or out of range, is never under" with scenarios {
  with_halves(["Near", "Both", "West", "Far"], () => {
    write_site(SiteFile {
      ..plain_site,
      blocked: [Hill { from_deg: 180, to_deg: 360, beyond_km: 10.0 }],
    })

    write_halves("a", 0, [clear_air, cloudburst], [clear_air, clear_air])
    write_halves("b", 1200, [melting_hail; 2], [clear_air, clear_air])
    write_halves("c", 1500, [clear_air, cloudburst], [clear_air, clear_air])
    expect peak_rows("07:00:00", "--mm 100 a b c") == [
      "Near,42.0,unknown,0.0,0.0,42.0,,,,",
      "Both,81.5,over,40.8,0.0,40.8,112.84,19.000,73.142,2027-07-01T06:53:45Z",
      "West,42.0,unknown,0.0,0.0,42.0,,,,",
      "Far,42.0,unknown,0.0,0.0,42.0,,,,",
    ]
  })
}

test "with no sweep in the period, all the ground is unknown" with scenarios {
  with_halves(["Both"], () => {
    write_halves("late", 3600, [cloudburst; 2], [cloudburst; 2])
    expect peak_rows("07:00:00", "--mm 1 late") == ["Both,81.5,unknown,0.0,0.0,81.5,,,,"]
  })
}

test "a place may be negative, but never -0.000, and a name is written as in totals"
    with scenarios {
  with_equator(() => {
    names = ["West", "West, far", "=West"]
    write_districts(names.map(name => district(name, [[box(-0.05, -0.01, -0.01, 0.01)]])))
    write_halves("a", 0, [clear_air], [shower])
    write_site(SiteFile { ..equator_site, latitude: -0.000_1 })
    expect peak_rows("06:05:00", "--mm 5 a") == [
      "West,9.8,under,0.0,9.8,0.0,1.02,0.000,-0.045,",
      `"West, far",9.8,under,0.0,9.8,0.0,1.02,0.000,-0.045,`,
      `"'=West","9.8","under","0.0","9.8","0.0","1.02","0.000","-0.045",""`,
    ]
  })
}

test "that holds south of the equator too" with scenarios {
  with_plain(() => {
    write_site(SiteFile { ..plain_site, latitude: -19.0, longitude: -73.0 })
    port_box = box(-73.17, -19.03, -73.108_5, -18.97)
    write_districts(["Port", "Port, old", "=Port"].map(name => district(name, [[port_box]])))
    write_halves("a", 0, [clear_air; 4], [steady_rain; 4])
    expect peak_rows("07:00:00", "--mm 5 a") == [
      "Port,43.0,over,43.0,0.0,0.0,7.84,-19.000,-73.142,2027-07-01T06:38:14Z",
      `"Port, old",43.0,over,43.0,0.0,0.0,7.84,-19.000,-73.142,2027-07-01T06:38:14Z`,
      `"'=Port","43.0","over","43.0","0.0","0.0","7.84","-19.000","-73.142","2027-07-01T06:38:14Z"`,
    ]
  })
}

test "a name alone decides whether its whole row is quoted" with scenarios {
  (name, start) = each(
    ("Port-Sud", "Port-Sud,43.0,over,"),
    ("Puertó", "Puertó,43.0,over,"),
    ("", ",43.0,over,"),
    ("Port -1", `"Port -1","43.0","over",`),
    ("port@sea", `"port@sea","43.0","over",`),
    ("(Port)", `"(Port)","43.0","over",`),
  )

  with_plain(() => {
    (latitude, longitude) = each((-19.0, -73.0), (19.0, 73.0))
    write_site(SiteFile { ..plain_site, latitude, longitude })
    port_box = box(longitude + 0.108_5, latitude - 0.03, longitude + 0.17, latitude + 0.03)
    write_districts([district(name, [[port_box]])])
    expect peak_rows("07:00:00", "--mm 5 rain")[0].starts_with(start)
  })
}

test "a corrected rate that's too large to count is refused" with scenarios {
  with_halves(["East"], () => {
    write_site(SiteFile {
      ..plain_site,
      flat_drops: `"a": 10, "b": 2, "c": 10`,
      bias: `"least_wet_gauges": 1, "most_factor": 1000`,
    })

    write_halves("a", 0, [shower, samples.echo(5500, 590, 990)], [clear_air, clear_air])
    expect peak_rows("07:00:00", "--mm 100 a")[0].ends_with(",2027-07-01T06:00:01Z")
    write_readings([(0, 1220.0)])
    expect run_peaks("07:00:00", "--mm 100 --gauges gauges a")
      == refused("a corrected rate is over 10^19 mm an hour")
  })
}

// Each sweep's time from the start, and its echoes in the east's two gates and then the west's.
type Drawn = (Int, List<Echo>)

fn plain_seconds(sweeps: [Drawn], cell: Int, holds: Int, has_hail: Bool) -> List<plain.Second> {
  converter = rates.Converter(if has_hail { samples.formulas_with_hail } else { samples.formulas })
  List.filled_by(300, second => {
    latest = sweeps.last_where(sweep => sweep.0 <= second < sweep.0 + holds)
    echo = latest.map(sweep => sweep.1[cell]) else gap
    class = plain.class(echo)
    is_observed = class is :rain | :dry or (class is :hail and has_hail)
    plain.Second {
      rate: if is_observed { F64(converter.rate(class, echo)) } else { none },
      is_lost_hail: class is :hail and not has_hail,
    }
  })
}

test "peaks matches the plain version" (seed: u32, has_hail: Bool) with scenarios {
  set_time_limit(120s)
  var rng = random.new(seed), sweeps = List<Drawn>(), time = -rng.below(90)
  echoes = [clear_air, steady_rain, shower, downpour, cloudburst]
  others = [hailstones, insects, gap]
  while time < 320 {
    // Only the short sweeps have cells that may not be observed, so that some ground is under.
    is_short = rng.below(4) == 0
    sweeps.push(
      (
        time,
        List.filled_by(4, _ => {
          if is_short and rng.below(3) == 0 { others[rng.below(3)] } else { echoes[rng.below(5)] }
        }),
      )
    )

    time += 1 + rng.below(if is_short { 9 } else { 70 })
  }

  (holds, minutes) = (55 + rng.below(30), 1 + rng.below(5))
  threshold = 1 + rng.below(200 * minutes)
  wanted = [1, 3].map(cell => {
    plain.peak(plain_seconds(sweeps, cell, holds, has_hail), threshold, 60 * minutes)
  })

  // These are in tenths, and on both sides of the 29.1 km2 that "Most" has in the east.
  least = [1, 291, 292, 1_000_000][rng.below(4)]
  with_halves(["East", "West", "Both", "Most"], () => {
    write_site(SiteFile { ..plain_site, has_hail_formula: has_hail, sweep_holds_seconds: holds })
    for index, (at, found) in sweeps { write_halves("s{index}", at, found[..2], found[2..]) }
    files = List.filled_by(sweeps.size, index => "s{index}").join(" ")
    rest = "--mm {Threshold.units(threshold)} --minutes {minutes} {files}"
    expect peak_rows("06:05:00", rest) == plain_rows(wanted[0], wanted[1], 0)
    expect peak_rows("06:05:00", "--least-km2 {tenths(least)} {rest}")
      == plain_rows(wanted[0], wanted[1], least)
  })
}

fn tenths(count: Int) -> Text { "{count / 10}.{count % 10}" }

fn plain_rows(east: Peak, west: Peak, least: Int) -> List<Text> {
  [
    plain_row("East", [(east, 4196, "73.142")], least),
    plain_row("West", [(west, 4196, "72.858")], least),
    plain_row("Both", [(east, 4076, "73.142"), (west, 4076, "72.858")], least),
    plain_row("Most", [(east, 2911, "73.142"), (west, 4076, "72.858")], least),
  ]
}

// Each cell comes with the district's area in it, and the longitude of its middle. Those areas
// are in hundredths of a km2, and `least` is in tenths.
fn plain_row(name: Str, cells: [(Peak, Int, Str)], least: Int) -> Text {
  var km2 = [0; 3], most = 0, peak = ",,", first: u32? = none
  for (found, area, longitude) in cells {
    km2[
      match found.verdict {
        :over(_) => 0
        :under => 1
        :unknown => 2
      }
    ] += area
    if found.verdict is :over(at) { first = min(first else at, at) }
    if found.hundredths > most {
      most = Int(found.hundredths)
      peak = "{Threshold.units(most)},19.000,{longitude}"
    }
  }

  whole = (cells.sum(cell => cell.1) + 5) / 10
  for edit area in km2 { area = (area + 5) / 10 }
  if km2[0] < least and 2 * km2[0] < whole { first = none }
  is_unknown = km2[2] > 0 or cells.any(cell => cell.0.has_gap)
  verdict = if first is not none { "over" } else if is_unknown { "unknown" } else { "under" }
  reached = first.map(at => "2027-07-01T06:0{at / 60}:{Int(at % 60).zero_pad(2)}Z") else ""
  "{name},{tenths(whole)},{verdict},{km2.map(area => tenths(area)).join(",")},{peak},{reached}"
}
