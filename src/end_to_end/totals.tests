// A district's total, and how much of it has to be observed to have one.
import math
import server/scenarios { run_command }
import /src/classes { Class }
import /src/districts
import /src/main {
  day, fine, hour, plain_totals, rings, totals, totals_header, with_equator, with_plain,
  write_districts, write_sweep,
}
import /src/plain
import /src/samples { clear_air, quarters, shower }
import /src/shapes { box, district }
import /src/site_file { Hill, SiteFile, equator_site, plain_site, write_site }
import /src/sweep { Grid }

test "totals adds up sweeps in any order, and leaves hidden districts blank" with scenarios {
  with_equator(() => {
    result = totals(each("wet dry", "dry wet"))
    expect result.exit_code == 0
    expect result.stdout.lines() == [
      totals_header,
      "Town,19.7,1.02,1.02,100.00,0.00,0.00",  // 12.2 mm an hour, for five minutes
      "Behind the hill,30.8,,,0.00,0.00,100.00",
      `"Far, far away",246.2,,,0.00,0.00,100.00`,
    ]
    expect result.stderr.lines()[0]
      == "2 of 2 sweeps used, 24 cells: 10 rain, 0 hail, 0 clutter, 10 dry, 4 unseen"
  })
}

test "an outage lowers the observed share, and isn't taken to be dry" with scenarios {
  with_equator(
    () => expect totals("wet").stdout.lines()[1] == "Town,19.7,3.05,3.05,66.67,0.00,33.33"
  )
}

test "a period with no sweep in it has no totals" with scenarios {
  with_equator(() => {
    write_sweep("late", 900, quarters, (_, _) => shower)
    result = totals("late")
    expect result.stdout.lines()[1] == "Town,19.7,,,0.00,0.00,100.00"
    expect result.stderr.starts_with("0 of 1 sweep used, 0 cells")
  })
}

test "a sweep from outside the period may have another grid, even if it's first" with scenarios {
  with_equator(() => {
    other = each(
      Grid { ..quarters, rays: 1 },
      Grid { ..quarters, gates: 1 },
      Grid { ..quarters, gate_cm: 100 },
    )
    write_sweep("late", 900, other, (_, _) => shower)
    expect totals("late wet dry").stdout == totals("wet dry").stdout
  })
}

test "one sweep doesn't give a day's total" with scenarios {
  with_plain(() => {
    write_site(SiteFile { ..plain_site, sweep_holds_seconds: none })
    write_sweep("rain", 0, rings, (_, _) => samples.echo(3500, 0, 990))
    result = run_command("totals {day} --districts districts rain")
    expect result.exit_code == 0 and result.stdout.lines()[1] == "Plain,466.2,,,0.69,0.00,99.31"
    expect plain_totals("rain").0 == "Plain,466.2,,,16.67,0.00,83.33"
  })
}

test "a district behind a hill isn't dry because one corner of it is" with scenarios {
  with_plain(() => {
    write_site(SiteFile {
      ..plain_site,
      blocked: [Hill { from_deg: 0, to_deg: 360, beyond_km: 10.0 }],
    })

    write_districts([district("Valley", [[box(73.094_2, 18.9, 73.3, 19.1)]])])
    write_sweep("dry", 0, rings, (_, _) => clear_air)
    expect plain_totals("dry").0 == "Valley,479.7,,,0.03,0.00,99.97"
  })
}

test "a quarter has to be observed, unless the site says otherwise" with scenarios {
  with_plain(() => {
    (holds, least, row): (Int?, Text?, Str) = each(
      (899, none, ",,24.97,0.00,75.03"),
      (900, none, "7.84,7.84,25.00,0.00,75.00"),
      (none, "16.67", "7.84,7.84,16.67,0.00,83.33"),
      (none, "16.68", ",,16.67,0.00,83.33"),
      (3600, "100", "7.84,7.84,100.00,0.00,0.00"),
    )

    write_site(SiteFile { ..plain_site, sweep_holds_seconds: holds, least_observed_percent: least })
    expect plain_totals("rain").0 == "Plain,466.2,{row}"
  })
}

test "that setting is from 0.01 to 100, with two decimals at most" with scenarios {
  with_plain(() => {
    least = each("0", "-1", "0.009", "100.01", "16.667")
    write_site(SiteFile { ..plain_site, least_observed_percent: least })
    result = run_command("totals {hour} --districts districts rain")
    expect result.exit_code == 2 and result.stdout == ""
    expect result.stderr.starts_with(`rainfall: site: "least_observed_percent": `)
  })
}

// The period has 20,000 seconds, so an odd number of them is halfway between two printed shares.
type Held = Int where 1 <= it <= 20_000

// Returns the district's printed share.
fn expect_total_from(least: districts.LeastObserved, held: Held) -> districts.Percent {
  write_site(SiteFile {
    ..plain_site,
    sweep_holds_seconds: held,
    least_observed_percent: "{least}",
  })

  period = "--from 2027-07-01T06:00:00Z --to 2027-07-01T11:33:20Z"
  result = run_command("totals --site site --districts districts {period} rain")
  expect result.exit_code == 0
  cells = result.stdout.lines()[1].split(',').list()
  shown = districts.Percent.read(cells[4]) else panic("{cells[4]} isn't a percentage")
  expect (cells[2] != "", cells[3] != "") == (shown >= least, shown >= least)
  shown
}

test "a district has a total exactly when its printed share reaches the setting" (
  held: Held,
  drawn: districts.LeastObserved,
  is_partly_out_of_range: Bool,
) with scenarios {
  with_plain(() => {
    if is_partly_out_of_range {
      write_districts([district("Plain", [[box(73.1, 18.9, 73.7, 19.1)]])])
    }

    shown = expect_total_from(drawn, held)
    for step in -1..=1 {
      if districts.LeastObserved.of(shown + districts.Percent.units(step)) is some(least) {
        expect expect_total_from(least, held) == shown
      }
    }
  })
}

type Bearing = Int where 0 <= it < 360

fn is_hidden(ray: Int, gate: Int, from: Bearing, width: Int, meters: Int) -> Bool {
  if (gate + 1) * 20 <= meters { return false }
  for degree in 9 * ray..9 * (ray + 1) {
    if (degree - from).floor_mod(360) < width { return true }
  }

  false
}

test "totals matches the plain version" (seed: u16, from: Bearing, turn: u8, has_hail: Bool)
    with scenarios {
  set_time_limit(120s)
  (width, meters) = (Int(turn) + 1, Int(seed) % 20_000)
  formulas = if has_hail { samples.formulas_with_hail } else { samples.formulas }
  hill = Hill { from_deg: from, to_deg: (from + width) % 360, beyond_km: F64(meters) / 1000.0 }

  // The first sweep stands for 200 seconds of the 900, and the second for 600.
  sweeps = [0, 1].map(index => samples.weather(u32(seed) + u32(index), fine.cells()))
  var water = 0.0, observed = 0.0, set_aside = 0.0, classes = List<Class>()
  for index, seconds in [200.0, 600.0] {
    for cell, echo in sweeps[index] {
      (ray, gate) = (cell / 1000, cell % 1000)
      class = if is_hidden(ray, gate, from, width, meters) {
        Class.unseen
      } else {
        plain.class(echo)
      }

      classes.push(class)
      if class is :unseen { continue }
      weight = math.pi * 0.02 * 0.02 * F64(2 * gate + 1) / 40.0 * seconds / 900.0
      if plain.rate(formulas, echo) is some(rate) {
        water += weight * rate / 4.0
        observed += weight
      } else {
        set_aside += weight
      }
    }
  }

  with_equator(() => {
    write_site(SiteFile {
      ..equator_site,
      blocked: [hill],
      has_hail_formula: has_hail,
      least_observed_percent: "0.01",
    })

    write_districts([district("All", [[box(-0.2, -0.2, 0.2, 0.2)]])])
    write_sweep("a", -50, fine, (ray, gate) => sweeps[0][1000 * ray + gate])
    write_sweep("b", 200, fine, (ray, gate) => sweeps[1][1000 * ray + gate])
    result = totals("b a")
    counts = Class.all.map(wanted => "{classes.count(class => class == wanted)} {wanted.name}")
    expect result.stderr.lines()[0] == "2 of 2 sweeps used, 80000 cells: {counts.join(", ")}"

    // The district is 1,969.45 km2.
    (mm, percent) = (water / observed, 100.0 / 1969.45)
    wanted = [
      mm,
      mm,
      observed * percent,
      set_aside * percent,
      100.0 - (observed + set_aside) * percent,
    ]
    for index, cell in result.stdout.lines()[1].split(',').list()[2..] {
      got = cell.to_float() else panic("{cell} isn't a number")

      // Two places are printed.
      expect (got - wanted[index]).abs() <= 0.005 + wanted[index] * 0.000_1
    }
  })
}
