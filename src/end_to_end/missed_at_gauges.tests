// Gauges whose rain the radar missed, under hail or in an outage.
import random
import server/scenarios { run_command }
import /src/classes { Class }
import /src/main {
  day, hour, plain_totals, rings, with_plain, write_districts, write_five_apart, write_gauges,
  write_halves, write_readings, write_sweep,
}
import /src/samples { clear_air, gap, hailstones, insects, melting_hail, moths, steady_rain }
import /src/shapes { box, district }
import /src/site_file { SiteFile, plain_site, write_site }
import /src/sweep { Echo }

// The sweeps "rain", "spell" and "after". The rain is broken by a spell of other echoes.
fn write_spell(rain: Echo, seconds: Int, echoes: [Echo]) {
  write_sweep("rain", 0, rings, (_, _) => rain)
  write_sweep("spell", 1200, rings, (_, gate) => echoes[gate])
  write_sweep("after", 1200 + seconds, rings, (_, _) => rain)
}

test "hail that was set aside isn't taken for a bias" with scenarios {
  with_plain(() => {
    write_spell(samples.echo(3500, 0, 990), 300, [hailstones; 6])
    write_five_apart(13.5)
    expect plain_totals("--gauges gauges rain spell after")
      == ("Plain,466.2,5.36,5.36,91.67,8.33,0.00", "no correction: 0 wet gauges, of the 5 needed")
  })
}

test "gauges says which gauges were under hail" with scenarios {
  with_plain(() => {
    write_spell(steady_rain, 300, [
      steady_rain,
      melting_hail,
      moths,
      melting_hail,
      steady_rain,
      steady_rain,
    ])
    write_gauges([
      "Airport,19.0000,73.048,8", "Mill,19.0001,73.143,16", "School,19.0002,73.238,9",
      "Dam,19.0003,73.333,", "Farm,19.0004,73.428,8",
    ])
    result = run_command("gauges {hour} --gauges gauges rain spell after")
    expect result.stdout.lines()[1..] == [
      "Airport,8.00,7.84,1.020,wet",
      "Mill,16.00,,,under_hail",
      "School,9.00,7.84,1.148,wet",
      "Dam,,,,no_reading",
      "Farm,8.00,7.84,1.020,wet",
    ]
    expect result.stderr.lines()[1] == "no correction: 3 wet gauges, of the 5 needed"
  })
}

// Other echoes over each gate, at the start of the hour, in its middle or at its end.
data Spell { classes: [Class; 6], is_in_period: Bool }

fn Spell.write(self, name: Str, seconds: Int) {
  write_sweep(name, seconds, rings, (_, gate) => match @classes[gate] {
    :rain => steady_rain
    :hail => hailstones
    :clutter => insects
    :dry => clear_air
    :unseen => gap
  })
}

test "a gauge has no say if hail over it was set aside for even a second" (
  first: Spell,
  middle: [Class; 6],
  last: Spell,
  is_long: Bool,
  has_formula: Bool,
) with scenarios {
  // Two spells can add up to just over a tenth of the hour.
  seconds = [Int(first.is_in_period), if is_long { 360 } else { 1 }, Int(last.is_in_period)]
  wanted = List.filled_by(6, gate => {
    var missed = 0, had_hail = false
    for index, class in [first.classes[gate], middle[gate], last.classes[gate]] {
      is_hail_aside = class is :hail and not has_formula
      if is_hail_aside or class is :clutter | :unseen { missed += seconds[index] }
      if is_hail_aside and seconds[index] > 0 { had_hail = true }
    }

    Text(if missed > 360 { "unobserved" } else if had_hail { "under_hail" } else { "wet" })
  })

  with_plain(() => {
    write_site(SiteFile {
      ..plain_site,
      has_hail_formula: has_formula,
      bias: `"least_wet_gauges": 2`,
    })

    first.write("first", -60)
    write_sweep("rain", seconds[0], rings, (_, _) => steady_rain)
    Spell { classes: middle, is_in_period: true }.write("middle", 1200)
    write_sweep("after", 1200 + seconds[1], rings, (_, _) => steady_rain)
    last.write("last", 3600 - seconds[2])
    files = "--gauges gauges first rain middle after last"
    readings = List.filled_by(6, gate => (gate, 10.0 + F64(gate)))
    write_readings(readings)
    rows = run_command("gauges {hour} {files}").stdout
    expect rows.lines()[1..].map(row => Text(row.cut_last(',').1 else "")) == wanted
    with_all = plain_totals(files)
    write_readings(readings.filter(reading => wanted[reading.0] == "wet"))
    expect plain_totals(files) == with_all
  })
}

// A day with no sweeps from 10 to 12 hours in. It rains on the east's five gauges then, and for the
// next hour. The west has its one hour of rain later.
test "an outage in the rain isn't taken for a bias" with scenarios {
  with_plain(() => {
    write_site(SiteFile { ..plain_site, sweep_holds_seconds: 36_000 })
    write_districts([district("West", [[box(72.83, 18.97, 72.891_5, 19.03)]])])
    write_five_apart(23.53)
    write_halves("a", 0, [clear_air; 5], [clear_air; 5])
    write_halves("b", 12 * 3600, [steady_rain; 5], [clear_air; 5])
    write_halves("c", 13 * 3600, [clear_air; 5], [clear_air; 5])
    write_halves("d", 14 * 3600, [clear_air; 5], [steady_rain; 5])
    write_halves("e", 15 * 3600, [clear_air; 5], [clear_air; 5])
    rest = "{day} --districts districts --gauges gauges a b c d e"
    (command, row) = each(
      ("totals", "West,43.0,8.55,8.55,91.67,0.00,8.33"),
      ("peaks --mm 20 --minutes 60", "West,43.0,unknown,0.0,0.0,43.0,7.84,19.000,72.858,"),
    )

    result = run_command("{command} {rest}")
    expect result.stdout.lines()[1] == row
    expect result.stderr.lines()[1] == "no correction: 0 wet gauges, of the 5 needed"
  })
}

test "an outage may last a tenth as long as a wet gauge's rain, and no longer" with scenarios {
  with_plain(() => {
    // The outage is 360 seconds. The first cell has 3,600 of rain, and the second has one fewer.
    write_site(SiteFile { ..plain_site, sweep_holds_seconds: 3599 })
    write_halves("a", 0, [steady_rain, clear_air, clear_air, clear_air], [clear_air; 4])
    write_halves("b", 1, [steady_rain, steady_rain, clear_air, steady_rain], [clear_air; 4])
    write_readings([(0, 10.0), (1, 10.0), (2, 10.0), (3, 0.0)])
    period = "--from 2027-07-01T06:00:00Z --to 2027-07-01T07:06:00Z"
    result = run_command("gauges --site site {period} --gauges gauges a b")
    expect result.stdout.lines()[1..] == [
      "gauge 0,10.00,8.63,1.159,wet",
      "gauge 1,10.00,,,unobserved",
      "gauge 2,10.00,0.00,,too_little",
      "gauge 3,0.00,8.62,,too_little",
    ]
    expect result.stderr.lines()[1] == "no correction: 1 wet gauge, of the 5 needed"
  })
}

// The radar has no bias, and the gauge catches all of the rain, whether or not a sweep saw it.
test "rain that an outage hid moves no total by over a tenth, if it was like the rest" (
  seed: u32,
  has_formula: Bool,
) with scenarios {
  var rng = random.new(seed)
  (rain_chance, outage_chance) = (1 + rng.below(10), rng.below(3))
  wet = if has_formula { hailstones } else { steady_rain }
  mm_an_hour = if has_formula { 60.84 } else { 7.842 }
  with_plain(() => {
    write_site(SiteFile {
      ..plain_site,
      has_hail_formula: has_formula,
      bias: `"least_wet_gauges": 1`,
      sweep_holds_seconds: 120,
    })

    // The hour is in 30 turns of two minutes. The sweep "rain" is from before it.
    write_sweep("rain", -120, rings, (_, _) => wet)
    var files = "--gauges gauges rain", seen = 0, hidden = 0, missed = 0
    for turn in 0..30 {
      is_raining = rng.below(10) < rain_chance
      if rng.below(30) < outage_chance {
        missed += 1
        hidden += Int(is_raining)
        continue
      }

      seen += Int(is_raining)
      echo = if is_raining { wet } else { clear_air }
      write_sweep("s{turn}", 120 * turn, rings, (_, _) => echo)
      files.add(" s{turn}")
    }

    write_readings([(0, mm_an_hour * F64(seen + hidden) / 30.0)])
    summary = plain_totals(files).1
    is_wet = mm_an_hour * F64(seen) >= 30.0
    if summary.strip_prefix("correction factor ") is some(rest) {
      expect rest.cut(':').0.to_float() is some(factor) and 0.9 <= factor <= 1.1
      expect 10 * missed <= seen
    } else {
      expect not is_wet or 10 * missed > seen
    }
  })
}
