// How the gauges are compared with the radar, and the correction that they give.
import server/scenarios { run_command }
import /src/main {
  fine, hour, peak_rows, plain_totals, quarter_hour, refused, run_peaks, totals, with_equator,
  with_halves, with_plain, write_five_apart, write_gauges, write_halves, write_readings,
  write_sweep, write_town_gauges,
}
import /src/plain
import /src/samples { clear_air, downpour, shower, steady_rain }
import /src/site_file { SiteFile, equator_site, plain_site, write_site }

test "gauges says what became of each gauge" with scenarios {
  with_equator(() => {
    write_town_gauges([2.034])
    expect run_command("gauges {quarter_hour} --gauges gauges wet dry").stdout.lines() == [
      "gauge,gauge_mm,radar_mm,ratio,status",
      "town 0,2.03,1.02,2.000,wet",
      "hidden,5.00,,,unobserved",
      "far,5.00,,,out_of_range",
      "broken,,,,no_reading",
      `"'=dry","0.00","1.02","","too_little"`,
    ]
  })
}

test "a gauge is compared with its own cell, in whichever band that is" with scenarios {
  with_equator(() => {
    write_sweep("halves", 0, fine, (ray, _) => if ray < 20 { shower } else { downpour })

    write_site(SiteFile { ..equator_site, sweep_holds_seconds: 900 })
    write_gauges(["west,0.05,-0.01,9", "east,0.05,0.01,9"])
    expect run_command("gauges {quarter_hour} --gauges gauges halves").stdout.lines()[1..]
      == ["west,9.00,14.89,0.604,wet", "east,9.00,3.05,2.950,wet"]
  })
}

test "a steady bias is corrected, and hidden districts stay blank" with scenarios {
  with_equator(() => {
    write_town_gauges([1.9, 2.0, 2.034, 2.1, 9.0])
    result = totals("--gauges gauges wet dry")
    expect result.stdout.lines()[1..3]
      == ["Town,19.7,2.03,1.02,100.00,0.00,0.00", "Behind the hill,30.8,,,0.00,0.00,100.00"]
    expect result.stderr.lines()[1] == "correction factor 2.000: 4 of 5 wet gauges in agreement"
  })
}

test "gauges that are dry, hidden, far or broken don't make up the numbers" with scenarios {
  with_equator(() => {
    write_town_gauges([2.034; 4])
    result = totals("--gauges gauges wet dry")
    expect result.stdout == totals("wet dry").stdout
    expect result.stderr.lines()[1] == "no correction: 4 wet gauges, of the 5 needed"
  })
}

test "the site says how many gauges are enough" with scenarios {
  with_equator(() => {
    write_town_gauges([2.034; 4])
    write_site(SiteFile { ..equator_site, bias: `"least_wet_gauges": 4` })
    expect totals("--gauges gauges wet dry").stdout.contains("Town,19.7,2.03,1.02,")
  })
}

test "gauges that disagree correct nothing" with scenarios {
  with_equator(() => {
    write_town_gauges([1.0, 2.0, 4.0, 8.0, 16.0])
    result = totals("--gauges gauges wet dry")
    expect result.stdout == totals("wet dry").stdout
    expect result.stderr.lines()[1] == "no correction: only 1 of 5 wet gauges in agreement"
  })
}

const uncorrected = "Plain,466.2,7.84,7.84,100.00,0.00,0.00"

test "gauges that agree on a wild factor correct nothing" with scenarios {
  with_plain(() => {
    (mm, factor) = each((9999.0, "1275.064"), (2.0, "0.255"))
    write_five_apart(mm)
    expect plain_totals("--gauges gauges rain")
      == (uncorrected, "no correction: a factor of {factor} is beyond the limit of 3.000")
  })
}

test "the site says how large a factor may be" with scenarios {
  with_plain(() => {
    write_five_apart(30.0)
    write_site(SiteFile { ..plain_site, bias: `"most_factor": 4` })
    expect plain_totals("--gauges gauges rain")
      == (
        "Plain,466.2,30.00,7.84,100.00,0.00,0.00",
        "correction factor 3.826: 5 of 5 wet gauges in agreement",
      )
    write_site(SiteFile { ..plain_site, bias: `"most_factor": 1` })
    expect plain_totals("--gauges gauges rain")
      == (uncorrected, "no correction: a factor of 3.826 is beyond the limit of 1.000")
    write_site(SiteFile { ..plain_site, bias: `"most_factor": 0.999` })
    expect run_command("totals {hour} --districts districts rain")
      == refused(`site: "bias.most_factor": must be at least 1.0`)
  })
}

test "five gauges in one yard aren't enough" with scenarios {
  with_plain(() => {
    write_readings([(2, 12.0); 5])
    expect plain_totals("--gauges gauges rain")
      == (uncorrected, "no correction: 1 wet gauge, of the 5 needed")
  })
}

test "gauges that share a cell have one say, and are each still listed" with scenarios {
  with_plain(() => {
    write_site(SiteFile { ..plain_site, bias: `"least_wet_gauges": 3` })
    write_readings([(2, 20.0), (1, 10.0), (2, 11.0), (3, 9.0), (2, 12.0)])
    expect plain_totals("--gauges gauges rain")
      == (
        "Plain,466.2,10.00,7.84,100.00,0.00,0.00",
        "correction factor 1.275: 3 of 3 wet gauges in agreement",
      )
    expect run_command("gauges {hour} --gauges gauges rain").stdout.lines()[1..] == [
      "gauge 0,20.00,7.84,2.550,wet",
      "gauge 1,10.00,7.84,1.275,wet",
      "gauge 2,11.00,7.84,1.403,wet",
      "gauge 3,9.00,7.84,1.148,wet",
      "gauge 4,12.00,7.84,1.530,wet",
    ]
  })
}

test "peaks takes the whole period's correction, and gives the summary of totals" with scenarios {
  with_halves(["Both"], () => {
    write_halves("a", 0, [steady_rain; 5], [clear_air; 5])
    write_five_apart(12.0)
    options = "--gauges gauges --mm 5 --minutes 30 a"
    expect peak_rows("07:00:00", options)
      == ["Both,81.5,over,40.8,40.8,0.0,6.00,19.000,73.142,2027-07-01T06:24:59Z"]
    summary = run_peaks("07:00:00", options).stderr
    expect summary.contains("correction factor 1.530")
    expect summary == run_command("totals {hour} --districts districts --gauges gauges a").stderr
  })
}

type Gate = Int where 0 <= it < 6
type Least = Int where 1 <= it <= 5

// These are tenths of primes, so no ratio is right on the edge of agreeing.
const catches = [0.7, 2.3, 7.1, 8.3, 9.7, 11.3, 13.1, 29.3]

test "gauges in any cells give the plain version's correction" (
  drawn: List<(Gate, u8)>,
  least: Least,
) with scenarios {
  readings = drawn.map(((gate, choice)) => (Int(gate), catches[choice % catches.size]))
  caught = List.filled_by(6, gate => readings.filter(each => each.0 == gate).map(each => each.1))
  wanted = plain.correction(caught, 7.842, least)
  with_plain(() => {
    write_site(SiteFile { ..plain_site, bias: `"least_wet_gauges": ` + "{least}" })
    write_readings(readings)
    (row, summary) = plain_totals("--gauges gauges rain")
    mm = (7.842 * (wanted.factor else 1.0)).to_fixed(2)
    expect row == "Plain,466.2,{mm},7.84,100.00,0.00,0.00"
    counts = if wanted.wet < least { "{wanted.wet}" } else { "{wanted.agreeing} of {wanted.wet}" }
    expect summary.contains(" {counts} wet gauge")
      or (wanted.factor is none and summary.contains("beyond the limit"))
  })
}
