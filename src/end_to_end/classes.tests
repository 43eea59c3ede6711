// What `classes` and `cells` show of a sweep.
import server/scenarios { run_command }
import /src/main { printed, with_equator, with_plain, write_halves, write_sweep }
import /src/samples { clear_air, cloudburst, melting_hail, moths, steady_rain }
import /src/site_file { Hill, SiteFile, equator_site, plain_site, write_site }
import /src/sweep { Grid }

test "classes counts each sweep's cells" with scenarios {
  with_equator(() => {
    wide = Grid { rays: 360, gates: 100, gate_cm: 25_000 }
    write_sweep("wide", 300, wide, (_, _) => clear_air)
    expect run_command("classes --site site mixed wide") == printed([
      "sweep,time,cells,rain,hail,clutter,dry,unseen",
      "mixed,2027-07-01T06:00:00Z,12,2,1,1,5,3",
      "wide,2027-07-01T06:05:00Z,36000,0,0,0,30600,5400",
    ])
  })
}

// This hides the last two of the west's four gates, though it only covers a little of either.
const narrow_hill = Hill { from_deg: 200, to_deg: 210, beyond_km: 25.0 }

test "classes lists the sweeps as they're named, and not by time" with scenarios {
  with_plain(() => {
    write_site(SiteFile { ..plain_site, blocked: [narrow_hill] })
    write_halves(
      "a",
      0,
      [steady_rain, melting_hail, moths, clear_air],
      [clear_air, steady_rain, steady_rain, clear_air],
    )
    write_halves(
      "b",
      300,
      [clear_air, clear_air, steady_rain, steady_rain],
      [moths, moths, melting_hail, clear_air],
    )
    expect run_command("classes --site site b a") == printed([
      "sweep,time,cells,rain,hail,clutter,dry,unseen",
      "b,2027-07-01T06:05:00Z,8,2,0,2,2,2",
      "a,2027-07-01T06:00:00Z,8,2,1,1,2,2",
    ])
  })
}

test "cells gives a rate only where the radar could tell" with scenarios {
  with_equator(() => {
    expect run_command("cells --site site mixed") == printed([
      "ray,gate,bearing_deg,distance_km,class,formula,mm_per_hour",
      "0,0,45.000,5.000,rain,round_drops,12.20",
      "0,1,45.000,15.000,rain,flat_drops,59.58",
      "0,2,45.000,25.000,hail,,",
      "1,0,135.000,5.000,clutter,,",
      "1,1,135.000,15.000,dry,,0.00",
      "1,2,135.000,25.000,unseen,,",
      "2,0,225.000,5.000,dry,,0.00",
      "2,1,225.000,15.000,dry,,0.00",
      "2,2,225.000,25.000,dry,,0.00",
      "3,0,315.000,5.000,dry,,0.00",
      "3,1,315.000,15.000,unseen,,",
      "3,2,315.000,25.000,unseen,,",
    ])
  })
}

test "cells gives hail a rate if the site has a formula for it" with scenarios {
  with_equator(() => {
    write_site(SiteFile { ..equator_site, has_hail_formula: true })
    expect run_command("cells --site site mixed").stdout.lines()[3]
      == "0,2,45.000,25.000,hail,hail,60.84"
  })
}

test "cells names all three formulas, and hides a cell that's partly blocked" with scenarios {
  with_plain(() => {
    write_site(SiteFile { ..plain_site, blocked: [narrow_hill], has_hail_formula: true })
    write_halves(
      "a",
      0,
      [steady_rain, melting_hail, moths, samples.echo(2000, 200, 990)],
      [clear_air, cloudburst, steady_rain, clear_air],
    )
    expect run_command("cells --site site a") == printed([
      "ray,gate,bearing_deg,distance_km,class,formula,mm_per_hour",
      "0,0,90.000,5.000,rain,flat_drops,7.84",
      "0,1,90.000,15.000,hail,hail,60.84",
      "0,2,90.000,25.000,clutter,,",
      "0,3,90.000,35.000,rain,round_drops,0.46",
      "1,0,270.000,5.000,dry,,0.00",
      "1,1,270.000,15.000,rain,flat_drops,123.10",
      "1,2,270.000,25.000,unseen,,",
      "1,3,270.000,35.000,unseen,,",
    ])
  })
}
