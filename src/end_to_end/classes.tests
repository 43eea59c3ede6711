// What `classes` and `cells` show of a sweep.
import server/scenarios { run_command }
import /src/main { printed, with_equator, write_sweep }
import /src/samples { clear_air }
import /src/site_file { SiteFile, equator_site, write_site }
import /src/sweep { Grid }

test "classes counts each sweep's cells" with scenarios {
  with_equator(() => {
    wide = Grid { rays: 360, gates: 100, gate_cm: 25_000 }
    write_sweep("wide", 300, wide, (_, _) => clear_air)
    expect run_command("classes --site site mixed wide") == printed([
      "sweep,time,cells,rain,hail,clutter,dry,unseen",
      "mixed,2027-07-01T06:00:00Z,12,2,1,1,5,3",
      "wide,2027-07-01T06:05:00Z,36000,0,0,0,30600,5400",
    ])
  })
}

test "cells gives a rate only where the radar could tell" with scenarios {
  with_equator(() => {
    expect run_command("cells --site site mixed") == printed([
      "ray,gate,bearing_deg,distance_km,class,formula,mm_per_hour",
      "0,0,45.000,5.000,rain,round_drops,12.20",
      "0,1,45.000,15.000,rain,flat_drops,59.58",
      "0,2,45.000,25.000,hail,,",
      "1,0,135.000,5.000,clutter,,",
      "1,1,135.000,15.000,dry,,0.00",
      "1,2,135.000,25.000,unseen,,",
      "2,0,225.000,5.000,dry,,0.00",
      "2,1,225.000,15.000,dry,,0.00",
      "2,2,225.000,25.000,dry,,0.00",
      "3,0,315.000,5.000,dry,,0.00",
      "3,1,315.000,15.000,unseen,,",
      "3,2,315.000,25.000,unseen,,",
    ])
  })
}

test "cells gives hail a rate if the site has a formula for it" with scenarios {
  with_equator(() => {
    write_site(SiteFile { ..equator_site, has_hail_formula: true })
    expect run_command("cells --site site mixed").stdout.lines()[3]
      == "0,2,45.000,25.000,hail,hail,60.84"
  })
}
