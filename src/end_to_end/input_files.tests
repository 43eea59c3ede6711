// Files that are unusual, have mistakes in them, or change during a run.
import json
import sim
import server/scenarios { CommandResult, run_command, write_file }
import /src/main {
  contents_of, fine, quarter_hour, refused, start, totals, totals_header, with_equator,
  write_districts, write_gauges, write_sweep, write_town_gauges,
}
import /src/samples { clear_air, downpour, gap, insects, quarters }
import /src/shapes { box, district }
import /src/site
import /src/site_file { SiteFile, equator_site, write_site }
import /src/sweep { Grid }

test "a site has to say what's blocked, and may have no unknown name" with scenarios {
  with_equator(() => {
    write_site(SiteFile { ..equator_site, blocked: none, unknown_member: `"bloked": []` })
    expect run_command("classes --site site mixed")
      == refused("site: line 2: bloked isn't allowed here. Did you mean blocked?")
    write_site(SiteFile { ..equator_site, blocked: none })
    expect run_command("classes --site site mixed") == refused(`site: "blocked": is needed`)
  })
}

test "a site may spell out every setting that it could leave out" with scenarios {
  with_equator(() => {
    write_site(SiteFile { ..equator_site, has_hail_formula: each(false, true) })
    wanted = totals("mixed")
    write_file("site", json.encode(site.parse(contents_of("site"))))
    expect wanted.exit_code == 0 and totals("mixed") == wanted
  })
}

test "a missing or damaged sweep is refused, and nothing is printed" with scenarios {
  with_equator(() => {
    write_file("short", contents_of("mixed")[..50])
    write_file("empty", "")
    expect run_command("classes --site site mixed lost") == refused("lost: no such file or folder")
    expect run_command("classes --site site mixed short")
      == refused("short: its size doesn't match its rays and gates")
    expect run_command("classes --site site empty") == refused("empty: it isn't a sweep file")
  })
}

test "sweeps that can't be added up are refused" with scenarios {
  with_equator(() => {
    write_sweep("finer", 60, Grid { ..quarters, gate_cm: 5 }, (_, _) => gap)
    expect totals("wet dry mixed") == refused("wet and mixed have the same time")
    expect totals("wet finer") == refused("wet and finer have different rays or gates")
  })
}

test "a multipolygon may have just one polygon" with scenarios {
  with_equator(() => {
    ring = "[[0.01, 0.01], [0.05, 0.01], [0.05, 0.05], [0.01, 0.05], [0.01, 0.01]]"
    geometry = `{"type": "MultiPolygon", "coordinates": [[` + ring + "]]}"
    write_districts([`{"properties": {"name": "Town"}, "geometry": ` + geometry + "}"])
    expect totals("wet dry").stdout.lines()[1..] == ["Town,19.7,1.02,1.02,100.00,0.00,0.00"]
  })
}

test "the other members of a districts file are skipped, but have to be valid" with scenarios {
  with_equator(() => {
    town = district("Town", [[box(0.01, 0.01, 0.05, 0.05)]])
    other = district("Not a district", [[box(0.0, 0.0, 1.0, 1.0)]])
    text = `{"crs": {"type": "name"}, "other": ` + other + `, "features": [` + town + "]}"
    write_file("districts", text)
    expect totals("wet dry").stdout.lines()[1..] == ["Town,19.7,1.02,1.02,100.00,0.00,0.00"]
    write_file("districts", text.replace(`"name"}`, "name}"))
    expect totals("wet dry").exit_code == 2
  })
}

test "a mistake in a district is reported with its place, before one in a sweep" with scenarios {
  with_equator(() => {
    towns = [
      district("Town", [[box(0.0, 0.0, 0.1, 0.1)]]),
      district("Pole", [[box(0.0, 0.0, 0.1, 91.0)]]),
    ]
    write_districts(towns)
    expect totals(each("wet", "lost")) == refused(
      `districts: "features[1].geometry.coordinates[0][2]": `
        + "must be a longitude and a latitude, in degrees"
    )
  })
}

test "a mistake in the districts or the gauges comes before a district with no area"
    with scenarios {
  with_equator(() => {
    dot = district("Dot", [[box(0.1, 0.1, 0.1, 0.1)]])
    write_districts([dot, district("Pole", [[box(0.0, 0.0, 0.1, 91.0)]])])
    expect totals("wet").stderr.contains("must be a longitude and a latitude")
    write_districts([dot])
    expect totals("--gauges lost wet") == refused("lost: no such file or folder")
  })
}

test "a gauge that's listed twice is refused" with scenarios {
  with_equator(() => {
    write_gauges(["Sion,0,0,5", "Sion,0,0,5"])
    expect totals("--gauges gauges wet") == refused("gauges: the gauge Sion is listed twice")
  })
}

test "peaks refuses what totals does" with scenarios {
  with_equator(() => {
    write_sweep("finer", 60, Grid { ..quarters, gate_cm: 5 }, (_, _) => gap)
    write_districts([district("Dot", [[box(0.1, 0.1, 0.1, 0.1)]])], "dot")
    for rest in [
      "--districts districts wet mixed",
      "--districts districts wet finer",
      "--districts districts --gauges site wet",
      "--districts dot wet",
      "--districts site lost",
    ] {
      wanted = run_command("totals {quarter_hour} {rest}")
      expect wanted.exit_code == 2 and run_command("peaks {quarter_hour} --mm 1 {rest}") == wanted
    }
  })
}

test "a damaged input file is refused or read, and never panics" (position: u16, new_byte: u8?)
    with scenarios {
  with_equator(() => {
    write_town_gauges([2.0; 5])
    name = ["site", "districts", "gauges", "mixed"][position % 4]
    var bytes = contents_of(name)
    index = Int(position / 4) % bytes.size
    if new_byte is some(byte) { bytes[index] = byte } else { bytes.truncate(index) }
    write_file(name, bytes)
    result = totals("--gauges gauges mixed")
    if result.exit_code == 0 {
      expect not result.stdout.contains("NaN") and result.stdout.starts_with(totals_header)
    } else {
      expect result.exit_code == 2 and result.stdout == ""
    }
  })
}

test "tomorrow's sweep isn't taken for today's, if it's written during the run" with scenarios {
  with_equator(() => {
    wanted = totals("wet")
    (result, _) = sim.pause_at_file_operation(
      each(1..=30),
      1m,
      () => totals("wet"),
      _ => write_sweep("wet", 86_400, quarters, (_, _) => clear_air),
    )

    expect result == wanted or result == totals("wet") or result.exit_code == 2
  })
}

// Another version of an input file, of the same size. This sweep has two bands.
fn next_version(name: Str) -> List<u8> {
  if name == "sweep" {
    return samples.sweep_file(start + 60, fine, (_, _) => downpour)
  }

  contents_of(name).replace("0.01", "0.03").replace("0.02", "0.04")
}

test "a file that changes during a run is read as one version, or refused" with scenarios {
  set_time_limit(120s)
  all_totals = "totals {quarter_hour} --districts districts --gauges gauges sweep"
  (command, name) = each(
    (all_totals, "site"),
    (all_totals, "districts"),
    (all_totals, "gauges"),
    (all_totals, "sweep"),
    ("gauges {quarter_hour} --gauges gauges sweep", "sweep"),
    ("classes --site site sweep", "sweep"),
    ("peaks {quarter_hour} --districts districts --mm 1 --minutes 5 sweep", "sweep"),
  )

  with_equator(() => {
    write_town_gauges([2.0; 5])
    write_sweep("sweep", 0, fine, (_, _) => insects)
    first = contents_of(name)
    second = next_version(name)
    var allowed: List<CommandResult> = [refused("{name}: it changed while it was being read")]
    for version in [second, first] {
      write_file(name, version)
      allowed.push(run_command(command))
    }

    // This changes the file before each of the run's file operations in turn.
    var operation = 1
    loop {
      (result, change) = sim.pause_at_file_operation(
        operation,
        1m,
        () => run_command(command),
        _ => write_file(name, second),
      )

      expect allowed.has(result)
      if change is none { break }
      write_file(name, first)
      operation += 1
    }
  })
}
