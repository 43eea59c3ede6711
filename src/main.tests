// These tests run the real main on a simulated machine.
import server/scenarios { CommandResult, run_command, write_file }
import ./samples { clear_air, downpour, gap, hailstones, insects, shower, sweep_file }
import ./sweep { Grid }

// 2027-07-01T06:00:00Z
const start = 1_814_421_600

// The northeast, southeast, southwest and northwest, out to 30 km.
const quarters = Grid { rays: 4, gates: 3, gate_cm: 1_000_000 }

const site_file = """
  \{"blocked": [\{"from_deg": 270, "to_deg": 360, "beyond_km": 10}],
   "formulas": \{"round_drops": \{"a": 0.017, "b": 0.714},
                "flat_drops": \{"a": 0.0067, "b": 0.927, "c": -3.43}}}
  """

fn mixed_sweep() -> List<u8> {
  rays = [
    [shower, downpour, hailstones],
    [insects, clear_air, gap],
    [clear_air, clear_air, clear_air],
    [clear_air, clear_air, shower],
  ]

  sweep_file(start, quarters, (ray, gate) => rays[ray][gate])
}

fn with_tool(scene: fn()) {
  scenarios.run(main, autostart: false, files: [("site", site_file)], () => {
    write_file("mixed", mixed_sweep())
    scene()
  })
}

fn printed(lines: [Str]) -> CommandResult { CommandResult { stdout: lines.join("\n") + "\n" } }

fn refused(message: Str) -> CommandResult {
  CommandResult { exit_code: 2, stderr: "rainfall: {message}\n" }
}

test "classes counts each sweep's cells" with scenarios {
  with_tool(() => {
    wide = Grid { rays: 360, gates: 100, gate_cm: 25_000 }
    write_file("wide", sweep_file(start + 300, wide, (_, _) => clear_air))
    expect run_command("classes --site site mixed wide") == printed([
      "sweep,time,cells,rain,hail,clutter,dry,unseen",
      "mixed,2027-07-01T06:00:00Z,12,2,1,1,5,3",
      "wide,2027-07-01T06:05:00Z,36000,0,0,0,30600,5400",
    ])
  })
}

test "cells gives a rate only where the radar could tell" with scenarios {
  with_tool(() => {
    expect run_command("cells --site site mixed") == printed([
      "ray,gate,bearing_deg,distance_km,class,formula,mm_per_hour",
      "0,0,45.000,5.000,rain,round_drops,12.20",
      "0,1,45.000,15.000,rain,flat_drops,59.58",
      "0,2,45.000,25.000,hail,,",
      "1,0,135.000,5.000,clutter,,",
      "1,1,135.000,15.000,dry,,0.00",
      "1,2,135.000,25.000,unseen,,",
      "2,0,225.000,5.000,dry,,0.00",
      "2,1,225.000,15.000,dry,,0.00",
      "2,2,225.000,25.000,dry,,0.00",
      "3,0,315.000,5.000,dry,,0.00",
      "3,1,315.000,15.000,unseen,,",
      "3,2,315.000,25.000,unseen,,",
    ])
  })
}

test "cells gives hail a rate if the site has a formula for it" with scenarios {
  with_tool(() => {
    write_file("site", site_file.replace(`"round`, `"hail": {"a": 0.01, "b": 0.714}, "round`))
    expect run_command("cells --site site mixed").stdout.lines()[3]
      == "0,2,45.000,25.000,hail,hail,60.84"
  })
}

test "a reader that goes away ends the tool with 141" with scenarios {
  with_tool(() => {
    process = scenarios.start_command("cells --site site mixed")
    process.close_output()
    expect process.wait_for_exit(1m) == 141
  })
}

test "a missing or damaged sweep is refused, and nothing is printed" with scenarios {
  with_tool(() => {
    write_file("short", mixed_sweep()[..50])
    write_file("empty", "")
    expect run_command("classes --site site mixed lost") == refused("lost: no such file or folder")
    expect run_command("classes --site site mixed short")
      == refused("short: its size doesn't match its rays and gates")
    expect run_command("classes --site site empty") == refused("empty: it isn't a sweep file")
  })
}

test "a site has to say what's blocked, and may have no unknown name" with scenarios {
  with_tool(() => {
    write_file("site", site_file.replace("blocked", "bloked"))
    expect run_command("classes --site site mixed")
      == refused("site: line 1: bloked isn't allowed here. Did you mean blocked?")
    write_file("site", "\{}")
    expect run_command("classes --site site mixed") == refused(`site: "blocked": is needed`)
  })
}
