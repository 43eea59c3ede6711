// The options, the period and the exit codes.
import server/scenarios { run_command }
import /src/main {
  hour, peak_rows, refused, run_peaks, with_equator, with_plain, write_five_apart, write_gauges,
}

test "a period has to run forward, in whole seconds" with scenarios {
  with_equator(() => {
    until = "totals --site site --districts districts wet --from 2027-07-01T06:00:00Z --to"
    expect run_command("{until} 2027-07-01T06:00:00Z") == refused("--to must be after --from")
    expect run_command("{until} 2027-07-01T07:00:00.5Z")
      == refused("--from and --to must be in whole seconds")
    expect run_command("{until} 2227-07-01T06:00:00Z")
      == refused("a period can't be over 136 years")
  })
}

test "--mm and --minutes have their ranges" with scenarios {
  with_plain(() => {
    for minutes in ["61", "0", "-1", "1.5", "soon", "9223372036854775807", "99999999999999999999"] {
      result = run_peaks("07:00:59", "--mm 5 --minutes {minutes} rain")
      expect result.exit_code == 2 and result.stdout == "" and result.stderr.contains("--minutes")
    }

    for mm in ["--mm 0", "--mm -1", "--mm 0.015", "--mm 10000.01", "--mm nan", ""] {
      result = run_peaks("07:00:00", "rain {mm}")
      expect result.exit_code == 2 and result.stdout == "" and result.stderr.contains("--mm")
    }

    expect peak_rows("07:00:00", "--mm 0.01 --minutes 1 rain")[0].contains(",over,")
    expect peak_rows("07:00:00", "--mm 10000 --minutes 60 rain")[0].contains(",under,")
  })
}

test "--least-km2 has its range, and is only for peaks" with scenarios {
  with_plain(() => {
    for km2 in ["0", "2.25", "0.09", "-1", "100000.1", "nan", "some", "99999999999999999999", ""] {
      result = run_peaks("07:00:00", "--mm 5 rain --least-km2 {km2}")
      expect result.exit_code == 2 and result.stdout == "" and result.stderr.contains("--least-km2")
    }

    for km2 in ["0.1", "4.70", "100000"] {
      expect peak_rows("07:00:00", "--mm 5 --least-km2 {km2} rain")[0].contains(",over,")
    }

    expect run_command("peaks --help").stdout.contains("--least-km2 N")
    for command in ["totals", "gauges", "classes", "cells"] {
      result = run_command("{command} --least-km2 5 --site site rain")
      expect result.exit_code == 2 and result.stderr.contains("--least-km2")
    }
  })
}

test "an option that's given twice is refused, in every command" with scenarios {
  period: List<Str> = [
    "--from 2027-07-01T06:00:00Z",
    "--to 2027-07-01T07:00:00Z",
    "--gauges gauges",
  ]
  asked = ["--mm 5", "--minutes 30", "--least-km2 1"]
  (command, others): (Str, List<Str>) = each(
    ("totals", ["--districts districts"] + period),
    ("peaks", ["--districts districts"] + period + asked),
    ("gauges", period),
    ("classes", []),
    ("cells", []),
  )

  with_plain(() => {
    write_five_apart(12.0)
    options = others + ["--site site"]
    line = "{command} {options.join(" ")} rain"
    expect run_command(line).exit_code == 0
    for option in options {
      name = option.cut(' ').0
      for again in [Text(option), option.replace(" ", "=")] {
        result = run_command("{line} {again}")
        expect result.exit_code == 2 and result.stdout == ""
        expect result.stderr.contains("{name} was given twice")
      }
    }
  })
}

test "a second file of gauges doesn't silently replace the first" with scenarios {
  with_plain(() => {
    write_five_apart(12.0)
    write_gauges(["Mill,19,73.143,12"], "more")
    result = run_command("totals {hour} --districts districts --gauges gauges --gauges more rain")
    expect result.exit_code == 2 and result.stdout == "" and result.stderr.contains("--gauges")
  })
}

test "a reader that goes away ends the tool with 141" with scenarios {
  with_equator(() => {
    process = scenarios.start_command("cells --site site mixed")
    process.close_output()
    expect process.wait_for_exit(1m) == 141
  })
}
