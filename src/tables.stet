// The CSV tables and the summaries that the commands print.
import csv
import time
import ./bias { Bias }
import ./classes { Class }
import ./counts { Counts }
import ./districts { Rainfall }
import ./gauges { Comparison, Gauge }
import ./geo { Place }
import ./inputs { SweepFile }
import ./peaks { DistrictPeak }
import ./rates { Converter }
import ./survey { Survey }
import ./sweep { Grid, Ray }
import ./timeline { Period }

// Names come from other people's files, so they're marked if a spreadsheet would run them.
fn writer() -> csv.Writer { csv.Writer.for_people(',', line_ending: :lf) }

fn table_with(header: Str) -> csv.Writer {
  var out = writer()
  out.write_row(header.split(',').map(name => Text(name)))
  out
}

pub fn class_counts(files: [SweepFile], counts: [Counts]) -> Text {
  var out = table_with("sweep,time,cells,rain,hail,clutter,dry,unseen")
  for index, file in files {
    found = counts[index]
    out.write_cell(file.name())
    out.write_cell("{time.Timestamp.of(file.header.time)}")
    out.write_cell("{file.header.grid.cells()}")
    for count in [found.rain, found.hail, found.clutter, found.dry, found.unseen] {
      out.write_cell("{count}")
    }

    out.end_row()
  }

  out.take_text()
}

pub const cell_header = "ray,gate,bearing_deg,distance_km,class,formula,mm_per_hour\n"

// A cell that's unseen or set aside has no rate, which isn't the same as a rate of 0.
pub fn cell_rows(
  converter: Converter,
  grid: Grid,
  number: u16,
  ray: Ray,
  classes: [Class],
) -> Text {
  var rates = List.filled(ray.gates, F32(0)), rows = ""
  converter.convert(ray, classes, edit rates)
  bearing = ((F64(number) + 0.5) * 360.0 / F64(grid.rays)).to_fixed(3)
  for gate, class in classes {
    distance = ((F64(gate) + 0.5) * grid.gate_km()).to_fixed(3)
    formula = converter.formula(class, ray.echo(gate))?.name else ""
    rate = if converter.observes(class) { rates[gate].to_fixed(2) } else { "" }
    rows.add("{number},{gate},{bearing},{distance},{class.name},{formula},{rate}\n")
  }

  rows
}

fn percent(share: F64) -> Text {
  districts.percent(share)?.text() else panic("it's a real share")
}

// An amount that isn't known is left blank.
fn millimeters(mm: F64?) -> Text { mm?.to_fixed(2) else "" }

pub fn district_totals(names: [Text], rainfalls: [Rainfall], correction: Bias) -> Text {
  var out =
    table_with("district,km2,mm,uncorrected_mm,observed_percent,set_aside_percent,unseen_percent")
  for index, rainfall in rainfalls {
    out.write_row([
      names[index],
      rainfall.km2.to_fixed(1),
      millimeters(rainfall.mm.map(mm => correction.correct(mm))),
      millimeters(rainfall.mm),
      percent(rainfall.observed),
      percent(rainfall.set_aside),
      percent(rainfall.unseen),
    ])
  }

  out.take_text()
}

fn hundredths(count: i128) -> Text { "{count / 100}.{Int(count % 100).zero_pad(2)}" }

fn degrees(angle: F64) -> Text {
  text = angle.to_fixed(3)
  if text == "-0.000" { "0.000" } else { text }
}

// Whether an empty writer leaves these cells as plain CSV. It quotes a whole row if a spreadsheet
// might misread any of it.
fn is_left_plain(edit out: csv.Writer, cells: [Text]) -> Bool {
  var plain = ""
  csv.add_exact_row(edit plain, cells, ',', :lf)
  out.write_row(cells)
  out.take_text() == plain
}

fn peak_row(
  name: Str,
  district: DistrictPeak,
  radar: Place,
  grid: Grid,
  period: Period,
) -> List<Text> {
  (verdict, reached_at): (Str, Text) = match district.verdict {
    :over(reached) => ("over", "{time.Timestamp.of(Moment.from_seconds(period.from + reached))}")
    :under => ("under", "")
    :unknown => ("unknown", "")
  }

  place = district.wettest?.cell.middle(grid).place(radar)
  [
    name,
    district.km2.text(),
    verdict,
    district.over_km2.text(),
    district.under_km2.text(),
    district.unknown_km2.text(),
    district.wettest.map(wettest => hundredths(wettest.hundredths)) else "",
    place.map(middle => degrees(middle.latitude)) else "",
    place.map(middle => degrees(middle.longitude)) else "",
    reached_at,
  ]
}

pub fn district_peaks(
  names: [Text],
  found: [DistrictPeak],
  radar: Place,
  grid: Grid,
  period: Period,
) -> Text {
  var out = table_with(
    "district,km2,verdict,over_km2,under_km2,unknown_km2,"
      + "peak_mm,peak_latitude,peak_longitude,reached_at"
  )
  var text = out.take_text()
  for index, district in found {
    row = peak_row(names[index], district, radar, grid, period)

    // The name and the area decide how the row is written, as in `totals`. Left to the writer, the
    // minus sign of a place south or west of 0 would get the whole row quoted too.
    if is_left_plain(edit out, row[..2]) {
      csv.add_exact_row(edit text, row, ',', :lf)
    } else {
      out.write_row(row)
      text.add(out.take_text())
    }
  }

  text
}

pub fn gauge_checks(gauges: [Gauge], comparisons: [Comparison], settings: bias.Settings) -> Text {
  var out = table_with("gauge,gauge_mm,radar_mm,ratio,status")
  for index, gauge in gauges {
    (radar_mm, ratio, status): (F64?, F64?, Str) = match comparisons[index] {
      :no_reading => (none, none, "no_reading")
      :out_of_range => (none, none, "out_of_range")
      :unobserved => (none, none, "unobserved")
      :under_hail => (none, none, "under_hail")
      :paired(pair) if pair.is_wet(settings) => (pair.radar_mm, pair.ratio(), "wet")
      :paired(pair) => (pair.radar_mm, none, "too_little")
    }

    out.write_row([
      gauge.name,
      millimeters(gauge.mm),
      millimeters(radar_mm),
      ratio?.to_fixed(3) else "",
      status,
    ])
  }

  out.take_text()
}

pub fn bias_summary(found: Bias, settings: bias.Settings) -> Text {
  wet = found.wet.with_noun("wet gauge", "wet gauges")
  match found.verdict {
    :too_few => "no correction: {wet}, of the {settings.least_wet_gauges} needed"
    :unsteady => "no correction: only {found.agreeing} of {wet} in agreement"
    :beyond_limit(factor) => "no correction: a factor of {factor.to_fixed(3)} "
      + "is beyond the limit of {settings.most_factor.to_fixed(3)}"
    :steady(factor) =>
      "correction factor {factor.to_fixed(3)}: {found.agreeing} of {wet} in agreement"
  }
}

pub fn survey_summary(survey: Survey, sweeps_given: Size) -> Text {
  found = survey.counts
  "{survey.sweeps} of {sweeps_given.with_noun("sweep", "sweeps")} used, {found.total()} cells: "
    + "{found.rain} rain, {found.hail} hail, {found.clutter} clutter, {found.dry} dry, "
    + "{found.unseen} unseen"
}
