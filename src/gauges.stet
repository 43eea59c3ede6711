// Rain gauges, and what the radar found above each.
import csv
import unicode
import ./accumulation { CellTotals }
import ./bias { Pair }
import ./cell { Cell }
import ./geo { Place }
import ./sweep { Grid }
import ./timeline { Period, Seconds }

// No period's rain is a kilometer deep. A negative code for "missing" is refused too.
type Reading = F64 where 0.0 <= it <= 1_000_000.0

// `mm` is the gauge's total for the period, or none if it gave no reading.
pub data Gauge { name: Text, latitude: geo.Latitude, longitude: geo.Longitude, mm: Reading? }
Gauge is csv.Csv

pub data ListedTwice { name: Text }

// A gauge that was listed twice would count twice toward "enough".
pub fn parse(text: Str) -> List<Gauge> {
  gauges = csv.decode<Gauge>(text, ',', csv.RecordOptions { trim_cells: true })
  var names = Set<Text>()
  for gauge in gauges {
    if not names.add(unicode.name_key(gauge.name)) { fail ListedTwice { name: gauge.name } }
  }

  gauges
}

pub type Comparison = no_reading | out_of_range | unobserved | under_hail | paired(Pair)

// Returns none if the gauge is out of range.
pub fn Gauge.cell(self, radar: Place, grid: Grid) -> Cell? {
  Cell.at(Place { latitude: @latitude, longitude: @longitude }.seen_from(radar), grid)
}

// The cell that's above a gauge, and what the radar found there.
pub data Above { cell: Cell, totals: CellTotals }

// `above` is none if the gauge is out of range. Its totals are only fair to compare if the radar
// missed no more than a tenth of the period, and left out no hail, which the gauge will have
// caught. A wet gauge may have caught rain in the `outage` too, so that has to be short beside the
// rain itself.
pub fn Gauge.compare(
  self,
  above: Above?,
  period: Period,
  outage: Seconds,
  settings: bias.Settings,
) -> Comparison {
  claim match (@mm, above?.totals) {
    (none, _) => result is :no_reading
    (some(_), none) => result is :out_of_range
    (some(_), some(found)) if 100 * found.observed < 90 * period.length => result is :unobserved
    (some(_), some(found)) if found.lost_hail => result is :under_hail
    (some(mm), some(found))
      if 10 * outage > found.raining
        and mm >= settings.wet_mm
        and found.mm * F64(period.length) / F64(found.observed) >= settings.wet_mm =>
          result is :unobserved
    (some(mm), some(found)) => result is :paired(pair)
      and above?.cell == pair.cell
      and identical(pair.gauge_mm, mm)
      and identical(pair.radar_mm, found.mm * F64(period.length) / F64(found.observed))
  }

  // Making up for missed time never lowers the radar's amount, or raises it by more than a ninth.
  claim if result is :paired(pair)
      and above?.totals is some(found)
      and found.observed <= period.length
      and 1e-9 <= found.mm <= 1e30 {
    0.999_999 * found.mm <= pair.radar_mm <= 1.111_112 * found.mm
  }

  gauge_mm = @mm else return :no_reading
  Above { cell, totals: found } = above else return :out_of_range
  if 10 * Int(found.observed) < 9 * Int(period.length) { return :unobserved }
  if found.lost_hail { return :under_hail }
  radar_mm = found.mm * F64(period.length) / F64(found.observed)
  pair = Pair { cell, gauge_mm, radar_mm }
  if pair.is_wet(settings) and 10 * Int(outage) > found.raining { return :unobserved }
  :paired(pair)
}

pub fn pairs_of(comparisons: [Comparison]) -> List<Pair> {
  claim result.size == comparisons.count(comparison => comparison is :paired(_))
  claim every settings: bias.Settings {
    result.count(pair => pair.is_wet(settings))
      == comparisons.count(comparison => comparison is :paired(pair) and pair.is_wet(settings))
  }

  spec paired = comparisons.filter(comparison => comparison is :paired(_))
  claim every index, pair in result { identical(paired[index], :paired(pair)) }

  comparisons.filter_map(comparison => if comparison is :paired(pair) { pair } else { none })
}

// A gauge needs at least this to have a say. The whole test is in `compare` and `Pair.is_wet`,
// which also look at outages and at the radar's amount.
pub spec fn Gauge.caught_rain_in_a_watched_cell(
  self,
  above: Above?,
  period: Period,
  settings: bias.Settings,
) -> Bool {
  @mm is some(mm)
    and mm >= settings.wet_mm
    and above?.totals is some(found)
    and 10 * found.observed >= 9 * period.length
    and not found.lost_hail
}
