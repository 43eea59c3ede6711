// Decides whether the radar has a steady bias against the gauges.
import json { Json }
import ./cell { Cell }

pub data Settings {
  least_wet_gauges: Int where it >= 1 = 5,
  wet_mm: F64 where it >= 0.01 = 1.0,

  // A gauge agrees if its ratio is within this factor of the median.
  spread: F64 where it >= 1.0 = 1.5,

  // No total is multiplied or divided by more than this.
  most_factor: F64 where it >= 1.0 = 3.0,
}

pub Settings is Json

// What a gauge caught in the period, and what the radar found in the cell above it.
pub data Pair { cell: Cell, gauge_mm: F64, radar_mm: F64 }

// The ratio of two small amounts is mostly noise, so both have to be wet.
pub fn Pair.is_wet(self, settings: Settings) -> Bool {
  @gauge_mm >= settings.wet_mm and @radar_mm >= settings.wet_mm
}

pub fn Pair.ratio(self) -> F64 { @gauge_mm / @radar_mm }

pub type Verdict = too_few | unsteady | beyond_limit(factor: F64) | steady(factor: F64)

// Only `judge` can make one, so no correction can get round it. The counts are of cells.
pub type Bias { pub readonly wet: Size, pub readonly agreeing: Size, pub readonly verdict: Verdict }

fn in_order(take ratios: List<F64>) -> List<F64> {
  claim is_permutation(result, ratios)
  claim every index in 1..result.size { not (result[index - 1] > result[index]) }

  var sorted = ratios
  sorted.sort_by(ratio => ratio)
  sorted
}

// With an even count, this is the geometric mean of the middle two, as suits ratios.
fn median(sorted: [F64]) -> F64 {
  require not sorted.is_empty()
  spec low = sorted[(sorted.size - 1) / 2]
  spec high = sorted[sorted.size / 2]
  claim identical(result, if sorted.size % 2 == 1 { high } else { (low * high).sqrt() })

  middle = sorted.size / 2
  if sorted.size % 2 == 1 { sorted[middle] } else { (sorted[middle - 1] * sorted[middle]).sqrt() }
}

// The wet gauges in each cell that has any.
fn wet_by_cell(pairs: [Pair], settings: Settings) -> Map<Cell, List<Pair>> {
  spec wet =
    pairs.filter(pair => pair.gauge_mm >= settings.wet_mm and pair.radar_mm >= settings.wet_mm)
  claim every pair in wet { result.has(pair.cell) }
  claim every cell, sharing in result {
    sharing.size > 0 and identical(sharing, wet.filter(pair => pair.cell == cell))
  }

  pairs.filter(pair => pair.is_wet(settings)).group_by(pair => pair.cell)
}

// Gauges that share a cell all test the same figure of the radar's, so they count as one.
fn cell_ratios(cells: [List<Pair>]) -> List<F64> {
  require cells.all(sharing => not sharing.is_empty())
  claim result.size == cells.size and every index, sharing in cells {
    identical(result[index], median(in_order(sharing.map(pair => pair.gauge_mm / pair.radar_mm))))
  }

  cells.map(sharing => median(in_order(sharing.map(pair => pair.ratio()))))
}

// The median ratio is the factor, so a few blocked or leaking gauges can't move it far.
pub fn judge(pairs: [Pair], settings: Settings) -> Bias {
  claim result.wet == wet_by_cell(pairs, settings).size
  claim (result.verdict is :too_few) == (result.wet < settings.least_wet_gauges)
  claim if result.verdict is not :too_few {
    (result.verdict is :unsteady) == (3 * result.agreeing < 2 * result.wet)
  }

  // The factor is the median of the cells' ratios.
  claim if result.verdict is not :too_few {
    sorted = in_order(cell_ratios(wet_by_cell(pairs, settings).values()))
    middle = median(sorted)
    result.agreeing
        == sorted.count(ratio => middle / settings.spread <= ratio <= middle * settings.spread)
      and if result.verdict is :steady(factor) | :beyond_limit(factor) { identical(factor, middle) }
  }

  // A factor that's exactly at the limit is applied.
  claim if result.verdict is :beyond_limit(factor) {
    not (1.0 / settings.most_factor <= factor <= settings.most_factor)
  }

  // Whatever the gauges say, no total is raised or lowered by more than the site's limit.
  claim if result.verdict is :steady(factor) {
    1.0 / settings.most_factor <= factor <= settings.most_factor
  }

  // However many gauges there are, they have to be wet in enough different cells. So whatever the
  // settings, gauges that caught nothing can't change a total.
  claim if result.verdict is :steady(_) {
    any cells: List<Cell> {
      cells.size >= settings.least_wet_gauges
        and cells.all_distinct(cell => cell)
        and every cell in cells {
          any pair in pairs { pair.cell == cell and pair.is_wet(settings) }
        }
    }
  }

  by_cell = wet_by_cell(pairs, settings)

  // These are the different cells that the claim asks for.
  spec counted = by_cell.keys()
  prove counted.all_distinct(cell => cell)  // A map has each key once.
  prove every cell in counted {
    any pair in pairs { pair.cell == cell and pair.is_wet(settings) }
  }

  ratios = in_order(cell_ratios(by_cell.values()))
  wet = ratios.size
  if wet < settings.least_wet_gauges { return Bias { wet, agreeing: 0, verdict: :too_few } }
  factor = median(ratios)
  agreeing = ratios.count(ratio => factor / settings.spread <= ratio <= factor * settings.spread)
  if 3 * agreeing < 2 * wet { return Bias { wet, agreeing, verdict: :unsteady } }
  is_within = 1.0 / settings.most_factor <= factor <= settings.most_factor
  Bias { wet, agreeing, verdict: if is_within { :steady(factor) } else { :beyond_limit(factor) } }
}

pub fn Bias.correct(self, mm: F64) -> F64 {
  claim if @verdict is :steady(factor) {
    identical(result, mm * factor)
  } else {
    identical(result, mm)
  }

  if @verdict is :steady(factor) { mm * factor } else { mm }
}
