// Adds up the sweeps, and checks them against the gauges. The claims here are the rules on which
// gauges have a say in the correction.
import ./bias { Bias }
import ./cell { Cell }
import ./footprint { Footprint }
import ./gauges { Comparison, Gauge }
import ./model { Model }
import ./site { Site }
import ./survey { Schedule, Survey }

// The radar's totals for a period, and how they compare with the gauges.
pub data Checked { survey: Survey, comparisons: List<Comparison>, bias: Bias }

pub fn check(
  site: Site,
  schedule: Schedule,
  readings: [Gauge],
  footprints: [Footprint],
) -> Checked {
  claim never uses files except [files.read]
  claim every model: Model {
    if succeeds and schedule.fits(site, model) {
      gauge_cells = readings.map(gauge => gauge.cell(site.radar, schedule.grid))
      result.survey.agrees_with(model, gauge_cells, footprints, schedule.grid.rays)
    }
  }

  // Each gauge is compared with its own cell, and those comparisons alone decide the correction.
  claim if succeeds {
    result.comparisons.size == readings.size
      and result.survey.cells.size == readings.size
      and result.survey.districts.size == footprints.size
      and (every index, gauge in readings {
        above = result.survey.cells[index]
        (if above is some(found) { gauge.cell(site.radar, schedule.grid) == found.cell })
          and identical(
            result.comparisons[index],
            gauge.compare(above, schedule.period, schedule.outage(), site.bias),
          )
      })
      and identical(result.bias, bias.judge(gauges.pairs_of(result.comparisons), site.bias))
  }

  // A gauge under hail that was set aside isn't paired, and so has no say in the correction.
  claim every model: Model {
    if succeeds and schedule.fits(site, model) {
      every index, gauge in readings {
        if gauge.cell(site.radar, schedule.grid) is some(cell)
            and model.sets_hail_aside(cell.ray, cell.gate, model.shares.size) {
          result.comparisons[index] is not :paired(_)
        }
      }
    }
  }

  // Nor has a gauge any say if outages lasted over a tenth as long as its rain.
  claim every model: Model {
    if succeeds and schedule.fits(site, model) {
      every index, gauge in readings {
        if gauge.cell(site.radar, schedule.grid) is some(cell)
            and result.comparisons[index] is :paired(pair)
            and pair.is_wet(site.bias) {
          10 * (schedule.period.length - model.shares.sum())
            <= model.seconds_of_rain(cell.ray, cell.gate, model.shares.size)
        }
      }
    }
  }

  // There's no correction unless gauges caught rain in enough different cells, while the radar was
  // watching.
  claim if succeeds and result.bias.verdict is :steady(_) {
    any wet_cells: List<Cell> {
      wet_cells.size >= site.bias.least_wet_gauges
        and wet_cells.all_distinct(cell => cell)
        and every cell in wet_cells {
          any index, gauge in readings {
            gauge.cell(site.radar, schedule.grid) == cell
              and gauge.caught_rain_in_a_watched_cell(
                result.survey.cells[index],
                schedule.period,
                site.bias,
              )
          }
        }
    }
  }

  cells = readings.map(gauge => gauge.cell(site.radar, schedule.grid))
  found = survey.add_up(site, schedule, cells, footprints)
  outage = schedule.outage()
  comparisons = List.filled_by(readings.size, index => {
    readings[index].compare(found.cells[index], schedule.period, outage, site.bias)
  })

  pairs = gauges.pairs_of(comparisons)

  // Each wet pair leads back to a gauge in its cell.
  prove every pair in pairs {
    any index in 0..readings.size { identical(comparisons[index], :paired(pair)) }
  }

  prove every pair in pairs {
    if pair.is_wet(site.bias) {
      any index, gauge in readings {
        gauge.cell(site.radar, schedule.grid) == pair.cell
          and gauge.caught_rain_in_a_watched_cell(found.cells[index], schedule.period, site.bias)
      }
    }
  }

  Checked { bias: bias.judge(pairs, site.bias), survey: found, comparisons }
}
