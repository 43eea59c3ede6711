// Finds each district's verdict for `peaks`. The claims here hold it to the sweeps' own bytes.
import ./bias { Bias }
import ./footprint { GateAreas }
import ./grounds { Bordered }
import ./history
import ./model { Model }
import ./peaks { DistrictPeak, LeastKm2 }
import ./site { Site }
import ./survey { Schedule }
import ./watching
import ./windows { Warning }

pub fn district_peaks(
  site: Site,
  schedule: Schedule,
  correction: Bias,
  warning: Warning,
  grounds: [Bordered],
  least: LeastKm2?,
) -> List<DistrictPeak> {
  require warning.window <= schedule.period.length
  spec areas = GateAreas(schedule.grid)
  claim never uses files except [files.read]
  claim if succeeds { result.size == grounds.size }

  // Each district has the verdict and the wettest cell that its own cells' true peaks give.
  claim if succeeds {
    any watching.find_peaks(_, _, _, _) returned all {
      (every model: Model {
        if schedule.fits(site, model) {
          history.has_peaks(model, schedule, correction, warning, all)
        }
      })
        and every index, found in result {
          border = grounds[index].border
          cells = peaks.cells_of(grounds[index].footprint.pieces(areas), border)
          all.give_verdict(cells, border.leaves_range, found.has_speck(least), found.verdict)
            and all.give_wettest(cells, found.wettest)
        }
    }
  }

  // No cloudburst is made up, none is missed unless it's a speck, and no district is called safe on
  // poor evidence.
  claim every model: Model {
    if succeeds and schedule.fits(site, model) {
      every index, found in result {
        border = grounds[index].border
        cells = peaks.cells_of(grounds[index].footprint.pieces(areas), border)
        (found.verdict is :over(_))
            == (not found.has_speck(least) and any cell in cells {
              history.is_over(
                history.of_cell(model, schedule, correction, cell.ray, cell.gate),
                warning,
              )
            })
          and if found.verdict is :under {
            not border.leaves_range and every cell in cells {
              history.was_watched(
                history.of_cell(model, schedule, correction, cell.ray, cell.gate),
                warning.window,
              )
            }
          }
      }
    }
  }

  all = watching.find_peaks(site, schedule, correction, warning)
  gate_areas = GateAreas(schedule.grid)
  List.filled_by(grounds.size, index => {
    peaks.of_district(all, grounds[index].footprint, grounds[index].border, gate_areas, least)
  })
}
