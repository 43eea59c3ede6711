// Measures a district's ground, in as much detail as each command needs.
import ./border { Border }
import ./cutting { Cut }
import ./districts { District }
import ./footprint { Footprint, GateAreas }
import ./geo { Place }
import ./outline { Outline, outlines_of }

// `ground` is none if the district is too thin to measure.
pub data Measured<G> { name: Text, ground: G? }

// For `totals`, which only needs the district's area in each cell.
pub fn measure_footprint(
  district: District,
  radar: Place,
  areas: GateAreas,
) -> Measured<Footprint> {
  measure_on_map(district, radar, (take polygons, cut) => Footprint.of(polygons, areas, cut))
}

pub data Bordered { footprint: Footprint, border: Border }

// For `peaks`, which also has to know of ground that's too little to have an area.
pub fn measure_with_border(
  district: District,
  radar: Place,
  areas: GateAreas,
) -> Measured<Bordered> {
  measure_on_map(district, radar, (take polygons, cut) => {
    border = Border(polygons, areas.grid)
    Bordered { footprint: try Footprint.of(polygons, areas, cut), border }
  })
}

// A district that's only a few meters wide is too thin for the usual cut, and gets a finer one.
fn measure_on_map<G: Owned>(
  district: District,
  radar: Place,
  measure: fn(take List<Outline>, Cut) -> G?,
) -> Measured<G> {
  usual = measure(outlines_of(district.boundary, radar, :usual), :usual)
  ground = usual else measure(outlines_of(district.boundary, radar, :fine), :fine)
  Measured { name: district.name, ground }
}
