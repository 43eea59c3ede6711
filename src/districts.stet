// Districts, and the rain that fell on each.
import json { Json }
import ./accumulation { Totals }
import ./footprint { Footprint, GateAreas }
import ./geo { Boundary, Place }

pub data District { name: Text, boundary: Boundary }

// The part of GeoJSON that's needed. Other members are skipped.
data Collection { features: List<Feature> }
data Feature { properties: Properties, geometry: Geometry }
data Properties { name: Text }
type Geometry = polygon(Polygon) | multi_polygon(MultiPolygon)
data Polygon { coordinates: List<List<Position>> }
data MultiPolygon { coordinates: List<List<List<Position>>> }

type Position = List<F64>
  where it.size >= 2 and -180.0 <= it[0] <= 180.0 and -90.0 <= it[1] <= 90.0,
    "must be a longitude and a latitude, in degrees"

Collection is Json

Geometry is Json {
  tag = :member("type")
  polygon as "Polygon"
  multi_polygon as "MultiPolygon"
}

pub fn parse(bytes: [u8]) -> List<District> {
  json.decode<Collection>(bytes).features.map(feature => {
    rings = match feature.geometry {
      :polygon(polygon) => polygon.coordinates
      :multi_polygon(polygons) => polygons.coordinates.flat_map(polygon => polygon)
    }

    var boundary = Boundary {}
    for ring in rings {
      boundary.add_ring(ring.map(at => Place { longitude: at[0], latitude: at[1] }))
    }

    District { name: feature.properties.name, boundary }
  })
}

// The three shares are of the district's whole area over the whole period, and add up to 1.
pub data Rainfall { km2: F64, mm: F64?, observed: F64, set_aside: F64, unseen: F64 }

// The least share that shows in a report. A sliver below it mustn't make a district look dry.
const least_observed = 0.000_1

// Returns none for a district that has no area.
pub fn rainfall(ground: Footprint, areas: GateAreas, totals: Totals) -> Rainfall? {
  // Nothing is said of a district that wasn't observed.
  claim if result is some(found) { (found.mm is not none) == (found.observed >= 0.000_1) }

  km2 = ground.km2
  if km2 == 0.0 { return none }
  var water = 0.0, observed = 0.0, set_aside = 0.0
  ground.each_piece(areas, 0, totals.grid.rays, (cell, piece_km2) => {
    found = totals.cell(cell)
    water += piece_km2 * found.mm
    observed += piece_km2 * F64(found.observed)
    set_aside += piece_km2 * F64(found.set_aside)
  })

  whole = km2 * F64(totals.period.length)
  (observed, set_aside) = (observed / whole, set_aside / whole)
  Rainfall {
    km2,
    // Dividing by the observed share takes the rest to be like it, and not to be dry.
    mm: if observed >= least_observed { water / km2 / observed } else { none },
    observed,
    set_aside,
    unseen: max(1.0 - observed - set_aside, 0.0),  // Rounding can take this a hair below 0.
  }
}
