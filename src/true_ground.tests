// Holds the map geometry to areas that are worked out from the longitudes and latitudes alone. The
// plain version can't do that, since it shares the flat map and the slices.
import json
import ./districts
import ./footprint { Footprint, GateAreas }
import ./geo { Place }
import ./sweep { Grid }

// A longitude and a latitude. The longitude may run on past the date line.
type Corner = (F64, F64)

const grid = Grid { rays: 36, gates: 10, gate_cm: 2_500_000 }

fn wrapped(longitude: F64) -> F64 { longitude - 360.0 * (longitude / 360.0).round() }

fn measure(polygons: [List<List<Corner>>], radar: Corner) -> Footprint {
  coordinates = polygons.map(rings => rings.map(ring => ring.map(at => (wrapped(at.0), at.1))))
  geometry = `{"type": "MultiPolygon", "coordinates": ` + json.encode(coordinates) + "}"
  district = districts.parse_feature(`{"properties": {"name": ""}, "geometry": ` + geometry + "}")
    else panic("it's a valid feature")
  place = Place { longitude: wrapped(radar.0), latitude: radar.1 }
  Footprint(district.boundary.seen_from(place), GateAreas(grid))
}

// Adds up the ground between each edge and the equator.
fn true_km2(ring: [Corner]) -> F64 {
  var steradians = 0.0
  for index, a in ring {
    b = ring[(index + 1) % ring.size]
    (middle, half) = (((a.1 + b.1) / 2.0).to_radians(), ((b.1 - a.1) / 2.0).to_radians())
    mean_sine = middle.sin() * if half == 0.0 { 1.0 } else { half.sin() / half }
    steradians += (b.0 - a.0).to_radians() * mean_sine
  }

  steradians.abs() * 6371.008_8 * 6371.008_8
}

fn expect_close(km2: F64, wanted: F64) { expect (km2 - wanted).abs() <= 0.005 * wanted }

// Four corners round a middle, up to `degrees` from it.
fn diamond(middle: Corner, degrees: F64, turn: u8) -> List<Corner> {
  List.filled_by(4, index => {
    angle = (F64(turn) + 80.0 * F64(index)).to_radians()
    (middle.0 + degrees * angle.cos(), middle.1 + degrees * angle.sin())
  })
}

type Latitude = Int where -60 <= it <= 60
type Offset = Int where -30 <= it <= 30

const sizes = [0.001, 0.04, 1.0, 8.0, 25.0]

test "a district of any size has its true area" (
  longitude: i16,
  latitude: Latitude,
  size: u8,
  turn: u8,
  radar: (Offset, Offset),
) {
  middle = (F64(longitude % 360), F64(latitude))
  ring = diamond(middle, sizes[size % sizes.size], turn)
  found = measure([[ring]], (middle.0 + F64(radar.0), middle.1 + F64(radar.1)))
  expect_close(found.km2, true_km2(ring))
}
