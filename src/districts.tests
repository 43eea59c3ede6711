import ./classes { Class }
import ./footprint { Footprint, GateAreas }
import ./outline { outlines_of }
import ./shapes { box, outline_of }
import ./sweep { Grid }

fn collection(geometry: Str) -> Text {
  `{"type": "FeatureCollection", "features": [{"type": "Feature", "id": 7,`
    + `"properties": {"name": "Thane", "state": "MH"}, "geometry": `
    + geometry
    + "}]}"
}

fn place(longitude: F64, latitude: F64) -> Place { Place { latitude, longitude } }

fn boundary_of(polygons: [List<List<Place>>]) -> Boundary {
  var boundary = Boundary {}
  for rings in polygons {
    for ring in rings { boundary.add_ring(ring) }
    boundary.end_polygon()
  }

  boundary
}

test "a polygon's positions are a longitude, a latitude and perhaps a height" {
  text = collection(`{"coordinates": [[[73, 19], [74, 19, 5], [73, 20.5]]], "type": "Polygon"}`)
  ring: List<Place> = [place(73.0, 19.0), place(74.0, 19.0), place(73.0, 20.5)]
  expect parse(text) == [District { name: "Thane", boundary: boundary_of([[ring]]) }]
}

test "a multipolygon keeps all its rings, in their polygons" {
  text = collection(`{"type": "MultiPolygon", "coordinates": [[[[1, 2]], [[3, 4]]], [[[5, 6]]]]}`)
  expect parse(text)[0].boundary
    == boundary_of([[[place(1.0, 2.0)], [place(3.0, 4.0)]], [[place(5.0, 6.0)]]])
}

test "other shapes, and positions that aren't in degrees, are refused" {
  expect parse(collection(`{"type": "Point", "coordinates": [73, 19]}`)) fails json.Error { .. }
  position = each("[730000, 19]", "[73, 91]", "[73]")
  expect parse(
    collection(`{"type": "Polygon", "coordinates": [[` + position + "]]}")
  ) fails json.Error { .. }
}

test "a district has the same area wherever the radar is" {
  ring: List<Place> = [place(20.0, 0.0), place(21.0, 0.0), place(21.0, 1.0), place(20.0, 1.0)]
  radar = place(each(0.0, 19.0, 20.5), 0.5)
  found = Footprint.of(outlines_of(boundary_of([[ring]]), radar), GateAreas(grid))

  // It's about 111.32 km by 110.57.
  expect found is some(ground) and (ground.km2 - 12_308.5).abs() < 10.0
}

// Four rays of one gate, which reaches 30 km.
const grid = Grid { rays: 4, gates: 1, gate_cm: 3_000_000 }

// A square around the radar, over an hour, where it rains at 8 mm an hour in each cell of rain.
fn described(corner_km: F64, classes: [Class], seconds: u32, least: LeastObserved = 0.01) -> Text {
  rays = classes.map(class => CellTotals {
    mm: if class is :rain { 8.0 * F64(seconds) / 3600.0 } else { 0.0 },
    observed: if class is :rain | :dry { seconds } else { 0 },
    set_aside: if class is :hail | :clutter { seconds } else { 0 },
  })

  half = corner_km / 2.0.sqrt()
  square = outline_of([box(-half, -half, half, half)])
  areas = GateAreas(grid)
  ground = Footprint.of([square], areas) else return "no area"
  var sums = Sums {}
  for ray, totals in rays {
    for run in ground.runs_in(ray) { sums.add_cell(totals, ground.km2_in(areas, run, 0)) }
  }

  found = rainfall(ground.km2, sums, Period { from: 0, length: 3600 }, least)
  shares = [found.observed, found.set_aside, found.unseen].map(share => share.to_fixed(3))
  "{found.mm?.to_fixed(2) else "no"} mm, {shares.join(" ")}"
}

test "dry ground lowers the mean" {
  expect described(20.0, [:rain, :dry, :dry, :dry], 3600) == "2.00 mm, 1.000 0.000 0.000"
}

test "ground that's unseen or set aside doesn't" {
  expect described(20.0, [:rain, :unseen, :hail, :clutter], 3600) == "8.00 mm, 0.250 0.500 0.250"
}

test "nor does time without a sweep, or ground that's out of range" {
  expect described(20.0, [Class.rain; 4], 900) == "8.00 mm, 0.250 0.000 0.750"

  // The radar sees 900 pi of 20,000 square kilometers.
  expect described(100.0, [Class.rain; 4], 3600) == "8.00 mm, 0.141 0.000 0.859"
}

test "a district that wasn't observed has no total" {
  expect described(20.0, [:unseen, :unseen, :unseen, :clutter], 3600) == "no mm, 0.000 0.250 0.750"

  // This is 0.007%, which is printed as 0.01.
  glimpse = [Class.unseen, :unseen, :unseen, :dry]
  expect described(20.0, glimpse, 1, least: 0.02) == "no mm, 0.000 0.000 1.000"
  expect described(20.0, glimpse, 1, least: 0.01) == "0.00 mm, 0.000 0.000 1.000"
}

test "a share is rounded as the library would print it, even at a half" {
  for halves in 0..=20_000 {
    half = F64(halves) / 20_000.0
    for share in [half * (1.0 - F64.epsilon()), half, half * (1.0 + F64.epsilon())] {
      expect percent(share)?.text() == (100.0 * share).to_fixed(2)
    }
  }
}

test "a point isn't a district" { expect described(0.0, [Class.rain; 4], 3600) == "no area" }

// Features as a user might write them, and as they might try to mislead `find_coordinates`.
const features: List<Text> = [
  `{"properties": {"name": "A"}, "geometry": {"type": "Polygon", "coordinates": [[[73.25, 19.5], [-0.125, 1.0000000001, 7]], [[1, 2]]]}}`,
  `{"geometry":{"coordinates":[[[[1.5,2.5]]],[[[3.5,4.5],[5.5,6.5]]]],"type":"MultiPolygon"},"properties":{"name":"\"}\\"}}`,
  `{"properties": {"name": "B", "coordinates": [[[9, 9]]]}, "geometry": {"type": "Polygon", "coordin\u0061tes": [[[1, 2]]]}}`,
  `{"x": ["geometry", {"coordinates": [[[9, 9]]]}], "properties": {"name": "C"}, "geometry": {"type": "Polygon", "coordinates": [[]]}}`,
  `{"properties": {"name": "D"}, "geometry": {"coordinates": [[[1, 2]]], "type": "Polygon", "coordinates": [[[3, 4]]]}}`,
  `{"properties": {"name": "E"}, "geometry": {"type": "MultiPolygon", "coordinates": [[[1, 2]]]}}`,
]

fn expect_as_parse_reads(feature: [u8]) {
  whole = parse(concat([`{"features": [`, feature, "]}"])) catch _ { [] }
  expect parse_feature(feature) == whole.first().map(district => copy district)
}

test "ordinary features are read the quick way" {
  expect parse_feature_quickly(features[each(0, 1)]) is not none
}

test "a feature is read or refused just as it is in a collection" {
  for feature in features { expect_as_parse_reads(feature) }
}

test "so is a damaged one" (choice: u8, position: u8, mark: u8) {
  var bytes = copy features[choice % features.size].bytes
  marks = `{}[]",:.-+eE019 \`.bytes + [0, 0xff]
  bytes[position % bytes.size] = marks[mark % marks.size]
  expect_as_parse_reads(bytes)
}
