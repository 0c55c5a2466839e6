// Sample maps and visits for the tests. They are drawn on a grid near Multan, where a step is
// 11.1 m north or 9.6 m east.
import json
import ./boundaries
import ./fingerprints
import ./geometry { Point }
import ./places { Place }
import ./rulings { Ruling }
import ./visits { Visit }

pub fn at(x: Int, y: Int) -> Point {
  Point { lat: 300_000_000 + y * 1000, lon: 710_000_000 + x * 1000 }
}

fn lon(x: Int) -> F64 { F64(710_000 + x) / 10_000.0 }
fn lat(y: Int) -> F64 { F64(300_000 + y) / 10_000.0 }

pub fn ring_through(corners: [(Int, Int)]) -> Text {
  "[{(corners + [corners[0]]).map(((x, y)) => "[{lon(x)},{lat(y)}]").join(",")}]"
}

// A ring that reaches from `west` to `east`, and from 0 to 100 north.
pub fn ring(west: Int, east: Int) -> Text {
  ring_through([(west, 0), (east, 0), (east, 100), (west, 100)])
}

pub fn feature(properties: Str, kind: Str, coordinates: Str) -> Text {
  geometry = "\{\"type\":\"{kind}\",\"coordinates\":{coordinates}}"
  "\{\"type\":\"Feature\",\"properties\":\{{properties}},\"geometry\":{geometry}}"
}

// The properties of a district, or of a village within it.
pub fn names(within: Str, name: Str? = none) -> Text {
  if name is some(text) {
    "\"district\":\"{within}\",\"village\":\"{text}\""
  } else {
    "\"district\":\"{within}\""
  }
}

pub fn district(name: Str, west: Int, east: Int) -> Text {
  feature(names(name), "Polygon", "[{ring(west, east)}]")
}

pub fn village(within: Str, name: Str, west: Int, east: Int) -> Text {
  feature(names(within, name), "Polygon", "[{ring(west, east)}]")
}

// A district or a village that's as tall as those on the example map, where Alipur reaches from
// 7000 to 7200. It's written as another program might: as a MultiPolygon, which goes the other way
// round.
pub fn example_strip(properties: Str, west: Int, east: Int) -> Text {
  shell = ring_through([(east, 200), (east, 0), (west, 0), (west, 200)])
  feature(properties, "MultiPolygon", "[[{shell}]]")
}

pub fn collection(features: [Text]) -> Text {
  "\{\"type\":\"FeatureCollection\",\"features\":[{features.join(",")}]}"
}

pub fn one_village(within: Str, name: Str) -> Text {
  collection([district(within, 0, 100), village(within, name, 0, 100)])
}

// Two districts of two villages each, which meet at `border`.
pub fn two_districts(border: Int = 200) -> Text {
  collection([
    district("Multan", 0, border),
    village("Multan", "Alipur", 0, 100),
    village("Multan", "Basti", 100, border),
    district("Vehari", border, 400),
    village("Vehari", "Chak 9", border, 300),
    village("Vehari", "Dera", 300, 400),
  ])
}

pub fn named_crs(name: Str) -> Text { "\{\"type\":\"name\",\"properties\":\{\"name\":\"{name}\"}}" }

// Adds a member called crs to a JSON object.
pub fn with_crs(object: Str, crs: Str) -> Text { "\{\"crs\":{crs},{object[1..]}" }

pub fn with_geometry_crs(feature: Str, crs: Str) -> Text {
  feature.replace(`"geometry":{`, "\"geometry\":\{\"crs\":{crs},")
}

// One of a visit.json's readings, accurate to so many metres.
pub fn in_degrees(latitude: F64, longitude: F64, metres: F64) -> Text {
  "\{\"lat\":{latitude},\"lon\":{longitude},\"accuracy_m\":{metres}}"
}

// The same, taken `x` steps east.
pub fn on_grid(x: Int, metres: Int, north: Int = 50) -> Text {
  in_degrees(lat(north), lon(x), F64(metres))
}

// A visit.json. A reading may be any JSON at all.
pub fn record(acres: Str, readings: [Text]) -> Text {
  "\{\"area_acres\":{acres},\"readings\":[{readings.join(",")}]}"
}

// A visit with no ruling, as a survey would find it. Each reading is a step east and an accuracy in
// metres.
pub fn visit(path: Str, taken_at: [(Int, Int)], acres: Int = 1) -> Visit {
  [district, village, name] = path.split('/').list() else panic("a visit is three folders deep")
  readings = taken_at.map(((x, metres)) => on_grid(x, metres))
  Visit {
    place: Place { district, village },
    name,
    contents: :record(visits.parse(record("{acres}", readings)), :absent),
  }
}

// A ruling.json by Asma, that the visit with these readings is in the village from `west` to
// `east`.
pub fn ruling(readings: [Text], west: Int, east: Int) -> Text {
  map = boundaries.parse(collection([district("Then", 0, 400), village("Then", "x", west, east)]))
  json.encode(Ruling {
    checked_by: "Asma",
    village_then: "Then/x",
    outline: fingerprints.of_outline(map[0].parts[0].outline),
    readings: visits.parse(record("1", readings)).fingerprint(),
  })
}
