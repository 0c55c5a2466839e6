// Reads the bureau's outlines from GeoJSON. One mistake refuses the whole file, since a map with a
// place left out would send visits to the wrong one.
import json { Node }
import unicode
import ./geometry { Outline, Point, Polygon, Ring }
import ./layout { flags_file, is_place_name, village_folder }
import ./places { Region }

const wgs84_names: List<Text> = [
  "urn:ogc:def:crs:OGC:1.3:CRS84",
  "urn:ogc:def:crs:OGC::CRS84",
  "urn:ogc:def:crs:EPSG::4326",
  "EPSG:4326",
]

// Whether a collection, a feature or a geometry is in the receivers' datum. One with no crs is.
fn is_in_wgs84(object: Node) -> Bool {
  crs = object.at("crs")
  if not crs.has_value() { return true }
  name = crs.at("properties").at("name").as_text() else return false
  crs.at("type").as_text() == "name" and wgs84_names.has(name)
}

fn check_datum(object: Node) {
  if not is_in_wgs84(object) {
    fail object.at("crs").error("the outlines must be in WGS 84")
  }
}

fn check_datum_of_each(features: [Node]) {
  claim if succeeds {
    every feature in features { is_in_wgs84(feature) and is_in_wgs84(feature.at("geometry")) }
  }

  for feature in features {
    check_datum(feature)
    check_datum(feature.at("geometry"))
  }
}

fn read_corner(node: Node) -> Point {
  Point.from_degrees(lat: node.item(1).float(), lon: node.item(0).float())
    else fail node.error("must be a longitude and then a latitude, in degrees")
}

fn read_ring(node: Node) -> Ring {
  corners = node.list(min_items: 4, f: read_corner)
  if corners.first() != corners.last() { fail node.error("must end where it starts") }
  Ring(corners[1..])
}

fn read_polygon(node: Node) -> Polygon {
  var rings = node.list(min_items: 1, f: read_ring)
  shell = rings.remove(0)
  Polygon { shell, holes: rings }
}

fn read_outline(geometry: Node) -> Outline {
  coordinates = geometry.at("coordinates")
  match geometry.at("type").text() {
    "Polygon" => Outline { polygons: [read_polygon(coordinates)] }
    "MultiPolygon" => Outline { polygons: coordinates.list(min_items: 1, f: read_polygon) }
    else => fail geometry.at("type").error("must be Polygon or MultiPolygon")
  }
}

fn read_region(feature: Node, name: Node, folder: Str) -> Region {
  if not is_place_name(folder) { fail name.error("can't be a folder's name") }
  Region { name: name.text(), folder, outline: read_outline(feature.at("geometry")) }
}

fn property(feature: Node, name: Str) -> Node { feature.at("properties").at(name) }

fn is_village(feature: Node) -> Bool { property(feature, "village").has_value() }

// Each place has a folder of its own, which is named after it, and which a survey looks in.
spec fn are_well_named(districts: [Region]) -> Bool {
  places.are_all_counted(districts)
    and places.are_folders_named_right(districts)
    and places.have_own_folders(districts)
    and every district in districts { places.have_own_folders(district.parts) }
}

// Returns the districts, without their villages.
fn read_districts(features: [Node]) -> List<Region> {
  claim if succeeds {
    are_well_named(result) and every district in result { district.parts.is_empty() }
  }

  var districts = List<Region>(), keys = Set<Text>()
  for feature in features {
    invariant every district in districts {
      district.parts.is_empty() and keys.has(unicode.name_key(district.folder))
    }

    if is_village(feature) { continue }
    name = property(feature, "district")
    district = read_region(feature, name, folder: name.text())
    if district.name == flags_file { fail name.error("is the name of the list of flags") }
    if not keys.add(unicode.name_key(district.name)) { fail name.error("already has an outline") }
    districts.push(district)
  }

  districts
}

// The village that has a folder, by its index among the features and among its district's parts.
data Owner { feature: Size, part: Size }

fn add_villages(edit districts: List<Region>, features: [Node]) {
  proved require are_well_named(districts)
    and every district in districts { district.parts.is_empty() }
  claim if succeeds { are_well_named(districts) }

  var district_at = Map<Text, Size>()
  for at, district in districts { district_at[unicode.name_key(district.name)] = at }

  // The owner of each folder, in each district.
  var owners = Map<(Size, Text), Owner>()
  for index, feature in features {
    invariant every district in districts { places.have_own_folders(district.parts) }
    invariant every at, district in districts {
      every village in district.parts { owners.has((at, unicode.name_key(village.folder))) }
    }

    if not is_village(feature) { continue }
    (within, name) = (property(feature, "district"), property(feature, "village"))
    at = district_at.get(unicode.name_key(within.text())) else fail within.error("has no outline")
    village = read_region(feature, name, folder: village_folder(name.text()))
    key = (at, unicode.name_key(village.folder))
    if owners.get(key) is some(owner) {
      if unicode.name_key(districts[at].parts[owner.part].name) == unicode.name_key(village.name) {
        fail name.error("already has an outline")
      }

      fail name.error(
        "would share a folder with features[{owner.feature}], which already has an outline"
      )
    }

    owners[key] = Owner { feature: index, part: districts[at].parts.size }
    districts[at].parts.push(village)
  }
}

// Returns the districts, each with its villages. No two may share a folder. Names that differ only
// in case count as the same, since they are one folder on some disks.
pub fn parse(source: [u8]) -> List<Region> {
  claim if succeeds {
    places.are_all_counted(result) and places.are_folders_named_right(result)
  }

  // Two places' visits are never mixed in one folder.
  claim if succeeds {
    places.have_own_folders(result)
      and every district in result { places.have_own_folders(district.parts) }
  }

  claim if succeeds {
    is_in_wgs84(json.parse(source).root())
      and every feature in json.parse(source).at("features").items().list() {
        is_in_wgs84(feature) and is_in_wgs84(feature.at("geometry"))
      }
  }

  document = json.parse(source)

  // The datum comes first, since a map in other units would be refused for its numbers.
  check_datum(document.root())
  features = document.at("features").items().list()
  check_datum_of_each(features)

  var districts = read_districts(features)
  add_villages(edit districts, features)
  if not features.any(is_village) { fail document.at("features").error("must include a village") }
  districts
}
