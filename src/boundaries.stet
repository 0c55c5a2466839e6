// Reads the bureau's outlines from GeoJSON. One mistake refuses the whole file, since a map with a
// place left out would send visits to the wrong one.
import json { Node }
import unicode
import ./geometry { Outline, Point, Polygon, Ring }
import ./layout { flags_file, is_place_name, village_folder }
import ./places { Region }

const wgs84_names: List<Text> = [
  "urn:ogc:def:crs:OGC:1.3:CRS84",
  "urn:ogc:def:crs:OGC::CRS84",
  "urn:ogc:def:crs:EPSG::4326",
  "EPSG:4326",
]

// Whether a collection, a feature or a geometry is in the receivers' datum. One with no crs is.
fn is_in_wgs84(object: Node) -> Bool {
  crs = object.at("crs")
  if not crs.has_value() { return true }
  name = crs.at("properties").at("name").as_text() else return false
  crs.at("type").as_text() == "name" and wgs84_names.has(name)
}

fn check_datum(object: Node) {
  if not is_in_wgs84(object) {
    fail object.at("crs").error("the outlines must be in WGS 84")
  }
}

fn read_corner(node: Node) -> Point {
  Point.from_degrees(lat: node.item(1).float(), lon: node.item(0).float())
    else fail node.error("must be a longitude and then a latitude, in degrees")
}

fn read_ring(node: Node) -> Ring {
  corners = node.list(min_items: 4, f: read_corner)
  if corners.first() != corners.last() { fail node.error("must end where it starts") }
  Ring(corners[1..])
}

fn read_polygon(node: Node) -> Polygon {
  var rings = node.list(min_items: 1, f: read_ring)
  shell = rings.remove(0)
  Polygon { shell, holes: rings }
}

fn read_outline(geometry: Node) -> Outline {
  coordinates = geometry.at("coordinates")
  match geometry.at("type").text() {
    "Polygon" => Outline { polygons: [read_polygon(coordinates)] }
    "MultiPolygon" => Outline { polygons: coordinates.list(min_items: 1, f: read_polygon) }
    else => fail geometry.at("type").error("must be Polygon or MultiPolygon")
  }
}

fn read_region(feature: Node, name: Node, folder: Str) -> Region {
  if not is_place_name(folder) { fail name.error("can't be a folder's name") }
  Region { name: name.text(), folder, outline: read_outline(feature.at("geometry")) }
}

fn is_village(feature: Node) -> Bool { feature.at("properties").at("village").has_value() }

// Returns the districts, each with its villages. No two may share a folder. Names that differ only
// in case count as the same, since they are one folder on some disks.
pub fn parse(source: [u8]) -> List<Region> {
  claim if succeeds {
    places.are_all_counted(result) and places.are_folders_named_right(result)
  }

  // Two places' visits are never mixed in one folder.
  claim if succeeds {
    places.have_own_folders(result)
      and every district in result { places.have_own_folders(district.parts) }
  }

  claim if succeeds {
    is_in_wgs84(json.parse(source).root())
      and every feature in json.parse(source).at("features").items().list() {
        is_in_wgs84(feature) and is_in_wgs84(feature.at("geometry"))
      }
  }

  document = json.parse(source)

  // This comes first, since a map in other units would be refused for its numbers.
  check_datum(document.root())
  features = document.at("features").items().list()
  for feature in features {
    check_datum(feature)
    check_datum(feature.at("geometry"))
  }

  var districts = List<Region>(), district_at = Map<Text, Size>()
  for feature in features {
    invariant every district in districts {
      district.parts.is_empty() and district_at.has(unicode.name_key(district.folder))
    }

    if is_village(feature) { continue }
    name = feature.at("properties").at("district")
    district = read_region(feature, name, folder: name.text())
    if district.name == flags_file { fail name.error("is the name of the list of flags") }
    key = unicode.name_key(district.name)
    if district_at.has(key) { fail name.error("already has an outline") }
    district_at[key] = districts.size
    districts.push(district)
  }

  // The feature that has each folder, in each district.
  var owners = Map<(Size, Text), Size>()
  for index, feature in features {
    invariant every district in districts { places.have_own_folders(district.parts) }
    invariant every at, district in districts {
      every village in district.parts { owners.has((at, unicode.name_key(village.folder))) }
    }

    if not is_village(feature) { continue }
    (district, name) =
      (feature.at("properties").at("district"), feature.at("properties").at("village"))
    at = district_at.get(unicode.name_key(district.text()))
      else fail district.error("has no outline")
    village = read_region(feature, name, folder: village_folder(name.text()))
    key = (at, unicode.name_key(village.folder))
    if owners.get(key) is some(owner) {
      owner_name = features[owner].at("properties").at("village").text()
      if unicode.name_key(owner_name) == unicode.name_key(village.name) {
        fail name.error("already has an outline")
      }

      fail name.error("would share a folder with features[{owner}], which already has an outline")
    }

    owners[key] = index
    districts[at].parts.push(village)
  }

  if owners.is_empty() { fail document.at("features").error("must include a village") }
  districts
}
