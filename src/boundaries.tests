import ./samples {
  collection, district, feature, named_crs, ring, two_districts, village, with_crs,
}

fn refusal(features: [Text]) -> Text {
  _ = parse(collection(features)) catch e { return "{e.path} {e.reason}" }
  "accepted"
}

fn holds(region: Region, x: Int) -> Bool { region.outline.contains(samples.at(x, 50)) }

test "villages are put under their districts" {
  districts = parse(two_districts())
  expect districts.map(region => region.name).join(",") == "Multan,Vehari"
  expect districts[1].parts.map(region => region.name).join(",") == "Chak 9,Dera"
  expect holds(districts[1].parts[0], 250) and not holds(districts[1].parts[0], 350)
}

test "a village may come before its district, and share a name with one elsewhere" {
  expect refusal([
    village("A", "x", 0, 5),
    village("b", "x", 5, 9),
    district("A", 0, 5),
    district("B", 5, 9),
  ]) == "accepted"
}

test "a place may have several pieces, and holes" {
  pieces = "[[{ring(0, 30)},{ring(10, 20)}],[{ring(40, 50)}]]"
  districts = parse(collection([
    feature(`"district":"A","village":null`, "MultiPolygon", pieces),
    village("A", "x", 0, 5),
  ]))
  expect [5, 15, 25, 35, 45].map(x => holds(districts[0], x)) == [true, false, true, false, true]
}

// A piece of a place, which reaches from one step east to another, as each of its holes does.
data Piece { shell: (Step, Step), holes: List<(Step, Step)> }
type Step = Int where 0 <= it <= 12

fn spans(ends: (Step, Step), x: Int) -> Bool { (ends.0 <= x) != (ends.1 <= x) }

test "a place has the land of each piece, less that piece's own holes" (
  first: Piece,
  others: List<Piece>,
) {
  pieces = [first] + others
  polygons = pieces.map(piece => {
    rings = ([piece.shell] + piece.holes).map(((from, to)) => ring(from, to))
    "[{rings.join(",")}]"
  })

  districts = parse(collection([
    feature(`"district":"A"`, "MultiPolygon", "[{polygons.join(",")}]"),
    village("A", "x", 0, 5),
  ]))
  for x in 0..=12 {
    expect holds(districts[0], x) == pieces.any(
      piece => spans(piece.shell, x) and piece.holes.count(hole => spans(hole, x)) == 0
    )
  }
}

test "a name has to be one visible folder" {
  name = each("", ".", "..", ".git", "lost+found", `a\nb`, `a\u0000`, "x".repeat(256))
  expect refusal([district(name, 0, 5)])
    == "features[0].properties.district can't be a folder's name"
  expect refusal([district("A", 0, 5), village("A", name, 0, 5)])
    == "features[1].properties.village can't be a folder's name"
}

test "a district's name can't have a slash" {
  expect refusal([district("a/b", 0, 5), village("a/b", "x", 0, 5)])
    == "features[0].properties.district can't be a folder's name"
  expect refusal([district("a-b", 0, 5), village("a/b", "x", 0, 5)])
    == "features[1].properties.district has no outline"
}

test "a village's folder has a hyphen in place of each slash" {
  (name, folder): (Text, Text) = each(
    ("a/b", "a-b"),
    ("Chak 90/9/L", "Chak 90-9-L"),
    ("Chak 90-9/L", "Chak 90-9-L"),
    ("/", "-"),
    ("/a // b/", "-a -- b-"),
    ("a/../.b", "a-..-.b"),
    ("lost+found/a", "lost+found-a"),
    ("چک ۱۲/ب", "چک ۱۲-ب"),
    ("/".repeat(255), "-".repeat(255)),
  )

  read = parse(samples.one_village("A", name))[0].parts[0]
  expect read.name == name and read.folder == folder
}

test "a slash doesn't excuse a name that's hidden, unsafe or too long" {
  name = each("./a", "../a", `a/\nb`, "/".repeat(256))
  expect refusal([district("A", 0, 5), village("A", name, 0, 5)])
    == "features[1].properties.village can't be a folder's name"
}

test "two villages can't share a folder" {
  (first, second) = each(("a/b", "a-b"), ("a-b", "a/b"), ("a/b-c", "a-b/c"), ("a/b", "A-B"))
  expect refusal([district("A", 0, 5), village("A", first, 0, 2), village("A", second, 2, 5)])
    == "features[2].properties.village would share a folder with features[1], which already has an outline"
  expect refusal([
    district("A", 0, 2),
    district("B", 2, 5),
    village("A", first, 0, 2),
    village("B", second, 2, 5),
  ]) == "accepted"
}

test "a district can't take the place of the list of flags" {
  expect refusal([district("flagged.csv", 0, 5)])
    == "features[0].properties.district is the name of the list of flags"
}

test "a name may be in Urdu" {
  expect refusal([district("ملتان", 0, 5), village("ملتان", "علی\u{200c}پور", 0, 5)]) == "accepted"
}

test "each place has exactly one outline" {
  expect refusal([district("A", 0, 5), district("a", 5, 9)])
    == "features[1].properties.district already has an outline"
  expect refusal([district("A", 0, 5), village("A", "x", 0, 2), village("A", "X", 2, 5)])
    == "features[2].properties.village already has an outline"
  expect refusal([district("A", 0, 5), village("A", "x/y", 0, 2), village("A", "X/Y", 2, 5)])
    == "features[2].properties.village already has an outline"
  expect refusal([village("A", "x", 0, 5)]) == "features[0].properties.district has no outline"
  expect refusal([district("A", 0, 5)]) == "features must include a village"
}

test "an outline has to be closed rings in degrees" {
  (kind, coordinates, message) = each(
    ("Point", "[71,30]", "type must be Polygon or MultiPolygon"),
    ("Polygon", "[[[0,0],[1,0],[1,1],[0,1]]]", "coordinates[0] must end where it starts"),
    (
      "Polygon",
      "[[[0,0],[512000,0],[1,1],[0,0]]]",
      "coordinates[0][1] must be a longitude and then a latitude, in degrees",
    ),
  )

  expect refusal([feature(`"district":"A"`, kind, coordinates)]) == "features[0].geometry.{message}"
  expect refusal([feature(`"district":"A"`, each("Polygon", "MultiPolygon"), each("[]", "[[]]"))])
    != "accepted"
}

// Each value of a crs, and whether it's accepted.
fn each_crs() -> (Text, Bool) {
  each(
    ("null", true),
    (named_crs("urn:ogc:def:crs:OGC:1.3:CRS84"), true),
    (named_crs("urn:ogc:def:crs:OGC::CRS84"), true),
    (named_crs("urn:ogc:def:crs:EPSG::4326"), true),
    (named_crs("EPSG:4326"), true),
    (`{"properties":{"name":"EPSG:\u0034326","by":"GIS"},"type":"name","note":1}`, true),
    (named_crs("urn:ogc:def:crs:EPSG::4145"), false),
    (named_crs("urn:ogc:def:crs:EPSG:6.6:4326"), false),
    (named_crs("EPSG:43260"), false),
    (named_crs("EPSG:432"), false),
    (named_crs("epsg:4326"), false),
    (named_crs(" EPSG:4326"), false),
    (named_crs("WGS 84"), false),
    (named_crs(""), false),
    (`{"type":"link","properties":{"name":"EPSG:4326"}}`, false),
    (`{"type":"Name","properties":{"name":"EPSG:4326"}}`, false),
    (`{"type":"EPSG","properties":{"code":4326}}`, false),
    (`{"properties":{"name":"EPSG:4326"}}`, false),
    (`{"type":"name","name":"EPSG:4326"}`, false),
    (`{"type":"name","properties":{"name":4326}}`, false),
    (`{"type":"name","properties":{"name":null}}`, false),
    (`{"type":"name","properties":"EPSG:4326"}`, false),
    (`"EPSG:4326"`, false),
    (`""`, false),
    ("4326", false),
    ("false", false),
    ("[]", false),
    ("\{}", false),
  )
}

test "a crs anywhere refuses the map unless it's WGS 84, and then it changes nothing" {
  (crs, is_accepted) = each_crs()
  var features = [district("A", 0, 5), village("A", "x", 0, 2), village("A", "y", 2, 5)]
  plain = parse(collection(features))
  var path = "crs", on_collection = crs
  if each(none, some(0), some(1), some(2)) is some(at) {
    on_collection = each("null", named_crs("EPSG:4326"))
    if each(true, false) {
      features[at] = with_crs(features[at], crs)
      path = "features[{at}].crs"
    } else {
      features[at] = samples.with_geometry_crs(features[at], crs)
      path = "features[{at}].geometry.crs"
    }
  }

  districts = parse(with_crs(collection(features), on_collection)) catch e {
    expect not is_accepted and "{e.path} {e.reason}" == "{path} the outlines must be in WGS 84"
    return
  }

  expect is_accepted and districts == plain
}

test "a map in metres is refused for its crs, and not for its numbers" {
  in_metres = feature(`"district":"A"`, "Polygon", "[[[0,0],[512000,0],[1,1],[0,0]]]")
  expect refusal([in_metres, with_crs(in_metres, named_crs("EPSG:32642"))])
    == "features[1].crs the outlines must be in WGS 84"
}

test "a property called crs is just a property" {
  noted = feature(`"district":"A","crs":"Kalianpur"`, "Polygon", "[{ring(0, 5)}]")
  expect refusal([noted, village("A", "x", 0, 5)]) == "accepted"
}

test "a damaged file is read or refused, without a panic" (position: u16, new_byte: u8?) {
  var source = two_districts().into_bytes()
  at = Int(position) % source.size
  if new_byte is some(byte) { source[at] = byte } else { source.truncate(at) }
  _ = parse(source) catch _ { return }
}
