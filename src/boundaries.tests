import ./samples { collection, district, feature, ring, two_districts, village }

fn refusal(features: [Text]) -> Text {
  _ = parse(collection(features)) catch e { return "{e.path} {e.reason}" }
  "accepted"
}

fn holds(region: Region, x: Int) -> Bool {
  region.outline.contains(Point { lat: 300_050_000, lon: 710_000_000 + x * 1000 })
}

test "villages are put under their districts" {
  districts = parse(two_districts())
  expect districts.map(region => region.name).join(",") == "Multan,Vehari"
  expect districts[1].parts.map(region => region.name).join(",") == "Chak 9,Dera"
  expect holds(districts[1].parts[0], 250) and not holds(districts[1].parts[0], 350)
}

test "a village may come before its district, and share a name with one elsewhere" {
  expect refusal([
    village("A", "x", 0, 5),
    village("b", "x", 5, 9),
    district("A", 0, 5),
    district("B", 5, 9),
  ]) == "accepted"
}

test "a place may have several pieces, and holes" {
  pieces = "[[{ring(0, 30)},{ring(10, 20)}],[{ring(40, 50)}]]"
  districts = parse(collection([
    feature(`"district":"A","village":null`, "MultiPolygon", pieces),
    village("A", "x", 0, 5),
  ]))
  expect [5, 15, 25, 35, 45].map(x => holds(districts[0], x)) == [true, false, true, false, true]
}

// A piece of a place, which reaches from one step east to another, as each of its holes does.
data Piece { shell: (Step, Step), holes: List<(Step, Step)> }
type Step = Int where 0 <= it <= 12

fn spans(ends: (Step, Step), x: Int) -> Bool { (ends.0 <= x) != (ends.1 <= x) }

test "a place has the land of each piece, less that piece's own holes" (
  first: Piece,
  others: List<Piece>,
) {
  pieces = [first] + others
  polygons = pieces.map(piece => {
    rings = ([piece.shell] + piece.holes).map(((from, to)) => ring(from, to))
    "[{rings.join(",")}]"
  })

  districts = parse(collection([
    feature(`"district":"A"`, "MultiPolygon", "[{polygons.join(",")}]"),
    village("A", "x", 0, 5),
  ]))
  for x in 0..=12 {
    expect holds(districts[0], x) == pieces.any(
      piece => spans(piece.shell, x) and piece.holes.count(hole => spans(hole, x)) == 0
    )
  }
}

test "a name has to be one visible folder" {
  name = each("", ".", "..", ".git", "lost+found", "a/b", `a\nb`, `a\u0000`, "x".repeat(256))
  expect refusal([district(name, 0, 5)])
    == "features[0].properties.district can't be a folder's name"
  expect refusal([district("A", 0, 5), village("A", name, 0, 5)])
    == "features[1].properties.village can't be a folder's name"
}

test "a district can't take the place of the list of flags" {
  expect refusal([district("flagged.csv", 0, 5)])
    == "features[0].properties.district is the name of the list of flags"
}

test "a name may be in Urdu" {
  expect refusal([district("ملتان", 0, 5), village("ملتان", "علی\u{200c}پور", 0, 5)]) == "accepted"
}

test "each place has exactly one outline" {
  expect refusal([district("A", 0, 5), district("a", 5, 9)])
    == "features[1].properties.district already has an outline"
  expect refusal([district("A", 0, 5), village("A", "x", 0, 2), village("A", "X", 2, 5)])
    == "features[2].properties.village already has an outline"
  expect refusal([village("A", "x", 0, 5)]) == "features[0].properties.district has no outline"
  expect refusal([district("A", 0, 5)]) == "features must include a village"
}

test "an outline has to be closed rings in degrees" {
  (kind, coordinates, message) = each(
    ("Point", "[71,30]", "type must be Polygon or MultiPolygon"),
    ("Polygon", "[[[0,0],[1,0],[1,1],[0,1]]]", "coordinates[0] must end where it starts"),
    (
      "Polygon",
      "[[[0,0],[512000,0],[1,1],[0,0]]]",
      "coordinates[0][1] must be a longitude and then a latitude, in degrees",
    ),
  )

  expect refusal([feature(`"district":"A"`, kind, coordinates)]) == "features[0].geometry.{message}"
  expect refusal([feature(`"district":"A"`, each("Polygon", "MultiPolygon"), each("[]", "[[]]"))])
    != "accepted"
}

test "a damaged file is read or refused, without a panic" (position: u16, new_byte: u8?) {
  var source = two_districts().into_bytes()
  at = Int(position) % source.size
  if new_byte is some(byte) { source[at] = byte } else { source.truncate(at) }
  _ = parse(source) catch _ { return }
}
