// A map is refused for its datum, or for a name that a folder can't have.
import json
import server/scenarios { CommandResult, write_file }
import ../main { add_visit, example_map, expect_refusal, filed, has_line, refile, with_tool }
import ../samples { example_strip, in_degrees, named_crs, names, on_grid }

fn example_features() -> List<Text> {
  json.parse(example_map).at("features").items().map(feature => feature.json())
}

// The example map, with a crs on the collection, its first feature and its last geometry.
fn example_map_in(on_collection: Str, on_feature: Str, on_geometry: Str) -> Text {
  var features = example_features()
  features[0] = samples.with_crs(features[0], on_feature)
  edit last = features[features.size - 1]
  last = samples.with_geometry_crs(last, on_geometry)
  samples.with_crs(samples.collection(features), on_collection)
}

// This is 48 m inside Basti Nau.
const near_the_border: Text = in_degrees(30.01, 71.7205, 5)

test "a map in another datum is refused" with scenarios {
  (map, field) = each(
    (example_map_in(named_crs("urn:ogc:def:crs:EPSG::4145"), "null", "null"), "crs"),
    (
      example_map_in(named_crs("urn:ogc:def:crs:EPSG::4326"), "null", named_crs("EPSG:4145")),
      "features[4].geometry.crs",
    ),
  )

  with_tool(() => {
    write_file("map", map)
    add_visit("Multan/Alipur/wheat", "2", [near_the_border])
    expect_refusal(
      "root map {each("", "--dry-run")}",
      "map: \"{field}\": the outlines must be in WGS 84",
    )
  })
}

test "a map may say that it's in WGS 84" with scenarios {
  map = example_map_in(named_crs("urn:ogc:def:crs:OGC:1.3:CRS84"), "null", named_crs("EPSG:4326"))
  with_tool(() => {
    write_file("map", map)
    add_visit("Multan/Alipur/wheat", "2", [near_the_border])
    expect refile() == CommandResult {
      exit_code: 0,
      stdout: """
        moved Multan/Alipur/wheat -> Multan/Basti Nau/wheat
        removed Multan/Alipur

        District  Acres before    Lost  Gained  Acres after
        Multan          2.0000  0.0000  0.0000       2.0000
        Total           2.0000  0.0000  0.0000       2.0000

        1 visit: 1 moved, 0 flagged, 0 already in place; 0 wild readings discarded

        """,
    }
  })
}

test "a map is refused if it has a village twice, even in another case" with scenarios {
  again = example_strip(names("Multan", "ALIPUR"), 7000, 7100)
  with_tool(() => {
    write_file("map", samples.collection(example_features() + [again]))
    add_visit("Multan/Alipur/wheat", "2", [near_the_border])
    expect_refusal("root map", `map: "features[5].properties.village": already has an outline`)
  })
}

test "a map is refused if a visit would be lost in one of its places" with scenarios {
  (district, village, field) = each(
    ("Multan", "lost+found", "features[1].properties.village"),
    ("lost+found", "Alipur", "features[0].properties.district"),
  )

  with_tool(() => {
    add_visit("D/a/v", "1", [on_grid(50, 5)])
    write_file("map", samples.one_village(district, village))
    expect refile() == CommandResult {
      exit_code: 2,
      stderr: "refile: map: \"{field}\": can't be a folder's name\n",
    }

    expect filed() == "D/a/v"
  })
}

test "a map is refused, or else the next run counts what was moved by it" with scenarios {
  name = each(
    "lost+found",
    "Lost+Found",
    "lost+found2",
    ".a",
    "a.",
    " ",
    "-",
    "~2",
    `a\\b`,
    "a/b",
    "/",
    "a/..",
    "../a",
    "flagged.csv",
    "visit.json",
    "ملتان",
    "x".repeat(255),
  )
  (district, village) = each((name, "Alipur"), ("Multan", name))
  is_refused =
    name is "lost+found" | ".a" | "../a" or district == "flagged.csv" or district.has('/')
  with_tool(() => {
    add_visit("D/a/v", "1", [on_grid(50, 5)])
    write_file("map", samples.one_village(district, village))
    expect refile().exit_code == if is_refused { 2 } else { 0 }
    if is_refused { return }
    expect has_line(
      refile(),
      "1 visit: 0 moved, 0 flagged, 1 already in place; 0 wild readings discarded",
    )
  })
}
