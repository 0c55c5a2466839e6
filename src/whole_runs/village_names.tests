// A village's name may have slashes, and its folder has hyphens in their place.
import server/scenarios { CommandResult, read_file, write_file }
import ../main { add_visit, expect_refusal, filed, refile, sheet_header, with_tool }
import ../samples { example_strip, in_degrees, names, on_grid }

// Alipur is in Multan. East of it, in Vehari, are two canal colony villages and then Luddan.
fn canal_map(
  west: Str = "Chak 12/WB",
  east: Str = "Chak 90/9/L",
  district: Str = "Vehari",
  overlap: Int = 0,
) -> Text {
  samples.collection([
    example_strip(names("Multan"), 7000, 7200),
    example_strip(names("Multan", "Alipur"), 7000, 7200),
    example_strip(names(district), 7200, 7800),
    example_strip(names(district, west), 7200, 7400 + overlap),
    example_strip(names(district, east), 7400, 7600),
    example_strip(names(district, "Luddan"), 7600, 7800),
  ])
}

// Two of these visits are misfiled, and two are on the border of the canal colony villages.
fn with_canal_visits(scene: fn()) {
  with_tool(() => {
    write_file("map", canal_map())
    add_visit("Multan/Alipur/wheat-01", "4.5", [in_degrees(30.01, 71.73, 5)])
    add_visit("Vehari/Luddan/rice-02", "3", [in_degrees(30.01, 71.75, 5)])
    add_visit("Vehari/Chak 12-WB/cane-03", "2", [in_degrees(30.01, 71.7399, 15)])
    add_visit("Vehari/Chak 90-9-L/maize-04", "1", [in_degrees(30.01, 71.7401, 15)])
    add_visit("Vehari/Chak 12-WB/cotton-05", "6", [in_degrees(30.01, 71.725, 5)])
    scene()
  })
}

test "paths give a village's folder, and a border gives its name on the map" with scenarios {
  reason = "(within 15 m) may be on either side of the border of Chak 12/WB and Chak 90/9/L"
  visits = """
    moved Multan/Alipur/wheat-01 -> Vehari/Chak 12-WB/wheat-01
    moved Vehari/Luddan/rice-02 -> Vehari/Chak 90-9-L/rice-02
    flagged Vehari/Chak 12-WB/cane-03: 30.0100000, 71.7399000 {reason}
    flagged Vehari/Chak 90-9-L/maize-04: 30.0100000, 71.7401000 {reason}

    """
  removals = "removed Multan/Alipur\nremoved Multan\nremoved Vehari/Luddan\n"
  totals = """

    Multan -> Vehari: 1 visit of 4.5000 acres

    District  Acres before    Lost  Gained  Acres after
    Multan          4.5000  4.5000  0.0000       0.0000
    Vehari         12.0000  0.0000  4.5000      16.5000
    Total          16.5000  4.5000  4.5000      16.5000

    5 visits: 2 moved, 2 flagged, 1 already in place; 0 wild readings discarded

    """
  with_canal_visits(() => {
    expect refile("--dry-run") == CommandResult {
      exit_code: 1,
      stdout: "This is a dry run, so nothing has really changed.\n{visits}{totals}",
    }

    expect refile() == CommandResult { exit_code: 1, stdout: "{visits}{removals}{totals}" }
    expect filed().split_text(", ").list() == [
      "Vehari/Chak 12-WB/cane-03",
      "Vehari/Chak 12-WB/cotton-05",
      "Vehari/Chak 12-WB/wheat-01",
      "Vehari/Chak 90-9-L/maize-04",
      "Vehari/Chak 90-9-L/rice-02",
    ]
    expect (read_file("root/flagged.csv") else "").lines()[1..] == [
      "Vehari,Chak 12-WB,cane-03,\"30.0100000, 71.7399000 {reason}\"",
      "Vehari,Chak 90-9-L,maize-04,\"30.0100000, 71.7401000 {reason}\"",
    ]
  })
}

test "a slash in a district, or two villages with one folder, refuses the map" with scenarios {
  (map, message) = each(
    (
      canal_map(district: "Vehari/Mailsi"),
      `"features[2].properties.district": can't be a folder's name`,
    ),
    (
      canal_map(east: "Chak 12-WB"),
      `"features[4].properties.village": would share a folder with features[3], which already has an outline`,
    ),
  )

  with_canal_visits(() => {
    write_file("map", map)
    expect_refusal("root map {each("", "--dry-run")}", "map: {message}")
  })
}

test "a folder with the hyphens is on the map, and an overlap gives the map's names"
    with scenarios {
  with_tool(() => {
    write_file("map", canal_map(overlap: 50))
    add_visit("Vehari/Chak 12-WB", "9", [in_degrees(30.01, 71.73, 5)])
    add_visit("Vehari/Chak 12-WB/wheat-01", "4.5", [in_degrees(30.01, 71.73, 5)])
    add_visit("Vehari/Chak 12-WB/gram-06", "2", [in_degrees(30.01, 71.7425, 5)])
    add_visit("Vehari/Chak 12 WB/wheat-01", "10", [in_degrees(30.01, 71.735, 5)])
    expect refile() == CommandResult {
      exit_code: 1,
      stdout: """
        moved Vehari/Chak 12 WB/wheat-01 -> Vehari/Chak 12-WB/wheat-01~2
        flagged Vehari/Chak 12-WB/gram-06: 30.0100000, 71.7425000 (within 5 m) is in both Chak 12/WB and Chak 90/9/L, whose outlines overlap
        skipped Vehari/Chak 12-WB/visit.json: a visit has to be in DISTRICT/VILLAGE/VISIT
        removed Vehari/Chak 12 WB

        District  Acres before    Lost  Gained  Acres after
        Vehari         16.5000  0.0000  0.0000      16.5000
        Total          16.5000  0.0000  0.0000      16.5000

        3 visits: 1 moved, 1 flagged, 1 already in place; 0 wild readings discarded

        """,
    }
  })
}

test "a sheet may spell a right village either way, and its rulings outlast a respelling"
    with scenarios {
  totals = """
    District  Acres before    Lost  Gained  Acres after
    Vehari         16.5000  0.0000  0.0000      16.5000
    Total          16.5000  0.0000  0.0000      16.5000

    """
  with_canal_visits(() => {
    expect refile().exit_code == 1
    write_file(
      "mixed.csv",
      sheet_header + """
        Vehari,Chak 90-9-L,maize-04,Vehari,Chak 12/WB,Asma
        Vehari,Chak 12-WB,cane-03,Vehari,Chak 90-9/L,Asma
        """,
    )
    expect_refusal(
      "--settle mixed.csv root map",
      """
        row 3: Vehari/Chak 90-9/L isn't on the map
        refile: the sheet was refused, and nothing has changed
        """,
    )

    write_file(
      "sheet.csv",
      sheet_header + """
        Vehari,Chak 12-WB,cane-03,Vehari,Chak 90/9/L,Asma
        Vehari,Chak 90-9-L,maize-04,Vehari,Chak 12-WB,Asma
        """,
    )
    expect refile("--settle sheet.csv") == CommandResult {
      exit_code: 0,
      stdout: """
        settled Vehari/Chak 12-WB/cane-03 in Vehari/Chak 90-9-L, checked by Asma
        settled Vehari/Chak 90-9-L/maize-04 in Vehari/Chak 12-WB, checked by Asma
        moved Vehari/Chak 12-WB/cane-03 -> Vehari/Chak 90-9-L/cane-03 (checked by Asma)
        moved Vehari/Chak 90-9-L/maize-04 -> Vehari/Chak 12-WB/maize-04 (checked by Asma)

        {totals}
        5 visits: 2 moved, 0 flagged, 3 already in place; 0 wild readings discarded

        """,
    }

    write_file("map", canal_map(west: "Chak 12-WB", east: "Chak 90/9-L"))
    expect refile() == CommandResult {
      exit_code: 0,
      stdout: "{totals}\n5 visits: 0 moved, 0 flagged, 5 already in place; 0 wild readings discarded\n",
    }
  })
}

// One character of a village's name, and what stands for it in the folder's.
table Letter | on_map: Str | in_folder: Str {
  small      | "a"         | "a"
  capital    | "A"         | "A"
  dot        | "."         | "."
  hyphen     | "-"         | "-"
  slash      | "/"         | "-"
}

type Name = List<Letter> where 1 <= it.size <= 3

fn map_name(name: Name) -> Text { name.map(letter => letter.on_map).join("") }
fn folder_name(name: Name) -> Text { name.map(letter => letter.in_folder).join("") }

// Files a visit in each of two villages, and then rules the western one into `typed`, as a sheet
// spells it.
fn expect_names_model(west: Name, east: Name, typed: Name) {
  (west_folder, east_folder) = (folder_name(west), folder_name(east))
  with_tool(() => {
    write_file("map", samples.collection([
      samples.district("V", 0, 200),
      samples.village("V", map_name(west), 0, 100),
      samples.village("V", map_name(east), 100, 200),
    ]))
    add_visit("D/old/w", "1", [on_grid(95, 5)])
    add_visit("D/old/e", "1", [on_grid(150, 5)])
    result = refile()
    is_shared = west_folder.lower_ascii() == east_folder.lower_ascii()
    if is_shared or west[0] is :dot or east[0] is :dot {
      expect result.exit_code == 2 and filed() == "D/old/e, D/old/w"
      return
    }

    expect result.exit_code == 0
    expect filed() == ["V/{west_folder}/w", "V/{east_folder}/e"].sorted().join(", ")

    write_file("sheet.csv", "{sheet_header}V,{west_folder},w,V,{map_name(typed)},Asma")
    ruled =
      [west, east].first_where(name => [map_name(name), folder_name(name)].has(map_name(typed)))
    expect refile("--settle sheet.csv").exit_code == if ruled is none { 2 } else { 0 }
    expect filed()
      == ["V/{folder_name(ruled else west)}/w", "V/{east_folder}/e"].sorted().join(", ")
  })
}

test "villages' names match a simple model" (west: Name, east: Name, typed: Name) with scenarios {
  set_time_limit(120s)
  expect_names_model(west, east, typed)
}

test "each mix of slashes and hyphens is treated as the model says" with scenarios {
  set_time_limit(120s)
  expect_names_model(
    west: [each(Letter.slash, :hyphen), each(Letter.slash, :hyphen, :small)],
    east: [each(Letter.slash, :hyphen), each(Letter.slash, :hyphen)],
    typed: [each(Letter.slash, :hyphen), each(Letter.slash, :hyphen)],
  )
}
