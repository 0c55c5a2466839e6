// Settling visits from a sheet. faults.tests has the saves that fail.
import server/scenarios { CommandResult, main_host, read_file, run_command, write_file }
import ../main {
  add_visit, add_visits_to_settle, example_map, expect_refusal, filed, refile, sheet_header,
  whole_visits, with_tool,
}
import ../samples { example_strip, in_degrees, names, on_grid, record }

const mango_readings: List<Text> = [
  in_degrees(30.005, 71.7199, 15),
  in_degrees(30.005, 71.7199, 20),
]

// On the example map, cane-05's readings disagree, mango-03 is on a border, and one rice-04 is
// misplaced by a bad fix. sheet.csv rules on those three.
fn with_doubtful_visits(scene: fn()) {
  with_tool(() => {
    write_file("map", example_map)
    corners: List<Text> = [
      in_degrees(30.01, 71.705, 5),
      in_degrees(30.012, 71.705, 5),
      in_degrees(30.01, 71.7073, 5),
      in_degrees(30.012, 71.7073, 5),
    ]
    add_visit("Multan/Alipur/cane-05", "12", corners)
    add_visit("Multan/Alipur/mango-03", "2.25", mango_readings)
    bad_fix = List.filled(3, in_degrees(30.01, 71.73, 5))
    add_visit(
      "Multan/Basti Nau/rice-04",
      "3",
      bad_fix + [in_degrees(30.01, 71.75, 5), in_degrees(30.0101, 71.75, 5)],
    )
    add_visit("Vehari/Chak 9/rice-04", "7.5", [in_degrees(30.015, 71.75, 5)])
    rows = """
      district,village,visit,reason,right_district,right_village,checked_by
      Multan,Alipur,mango-03,"30.0050000, 71.7199000 (within 15 m) may be on either side of the border of Alipur and Basti Nau",Multan,Basti Nau,Asma
      Multan,Alipur,cane-05,its readings disagree,Multan,Alipur,Asma
      Multan,Basti Nau,rice-04,,Vehari,Chak 9,"Khan, B"
      Vehari,Chak 9,rice-04,,,,
      ,,,,,,

      """
    write_file("sheet.csv", "\u{feff}" + rows.replace("\n", "\r\n"))
    scene()
  })
}

// The example map, after Basti Nau has become Nau Abad in Vehari. It begins at `border`.
fn renamed_map(border: Int) -> Text {
  samples.collection([
    example_strip(names("Multan"), 7000, border),
    example_strip(names("Multan", "Alipur"), 7000, border),
    example_strip(names("Vehari"), border, 7600),
    example_strip(names("Vehari", "Nau Abad"), border, 7400),
    example_strip(names("Vehari", "Chak 9"), 7400, 7600),
  ])
}

test "a sheet with a mistake is refused, and its good rows aren't saved" with scenarios {
  with_doubtful_visits(() => {
    rows = "Multan,Alipur,cane-05,Multan,Alipur,Asma\nMultan,Alipur,mango-03,Vehari,Chak 9,Asma\n"
    write_file("wrong.csv", sheet_header + rows + "Multan,Alipur,\"x\nrow 9\",Multan,Alipur,Asma\n")
    expect_refusal(
      "--settle wrong.csv root map {each("", "--dry-run")}",
      """
        row 3: Vehari/Chak 9 is out of reach of every reading of Multan/Alipur/mango-03
        refile: row 4: Multan/Alipur/x\\x0arow 9 wasn't found
        refile: the sheet was refused, and nothing has changed
        """,
    )
  })
}

test "a sheet that can't be read is refused" with scenarios {
  with_doubtful_visits(() => {
    write_file("latin.csv", concat([sheet_header, [0xe9]]))
    expect_refusal("--settle latin.csv root map", `"latin.csv": it isn't UTF-8 text`)
    expect_refusal("--settle nowhere.csv root map", `"nowhere.csv": no such file or folder`)
  })
}

test "a dry run reports a sheet's rulings, and saves none" with scenarios {
  with_doubtful_visits(() => {
    expect run_command("--dry-run --settle sheet.csv root map") == CommandResult {
      exit_code: 0,
      stdout: """
        This is a dry run, so nothing has really changed.
        settled Multan/Alipur/mango-03 in Multan/Basti Nau, checked by Asma
        settled Multan/Alipur/cane-05 in Multan/Alipur, checked by Asma
        settled Multan/Basti Nau/rice-04 in Vehari/Chak 9, checked by Khan, B
        moved Multan/Alipur/mango-03 -> Multan/Basti Nau/mango-03 (checked by Asma)
        moved Multan/Basti Nau/rice-04 -> Vehari/Chak 9/rice-04~2 (checked by Khan, B)

        Multan -> Vehari: 1 visit of 3.0000 acres

        District  Acres before    Lost  Gained  Acres after
        Multan         17.2500  3.0000  0.0000      14.2500
        Vehari          7.5000  0.0000  3.0000      10.5000
        Total          24.7500  3.0000  3.0000      24.7500

        4 visits: 2 moved, 0 flagged, 2 already in place; 6 wild readings discarded

        """,
    }

    expect run_command("root map") == CommandResult {
      exit_code: 1,
      stdout: """
        flagged Multan/Alipur/cane-05: its readings disagree
        flagged Multan/Alipur/mango-03: 30.0050000, 71.7199000 (within 15 m) may be on either side of the border of Alipur and Basti Nau

        District  Acres before    Lost  Gained  Acres after
        Multan         17.2500  0.0000  0.0000      17.2500
        Vehari          7.5000  0.0000  0.0000       7.5000
        Total          24.7500  0.0000  0.0000      24.7500

        4 visits: 0 moved, 2 flagged, 2 already in place; 6 wild readings discarded

        """,
    }
  })
}

test "rulings are saved, follow a renamed village, lapse, stand again and can be replaced"
    with scenarios {
  with_doubtful_visits(() => {
    expect run_command("--settle sheet.csv root map") == CommandResult {
      exit_code: 0,
      stdout: """
        settled Multan/Alipur/mango-03 in Multan/Basti Nau, checked by Asma
        settled Multan/Alipur/cane-05 in Multan/Alipur, checked by Asma
        settled Multan/Basti Nau/rice-04 in Vehari/Chak 9, checked by Khan, B
        moved Multan/Alipur/mango-03 -> Multan/Basti Nau/mango-03 (checked by Asma)
        moved Multan/Basti Nau/rice-04 -> Vehari/Chak 9/rice-04~2 (checked by Khan, B)

        Multan -> Vehari: 1 visit of 3.0000 acres

        District  Acres before    Lost  Gained  Acres after
        Multan         17.2500  3.0000  0.0000      14.2500
        Vehari          7.5000  0.0000  3.0000      10.5000
        Total          24.7500  3.0000  3.0000      24.7500

        4 visits: 2 moved, 0 flagged, 2 already in place; 6 wild readings discarded

        """,
    }

    write_file("renamed", renamed_map(7200))
    expect run_command("root renamed") == CommandResult {
      exit_code: 0,
      stdout: """
        moved Multan/Basti Nau/mango-03 -> Vehari/Nau Abad/mango-03 (checked by Asma)
        removed Multan/Basti Nau

        Multan -> Vehari: 1 visit of 2.2500 acres

        District  Acres before    Lost  Gained  Acres after
        Multan         14.2500  2.2500  0.0000      12.0000
        Vehari         10.5000  0.0000  2.2500      12.7500
        Total          24.7500  2.2500  2.2500      24.7500

        4 visits: 1 moved, 0 flagged, 3 already in place; 6 wild readings discarded

        """,
    }

    write_file("shifted", renamed_map(7250))
    expect run_command("root shifted") == CommandResult {
      exit_code: 1,
      stdout: """
        flagged Multan/Alipur/cane-05: its ruling is out of date
        flagged Vehari/Nau Abad/mango-03: its ruling is out of date

        District  Acres before    Lost  Gained  Acres after
        Multan         12.0000  0.0000  0.0000      12.0000
        Vehari         12.7500  0.0000  0.0000      12.7500
        Total          24.7500  0.0000  0.0000      24.7500

        4 visits: 0 moved, 2 flagged, 2 already in place; 6 wild readings discarded

        """,
    }

    add_visit("Vehari/Chak 9/rice-04~2", "3", [in_degrees(30.01, 71.73, 5)])
    add_visit("Vehari/Nau Abad/mango-03", "2.5", mango_readings)
    expect run_command("root map") == CommandResult {
      exit_code: 1,
      stdout: """
        moved Vehari/Nau Abad/mango-03 -> Multan/Basti Nau/mango-03 (checked by Asma)
        flagged Vehari/Chak 9/rice-04~2: its ruling is out of date
        removed Vehari/Nau Abad

        Vehari -> Multan: 1 visit of 2.5000 acres

        District  Acres before    Lost  Gained  Acres after
        Multan         12.0000  0.0000  2.5000      14.5000
        Vehari         13.0000  2.5000  0.0000      10.5000
        Total          25.0000  2.5000  2.5000      25.0000

        4 visits: 1 moved, 1 flagged, 2 already in place; 4 wild readings discarded

        """,
    }

    write_file(
      "again.csv",
      """
        checked_by,right_village,right_district,visit,village,district
        Asma,Basti Nau,Multan,rice-04~2,Chak 9,Vehari
        Bilal,Alipur,Multan,mango-03,Basti Nau,Multan

        """,
    )
    expect run_command("--settle again.csv root map") == CommandResult {
      exit_code: 0,
      stdout: """
        settled Vehari/Chak 9/rice-04~2 in Multan/Basti Nau, checked by Asma
        settled Multan/Basti Nau/mango-03 in Multan/Alipur, checked by Bilal
        moved Multan/Basti Nau/mango-03 -> Multan/Alipur/mango-03 (checked by Bilal)
        moved Vehari/Chak 9/rice-04~2 -> Multan/Basti Nau/rice-04~2 (checked by Asma)

        Vehari -> Multan: 1 visit of 3.0000 acres

        District  Acres before    Lost  Gained  Acres after
        Multan         14.5000  0.0000  3.0000      17.5000
        Vehari         10.5000  3.0000  0.0000       7.5000
        Total          25.0000  3.0000  3.0000      25.0000

        4 visits: 2 moved, 0 flagged, 2 already in place; 4 wild readings discarded

        """,
    }
  })
}

test "a new ruling replaces even a damaged one, and nothing else in the visit is touched"
    with scenarios {
  with_tool(() => {
    add_visits_to_settle(["Multan/Basti/v"])
    write_file("root/Multan/Basti/v/ruling.json", "torn")
    expect refile("--settle sheet.csv").exit_code == 0
    files = main_host().edit_disk(disk => disk.files.keys())
    expect files.filter_map(path => path.strip_prefix("root/Multan/Basti/v/")).sorted().join(" ")
      == "photo ruling.json visit.json"
    expect whole_visits() == "0=0"
    expect read_file("root/Multan/Basti/v/visit.json") == record("0", [on_grid(95, 5)])
    expect refile().exit_code == 0 and filed() == "Multan/Basti/v"
  })
}

test "a copy may be ruled on once in a sheet, and the other copies stay flagged" with scenarios {
  row = "Multan,Alipur,mango,Multan,Basti Nau,Asma\n"
  with_tool(() => {
    write_file("map", example_map)
    for path in ["Multan/Alipur/mango", "Multan/Basti Nau/mango", "Vehari/Chak 9/mango~2"] {
      add_visit(path, "2", [in_degrees(30.01, 71.72, 5)])
    }

    add_visit("Vehari/Chak 9/huge", "1000001", [in_degrees(30.01, 71.75, 5)])
    write_file("root/Multan/Basti Nau/mango/ruling.json", "\{}\n")
    write_file("twice.csv", "{sheet_header}{row}\nMultan,Alipur,mango,Multan,Alipur,Bilal\n")
    expect_refusal(
      "--settle=twice.csv root map",
      """
        row 4: Multan/Alipur/mango is already ruled on in row 2
        refile: the sheet was refused, and nothing has changed
        """,
    )

    write_file("sheet.csv", sheet_header + row)
    expect run_command("-n --settle=sheet.csv root map") == CommandResult {
      exit_code: 1,
      stdout: """
        This is a dry run, so nothing has really changed.
        settled Multan/Alipur/mango in Multan/Basti Nau, checked by Asma
        moved Multan/Alipur/mango -> Multan/Basti Nau/mango~2 (checked by Asma)
        flagged Multan/Basti Nau/mango: can't read ruling.json: "checked_by": is needed
        flagged Vehari/Chak 9/huge: can't read visit.json: "area_acres": must be 0 to 1,000,000
        flagged Vehari/Chak 9/mango~2: it looks like a copy of Multan/Alipur/mango

        District  Acres before    Lost  Gained  Acres after
        Multan          4.0000  0.0000  0.0000       4.0000
        Vehari          2.0000  0.0000  0.0000       2.0000
        Total           6.0000  0.0000  0.0000       6.0000

        4 visits: 1 moved, 3 flagged, 0 already in place; 0 wild readings discarded

        """,
    }
  })
}
