// Moving visits, numbering those whose names are taken, and removing emptied folders.
import server/scenarios { CommandResult, read_file, write_file }
import ../main {
  add_folder, add_visit, example_map, filed, has_folder, has_line, refile, with_tool,
}
import ../samples { in_degrees, on_grid, record }

test "a visit moves with all that's in it, and a second run changes nothing" with scenarios {
  with_tool(() => {
    add_visit("Multan/Alipur/right", "1", [on_grid(50, 5)])
    add_visit("Multan/Alipur/wrong", "2", [on_grid(250, 5), on_grid(251, 5), on_grid(50, 2)])
    write_file("root/Multan/Alipur/wrong/photos/1.jpg", "wheat")
    first = refile()
    expect first.exit_code == 0
      and has_line(first, "moved Multan/Alipur/wrong -> Vehari/Chak 9/wrong")
    expect read_file("root/Vehari/Chak 9/wrong/photos/1.jpg") == "wheat"
    expect has_line(
      refile(),
      "2 visits: 0 moved, 0 flagged, 2 already in place; 1 wild reading discarded",
    )
    expect filed() == "Multan/Alipur/right, Vehari/Chak 9/wrong"
  })
}

test "a redrawn border refiles the visits that it affects, and shows the shift" with scenarios {
  with_tool(() => {
    add_visit("Multan/Alipur/far", "1", [on_grid(50, 5)])
    add_visit("Multan/Basti/ceded", "2.5", [on_grid(170, 5)])
    add_visit("Multan/Basti/on the line", "0.125", [on_grid(150, 0)])
    add_visit("Vehari/Chak 9/near the line", "4", [on_grid(151, 20)])
    write_file("map", samples.two_districts(border: 150))
    result = refile()
    expect result.exit_code == 1 and result.stderr == ""
    expect result.stdout == """
      moved Multan/Basti/ceded -> Vehari/Chak 9/ceded
      moved Multan/Basti/on the line -> Vehari/Chak 9/on the line
      flagged Vehari/Chak 9/near the line: 30.0050000, 71.0151000 (within 20 m) may be on either side of the border of Multan and Vehari
      removed Multan/Basti

      Multan -> Vehari: 2 visits of 2.6250 acres

      District  Acres before    Lost  Gained  Acres after
      Multan          3.6250  2.6250  0.0000       1.0000
      Vehari          4.0000  0.0000  2.6250       6.6250
      Total           7.6250  2.6250  2.6250       7.6250

      4 visits: 2 moved, 1 flagged, 1 already in place; 0 wild readings discarded

      """
  })
}

test "nothing is overwritten" with scenarios {
  with_tool(() => {
    add_visit("D/a/v", "1", [on_grid(50, 5)])
    add_visit("Multan/Alipur/v", "2", [on_grid(50, 5)])
    write_file("root/Multan/Alipur/v~2", "a note")
    expect refile().exit_code == 0
    expect read_file("root/Multan/Alipur/v~3/visit.json") == record("1", [on_grid(50, 5)])
    expect read_file("root/Multan/Alipur/v/visit.json") == record("2", [on_grid(50, 5)])
    expect read_file("root/Multan/Alipur/v~2") == "a note"
  })
}

test "a name that's taken is shortened, if a number wouldn't fit after it" with scenarios {
  with_tool(() => {
    name = "م".repeat(127)
    for acres, village in ["D/a", "Multan/Alipur"] {
      add_visit("{village}/{name}", "{acres}", [on_grid(50, 5)])
    }

    expect refile().exit_code == 0
    expect filed() == "Multan/Alipur/{"م".repeat(126)}~2, Multan/Alipur/{name}"
  })
}

test "emptied villages and districts are removed, and nothing else is" with scenarios {
  with_tool(() => {
    for acres, village in ["Gone/a", "Kept/a", "Kept/noted"] {
      add_visit("{village}/v", "{acres}", [on_grid(50, 5)])
    }

    write_file("root/Kept/noted/.note", "")
    add_folder("Kept/b/empty visit")
    expect refile().stdout.lines().filter(line => line.starts_with("removed")).join(", ")
      == "removed Gone/a, removed Gone, removed Kept/a"
    expect not has_folder("Gone") and not has_folder("Kept/a")
    expect has_folder("Kept/noted") and has_folder("Kept/b/empty visit")
  })
}

test "a folder's case has to match, a file takes up a name, and areas are rounded" with scenarios {
  with_tool(() => {
    write_file("map", example_map)
    add_visit("Multan/Alipur/wheat", "1.23456", [in_degrees(30.01, 71.71, 5)])
    add_visit("Multan/Basti Nau/wheat", "2", [in_degrees(30.01, 71.711, 5)])
    add_visit("Multan/stray", "50", [in_degrees(30.01, 71.75, 5)])
    add_visit("Multan/stray/draft", "60", [in_degrees(30.01, 71.75, 5)])
    add_visit("vehari/Chak 9/rice", "3.00004", [in_degrees(30.01, 71.75, 5)])
    write_file("root/Multan/Alipur/wheat~2", "a note\n")
    write_file("root/Multan/Basti Nau/.note", "keep\n")
    expect refile() == CommandResult {
      exit_code: 1,
      stdout: """
        moved Multan/Basti Nau/wheat -> Multan/Alipur/wheat~3
        moved vehari/Chak 9/rice -> Vehari/Chak 9/rice
        skipped Multan/stray/visit.json: a visit has to be in DISTRICT/VILLAGE/VISIT
        skipped Multan/stray: it looks like one visit, so the folders in it aren't counted or moved
        removed vehari/Chak 9
        removed vehari

        vehari -> Vehari: 1 visit of 3.0000 acres

        District  Acres before    Lost  Gained  Acres after
        Multan          3.2346  0.0000  0.0000       3.2346
        Vehari          0.0000  0.0000  3.0000       3.0000
        vehari          3.0000  3.0000  0.0000       0.0000
        Total           6.2346  3.0000  3.0000       6.2346

        3 visits: 2 moved, 0 flagged, 1 already in place; 0 wild readings discarded

        """,
    }
  })
}
