// Hidden folders, and those that other programs own, are left alone.
import server/scenarios { CommandResult, main_host, write_file }
import ../main {
  add_folder, add_visit, example_map, expect_refusal, forbid, has_folder, has_line, refile,
  with_tool,
}
import ../samples { in_degrees, on_grid }

// Folders that other programs own, and ones whose names are only like theirs.
table Neighbour | folder: Str                 | is_foreign: Bool {
  hidden        | ".Trash-1000"               | true
  lost          | "lost+found"                | true
  recycle_bin   | "$RECYCLE.BIN"              | true
  volume_info   | "System Volume Information" | true
  thumbnails    | "@eaDir"                    | true
  trash         | "Trash"                     | false
  other_case    | "$Recycle.Bin"              | false
  shorter       | "System Volume"             | false
  longer        | "@eaDir~2"                  | false
}

// Every file and folder whose path has the name in it.
fn paths_through(name: Str) -> List<Text> {
  paths = main_host().edit_disk(disk => disk.files.keys() + disk.folders.keys())
  paths.filter(path => path.contains(name)).sorted()
}

test "deleted visits, and the folders that Windows and file servers add, are left alone"
    with scenarios {
  with_tool(() => {
    write_file("map", example_map)
    add_visit("Multan/Alipur/wheat-01", "2", [in_degrees(30.01, 71.71, 5)])
    add_visit("Multan/Alipur/wheat-02", "3", [in_degrees(30.01, 71.73, 5)])
    add_visit("$RECYCLE.BIN/S-1-5-21/old-07", "40", [in_degrees(30.01, 71.75, 5)])
    add_visit("Multan/@eaDir/old-08", "50", [in_degrees(30.01, 71.75, 5)])
    write_file("root/Multan/Alipur/@eaDir/wheat-01@SynoEAStream", "x")
    write_file("root/System Volume Information/a/b/log", "x")
    expect refile() == CommandResult {
      exit_code: 0,
      stdout: """
        moved Multan/Alipur/wheat-02 -> Multan/Basti Nau/wheat-02

        District  Acres before    Lost  Gained  Acres after
        Multan          5.0000  0.0000  0.0000       5.0000
        Total           5.0000  0.0000  0.0000       5.0000

        2 visits: 1 moved, 0 flagged, 1 already in place; 0 wild readings discarded

        """,
    }
  })
}

test "whatever another program's folder holds, at any level, a run goes as it would without it"
    with scenarios {
  set_time_limit(120s)
  name = each(Neighbour.all.filter(one => one.is_foreign)).folder
  (above, below) = each(("", "/a/v"), ("Multan/", "/v"), ("Multan/Alipur/", ""))
  with_tool(() => {
    add_visit("Multan/Alipur/v", "1", [on_grid(50, 5)])
    alone = refile()
    folder = "{above}{name}"
    match each(0..5) {
      0 => add_folder(folder)
      1 => add_visit("{folder}{below}", "2", [on_grid(350, 5)])
      2 => add_visit("{folder}{below}", "1", [on_grid(50, 5)])
      3 => add_visit(folder, "2", [on_grid(350, 5)])
      else => {
        add_folder(folder)
        forbid(folder)
      }
    }

    before = paths_through(name)
    expect refile() == alone and alone.exit_code == 0
    expect paths_through(name) == before
  })
}

test "a visit is filed, and a place accepted, just if no other program owns the name"
    with scenarios {
  one = each(Neighbour.all)
  (district, village, name) =
    each((one.folder, "a", "w"), ("D", one.folder, "w"), ("D", "a", one.folder))
  with_tool(() => {
    add_visit("Multan/Alipur/v", "1", [on_grid(50, 5)])
    add_visit("{district}/{village}/{name}", "2", [on_grid(350, 5)])
    expect refile().exit_code == 0 and has_folder("Vehari/Dera/{name}") != one.is_foreign
    if name == one.folder { return }

    write_file("map", samples.one_village(district, village))
    if one.is_foreign {
      field = if district == one.folder {
        "[0].properties.district"
      } else {
        "[1].properties.village"
      }

      expect_refusal(
        "root map {each("", "--dry-run")}",
        "map: \"features{field}\": can't be a folder's name",
      )
    } else {
      expect has_line(refile(), "moved Multan/Alipur/v -> {district}/{village}/v")
    }
  })
}
