// A visit that isn't at DISTRICT/VILLAGE/VISIT is reported, and left whole.
import server/scenarios { write_file }
import ../main { add_folder, add_visit, filed, has_folder, has_line, refile, with_tool }
import ../samples { on_grid }

// A folder that a surveyor keeps inside a visit, `depth` levels down.
data Inner { depth: Depth, holds: Holding }
type Depth = Int where 1 <= it <= 3
type Holding = nothing_yet | photo | draft

test "a visit at the wrong depth is left whole, and needs a look" with scenarios {
  with_tool(() => {
    add_visit("Multan/Alipur/v", "1", [on_grid(50, 5)])
    add_visit("stray", "1", [on_grid(50, 5)])
    add_folder("stray/photos")
    result = refile()
    expect result.exit_code == 1
    expect has_line(result, "skipped stray/visit.json: a visit has to be in DISTRICT/VILLAGE/VISIT")
    expect filed() == "Multan/Alipur/v, stray" and has_folder("stray/photos")
  })
}

test "a folder inside a visit at the wrong depth isn't moved out of it" with scenarios {
  with_tool(() => {
    add_visit("Multan/Alipur/v", "1", [on_grid(50, 5)])
    add_visit("Multan/wheat", "2", [on_grid(50, 5)])
    add_visit("Multan/wheat/draft", "1", [on_grid(350, 5)])
    write_file("root/Multan/wheat/photos/1.jpg", "wheat")
    result = refile()
    expect filed() == "Multan/Alipur/v, Multan/wheat, Multan/wheat/draft"
    expect result.exit_code == 1 and not result.stdout.contains("photos")
    expect has_line(
      result,
      "skipped Multan/wheat: it looks like one visit, so the folders in it aren't counted or moved",
    )
  })
}

test "a loose visit.json in a district doesn't keep its emptied villages" with scenarios {
  with_tool(() => {
    add_visit("Multan", "2", [on_grid(50, 5)])
    add_visit("Multan/Basti/v", "1", [on_grid(50, 5)])
    expect has_line(refile(), "removed Multan/Basti") and not has_folder("Multan/Basti")
  })
}

test "a visit at the wrong depth keeps all that it holds, and changes nothing else in a run" (
  inners: List<Inner>,
) with scenarios {
  set_time_limit(120s)
  strays = ["stray", "Multan/stray", "Old/stray"]
  with_tool(() => {
    // The map names these, so they're places, though each holds a visit.json.
    for place in ["Multan", "Multan/Alipur", "Vehari/Dera"] {
      add_visit(place, "4", [on_grid(50, 5)])
    }

    for path in ["Multan/Alipur/a", "Multan/Basti/b", "Old/Town/c"] {
      add_visit(path, "1", [on_grid(350, 5)])
    }

    var folders = List<Text>()
    for stray in strays {
      add_visit(stray, "8", [on_grid(50, 5)])
      for index, inner in inners {
        folder = stray + "/{index}".repeat(inner.depth)
        match inner.holds {
          :nothing_yet => add_folder(folder)
          :photo => write_file("root/{folder}/1.jpg", "wheat")
          :draft => add_visit(folder, "16", [on_grid(250, 5)])
        }

        folders.push(folder)
      }
    }

    result = refile()
    expect folders.all(folder => has_folder(folder))
    expect result.exit_code == 1
    expect result.stdout.count("skipped ") == if inners.is_empty() { 6 } else { 9 }
    expect not has_folder("Multan/Basti") and not has_folder("Old/Town")
    expect result.stdout.contains("\n3 visits: 3 moved, 0 flagged, 0 already in place")
    expect refile().stdout.contains("\n3 visits: 0 moved, 0 flagged, 3 already in place")
  })
}
