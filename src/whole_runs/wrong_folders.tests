// A folder that doesn't look like an archive is refused.
import server/scenarios { CommandResult, main_host, read_file, run_command, write_file }
import ../main {
  add_folder, add_link, add_visit, expect_refusal, has_folder, not_an_archive, refile, with_tool,
}
import ../samples { on_grid }

// What a folder may hold, and whether that counts as a visit, and as one with no visit.json.
table Thing        | is_visit: Bool | lacks_record: Bool {
  sound            | true           | false
  damaged          | true           | false
  locked           | true           | false
  record_is_folder | true           | false
  record_is_link   | true           | false
  empty            | true           | true
  photos_only      | true           | true
  record_too_deep  | true           | true
  hidden           | false          | false
  hidden_and_empty | false          | false
  too_near_the_top | false          | false
  link             | false          | false
  loose_file       | false          | false
  empty_village    | false          | false
}

fn Thing.add(self, name: Str) {
  path = "D/a/{name}"
  match self {
    :sound => add_visit(path, "1", [on_grid(50, 5)])
    :damaged => write_file("root/{path}/visit.json", "")
    :locked => {
      add_folder(path)
      main_host().edit_disk(disk => disk.denied.push("root/{path}/visit.json"))
    }
    :record_is_folder => add_folder("{path}/visit.json")
    :record_is_link => add_link("{path}/visit.json", to: "nowhere")
    :empty => add_folder(path)
    :photos_only => write_file("root/{path}/1.jpg", "wheat")
    :record_too_deep => add_visit("{path}/inner", "1", [on_grid(50, 5)])
    :hidden => add_visit("D/a/.{name}", "1", [on_grid(50, 5)])
    :hidden_and_empty => add_folder("lost+found/a/{name}")
    :too_near_the_top => {
      add_visit("D/{name}", "1", [on_grid(50, 5)])
      add_folder("D/{name}/photos")
    }
    :link => add_link(path, to: "nowhere")
    :loose_file => write_file("root/{path}", "a note")
    :empty_village => add_folder("D/{name}")
  }
}

fn expect_verdict(things: [Thing], options: Str) {
  visits = things.count(thing => thing.is_visit)
  lacking = things.count(thing => thing.lacks_record)
  counted = visits.with_noun("visit", "visits")
  with_tool(() => {
    for index, thing in things { thing.add("{index}") }
    if visits == 0 {
      expect_refusal("root map {options}", not_an_archive("root", "no visits were found"))
    } else if lacking > visits - lacking {
      found = "visit.json is missing from {lacking} of the {counted} found"
      expect_refusal("root map {options}", not_an_archive("root", found))
    } else {
      sound = things.count(thing => thing is :sound)
      expect refile(options).stdout.contains("\n{counted}: {sound} moved, {visits - sound} flagged")
    }
  })
}

test "a folder with no visits is refused, and keeps its empty folders and its flagged.csv"
    with scenarios {
  with_tool(() => {
    write_file("root/mine/Documents/letter.txt", "Dear Sir\n")
    write_file("root/mine/flagged.csv", "my own list\n")
    for path in ["mine/Music", "mine/Pictures/2026", "empty", "mount/lost+found"] {
      add_folder(path)
    }

    folder = "root/{each("mine", "empty", "mount")}"
    expect_refusal(
      "{folder} map {each("", "--dry-run")}",
      not_an_archive(folder, "no visits were found"),
    )
    expect read_file("root/mine/flagged.csv") == "my own list\n"
    expect has_folder("mine/Pictures/2026")
  })
}

test "the folders above and below the archive are refused" with scenarios {
  with_tool(() => {
    add_visit("visits/Multan/Alipur/wheat", "2", [on_grid(50, 5)])
    add_visit("visits/Vehari/Chak 9/cotton", "3", [on_grid(250, 5)])
    add_visit("visits/Multan/loose", "4", [on_grid(150, 5)])
    (folder, found) = each(
      ("root", "visit.json is missing from 2 of the 3 visits found"),
      ("root/visits/Multan", "no visits were found"),
    )

    expect_refusal("{folder} map {each("", "--dry-run")}", not_an_archive(folder, found))
    expect run_command("root/visits map") == CommandResult {
      exit_code: 1,
      stdout: """
        skipped Multan/loose/visit.json: a visit has to be in DISTRICT/VILLAGE/VISIT

        District  Acres before    Lost  Gained  Acres after
        Multan          2.0000  0.0000  0.0000       2.0000
        Vehari          3.0000  0.0000  0.0000       3.0000
        Total           5.0000  0.0000  0.0000       5.0000

        2 visits: 0 moved, 0 flagged, 2 already in place; 0 wild readings discarded

        """,
    }
  })
}

test "a run goes ahead if exactly half of the visits have no visit.json" with scenarios {
  with_tool(() => {
    for name in ["a", "b"] {
      write_file("root/Multan/Alipur/{name}/notes.txt", "to come\n")
    }

    write_file("root/Multan/Alipur/c/visit.json", `{"readings": []}`)
    add_visit("Multan/Alipur/d", "2", [on_grid(150, 5)])
    expect refile() == CommandResult {
      exit_code: 1,
      stdout: """
        moved Multan/Alipur/d -> Multan/Basti/d
        flagged Multan/Alipur/a: can't read visit.json: no such file or folder
        flagged Multan/Alipur/b: can't read visit.json: no such file or folder
        flagged Multan/Alipur/c: can't read visit.json: "area_acres": is needed

        District  Acres before    Lost  Gained  Acres after
        Multan          2.0000  0.0000  0.0000       2.0000
        Total           2.0000  0.0000  0.0000       2.0000

        4 visits: 1 moved, 3 flagged, 0 already in place; 0 wild readings discarded

        """,
    }
  })
}

test "a folder is refused just if it has no visit, or most have no visit.json" (
  things: List<Thing>,
  is_dry_run: Bool,
) with scenarios {
  set_time_limit(120s)
  expect_verdict(things, if is_dry_run { "--dry-run" } else { "" })
}

test "each thing tips the balance as it should" with scenarios {
  others: List<Thing> = each([], [Thing.empty], [Thing.empty, Thing.sound])
  expect_verdict(others + [each(Thing.all)], "")
}
