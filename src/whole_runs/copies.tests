// A visit that's in the archive more than once is flagged, and stays.
import server/scenarios { CommandResult, main_host, read_file, write_file }
import ../main {
  add_visit, events, example_map, expect_total, filed, has_line, refile, sheet_header, with_tool,
  without_removals,
}
import ../samples { in_degrees, on_grid }
import ./models { Village }

test "a visit that's uploaded again after its move is flagged, and isn't filed twice"
    with scenarios {
  with_tool(() => {
    add_visit("Multan/Alipur/x", "4", [on_grid(250, 5)])
    expect refile().exit_code == 0
    add_visit("Multan/Alipur/x", "4", [on_grid(250, 5)])
    result = refile()
    expect filed() == "Multan/Alipur/x, Vehari/Chak 9/x"
    expect result.exit_code == 1 and events(result) == """
      flagged Multan/Alipur/x: it looks like a copy of Vehari/Chak 9/x
      flagged Vehari/Chak 9/x: it looks like a copy of Multan/Alipur/x
      """
    expect (read_file("root/flagged.csv") else "").lines()[1..] == [
      "Multan,Alipur,x,it looks like a copy of Vehari/Chak 9/x",
      "Vehari,Chak 9,x,it looks like a copy of Multan/Alipur/x",
    ]

    main_host().edit_disk(disk => {
      _ = disk.files.swap_remove("root/Multan/Alipur/x/visit.json")
      _ = disk.folders.swap_remove("root/Multan/Alipur/x")
    })

    expect refile().exit_code == 0 and filed() == "Vehari/Chak 9/x"
  })
}

test "copies share a name, an area and some possible readings, and all of them count"
    with scenarios {
  with_tool(() => {
    write_file("map", example_map)
    cane: List<Text> = [in_degrees(30.01, 71.75, 5), in_degrees(30.01, 71.7501, 5)]
    add_visit("Multan/Alipur/cane-01", "4", cane + [in_degrees(0.0, 0.0, 5)])
    for path in ["Vehari/Chak 9/cane-01", "Vehari/Chak 9/cane-01~2", "Multan/Alipur/cane-02"] {
      add_visit(path, "4", cane)
    }

    add_visit("Multan/Alipur/rice-03", "3", [in_degrees(30.01, 71.73, 5)])
    add_visit("Multan/Basti Nau/rice-03", "3.5", [in_degrees(30.01, 71.73, 5)])
    add_visit("Multan/Alipur/empty-04", "1", [])
    add_visit("Multan/Basti Nau/empty-04", "1", [])
    expect refile() == CommandResult {
      exit_code: 1,
      stdout: """
        moved Multan/Alipur/cane-02 -> Vehari/Chak 9/cane-02
        moved Multan/Alipur/rice-03 -> Multan/Basti Nau/rice-03~2
        flagged Multan/Alipur/cane-01: it looks like a copy of Vehari/Chak 9/cane-01
        flagged Multan/Alipur/empty-04: it has no usable readings
        flagged Multan/Basti Nau/empty-04: it has no usable readings
        flagged Vehari/Chak 9/cane-01: it looks like a copy of Multan/Alipur/cane-01
        flagged Vehari/Chak 9/cane-01~2: it looks like a copy of Multan/Alipur/cane-01

        Multan -> Vehari: 1 visit of 4.0000 acres

        District  Acres before    Lost  Gained  Acres after
        Multan         16.5000  4.0000  0.0000      12.5000
        Vehari          8.0000  0.0000  4.0000      12.0000
        Total          24.5000  4.0000  4.0000      24.5000

        8 visits: 2 moved, 5 flagged, 1 already in place; 1 wild reading discarded

        """,
    }
  })
}

test "settling one copy leaves the other flagged" with scenarios {
  with_tool(() => {
    write_file("map", example_map)
    for village in ["Alipur", "Basti Nau"] {
      add_visit("Multan/{village}/mango-03", "2", [in_degrees(30.01, 71.72, 5)])
    }

    write_file("sheet.csv", sheet_header + "Multan,Basti Nau,mango-03,Multan,Basti Nau,Asma\n")
    expect refile("--settle sheet.csv") == CommandResult {
      exit_code: 1,
      stdout: """
        settled Multan/Basti Nau/mango-03 in Multan/Basti Nau, checked by Asma
        flagged Multan/Alipur/mango-03: it looks like a copy of Multan/Basti Nau/mango-03

        District  Acres before    Lost  Gained  Acres after
        Multan          4.0000  0.0000  0.0000       4.0000
        Total           4.0000  0.0000  0.0000       4.0000

        2 visits: 0 moved, 1 flagged, 1 already in place; 0 wild readings discarded

        """,
    }
  })
}

// A visit's name, and the part of it that its copies share.
table Label | text: Str | stem: Str {
  plain     | "x"       | "x"
  numbered  | "x~2"     | "x"
  backup    | "x~old~3" | "x"
  longer    | "x2"      | "x2"
  capital   | "X"       | "X"
}

// A visit's readings, and the village that they put it in. One of accuracy -1 is impossible.
table Track       | readings: List<(Int, Int)>   | home: Village? {
  pair            | [(95, 5), (96, 5)]           | :alipur
  pair_and_junk   | [(95, 5), (9, -1), (96, 5)]  | :alipur
  pair_and_stray  | [(95, 5), (96, 5), (350, 5)] | :alipur
  pair_backwards  | [(96, 5), (95, 5)]           | :alipur
  pair_less_sharp | [(95, 5), (96, 6)]           | :alipur
  on_the_border   | [(100, 5)]                   | none
  only_junk       | [(9, -1)]                    | none
}

// A ruling that's saved, or on the run's sheet, puts the visit in Basti.
type Verdict = unruled | saved | on_sheet | stale | torn

data Upload { label: Label, is_larger: Bool, track: Track, verdict: Verdict }
type Uploads = List<Upload> where 1 <= it.size <= 8

fn Upload.possible(self) -> List<(Int, Int)> {
  @track.readings.filter(((_, metres)) => metres >= 0)
}

fn Upload.repeats(self, other: Upload) -> Bool {
  @label.stem == other.label.stem
    and @is_larger == other.is_larger
    and @possible() == other.possible()
    and not @possible().is_empty()
}

// Each upload is filed in a village of its own, and has a photo that gives its index.
fn expect_copies_model(uploads: [Upload]) {
  paths = List.filled_by(uploads.size, at => "D{at / 2}/{at}/{uploads[at].label.text}")
  with_tool(() => {
    var sheet: Text = sheet_header
    for at, one in uploads {
      readings = one.track.readings.map(((x, metres)) => on_grid(x, metres))
      add_visit(paths[at], if one.is_larger { "2" } else { "1" }, readings)
      write_file("root/{paths[at]}/photo", "{at}")
      file = "root/{paths[at]}/ruling.json"
      match one.verdict {
        :unruled => {}
        :saved => write_file(file, samples.ruling(readings, 100, 200))
        :on_sheet => sheet.add("{paths[at].replace("/", ",")},Multan,Basti,Asma\n")
        :stale => write_file(file, samples.ruling(readings, 100, 199))
        :torn => write_file(file, "torn")
      }
    }

    write_file("sheet.csv", sheet)
    foretold = refile("--settle sheet.csv --dry-run")
    result = refile("--settle sheet.csv")
    now = Map.of(
      filed().split_text(", ").list(),
      path => (read_file("root/{path}/photo"), "{path}"),
    )
    var flags = 0
    for at, one in uploads {
      others = List
        .filled_by(uploads.size, other => other)
        .filter(other => other != at and one.repeats(uploads[other]))
      original = if one.verdict is :unruled { others.first() } else { none }
      home: Village? = match one.verdict {
        :unruled => if original is none { one.track.home } else { none }
        :saved | :on_sheet => :basti
        :stale | :torn => none
      }

      path = now.get("{at}") else "lost"
      expect if home is some(village) { path.starts_with(village.path) } else { path == paths[at] }
      expect result.stdout.contains("flagged {paths[at]}:") == (home is none)
      expect result.stdout.contains("{paths[at]}: it looks like a copy") == (original is not none)
      if original is some(first) {
        expect has_line(result, "flagged {paths[at]}: it looks like a copy of {paths[first]}")
      }

      if home is none { flags += 1 }
    }

    expect result.exit_code == min(flags, 1) and foretold.exit_code == result.exit_code
    expect events(foretold).lines() == without_removals(events(result))

    expect_total(result, acres: uploads.size + uploads.count(one => one.is_larger))
    wild = uploads.count(one => one.track is :pair_and_junk | :pair_and_stray | :only_junk)
    expect result.stdout.contains("; {wild.with_noun("wild reading", "wild readings")} discarded")
  })
}

test "copies match a simple model" (uploads: Uploads) with scenarios {
  set_time_limit(120s)
  expect_copies_model(uploads)
}

test "each way that two visits may differ is treated as the model says" with scenarios {
  set_time_limit(120s)
  first = Upload { label: :plain, is_larger: false, track: each(Track.all), verdict: :unruled }
  second = match each(0..4) {
    0 => Upload { ..first, label: each(Label.all) }
    1 => Upload { ..first, track: each(Track.all) }
    2 => Upload { ..first, verdict: each(Verdict.all) }
    else => Upload { ..first, is_larger: true }
  }

  expect_copies_model(each([first, second], [second, first, second]))
}
