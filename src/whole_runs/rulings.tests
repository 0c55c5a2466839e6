// When a saved ruling stands, and when it's out of date.
import server/scenarios { remove_file, run_command, write_file }
import ../main {
  add_folder, add_link, add_ruled_visit, add_visit, events, filed, has_line, refile, sheet_header,
  with_tool, without_removals,
}
import ../samples { on_grid }
import ./models { Spot, Village, country_villages }

test "a ruling places a visit whatever its readings say, and its wild ones still count"
    with scenarios {
  with_tool(() => {
    add_ruled_visit("D/a/border", [on_grid(99, 10)])
    add_ruled_visit("D/a/empty", [])
    add_ruled_visit("D/a/v", [on_grid(350, 5), on_grid(350, 5), on_grid(150, 5)])
    add_ruled_visit("Multan/Basti/v", [on_grid(50, 5), on_grid(350, 5)])
    result = refile()
    expect result.exit_code == 0 and events(result) == """
      moved D/a/border -> Multan/Basti/border (checked by Asma)
      moved D/a/empty -> Multan/Basti/empty (checked by Asma)
      moved D/a/v -> Multan/Basti/v~2 (checked by Asma)
      removed D/a
      removed D
      """
    expect has_line(
      refile(),
      "4 visits: 0 moved, 0 flagged, 4 already in place; 3 wild readings discarded",
    )
  })
}

test "a ruling is out of date unless just one village has its outline, until the map returns"
    with scenarios {
  with_twin = samples.collection([
    samples.district("Multan", 0, 200),
    samples.village("Multan", "Alipur", 0, 100),
    samples.village("Multan", "Basti", 100, 200),
    samples.district("Vehari", 200, 400),
    samples.village(each("Multan", "Vehari"), "Twin", 100, 200),
  ])

  only_a_district = samples.collection([
    samples.district("Multan", 100, 200),
    samples.village("Multan", "Basti", 100, 150),
  ])

  with_tool(() => {
    add_ruled_visit("D/a/v", [on_grid(50, 5)])
    write_file("other", each(samples.two_districts(border: 201), with_twin, only_a_district))
    result = run_command("root other")
    expect result.exit_code == 1 and events(result) == "flagged D/a/v: its ruling is out of date"
    expect refile().exit_code == 0 and filed() == "Multan/Basti/v"
  })
}

test "a ruling outlasts a corrected area, but not new readings, and can be withdrawn"
    with scenarios {
  with_tool(() => {
    add_ruled_visit("Multan/Basti/v", [on_grid(50, 5)])
    add_visit("Multan/Basti/v", "2", [on_grid(50, 5)])
    expect events(refile()) == ""
    add_visit("Multan/Basti/v", "2", [on_grid(51, 5)])
    expect events(refile()) == "flagged Multan/Basti/v: its ruling is out of date"
    remove_file("root/Multan/Basti/v/ruling.json")
    expect has_line(refile(), "moved Multan/Basti/v -> Multan/Alipur/v")
  })
}

test "a ruling that can't be read is flagged, unless the record can't be either" with scenarios {
  with_tool(() => {
    for name in ["empty", "folder", "link", "torn"] {
      add_visit("D/a/{name}", "1", [on_grid(50, 5)])
    }

    write_file("root/D/a/empty/ruling.json", `{}`)
    add_folder("D/a/folder/ruling.json")
    add_link("D/a/link/ruling.json", to: "nowhere")
    write_file("root/D/a/torn/ruling.json", `{"checked_`)
    write_file("root/D/a/worse/ruling.json", `{"checked_`)
    result = refile()
    expect result.exit_code == 1 and events(result) == """
      flagged D/a/empty: can't read ruling.json: "checked_by": is needed
      flagged D/a/folder: can't read ruling.json: it's a folder
      flagged D/a/link: can't read ruling.json: it's a symbolic link, which isn't followed
      flagged D/a/torn: can't read ruling.json: must be JSON, but ends too soon
      flagged D/a/worse: can't read visit.json: no such file or folder
      """
  })
}

// What may happen to one of two visits, or to the map, before a run.
type Step =
  | settle(Which, Village)
  | withdraw(Which)
  | measure_again(Which, Spot)
  | redraw(Redrawing)

type Which = Int where 0 <= it <= 1

// Each gives the west and east edges of Alipur, Basti, Chak 9 and Dera. In a swap, Basti and Chak 9
// have each other's outlines.
table Redrawing | edges: [(Int, Int); 4] {
  original      | [(0, 100), (100, 200), (200, 300), (300, 400)]
  shifted       | [(0, 100), (100, 170), (170, 300), (300, 400)]
  swapped       | [(0, 100), (200, 300), (100, 200), (300, 400)]
  twinned       | [(0, 100), (100, 200), (300, 400), (300, 400)]
}

// The districts cover the same land, so that only a ruling moves a visit.
fn Redrawing.map(self) -> Text {
  var features = ["Multan", "Vehari"].map(name => samples.district(name, 0, 400))
  for at, village in country_villages {
    (west, east) = @edges[at]
    features.push(samples.village(village.district, village.folder, west, east))
  }

  samples.collection(features)
}

// The model's account of a visit. Its ruling has the reading and the edges that were ruled on.
data Followed { village: Village = :abolished, spot: Spot, ruling: (Spot, (Int, Int))? = none }

// Returns none if the sheet has to be refused. Every reading is good to 200 m.
fn Followed.ruled_in(self, village: Village, map: Redrawing) -> Followed? {
  (west, east) = map.edges[try country_villages.find(village)]
  if F64(max(west - @spot.x, @spot.x - east)) * 9.63 > 300.0 { return none }
  Followed { ..self, ruling: (@spot, (west, east)) }
}

fn Followed.home(self, map: Redrawing) -> Village? {
  (spot, edges) = try @ruling
  if spot != @spot or map.edges.count(other => other == edges) != 1 { return none }
  country_villages[try map.edges.find(edges)]
}

type Steps = List<Step> where it.size <= 12

fn expect_rulings_model(spots: [Spot; 2], steps: [Step]) {
  with_tool(() => {
    var followed = spots.map(spot => Followed { spot }), map = Redrawing.original
    for at, one in followed {
      add_visit("{one.village.path}/{at}", "1", [on_grid(one.spot.x, 200)])
    }

    for step in steps {
      var options = "", is_refused = false
      match step {
        :settle(at, village) => {
          row = "{followed[at].village.path}/{at}/{village.path}/Asma"
          write_file("sheet.csv", sheet_header + row.replace("/", ","))
          options = "--settle sheet.csv"
          match followed[at].ruled_in(village, map) {
            some(ruled) => followed[at] = ruled
            none => is_refused = true
          }
        }
        :withdraw(at) => {
          file = "root/{followed[at].village.path}/{at}/ruling.json"
          remove_file(file)
          followed[at].ruling = none
        }
        :measure_again(at, spot) => {
          add_visit("{followed[at].village.path}/{at}", "2", [on_grid(spot.x, 200)])
          followed[at].spot = spot
        }
        :redraw(redrawn) => map = redrawn
      }

      write_file("map", map.map())
      foretold = refile("{options} --dry-run")
      result = refile(options)
      expect foretold.exit_code == result.exit_code
      if is_refused {
        expect result.exit_code == 2 and result.stderr.contains("row 2")
        continue
      }

      // A dry run's first line is followed by a blank one, if it has nothing else to list.
      gap = if events(result).is_empty() { "\n" } else { "" }
      expect foretold.stdout.lines()[1..] == without_removals(gap + result.stdout)

      var paths = List<Text>()
      for at in 0..2 {
        home = followed[at].home(map)
        followed[at].village = home else followed[at].village
        paths.push("{followed[at].village.path}/{at}")
        expect has_line(result, "flagged {paths[at]}: its ruling is out of date")
          == (followed[at].ruling is not none and home is none)
      }

      expect filed() == paths.sorted().join(", ")
      expect result.exit_code == if followed.all(one => one.home(map) is not none) { 0 } else { 1 }
    }
  })
}

test "rulings, redrawings and new readings match a simple model" (spots: [Spot; 2], steps: Steps)
    with scenarios {
  set_time_limit(120s)
  expect_rulings_model(spots, steps)
}

test "each ruling meets each redrawing as the model says" with scenarios {
  set_time_limit(120s)
  expect_rulings_model(
    [:ceded, :east],
    [
      :redraw(each(Redrawing.all)),
      :settle(0, each(Village.basti, :chak)),
      :settle(1, :dera),
      :redraw(each(Redrawing.all)),
    ],
  )
}
