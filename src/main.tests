// The helpers that the tests in whole_runs/ share. Those run the real main on a simulated machine,
// and have a file for each subject. A visit's or a folder's path starts below root/, the archive.
import file_details
import sim
import unix { SignalKind }
import server/scenarios {
  CommandResult, HostProcess, check_concurrent, main_host, read_file, remove_file, run_command,
  start_command, write_file,
}
import ./rulings
import ./samples { in_degrees, on_grid, record }
import ./whole_runs/models { Village, expect_areas }

// Runs a test's commands on a machine that has the sample map, and an archive with no visits.
pub fn with_tool(scene: fn()) {
  map = samples.two_districts()
  scenarios.run(main, autostart: false, files: [("map", map), ("root/README", "")], scene)
}

pub fn refile(options: Str = "") -> CommandResult { run_command("root map {options}") }

// Starts a run on a slow disk, and returns while it's still going, as soon as `until` is true.
pub fn start_slowly(arguments: Str, until: fn() -> Bool) -> HostProcess {
  scenarios.set_disk_fault(:slow(1s))
  process = start_command(arguments)
  scenarios.wait_for(1m, until)
  process
}

pub const example_map: [u8] = embed "../example/borders.geojson"

pub const sheet_header = "district,village,visit,right_district,right_village,checked_by\n"

pub fn add_folder(path: Str) {
  main_host().edit_disk(disk => disk.folders["root/{path}"] = true)
}

pub fn add_link(path: Str, to: Str) {
  if path.cut_last('/') is (folder, some(_)) { add_folder(folder) }
  main_host().edit_disk(disk => {
    with Fs, Disk, FileInfo, FileControl = edit disk {
      file_details.make_symlink(system.any_path(to), system.any_path("root/{path}"))
    }
  })
}

// Nobody may read or list it.
pub fn forbid(path: Str) {
  main_host().edit_disk(disk => {
    with Fs, Disk, FileInfo, FileControl = edit disk {
      file_details.chmod(system.any_path("root/{path}"), 0)
    }
  })
}

pub fn add_visit(path: Str, acres: Str, readings: [Text]) {
  write_file("root/{path}/visit.json", record(acres, readings))
}

// Each such visit has its own area, and a photo that repeats it.
pub fn add_whole_visit(path: Str, acres: Int, x: Int) {
  add_visit(path, "{acres}", [on_grid(x, 5)])
  write_file("root/{path}/photo", "{acres}")
}

// The visit is ruled to be in Basti, or whatever has Basti's outline.
pub fn add_ruled_visit(path: Str, readings: [Text]) {
  add_visit(path, "1", readings)
  write_file("root/{path}/ruling.json", samples.ruling(readings, 100, 200))
}

// Each of these visits has a reading in Alipur, and sheet.csv rules that it's in Basti.
pub fn add_visits_to_settle(paths: [Str]) {
  for index, path in paths { add_whole_visit(path, index, 95) }
  rows = paths.map(path => "{path.replace("/", ",")},Multan,Basti,Bilal\n")
  write_file("sheet.csv", sheet_header + rows.join(""))
}

// Asma rules that x is in Alipur, though its reading is in Basti Nau. Bilal rules the same of y,
// which is on the border.
pub fn with_two_sheets(scene: fn()) {
  with_tool(() => {
    write_file("map", example_map)
    add_visit("Multan/Alipur/x", "2", [in_degrees(30.01, 71.7203, 5)])
    add_visit("Multan/Alipur/y", "3", [in_degrees(30.01, 71.72, 5)])
    write_file("asma.csv", sheet_header + "Multan,Alipur,x,Multan,Alipur,Asma\n")
    write_file("bilal.csv", sheet_header + "Multan,Alipur,y,Multan,Alipur,Bilal\n")
    scene()
  })
}

// The paths of the visits in the archive, in order.
pub fn filed() -> Text {
  paths = main_host().edit_disk(disk => disk.files.keys())
  paths
    .filter_map(path => path.strip_prefix("root/")?.strip_suffix("/visit.json"))
    .sorted()
    .join(", ")
}

pub fn has_folder(path: Str) -> Bool {
  main_host().edit_disk(disk => disk.is_folder("root/{path}"))
}

// Lists the area and the photo of every visit.
pub fn whole_visits() -> Text {
  visits = filed().split_text(", ").map(path => {
    area = json.parse(read_file("root/{path}/visit.json") else "").at("area_acres").int()
    "{area}={read_file("root/{path}/photo") else "lost"}"
  })

  visits.sorted().join(" ")
}

pub fn ruling_of(path: Str) -> Text? { read_file("root/{path}/ruling.json") }

pub fn changes_tried() -> Int { main_host().edit_disk(disk => disk.changes_tried) }

pub fn has_line(result: CommandResult, line: Str) -> Bool { result.stdout.lines().has(line) }

// The report's lines about single visits and folders.
pub fn events(result: CommandResult) -> Text {
  verbs = ["settled ", "moved ", "flagged ", "skipped ", "removed "]
  result.stdout.lines().filter(line => verbs.any(verb => line.starts_with(verb))).join("\n")
}

// The lines of a real run's report that a dry run prints too.
pub fn without_removals(report: Str) -> List<Str> {
  report.lines().filter(line => not line.starts_with("removed"))
}

// Expects the report to give this area for the whole archive, both before and after.
pub fn expect_total(result: CommandResult, acres: Int) {
  total = result.stdout.lines().first_where(line => line.starts_with("Total")) else ""
  expect total.words().get(1) == "{acres}.0000" and total.words().get(4) == "{acres}.0000"
}

pub fn refusal(message: Str) -> CommandResult {
  CommandResult { exit_code: 2, stderr: "refile: {message}\n" }
}

pub fn not_an_archive(folder: Str, found: Str) -> Text {
  "{folder}: this doesn't look like an archive, since {found}. Visits belong in DISTRICT/VILLAGE/VISIT"
}

pub fn no_visits() -> CommandResult { refusal(not_an_archive("root", "no visits were found")) }

// Expects a run to be refused with this message, and not to try any change to the disk.
pub fn expect_refusal(arguments: Str, message: Str) {
  changes = changes_tried()
  expect run_command(arguments) == refusal(message)
  expect changes_tried() == changes
}

test "a move that fails is flagged, and the others go ahead" with scenarios {
  with_tool(() => {
    add_visit("D/a/blocked", "1", [on_grid(350, 5)])
    add_visit("D/a/free", "1", [on_grid(50, 5)])
    write_file("root/Vehari", "a file is in the way")
    result = refile()
    expect result.exit_code == 3
    expect result.stdout.contains(
      "flagged D/a/blocked: it belongs in Vehari/Dera, but wasn't moved"
    )
    expect filed() == "D/a/blocked, Multan/Alipur/free"
  })
}

test "a visit that a surveyor files during a run is never lost" with scenarios {
  with_tool(() => {
    add_visit("D/a/v", "1", [on_grid(50, 5)])
    operation = each(1..=150)
    path = each("D/a/late", "Multan/Alipur/v")
    (result, arrival) = sim.pause_at_file_operation(
      operation,
      1m,
      () => refile(),
      _ => {
        is_free = not has_folder(path)
        if is_free { add_visit(path, "2", [on_grid(50, 5)]) }
        is_free
      },
    )

    if operation == 150 { expect arrival is none }  // So no operation was left out.
    expect filed().count(",") == if arrival == true { 1 } else { 0 }
    expect result.exit_code == 0
      or result.stderr.contains(
        "changed during the run, from 1 visit of 1.0000 acres to 2 visits of 3.0000"
      )
  })
}

test "a visit that's corrected during a run isn't moved by its old readings" with scenarios {
  with_tool(() => {
    for name in ["1", "2", "3"] { add_visit("Multan/Alipur/{name}", "1", [on_grid(350, 5)]) }
    process = start_slowly("root map", until: () => has_folder("Vehari/Dera/1"))
    add_visit("Multan/Alipur/3", "1", [on_grid(50, 5)])
    exit_code = process.wait_for_exit(1m)
    expect filed() == "Multan/Alipur/3, Vehari/Dera/1, Vehari/Dera/2"
    expect exit_code == 3
    expect process.stdout().contains("flagged Multan/Alipur/3: it changed during the run\n")
    scenarios.set_disk_fault(:ok)
    expect refile().exit_code == 0
  })
}

test "a signal stops the moves, and those that were made are reported" with scenarios {
  with_tool(() => {
    for name in ["1", "2", "3"] { add_visit("D/a/{name}", "1", [on_grid(50, 5)]) }
    process = start_slowly("root map", until: () => has_folder("Multan/Alipur/1"))
    (signal, exit_code) = each((SignalKind.hup, 129), (:int, 130), (:term, 143))
    process.signal(signal)
    expect process.wait_for_exit(1m) == exit_code
    expect process.stdout().contains("moved D/a/1 -> Multan/Alipur/1\n")
    expect process.stdout()
      .contains("D/a/3: it belongs in Multan/Alipur, but wasn't moved: the run was stopped")
    expect filed() == "D/a/2, D/a/3, Multan/Alipur/1"
  })
}

test "two runs at once act as if one ran after the other" with scenarios {
  with_tool(() => {
    write_file("redrawn", samples.two_districts(border: 150))
    add_visit("D/a/v", "1", [on_grid(170, 5)])
    add_visit("D/b/v", "2", [on_grid(170, 5)])
    check_concurrent("root map", each("root redrawn", "root redrawn --dry-run"))
  })
}

test "a run that waited for its turn doesn't undo a redrawing" with scenarios {
  with_tool(() => {
    redrawn = samples.two_districts(border: 150)
    write_file("redrawn", redrawn)
    add_visit("Multan/Basti/v", "1", [on_grid(170, 5)])
    first = start_slowly("root redrawn", until: () => has_folder("Vehari"))
    waiting = start_command("root map")
    scenarios.wait_for(1m, () => read_file("root/flagged.csv") is not none)
    write_file("map", redrawn)
    expect first.wait_for_exit(1m) == 0 and waiting.wait_for_exit(1m) == 0
    expect filed() == "Vehari/Chak 9/v"
  })
}

test "whatever fails, every visit is whole and in one place, and the next run finishes"
    with scenarios {
  set_time_limit(120s)
  with_tool(() => {
    for index, (path, x) in [
      ("D/a/v", 50),
      ("D/b/v", 50),
      ("Multan/Basti/w", 350),
      ("E/a/edge", 100),
    ] {
      add_whole_visit(path, index, x)
    }

    finished = "E/a/edge, Multan/Alipur/v, Multan/Alipur/v~2, Vehari/Dera/w"
    result = simulate(() => refile())
    expect whole_visits() == "0=0 1=1 2=2 3=3"

    // What a run reports as moved is still there after a power cut, unless it reported trouble.
    scenarios.power_loss()
    expect whole_visits() == "0=0 1=1 2=2 3=3"
    if result.exit_code == 1 {
      for line in result.stdout.lines().filter(line => line.starts_with("moved")) {
        expect has_folder(line.cut_text(" -> ").1 else panic("a move has a destination"))
      }
    }

    expect refile().exit_code == 1
    expect filed() == finished and not has_folder("D") and not has_folder("Multan/Basti")
    scenarios.power_loss()
    expect whole_visits() == "0=0 1=1 2=2 3=3"
  })
}

test "whichever two changes fail, a power cut after the run loses no visit" with scenarios {
  set_time_limit(120s)
  failing: List<Int> = [each(0..=20), each(0..=20)]
  with_tool(() => {
    add_whole_visit("D/a/v", 1, 50)
    main_host().edit_disk(disk => disk.failing_changes = failing)
    result = refile()
    if failing[0] == 20 { expect result.exit_code == 0 }  // So no change was left out.
    scenarios.power_loss()
    expect filed() is "D/a/v" | "Multan/Alipur/v"
    expect whole_visits() == "1=1"
  })
}

test "when a sync fails, the report credits each visit to where it really is" with scenarios {
  with_tool(() => {
    add_visit("Multan/Alipur/one", "1", [on_grid(350, 5)])
    add_visit("Multan/Alipur/two", "2", [on_grid(250, 5)])
    syncs = each(0..=20)
    scenarios.set_disk_fault(:error_after(syncs), optional: true)
    result = refile()
    scenarios.set_disk_fault(:ok)
    if syncs == 0 { expect result.exit_code == 3 }
    if syncs == 20 { expect result.exit_code == 0 }  // So no sync was left out.

    var shifts = List<(Village, Village, Int)>()
    for (name, home, acres) in [("one", Village.dera, 1), ("two", Village.chak, 2)] {
      has_moved = has_folder("{home.path}/{name}")
      expect has_folder("Multan/Alipur/{name}") != has_moved
      expect has_line(result, "moved Multan/Alipur/{name} -> {home.path}/{name}") == has_moved
      expect result.stdout.contains("flagged Multan/Alipur/{name}:") != has_moved
      shifts.push((:alipur, if has_moved { home } else { :alipur }, acres))
    }

    expect_areas(result.stdout, shifts)
  })
}

test "the recount notices a change in the area alone, or in the number alone" with scenarios {
  (path, acres, after) = each(
    ("Vehari/Dera/w", "3", "2 visits of 4.0000"),
    ("Vehari/Dera/late", "0", "3 visits of 3.0000"),
  )

  with_tool(() => {
    add_visit("D/a/v", "1", [on_grid(50, 5)])
    add_visit("Vehari/Dera/w", "2", [on_grid(350, 5)])
    process = start_slowly("root map", until: () => has_folder("Multan/Alipur/v"))
    add_visit(path, acres, [on_grid(350, 5)])
    expect process.wait_for_exit(1m) == 3
    expect process.stderr()
      == "refile: the archive changed during the run, from 2 visits of 3.0000 acres to {after} acres\n"
  })
}

test "a visit whose ruling is added, replaced, spoiled or withdrawn during a run stays"
    with scenarios {
  file = "root/D/a/3/ruling.json"
  for_dera = samples.ruling([on_grid(50, 5)], 300, 400)
  (was_ruled, later, flag): (Bool, Text?, Str) = each(
    (false, some(for_dera), "it changed during the run"),
    (true, some(for_dera), "it changed during the run"),
    (true, some(`{}`), `can't read ruling.json: "checked_by": is needed`),
    (true, none, "it changed during the run"),
  )

  with_tool(() => {
    for name in ["1", "2", "3"] { add_visit("D/a/{name}", "1", [on_grid(50, 5)]) }
    if was_ruled { add_ruled_visit("D/a/3", [on_grid(50, 5)]) }
    process = start_slowly("root map", until: () => has_folder("Multan/Alipur/1"))
    match later {
      some(text) => write_file(file, text)
      none => remove_file(file)
    }

    expect process.wait_for_exit(1m) == 3
    expect process.stdout().contains("flagged D/a/3: {flag}\n")
    expect filed() == "D/a/3, Multan/Alipur/1, Multan/Alipur/2"
  })
}

test "a visit whose ruling can't be saved stays and keeps its name, and the others go ahead"
    with scenarios {
  with_tool(() => {
    add_visits_to_settle(["Multan/Alipur/v", "D/a/w"])
    add_folder("Multan/Alipur/v/ruling.json")
    add_visit("Vehari/Dera/v", "1", [on_grid(50, 5)])
    result = refile("--settle sheet.csv")
    expect result.exit_code == 3 and events(result) == """
      settled D/a/w in Multan/Basti, checked by Bilal
      moved D/a/w -> Multan/Basti/w (checked by Bilal)
      moved Vehari/Dera/v -> Multan/Alipur/v~2
      flagged Multan/Alipur/v: its ruling wasn't saved: it's a folder
      removed D/a
      removed D
      removed Vehari/Dera
      removed Vehari
      """
  })
}

test "if a new ruling can't be saved, neither the old one nor the readings move the visit"
    with scenarios {
  with_tool(() => {
    add_visits_to_settle(["D/a/v"])
    earlier = each(none, some(samples.ruling([on_grid(95, 5)], 300, 400)))
    if earlier is some(text) { write_file("root/D/a/v/ruling.json", text) }
    main_host().edit_disk(disk => disk.failing_changes = [0])
    result = refile("--settle sheet.csv")
    expect result.exit_code == 3 and filed() == "D/a/v" and ruling_of("D/a/v") == earlier
    expect events(result).starts_with("flagged D/a/v: its ruling wasn't saved: ")
  })
}

test "a signal stops the saves, and those that were made are reported" with scenarios {
  with_tool(() => {
    add_visits_to_settle(["D/a/1", "D/a/2"])
    process =
      start_slowly("--settle sheet.csv root map", until: () => ruling_of("D/a/1") is not none)
    process.signal(:int)
    expect process.wait_for_exit(1m) == 130
    expect process.stdout().starts_with("""
      settled D/a/1 in Multan/Basti, checked by Bilal
      flagged D/a/1: it belongs in Multan/Basti, but wasn't moved: the run was stopped
      flagged D/a/2: its ruling wasn't saved: the run was stopped
      """)
    expect filed() == "D/a/1, D/a/2" and ruling_of("D/a/2") is none
  })
}

test "whatever fails, each ruling is whole, and a visit has only moved by its new one"
    with scenarios {
  set_time_limit(120s)
  with_tool(() => {
    add_visits_to_settle(["D/a/v", "D/a/w"])
    earlier = samples.ruling([on_grid(95, 5)], 300, 400)
    write_file("root/D/a/w/ruling.json", earlier)
    result = simulate(() => refile("--settle sheet.csv"))
    scenarios.power_loss()
    expect whole_visits() == "0=0 1=1"
    for name, before in Map.of_pairs([("v", none), ("w", some(earlier))]) {
      has_moved = has_folder("Multan/Basti/{name}")
      expect has_folder("D/a/{name}") != has_moved
      now = ruling_of(if has_moved { "Multan/Basti/{name}" } else { "D/a/{name}" })
      is_new = now is some(text) and rulings.parse(text).checked_by == "Bilal"
      expect is_new or now == before
      if has_moved or result.stdout.contains("settled D/a/{name}") { expect is_new }
    }
  })
}

test "two sheets at once act as if one was used after the other" with scenarios {
  with_tool(() => {
    add_visits_to_settle(["Multan/Alipur/v"])
    write_file("other.csv", sheet_header + "Multan,Alipur,v,Multan,Alipur,Asma\n")
    check_concurrent("--settle sheet.csv root map", each("--settle other.csv root map", "root map"))
  })
}

test "a visit stays if an impossible reading is edited during a run, but not if it's laid out again"
    with scenarios {
  (later, is_edit) =
    each((`{"lat":{"d":30,"m":1},"at":2}`, true), (`{"at":1, "lat":{"m":1,"d":30}}`, false))
  with_tool(() => {
    for name in ["1", "2"] { add_visit("D/a/{name}", "1", [on_grid(50, 5)]) }
    add_visit("D/a/3", "1", [on_grid(50, 5), `{"lat":{"d":30,"m":1},"at":1}`])
    process = start_slowly("root map", until: () => has_folder("Multan/Alipur/1"))
    add_visit("D/a/3", "1", [on_grid(50, 5), later])
    expect process.wait_for_exit(1m) == if is_edit { 3 } else { 0 }
    expect has_folder("D/a/3") == is_edit
  })
}
