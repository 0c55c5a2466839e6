// The helpers that the tests in whole_runs/ share. Those run the real main on a simulated machine,
// and have a file for each subject. A visit's or a folder's path starts below root/, the archive.
import file_details
import server/scenarios {
  CommandResult, HostProcess, main_host, read_file, run_command, start_command, write_file,
}
import ./samples { in_degrees, on_grid, record }

// Runs a test's commands on a machine that has the sample map, and an archive with no visits.
pub fn with_tool(scene: fn()) {
  map = samples.two_districts()
  scenarios.run(main, autostart: false, files: [("map", map), ("root/README", "")], scene)
}

pub fn refile(options: Str = "") -> CommandResult { run_command("root map {options}") }

// Starts a run on a slow disk, and returns while it's still going, as soon as `until` is true.
pub fn start_slowly(arguments: Str, until: fn() -> Bool) -> HostProcess {
  scenarios.set_disk_fault(:slow(1s))
  process = start_command(arguments)
  scenarios.wait_for(1m, until)
  process
}

pub const example_map: [u8] = embed "../example/borders.geojson"

pub const sheet_header = "district,village,visit,right_district,right_village,checked_by\n"

pub fn add_folder(path: Str) {
  main_host().edit_disk(disk => disk.folders["root/{path}"] = true)
}

pub fn add_link(path: Str, to: Str) {
  if path.cut_last('/') is (folder, some(_)) { add_folder(folder) }
  main_host().edit_disk(disk => {
    with Fs, Disk, FileInfo, FileControl = edit disk {
      file_details.make_symlink(system.any_path(to), system.any_path("root/{path}"))
    }
  })
}

// Nobody may read or list it.
pub fn forbid(path: Str) {
  main_host().edit_disk(disk => {
    with Fs, Disk, FileInfo, FileControl = edit disk {
      file_details.chmod(system.any_path("root/{path}"), 0)
    }
  })
}

pub fn add_visit(path: Str, acres: Str, readings: [Text]) {
  write_file("root/{path}/visit.json", record(acres, readings))
}

// Each such visit has its own area, and a photo that repeats it.
pub fn add_whole_visit(path: Str, acres: Int, x: Int) {
  add_visit(path, "{acres}", [on_grid(x, 5)])
  write_file("root/{path}/photo", "{acres}")
}

// The visit is ruled to be in Basti, or whatever has Basti's outline.
pub fn add_ruled_visit(path: Str, readings: [Text]) {
  add_visit(path, "1", readings)
  write_file("root/{path}/ruling.json", samples.ruling(readings, 100, 200))
}

// Each of these visits has a reading in Alipur, and sheet.csv rules that it's in Basti.
pub fn add_visits_to_settle(paths: [Str]) {
  for index, path in paths { add_whole_visit(path, index, 95) }
  rows = paths.map(path => "{path.replace("/", ",")},Multan,Basti,Bilal\n")
  write_file("sheet.csv", sheet_header + rows.join(""))
}

// Asma rules that x is in Alipur, though its reading is in Basti Nau. Bilal rules the same of y,
// which is on the border.
pub fn with_two_sheets(scene: fn()) {
  with_tool(() => {
    write_file("map", example_map)
    add_visit("Multan/Alipur/x", "2", [in_degrees(30.01, 71.7203, 5)])
    add_visit("Multan/Alipur/y", "3", [in_degrees(30.01, 71.72, 5)])
    write_file("asma.csv", sheet_header + "Multan,Alipur,x,Multan,Alipur,Asma\n")
    write_file("bilal.csv", sheet_header + "Multan,Alipur,y,Multan,Alipur,Bilal\n")
    scene()
  })
}

// The paths of the visits in the archive, in order.
pub fn filed() -> Text {
  paths = main_host().edit_disk(disk => disk.files.keys())
  paths
    .filter_map(path => path.strip_prefix("root/")?.strip_suffix("/visit.json"))
    .sorted()
    .join(", ")
}

pub fn has_folder(path: Str) -> Bool {
  main_host().edit_disk(disk => disk.is_folder("root/{path}"))
}

// Lists the area and the photo of every visit.
pub fn whole_visits() -> Text {
  visits = filed().split_text(", ").map(path => {
    area = json.parse(read_file("root/{path}/visit.json") else "").at("area_acres").int()
    "{area}={read_file("root/{path}/photo") else "lost"}"
  })

  visits.sorted().join(" ")
}

pub fn ruling_of(path: Str) -> Text? { read_file("root/{path}/ruling.json") }

pub fn changes_tried() -> Int { main_host().edit_disk(disk => disk.changes_tried) }

pub fn has_line(result: CommandResult, line: Str) -> Bool { result.stdout.lines().has(line) }

// The report's lines about single visits and folders.
pub fn events(result: CommandResult) -> Text {
  verbs = ["settled ", "moved ", "flagged ", "skipped ", "removed "]
  result.stdout.lines().filter(line => verbs.any(verb => line.starts_with(verb))).join("\n")
}

// The lines of a real run's report that a dry run prints too.
pub fn without_removals(report: Str) -> List<Str> {
  report.lines().filter(line => not line.starts_with("removed"))
}

// Expects the report to give this area for the whole archive, both before and after.
pub fn expect_total(result: CommandResult, acres: Int) {
  total = result.stdout.lines().first_where(line => line.starts_with("Total")) else ""
  expect total.words().get(1) == "{acres}.0000" and total.words().get(4) == "{acres}.0000"
}

pub fn refusal(message: Str) -> CommandResult {
  CommandResult { exit_code: 2, stderr: "refile: {message}\n" }
}

pub fn not_an_archive(folder: Str, found: Str) -> Text {
  "{folder}: this doesn't look like an archive, since {found}. Visits belong in DISTRICT/VILLAGE/VISIT"
}

pub fn no_visits() -> CommandResult { refusal(not_an_archive("root", "no visits were found")) }

// Expects a run to be refused with this message, and not to try any change to the disk.
pub fn expect_refusal(arguments: Str, message: Str) {
  changes = changes_tried()
  expect run_command(arguments) == refusal(message)
  expect changes_tried() == changes
}
