import cli
import io
import json
import sockets { Signals }
import system
import ./archive
import ./boundaries
import ./flagged_csv
import ./report
import ./runs { Outcome }
import ./settling
import ./sheets { Sheet }

// These are the only ways in which the program changes the disk. None can replace or remove a
// visit.
claim never uses files except [
  files.read,
  io.Folder.open_to_edit,
  io.Folder.lock,
  io.Folder.make_folders,
  io.Folder.rename_new,
  io.Folder.remove_folder_if_empty,
  io.Folder.save,
  io.Folder.sync,
]

// So the claims on these two functions cover every rename.
claim never uses io.Folder.rename_new except [runs.move_folder]
claim never uses runs.move_folder except [runs.refile]

// Besides the flags, it only saves the rulings of a sheet that was accepted, and none after a move.
claim before io.Folder.save(_, path, _, _, _) {
  path == "flagged.csv"
    or (io.Folder.rename_new never called
      and last settling.check returned settlements
      and any one in settlements { path == "{one.path}/ruling.json" })
}

// The flags never replace a person's rulings, unless those are this run's sheet. A checker doesn't
// take the lock, so that has to hold of a file that has only just been read.
claim before io.Folder.save(_, path, _, _, _) {
  if path == "flagged.csv" {
    last flagged_csv.read returned flags
      and if flags is some(held) {
        not flagged_csv.is_filled_in(held)
          or any io.read_text returned sheet { sheet.bytes == held }
      }
  }
}

// A folder that looks empty may still hold a visit on the disk, if a sync failed or a run was
// killed.
claim before io.Folder.remove_folder_if_empty(_, removed, _) {
  last io.Folder.sync(_, synced) returned _ and synced == removed
}

// No visit is moved by a map that its reader refused.
claim before runs.refile(_, districts, _) {
  last boundaries.parse returned map and map == districts
}

// A survey has found visits, and no more of them lack a visit.json than have one.
spec fn has_seen_an_archive() -> Bool {
  any archive.survey returned found {
    found.visits.size > 0
      and 2 * found.visits.count(visit => visit.contents is :unreadable(:from_disk(:missing)))
        <= found.visits.size
  }
}

// Any other folder is someone else's, and nothing in it is changed.
claim before io.Folder.make_folders { has_seen_an_archive() }
claim before io.Folder.rename_new { has_seen_an_archive() }
claim before io.Folder.remove_folder_if_empty { has_seen_an_archive() }
claim before io.Folder.save { has_seen_an_archive() }

spec fn has_changed_nothing() -> Bool {
  io.Folder.make_folders never called
    and io.Folder.rename_new never called
    and io.Folder.remove_folder_if_empty never called
    and io.Folder.save never called
}

// Moves each visit in ARCHIVE under the district and village that its readings fall in.
data Options {
  archive: cli.File,     // a folder that's laid out as DISTRICT/VILLAGE/VISIT/visit.json
  boundaries: cli.File,  // the districts' and villages' outlines, as GeoJSON
  settle: cli.File?,     // first save the rulings in this CSV sheet, on where visits belong
  dry_run: Bool,         // show what would happen, and change nothing
}

Options is cli.Cli {
  archive as "ARCHIVE",
  boundaries as "BOUNDARIES",
  settle as "--settle SHEET",
  dry_run as "-n --dry-run"
}

table Exit     | code: u8 {
  all_filed    | 0
  needs_a_look | 1
  not_started  | 2
  unfinished   | 3
}

fn run(options: Options) -> Outcome {
  claim if options.dry_run {
    runs.refile never called and io.Folder.open_to_edit never called and has_changed_nothing()
  }

  // A dry run is refused too, and once an archive has been surveyed, only a sheet can refuse it.
  claim if options.settle is none { succeeds == has_seen_an_archive() }
  claim succeeds == (has_seen_an_archive() and settling.check never failed)

  // A dry run checks flagged.csv too, though it wouldn't replace it.
  claim if succeeds { flagged_csv.check_replaceable returned _ }

  // Whatever was read before the wait for the lock could be out of date by the end of it.
  claim before io.read(_, _) { io.Folder.lock returned _ }
  claim before flagged_csv.read(_) { io.Folder.lock returned _ }
  claim before archive.survey(_, _) { io.Folder.lock returned _ }

  top = options.archive.path()
  root = if options.dry_run { io.Folder.open_to_read(top) } else { io.Folder.open_to_edit(top) }
  _lock = root.lock(shared: options.dry_run)
  districts = boundaries.parse(io.read(options.boundaries.path(), max_bytes: json.max_size))
  sheet: Sheet? = if options.settle is some(file) {
    sheets.parse(io.read_text(file.path()))
  } else {
    none
  }

  flagged_csv.check_replaceable(root, sheet)

  if options.dry_run {
    runs.preview(root, districts, sheet)
  } else {
    runs.refile(root, districts, sheet)
  }
}

// Says why the run won't start, and returns the exit code.
fn refuse(why: LogLine) -> u8 { io.report(Exit.not_started.code, "refile: {why}") }

fn log_mistakes(refusal: settling.RefusedSheet) {
  for mistake in refusal.mistakes {
    Log.line("refile: row {mistake.row}: {system.unquoted_line(mistake.why)}")
  }
}

fn finish(outcome: Outcome) -> Exit {
  for trouble in outcome.troubles { Log.line("refile: {system.unquoted_line(trouble)}") }
  io.write_stdout(report.text(outcome)) catch e {
    Log.line("refile: the report was lost: {e}")
    return :unfinished
  }

  if not outcome.troubles.is_empty() { return :unfinished }
  is_clear = outcome.skipped.is_empty() and not outcome.filings.any(one => one.action is :flag(_))
  if is_clear { :all_filed } else { :needs_a_look }
}

fn main() -> u8 {
  claim if run failed _ { result == 2 }
  claim if result == 2 { has_changed_nothing() and io.write_stdout never called }

  options = cli.read<Options>("refile", reject_repeats: true) catch e {
    // Flags may be repeated, and no other option takes a value.
    if e.reason is :repeated { return refuse("--settle takes one sheet at a time") }
    return cli.report(e)
  }

  outcome = run(options) catch e {
    why: LogLine = match e {
      io.Error(reason) => "{reason}"
      json.Error(reason) => "{options.boundaries}: {reason}"
      archive.WrongFolder(reason) => "{options.archive}: {reason}"
      flagged_csv.FilledIn(reason) => "{options.archive}: {reason}"
      settling.RefusedSheet(refusal) => {
        log_mistakes(refusal)
        "the sheet was refused, and nothing has changed"
      }
    }

    return refuse(why)
  }

  exit = finish(outcome)

  // Shells expect a program to end by the signal that it received.
  if outcome.stopped_by is some(signal) { Signals.exit_with_signal(signal) }
  exit.code
}
