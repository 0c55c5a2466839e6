import cli
import io
import json
import ./archive
import ./boundaries
import ./filing
import ./places { Region }
import ./report

// Shows which district and village each visit in ARCHIVE belongs under.
data Options {
  archive: cli.File,     // a folder that's laid out as DISTRICT/VILLAGE/VISIT/visit.json
  boundaries: cli.File,  // the districts' and villages' outlines, as GeoJSON
}

Options is cli.Cli { archive as "ARCHIVE", boundaries as "BOUNDARIES" }

table Exit     | code: u8 {
  all_filed    | 0
  needs_a_look | 1
  not_started  | 2
  unfinished   | 3
}

fn preview(top: Path, districts: [Region]) -> u8 {
  found = archive.survey(io.Folder.open_to_read(top))
  filings = filing.plan(found.visits, found.taken, districts)
  io.write_stdout(report.text(filings, found.skipped)) catch e {
    return io.report(Exit.unfinished.code, "refile: the report was lost: {e}")
  }

  is_clear = found.skipped.is_empty() and not filings.any(one => one.action is :flag(_))
  if is_clear { Exit.all_filed.code } else { Exit.needs_a_look.code }
}

fn main() -> u8 {
  options = cli.read<Options>("refile") catch e { return cli.report(e) }
  {
    districts = boundaries.parse(io.read(options.boundaries.path()))
    preview(options.archive.path(), districts)
  } catch e {
    match e {
      json.Error(why) => io.report(Exit.not_started.code, "refile: {options.boundaries}: {why}")
      io.Error(why) => io.report(Exit.not_started.code, "refile: {why}")
    }
  }
}
