// flagged.csv, which lists the flagged visits. Each run replaces it, so a flag lasts only as long
// as its cause. But a person may have typed rulings into it, and then only a run that settles from
// the very same bytes may replace it.
import csv
import io
import ./filing { Filing }
import ./layout { flags_file }
import ./sheets { Sheet }

// The file has a person's rulings in it, and isn't this run's sheet.
pub data FilledIn {}

FilledIn is Shown {
  fn text(self) -> LogLine {
    "flagged.csv looks filled in, and a run would replace it, so settle from it or move it away"
  }
}

// Returns none unless it's an ordinary file that can be read.
fn read(root: io.Folder) -> List<u8>? {
  root.read(flags_file) catch _ { return none }
}

// Whether someone has begun to turn the file into a sheet. It needn't be one that `sheets.parse`
// could read: a spreadsheet may have saved it in any encoding, and UTF-16 puts NULs between
// letters.
pub fn is_filled_in(held: [u8]) -> Bool {
  held.cut('\n').0.filter(byte => byte != 0).contains("right_village")
}

// Fails if replacing the file would lose rulings.
pub fn check_replaceable(root: io.Folder, sheet: Sheet?) {
  held = read(root) else return
  if sheet is some(given) and given.text.bytes == held { return }
  if is_filled_in(held) { fail FilledIn {} }
}

fn text(filings: [Filing]) -> Text {
  var writer = csv.Writer.for_people(',')
  writer.write_row(["district", "village", "visit", "reason"])
  for one in filings {
    :flag(flag) = one.action else continue
    writer.write_row([
      one.visit.place.district,
      one.visit.place.village,
      one.visit.name,
      flag.text(),
    ])
  }

  // Without the byte-order mark, Excel garbles names in Urdu.
  "\u{feff}{writer.take_text()}"
}

pub fn save(root: io.Folder, filings: [Filing], sheet: Sheet?) {
  contents = text(filings)

  // Someone may have filled it in since the run began, so this is the last thing before the save.
  check_replaceable(root, sheet)
  root.save(flags_file, contents)
}
