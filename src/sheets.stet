// Reads the sheet on which a person says where visits belong.
import csv
import ./places { Place }

// `number` is the one that a spreadsheet shows beside the row. `right_village` may be spelled as
// the map has it, so it needn't be a folder's name.
pub data Row {
  number: Int,
  filed_under: Place,
  visit: Text,
  right_district: Text,
  right_village: Text,
  checked_by: Text,
}

pub data Mistake { row: Int, why: Text }

// `text` is the whole file, and `damage` is what stopped the reading before its end.
pub data Sheet { text: Text, rows: List<Row> = [], damage: Mistake? = none }

const columns: List<Text> = [
  "district", "village", "visit", "right_district", "right_village", "checked_by",
]

pub fn Row.path(self) -> Text { "{@filed_under.path()}/{@visit}" }

pub fn Row.mistake(self, why: Str) -> Mistake { Mistake { row: @number, why } }

pub fn Row.empty_column(self) -> Text? {
  Row { filed_under, visit, right_district, right_village, checked_by, .. } = self
  cells: [Str; 6] = [
    filed_under.district,
    filed_under.village,
    visit,
    right_district,
    right_village,
    checked_by,
  ]
  columns[try cells.find("")]
}

// Returns where each of the six columns is.
fn find_columns(header: [Text]) -> List<Size> {
  missing = columns.filter(name => not header.has(name))
  if not missing.is_empty() {
    fail Mistake { row: 1, why: "the header has no {missing.join(" or ")}" }
  }

  if columns.first_where(name => header.count(other => other == name) > 1) is some(name) {
    fail Mistake { row: 1, why: "the header has {name} more than once" }
  }

  columns.filter_map(name => header.find(name))
}

// Returns none for a row that nobody has ruled on. Excel may leave out a row's last empty cells.
fn read_row(number: Int, cells: [Text], positions: [Size]) -> Row? {
  [district, village, visit, right_district, right_village, checked_by] =
    positions.map(at => cells.get(at) else "") else panic("there are six columns")
  if right_district.is_empty() and right_village.is_empty() and checked_by.is_empty() {
    return none
  }

  // Any name may have been copied from flagged.csv.
  Row {
    number,
    filed_under: read_place(district, village),
    visit: csv.unescape_formula(visit),
    right_district: csv.unescape_formula(right_district),
    right_village: csv.unescape_formula(right_village),
    checked_by,
  }
}

fn read_place(district: Str, village: Str) -> Place {
  Place { district: csv.unescape_formula(district), village: csv.unescape_formula(village) }
}

fn read_rows(text: Str, edit rows: List<Row>) {
  var reader = csv.reader_with_blank_lines(text.trim_prefix("\u{feff}"), ',')
  var positions = List<Size>(), number = 1
  while reader.next() catch e { fail Mistake { row: number, why: "{e.kind.message()}" } } {
    if number == 1 {
      positions = find_columns(reader.row)
    } else if read_row(number, reader.row, positions) is some(row) {
      rows.push(row)
    }

    number += 1
  }

  if number == 1 { fail Mistake { row: 1, why: "the sheet is empty" } }
}

pub fn parse(take text: Text) -> Sheet {
  var rows = List<Row>(), damage: Mistake? = none
  read_rows(text, edit rows) catch mistake { damage = mistake }
  Sheet { text, rows, damage }
}
