const header = "district,village,visit,right_district,right_village,checked_by"

fn row(number: Int, checked_by: Str = "Asma") -> Row {
  Row {
    number,
    filed_under: Place { district: "D", village: "a" },
    visit: "v",
    right_district: "E",
    right_village: "b",
    checked_by,
  }
}

test "columns may be in any order, and the others are ignored" {
  text = """
    checked_by,,right_village,reason,right_district,visit,reason,village,district,
    "Khan, B",1,b,2,E,v,3,a,D,4,5
    """
  sheet = parse(each("", "\u{feff}") + text.replace("\n", each("\n", "\r\n")) + each("", "\r\n"))
  expect sheet.rows == [row(2, "Khan, B")] and sheet.damage is none
}

test "rows with no ruling are left out, and the rest are numbered as in a spreadsheet" {
  sheet = parse("{header},note\nD,a,w,,,,\"two\nlines\"\n\n,,,,,,\nD,a,x\nD,a,v,E,b,Asma\n")
  expect sheet.rows == [row(6)] and sheet.damage is none
}

test "a row with part of a ruling is kept" {
  expect parse("{header}\nD,a,v,{each("E", ",b", ",,Asma")}").rows.size == 1
}

test "a header that lacks a column, or repeats one, stops the reading" {
  (text, why) = each(
    ("", "the sheet is empty"),
    (
      "district,village,visit,right_village\nD,a,v,b",
      "the header has no right_district or checked_by",
    ),
    (header.replace("visit", "Visit"), "the header has no visit"),
    ("{header},village\nD,a,v,E,b,Asma,c", "the header has village more than once"),
  )

  expect parse(text) == Sheet { text, damage: Mistake { row: 1, why } }
}

test "what isn't CSV stops the reading at its row" {
  sheet = parse("{header}\nD,a,v,E,b,\"A\nB\"\nD,a,\"w,E,b,Asma\n")
  expect sheet.rows == [row(2, "A\nB")] and sheet.damage?.row == 3
}

table Piece  | text: Str {
  apostrophe | "'"
  equals     | "="
  minus      | "-"
  at_sign    | "@"
  comma      | ","
  quote      | "\""
  line_break | "\n"
  space      | " "
  digit      | "7"
  letter     | "م"
}

test "any name that flagged.csv lists is read back as it was" (first: Piece, rest: List<Piece>) {
  name = first.text + rest.map(piece => piece.text).join("")
  var writer = csv.Writer.for_people(',')
  writer.write_row(columns)
  writer.write_row(List.filled(5, name) + ["Asma"])
  place = Place { district: name, village: name }
  expect parse(writer.take_text()).rows == [
    Row {
      number: 2,
      filed_under: place,
      visit: name,
      right_district: place.district,
      right_village: place.village,
      checked_by: "Asma",
    },
  ]
}

test "an apostrophe that flagged.csv wouldn't add is part of the name" {
  expect parse("{header}\nD,a,'Ali,E,b,Asma").rows[0].visit == "'Ali"
}
