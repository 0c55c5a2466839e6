import ./boundaries
import ./samples { visit }
import ./sheets

fn checked(rows: Str, found: [Visit], map: Str = samples.two_districts()) -> List<Settlement> {
  sheet = sheets.parse("district,village,visit,right_district,right_village,checked_by\n{rows}")
  check(sheet, found, boundaries.parse(map))
}

fn mistakes(rows: Str, found: [Visit], map: Str = samples.two_districts()) -> Text {
  _ = checked(rows, found, map) catch RefusedSheet(refusal) {
    return refusal.mistakes.map(mistake => "{mistake.row}: {mistake.why}").join("\n")
  }

  ""
}

test "each row is settled, in the sheet's order" {
  found = [visit("D/a/v", [(50, 5)]), visit("D/a/w", []), visit("D/a/x", [])]
  settlements = checked("D,a,x,Vehari,Dera,Bilal\nD,a,v,Multan,Alipur,Asma", found)
  expect settlements.map(one => "{one.at} {one.path} {one.place.path()} {one.ruling.checked_by}")
    == ["2 D/a/x Vehari/Dera Bilal", "0 D/a/v Multan/Alipur Asma"]
}

test "every faulty row is given" {
  found = ["v", "w", "x", "y", "z"].map(name => visit("D/a/{name}", [(50, 5)]))
    + [Visit { ..visit("D/a/torn", []), contents: :unreadable(:damaged("it's torn")) }]
  rows = """
    D,a,v,Multan,Alipur,Asma
    D,a,w,Multan,Alipur,
    D,a,V,Multan,Alipur,Asma
    D,a,v,Multan,Alipur,Asma
    D,a,torn,Multan,Alipur,Asma
    D,a,x,Vehari,Alipur,Asma
    D,a,y,Multan,alipur,Asma
    D,a,z,Vehari,Dera,Asma
    D,a,w,Multan,Alipur,Asma
    D,a,"v
    """
  expect mistakes(rows, found) == """
    3: checked_by is empty
    4: D/a/V wasn't found
    5: D/a/v is already ruled on in row 2
    6: D/a/torn: can't read visit.json: it's torn
    7: Vehari/Alipur isn't on the map
    8: Multan/alipur isn't on the map
    9: Vehari/Dera is out of reach of every reading of D/a/z
    10: D/a/w is already ruled on in row 3
    11: a quote isn't closed
    """
}

test "none of the six cells may be empty" {
  var cells: List<Text> = ["D", "a", "v", "Multan", "Alipur", "Asma"]
  at = each(0..6)
  cells[at] = ""
  column = ["district", "village", "visit", "right_district", "right_village", "checked_by"][at]
  expect mistakes(cells.join(","), [visit("D/a/v", [])]) == "2: {column} is empty"
}

test "a right village is spelled as the map has it or as its folder does, and in no other way" {
  map = samples.one_village("Vehari", "Chak 90/9/L")
  found = [visit("D/a/v", [(50, 5)]), visit("D/a/far", [(350, 5)])]
  for right in ["Chak 90/9/L", "Chak 90-9-L"] {
    settled = checked("D,a,v,Vehari,{right},Asma", found, map)[0]
    expect settled.place == Place { district: "Vehari", village: "Chak 90-9-L" }
    expect settled.ruling.village_then == "Vehari/Chak 90-9-L"
    expect mistakes("D,a,far,Vehari,{right},Asma", found, map)
      == "2: Vehari/Chak 90-9-L is out of reach of every reading of D/a/far"
  }

  for right in ["Chak 90-9/L", "Chak 90/9-L", "Chak 90 9 L", "chak 90/9/l", "Chak 90"] {
    expect mistakes("D,a,v,Vehari,{right},Asma", found, map) == "2: Vehari/{right} isn't on the map"
  }

  expect mistakes("D,a,v,Vehari/Chak 90,9/L,Asma", found, map)
    == "2: Vehari/Chak 90/9/L isn't on the map"
}

test "a hyphen on the map can't be written as a slash" {
  expect mistakes("D,a,v,A,b/c,Asma", [visit("D/a/v", [])], samples.one_village("A", "b-c"))
    == "2: A/b/c isn't on the map"
}

test "a visit is only found by its folder's name" {
  found = [visit("A/b-c/v", [])]
  map = samples.one_village("A", "b/c")
  expect mistakes("A,b-c,v,A,b/c,Asma", found, map) == ""
  expect mistakes("A,b/c,v,A,b/c,Asma", found, map) == "2: A/b/c/v wasn't found"
}

fn reaches_basti(taken_at: [(Int, Int)], map: Str = samples.two_districts()) -> Bool {
  mistakes("D,a,v,Multan,Basti,Asma", [visit("D/a/v", taken_at)], map).is_empty()
}

test "a reading reaches 100 m beyond its own accuracy" {
  // Basti begins 192.6 m to the east.
  expect reaches_basti([(80, 93)]) and not reaches_basti([(80, 92)])
  expect not reaches_basti([(80, 92), (0, 500)])
}

test "a wild reading reaches a village, and an impossible one makes no difference" {
  expect reaches_basti([(350, 5), (350, 5), (150, 5)])
  expect reaches_basti([(350, 5), (350, 5), (350, 2000)])
  expect not reaches_basti([(350, 5), (150, -1)])
  expect reaches_basti([(350, -1)]) and reaches_basti([])
}

test "the middle of a wide hole is out of reach" {
  hole = samples.ring_through([(120, 20), (180, 20), (180, 80), (120, 80)])
  names = `"district":"Multan","village":"Basti"`
  map = samples.collection([
    samples.district("Multan", 0, 200),
    samples.feature(names, "Polygon", "[{samples.ring(100, 200)},{hole}]"),
  ])

  expect not reaches_basti([(150, 5)], map) and reaches_basti([(125, 5)], map)
}
