fn refusal(source: Str) -> Text {
  _ = parse(source) catch e { return "{e.path} {e.reason}" }
  "accepted"
}

test "a record has an area and readings, and may have other fields" {
  record = parse(
    `{"crop":"wheat","area_acres":2.3000000000000003,"readings":[{"lat":30,"lon":71.5,"accuracy_m":4.5}]}`
  )
  expect record.area == 2.3
  expect record.readings == [Reading.of(30.0, 71.5, 4.5) else panic("it's a real reading")]
}

test "a bad reading is counted, and the others are kept" {
  bad = each(
    "null",
    "7",
    `{"lat":30,"lon":71}`,
    `{"lat":"30","lon":71,"accuracy_m":4}`,
    `{"lat":1e999,"lon":71,"accuracy_m":4}`,
    `{"lat":0,"lon":0,"accuracy_m":4}`,
  )
  record = parse(`{"area_acres":1,"readings":[` + bad + `,{"lat":30,"lon":71,"accuracy_m":4}]}`)
  expect record.readings.size == 1 and record.impossible == 1
}

test "a visit with no readings still has its area" {
  expect parse(`{"area_acres":3}`) == Record { area: 3, readings: [] }
}

test "the area is required, and has to be in range" {
  expect refusal(`{"readings":[]}`) == "area_acres is needed"
  expect refusal(`{"area_acres":` + each("-1", "1000001", "1e300") + "}")
    == "area_acres must be 0 to 1,000,000"
  expect refusal(`{"area_acres":` + each("0", "1000000") + "}") == "accepted"
}
