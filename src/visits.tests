import codec
import ./samples

pub fn parse(source: Str) -> Record { read_record(json.parse(source).root()) }

fn refusal(source: Str) -> Text {
  _ = parse(source) catch e { return "{e.path} {e.reason}" }
  "accepted"
}

test "a record has an area and readings, and may have other fields" {
  record = parse(
    `{"crop":"wheat","area_acres":2.3000000000000003,"readings":[{"lat":30,"lon":71.5,"accuracy_m":4.5}]}`
  )
  expect record.area == 2.3
  expect record.readings == [Reading.of(30.0, 71.5, 4.5) else panic("it's a real reading")]
}

test "a bad reading is counted, and the others are kept" {
  bad = each(
    "null",
    "7",
    `{"lat":30,"lon":71}`,
    `{"lat":"30","lon":71,"accuracy_m":4}`,
    `{"lat":1e999,"lon":71,"accuracy_m":4}`,
    `{"lat":0,"lon":0,"accuracy_m":4}`,
  )
  record = parse(`{"area_acres":1,"readings":[` + bad + `,{"lat":30,"lon":71,"accuracy_m":4}]}`)
  expect record.readings.size == 1 and record.impossible.size == 1
}

test "a visit with no readings still has its area" {
  expect parse(`{"area_acres":3}`) == Record { area: 3, readings: [] }
}

test "the area is required, and has to be in range" {
  expect refusal(`{"readings":[]}`) == "area_acres is needed"
  expect refusal(`{"area_acres":` + each("-1", "1000001", "1e300") + "}")
    == "area_acres must be 0 to 1,000,000"
  expect refusal(`{"area_acres":` + each("0", "1000000") + "}") == "accepted"
}

test "the readings have to be a list, if there are any" {
  expect refusal(`{"area_acres":3,"readings":null}`) == "accepted"
  expect refusal(`{"area_acres":3,"readings":` + each("7", `{}`) + "}") == "readings must be a list"
}

pub const two_readings =
  `{"area_acres":1,"readings":[{"lat":30,"lon":71.5,"accuracy_m":4.5},{"lat":91.5,"lon":0}]}`

fn keeps_fingerprint(part: Str, replacement: Str) -> Bool {
  expect two_readings.count(part) == 1
  parse(two_readings.replace(part, replacement)).fingerprint() == parse(two_readings).fingerprint()
}

test "a fingerprint changes with any reading, even an impossible one" {
  (part, replacement) = each(
    ("30", "30.0000001"),
    ("71.5", "71.5000001"),
    ("4.5", "4.501"),
    ("91.5", "92"),
    (`"lon":0`, `"lon":"0"`),
    (`"lon":0`, `"lon":0,"accuracy_m":1`),
    (`"lon":0`, `"lon":0,"at":"noon"`),
    ("]", ",null]"),
    ("]", `,{"lat":30,"lon":71.5,"accuracy_m":4.5}]`),
    (`,{"lat":91.5,"lon":0}`, ""),
  )

  expect not keeps_fingerprint(part, replacement)
}

test "a fingerprint ignores the area, the layout and a possible reading's other members" {
  (part, replacement) = each(
    (`"area_acres":1`, `"crop":"wheat", "area_acres": 2`),
    (`"lat":30,"lon":71.5`, `"lon": 71.50, "lat": 3e1, "at": "noon"`),
    (`"lat":91.5,"lon":0`, `"lon": 0.0, "lat": 91.50`),
  )

  expect keeps_fingerprint(part, replacement)
}

test "a record's fingerprint is the one that saved rulings have" {
  // This is the SHA-256 of [[[300000000,715000000,4500]],["{\"lat\":91.5,\"lon\":0}"]].
  expect codec.hex(parse(two_readings).fingerprint())
    == "5d920c798437bb2ac04d486440853551ed855816c1d888878229a77c9cd950fe"
}

// Returns values that all differ, each in two layouts. None is a possible reading.
fn small_values(depth: Int) -> List<(Text, Text)> {
  var values: List<(Text, Text)> = [
    ("null", " null"),
    ("1", "1.0"),
    ("1.00000000000000000001", "100000000000000000001e-20"),
    (`"1"`, `"\u0031"`),
    (`"1 1"`, `"1 1" `),
    (`"1  1"`, `"1  1" `),
    ("[]", "[ ]"),
    (`{}`, `{ }`),
  ]
  if depth == 0 { return values }
  for (tight, loose) in small_values(depth - 1) {
    values.push(("[{tight}]", "[ {loose} ]"))
    values.push(("[{tight},2]", "[{loose},\n2]"))
    values.push(("[2,{tight}]", "[2,\t{loose}]"))
    for name in ["lat", "lon", "accuracy_m", "latitude"] {
      values.push(("\{\"{name}\":{tight}}", "\{ \"{name}\" : {loose} }"))
      values.push(("\{\"{name}\":{tight},\"at\":2}", "\{\"at\": 2, \"{name}\": {loose}}"))
    }
  }

  values
}

fn with_reading(entry: Str) -> Record { parse(samples.record("1", [entry])) }

test "impossible readings share a fingerprint just if they have one value, whatever their layout" {
  var first_with = Map<Fingerprint, Text>()
  for (tight, loose) in small_values(depth: 2) {
    fingerprint = with_reading(tight).fingerprint()
    expect first_with.get_or_insert(fingerprint, tight) == tight
    expect with_reading(loose).fingerprint() == fingerprint
  }
}

test "an edit counts however deep in an impossible reading it is" {
  (open, close) = ("[".repeat(500), "]".repeat(500))
  expect with_reading("{open}1{close}").fingerprint()
    != with_reading("{open}2{close}").fingerprint()
}
