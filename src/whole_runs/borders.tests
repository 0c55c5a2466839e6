// Where a visit goes among the outlines, on upright borders and on slanted ones.
import server/scenarios { CommandResult, write_file }
import ../main {
  add_visit, example_map, expect_total, filed, has_folder, has_line, no_visits, refile, with_tool,
}
import ../samples { example_strip, in_degrees, names, on_grid }
import ./models { Drawn, Village, country_villages, expect_areas }

test "an exact point on a border goes east or north, and an inexact one is flagged" with scenarios {
  with_tool(() => {
    write_file("map", example_map)
    add_visit("Multan/Alipur/district-line", "2", [in_degrees(30.01, 71.74, 0)])
    add_visit("Multan/Alipur/north-edge", "1", [in_degrees(30.02, 71.71, 0)])
    add_visit("Multan/Alipur/one-metre", "0.5", [in_degrees(30.01, 71.74, 1)])
    add_visit("Multan/Alipur/village-line", "3", [in_degrees(30.01, 71.72, 0)])
    add_visit("Vehari/Chak 9/south-west", "4", [in_degrees(30.0, 71.7, 0)])
    expect refile() == CommandResult {
      exit_code: 1,
      stdout: """
        moved Multan/Alipur/district-line -> Vehari/Chak 9/district-line
        moved Multan/Alipur/village-line -> Multan/Basti Nau/village-line
        moved Vehari/Chak 9/south-west -> Multan/Alipur/south-west
        flagged Multan/Alipur/north-edge: 30.0200000, 71.7100000 (within 0 m) is outside every district
        flagged Multan/Alipur/one-metre: 30.0100000, 71.7400000 (within 1 m) may be on either side of the border of Multan and Vehari

        Multan -> Vehari: 1 visit of 2.0000 acres
        Vehari -> Multan: 1 visit of 4.0000 acres

        District  Acres before    Lost  Gained  Acres after
        Multan          6.5000  2.0000  4.0000       8.5000
        Vehari          4.0000  4.0000  2.0000       2.0000
        Total          10.5000  6.0000  6.0000      10.5000

        5 visits: 3 moved, 2 flagged, 0 already in place; 0 wild readings discarded

        """,
    }
  })
}

// Chak 9 has an enclave in Alipur. Basti Nau begins after a gap, and reaches past its district.
fn enclave_map() -> Text {
  enclave = samples.ring_through([(7050, 50), (7100, 50), (7100, 100), (7050, 100)])
  [multan, alipur, vehari] = [(7000, 7400), (7000, 7200), (7400, 7600)].map(
    ((west, east)) => samples.ring_through([(west, 0), (east, 0), (east, 200), (west, 200)])
  ) else panic("there are three rings")

  samples.collection([
    samples.feature(names("Multan"), "Polygon", "[{multan},{enclave}]"),
    samples.feature(names("Multan", "Alipur"), "Polygon", "[{alipur},{enclave}]"),
    example_strip(names("Multan", "Basti Nau"), 7250, 7450),
    samples.feature(names("Vehari"), "MultiPolygon", "[[{vehari}],[{enclave}]]"),
    samples.feature(names("Vehari", "Chak 9"), "MultiPolygon", "[[{vehari}],[{enclave}]]"),
  ])
}

test "an enclave takes its visits, a gap takes none, and a village ends with its district"
    with scenarios {
  with_tool(() => {
    write_file("map", enclave_map())
    add_visit("Multan/Alipur/around", "1", [in_degrees(30.015, 71.707, 5)])
    add_visit("Multan/Alipur/enclave", "2", [in_degrees(30.007, 71.707, 5)])
    add_visit("Multan/Alipur/gap", "4", [in_degrees(30.01, 71.7225, 5)])
    add_visit("Multan/Basti Nau/past", "8", [in_degrees(30.01, 71.7425, 5)])
    expect refile() == CommandResult {
      exit_code: 1,
      stdout: """
        moved Multan/Alipur/enclave -> Vehari/Chak 9/enclave
        moved Multan/Basti Nau/past -> Vehari/Chak 9/past
        flagged Multan/Alipur/gap: 30.0100000, 71.7225000 (within 5 m) is outside every village of Multan
        removed Multan/Basti Nau

        Multan -> Vehari: 2 visits of 10.0000 acres

        District  Acres before     Lost   Gained  Acres after
        Multan         15.0000  10.0000   0.0000       5.0000
        Vehari          0.0000   0.0000  10.0000      10.0000
        Total          15.0000  10.0000  10.0000      15.0000

        4 visits: 2 moved, 1 flagged, 1 already in place; 0 wild readings discarded

        """,
    }
  })
}

test "a visit that two outlines claim is flagged, and stays" with scenarios {
  with_tool(() => {
    add_visit("D/a/v", "1", [on_grid(50, 0)])
    write_file("map", samples.collection([
      samples.district("Multan", 0, 100),
      samples.village("Multan", "Alipur", 0, 60),
      samples.village("Multan", "Basti", 40, 100),
    ]))
    result = refile()
    expect result.exit_code == 1 and filed() == "D/a/v"
    expect has_line(
      result,
      "flagged D/a/v: 30.0050000, 71.0050000 (within 0 m) is in both Alipur and Basti, whose outlines overlap",
    )
  })
}

// Where SPEC.md says that the visit belongs, or none if it's to be flagged.
fn Drawn.home(self, border: Int) -> Village? {
  x = @spot.x
  crosses = [0, 100, border, 300, 400].any(line => F64((line - x).abs()) * 9.63 < F64(@fix.metres))
  if crosses or x < 0 or x >= 400 { return none }
  if x < 100 { :alipur } else if x < border { :basti } else if x < 300 { :chak } else { :dera }
}

test "a run and a redrawing match a simple model" (drawn: List<Drawn>) with scenarios {
  set_time_limit(120s)
  with_tool(() => {
    for index, one in drawn {
      good = on_grid(one.spot.x, one.fix.metres)
      add_visit(
        "{one.filed_under.path}/{index}",
        "{one.acres}",
        if one.has_wild_reading { [on_grid(250 + one.spot.x, 1), good, good] } else { [good] },
      )
    }

    var villages = drawn.map(one => one.filed_under)
    for border in [200, 170] {
      write_file("map", samples.two_districts(border))
      result = refile()
      if drawn.is_empty() {
        expect result == no_visits()
        continue
      }

      var paths = List<Text>(), flags = 0
      for index, one in drawn {
        if one.home(border) is some(home) { villages[index] = home } else { flags += 1 }
        paths.push("{villages[index].path}/{index}")
        expect result.stdout.contains("flagged {paths[index]}:") == (one.home(border) is none)
      }

      expect filed() == paths.sorted().join(", ")
      expect result.exit_code == min(flags, 1)
      for village in Village.all { expect has_folder(village.path) == villages.has(village) }

      expect_total(result, acres: drawn.sum(one => Int(one.acres)))
    }
  })
}

// A border that runs north, by how far it leans east at three corners that are 4 steps apart.
type Zigzag = (Lean, Lean, Lean)
type Lean = Int where -2 <= it <= 2

// A country of four villages, from west to east. The middle border is also the districts'.
data Country { borders: [Zigzag; 5], is_clockwise: [Bool; 4] }

fn Country.border(self, at: Int) -> List<(Int, Int)> {
  (south, middle, north) = @borders[at]
  [(5 * at + south, 0), (5 * at + middle, 4), (5 * at + north, 8)]
}

// The land between two borders.
fn Country.corners(self, west: Int, east: Int) -> List<(Int, Int)> {
  @border(east) + @border(west).reversed()
}

fn Country.map(self) -> Text {
  var features = List<Text>()
  for at, village in country_villages {
    if at % 2 == 0 {
      ring = samples.ring_through(@corners(at, at + 2))
      features.push(samples.feature(names(village.district), "Polygon", "[{ring}]"))
    }

    corners = @corners(at, at + 1)
    ring = samples.ring_through(if @is_clockwise[at] { corners.reversed() } else { corners })
    features.push(samples.feature(names(village.district, village.folder), "Polygon", "[{ring}]"))
  }

  samples.collection(features)
}

data Field { filed_under: Village, x: FieldEast, y: FieldNorth, doubt: Doubt, acres: u8 }
type FieldEast = Int where -2 <= it <= 22
type FieldNorth = Int where -1 <= it <= 8

table Doubt | metres: Int {
  exact     | 0
  slight    | 2
  small     | 5
  a_step    | 9
  large     | 14
}

// This goes by the sides of a triangle, where the program projects the point onto the line.
fn Field.metres_from(self, a: (Int, Int), b: (Int, Int)) -> F64 {
  (east, north) = (11.119508 * (30.0 + F64(@y) / 10_000.0).to_radians().cos(), 11.119508)
  (ax, ay) = (F64(a.0 - @x) * east, F64(a.1 - @y) * north)
  (bx, by) = (F64(b.0 - @x) * east, F64(b.1 - @y) * north)
  (to_a, to_b, base) = (ax.hypot(ay), bx.hypot(by), (ax - bx).hypot(ay - by))
  is_obtuse = (to_a * to_a - to_b * to_b).abs() >= base * base
  if is_obtuse { min(to_a, to_b) } else { (ax * by - ay * bx).abs() / base }
}

// Where SPEC.md says that the visit belongs, or none if it's to be flagged.
fn Field.home(self, country: Country) -> Village? {
  if not (0 <= @y < 8) { return none }

  // Count the borders that it's on or east of, in quarters of a step.
  var passed = 0
  for at in 0..5 {
    (from, to) = (country.border(at)[@y / 4].0, country.border(at)[@y / 4 + 1].0)
    if 4 * @x >= 4 * from + (@y % 4) * (to - from) { passed += 1 }
  }

  village = try country_villages.get(passed - 1)
  corners = country.corners(passed - 1, passed)
  for at, corner in corners {
    if @metres_from(corner, corners[(at + 1) % 6]) < F64(@doubt.metres) { return none }
  }

  village
}

// Runs the program with each map in turn, and compares the archive and the report with the model.
fn expect_model(fields: [Field], countries: [Country]) {
  with_tool(() => {
    for index, field in fields {
      reading = on_grid(field.x, field.doubt.metres, north: field.y)
      add_visit("{field.filed_under.path}/{index}", "{field.acres}", [reading])
    }

    var villages = fields.map(field => field.filed_under)
    for country in countries {
      write_file("map", country.map())
      result = refile()
      if fields.is_empty() {
        expect result == no_visits()
        continue
      }

      var paths = List<Text>(), shifts = List<(Village, Village, Int)>()
      for index, field in fields {
        home = field.home(country)
        shifts.push((villages[index], home else villages[index], field.acres))
        villages[index] = home else villages[index]
        paths.push("{villages[index].path}/{index}")
        expect result.stdout.contains("flagged {paths[index]}:") == (home is none)
      }

      expect filed() == paths.sorted().join(", ")
      expect result.exit_code
        == if fields.any(field => field.home(country) is none) { 1 } else { 0 }
      expect_areas(result.stdout, shifts)
    }
  })
}

test "runs on slanted borders match a simple model" (
  fields: List<Field>,
  first: Country,
  redrawn: Country,
) with scenarios {
  set_time_limit(120s)
  expect_model(fields, [first, redrawn])
}

test "every point of a country with slanted borders is filed as the model says" with scenarios {
  set_time_limit(120s)
  doubt = each(Doubt.exact, :small)
  country = Country {
    borders: [(2, -2, 0), (-2, 2, -2), (2, -2, 1), (0, 0, 2), (-1, 2, 0)],
    is_clockwise: [true, false, false, true],
  }

  var fields = List<Field>()
  for x in -2..=22 {
    for y in -1..=8 {
      fields.push(Field { filed_under: :abolished, x, y, doubt, acres: 1 })
    }
  }

  expect_model(fields, [country])
}
