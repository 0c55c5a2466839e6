// What the simple models of a run have in common. They keep their own numbers, and share no code
// with the program.

pub table Village | district: Str | folder: Str | path: Str {
  alipur          | "Multan"      | "Alipur"    | "Multan/Alipur"
  basti           | "Multan"      | "Basti"     | "Multan/Basti"
  chak            | "Vehari"      | "Chak 9"    | "Vehari/Chak 9"
  dera            | "Vehari"      | "Dera"      | "Vehari/Dera"
  abolished       | "Old"         | "Town"      | "Old/Town"
}

pub const country_villages: List<Village> = [:alipur, :basti, :chak, :dera]

// These are on a border, a step from one, or far from any.
pub table Spot       | x: Int {
  beyond             | -50
  west_edge          | 0
  deep               | 50
  near               | 99
  on_village_border  | 100
  ceded              | 170
  on_district_border | 200
  past               | 201
  east               | 350
  east_edge          | 400
}

pub table Fix | metres: Int {
  exact       | 0
  fine        | 9
  rough       | 10
}

pub data Drawn { filed_under: Village, spot: Spot, fix: Fix, acres: u8, has_wild_reading: Bool }

// Expects the report's table to follow from where each visit was, where it is, and its acres.
pub fn expect_areas(report: Str, shifts: [(Village, Village, Int)]) {
  for district in ["Multan", "Vehari", "Old"] {
    was = shifts.filter(((from, _, _)) => from.district == district)
    now = shifts.filter(((_, to, _)) => to.district == district)
    figures = [
      was.sum(((_, _, acres)) => acres),
      was.sum(((_, to, acres)) => if to.district == district { 0 } else { acres }),
      now.sum(((from, _, acres)) => if from.district == district { 0 } else { acres }),
      now.sum(((_, _, acres)) => acres),
    ]

    rows = report.lines().filter(line => line.starts_with("{district}  "))
    expect rows.map(row => row.words().list().join(" "))
      == if was.is_empty() and now.is_empty() {
        []
      } else {
        ["{district} {figures.map(acres => "{acres}.0000").join(" ")}"]
      }
  }
}
