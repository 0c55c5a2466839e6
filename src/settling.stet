// Checks a sheet against the archive and the map, and turns its rows into rulings. Nothing here
// touches the disk.
import ./fingerprints
import ./flags { Flag }
import ./geometry { Circle, Outline }
import ./places { Place, Region }
import ./readings { Reading }
import ./rulings { Ruling }
import ./sheets { Mistake, Row, Sheet }
import ./visits { Visit }

// `at` is the visit's index in the survey, and `path` is where it was found.
pub data Settlement { at: Size, path: Text, place: Place, ruling: Frozen<Ruling> }

pub data RefusedSheet { mistakes: List<Mistake> }

// How far a village may be beyond a reading's own accuracy, in millimetres.
const leeway = 100_000

// A wild reading counts too, since a person may know that it was the right one.
fn is_in_reach(village: Outline, readings: [Reading]) -> Bool {
  readings.is_empty() or readings.any(reading => {
    village.contains(reading.point)
      or village.cuts(Circle { centre: reading.point, radius: reading.accuracy + leeway })
  })
}

fn settle(row: Row, found: [Visit], index: Map<Text, Size>, districts: [Region]) -> Settlement {
  if row.empty_column() is some(column) { fail row.mistake("{column} is empty") }

  path = row.path()
  at = index.get(path) else fail row.mistake("{path} wasn't found")
  record = match found[at].contents {
    :record(record, _) => record
    :unreadable(why) => fail row.mistake("{path}: {Flag.unreadable(why).text()}")
  }

  right = row.right.path()
  village =
    places.village_at(districts, row.right) else fail row.mistake("{right} isn't on the map")
  if not is_in_reach(village.outline, record.readings) {
    fail row.mistake("{right} is out of reach of every reading of {path}")
  }

  ruling = Ruling {
    checked_by: row.checked_by,
    village_then: right,
    outline: fingerprints.of_outline(village.outline),
    readings: record.fingerprint(),
  }

  Settlement { at, path, place: row.right, ruling: Frozen.of(ruling) }
}

// Returns a settlement for each row, in order, or fails with the first mistake in each faulty one.
pub fn check(sheet: Sheet, found: [Visit], districts: [Region]) -> List<Settlement> {
  if sheet.rows.is_empty() and sheet.damage is none { return [] }

  var index = Map<Text, Size>()
  for at, visit in found { index[visit.path()] = at }

  var settlements = List<Settlement>(), mistakes = List<Mistake>(), first_row = Map<Text, Int>()
  for row in sheet.rows {
    first = copy first_row.get_or_insert(row.path(), row.number)
    settlement = settle(row, found, index, districts) catch mistake {
      mistakes.push(mistake)
      continue
    }

    if first == row.number {
      settlements.push(settlement)
    } else {
      mistakes.push(row.mistake("{row.path()} is already ruled on in row {first}"))
    }
  }

  if sheet.damage is some(mistake) { mistakes.push(mistake) }
  if not mistakes.is_empty() { fail RefusedSheet { mistakes } }
  settlements
}

// Gives the visits the rulings that they will have once these are saved.
pub fn apply(settlements: [Settlement], edit found: [Visit]) {
  for one in settlements { found[one.at].set_ruling(:present(one.ruling)) }
}
