// Checks a sheet against the archive and the map, and turns its rows into rulings. Nothing here
// touches the disk.
import ./filing
import ./fingerprints
import ./flags { Flag }
import ./geometry { Circle, Outline }
import ./places { Place, Region }
import ./readings { Reading }
import ./rulings { Ruling }
import ./sheets { Mistake, Row, Sheet }
import ./visits { Visit }

// `at` is the visit's index in the survey, and `path` is where it was found.
pub data Settlement { at: Size, path: Text, place: Place, ruling: Frozen<Ruling> }

pub data RefusedSheet { mistakes: List<Mistake> }

// How far a village may be beyond a reading's own accuracy, in millimetres.
const leeway = 100_000

// A wild reading counts too, since a person may know that it was the right one.
fn is_in_reach(village: Outline, readings: [Reading]) -> Bool {
  readings.is_empty() or readings.any(reading => {
    village.contains(reading.point)
      or village.cuts(Circle { centre: reading.point, radius: reading.accuracy + leeway })
  })
}

// The row is complete, and names a readable visit that was found and a village within its reach.
// The ruling is on that visit's readings and that village's outline.
pub spec fn is_made_from(one: Settlement, row: Row, found: [Visit], districts: [Region]) -> Bool {
  row.empty_column() is none
    and one.at < found.size
    and one.path == found[one.at].path()
    and one.path == row.path()
    and one.ruling.checked_by == row.checked_by
    and found[one.at].contents is :record(record, _)
    and one.ruling.readings == record.fingerprint()
    and places.find_village(districts, row.right_district, row.right_village) is some(village)
    and (row.right_village == village.name or row.right_village == village.folder)
    and one.place == Place { district: row.right_district, village: village.folder }
    and one.ruling.outline == fingerprints.of_outline(village.outline)
    and is_in_reach(village.outline, record.readings)
}

spec fn is_index_of(index: Map<Text, Size>, found: [Visit]) -> Bool {
  every path, at in index { at < found.size and found[at].path() == path }
}

fn settle(row: Row, found: [Visit], index: Map<Text, Size>, districts: [Region]) -> Settlement {
  proved require is_index_of(index, found)
  claim if succeeds { is_made_from(result, row, found, districts) }
  claim if succeeds {
    rulings.has_outline(districts, result.place, result.ruling.outline)
  }

  if row.empty_column() is some(column) { fail row.mistake("{column} is empty") }

  path = row.path()
  at = index.get(path) else fail row.mistake("{path} wasn't found")
  record = match found[at].contents {
    :record(record, _) => record
    :unreadable(why) => fail row.mistake("{path}: {Flag.unreadable(why).text()}")
  }

  village = places.find_village(districts, row.right_district, row.right_village)
    else fail row.mistake("{row.right_district}/{row.right_village} isn't on the map")
  place = Place { district: row.right_district, village: village.folder }
  if not is_in_reach(village.outline, record.readings) {
    fail row.mistake("{place.path()} is out of reach of every reading of {path}")
  }

  ruling = Ruling {
    checked_by: row.checked_by,
    village_then: place.path(),
    outline: fingerprints.of_outline(village.outline),
    readings: record.fingerprint(),
  }

  Settlement { at, path, place, ruling: Frozen.of(ruling) }
}

// Returns a settlement for each row, in order, or fails with the first mistake in each faulty one.
pub fn check(given: Sheet?, found: [Visit], districts: [Region]) -> List<Settlement> {
  claim match given {
    none => succeeds and result.is_empty()
    some(sheet) => if succeeds {
      sheet.damage is none and result.size == sheet.rows.size and every at in 0..result.size {
        is_made_from(result[at], sheet.rows[at], found, districts)
      }
    }
  }

  claim if succeeds {
    every one in result {
      rulings.has_outline(districts, one.place, one.ruling.outline)
    }
  }

  // No visit is ruled on twice.
  claim if succeeds {
    every j in 0..result.size {
      every i in 0..j { result[i].path != result[j].path }
    }
  }

  claim if given is some(sheet) and sheet.rows.is_empty() and sheet.damage is none { succeeds }

  sheet = given else return []
  if sheet.rows.is_empty() and sheet.damage is none { return [] }

  var index = Map<Text, Size>()
  for at, visit in found { index[visit.path()] = at }

  var settlements = List<Settlement>(), mistakes = List<Mistake>(), first_row = Map<Text, Int>()
  for done, row in sheet.rows {
    invariant if mistakes.is_empty() {
      settlements.size == done and every at in 0..done {
        is_made_from(settlements[at], sheet.rows[at], found, districts)
      }
    }

    earlier = first_row.get(row.path())
    if earlier is none { first_row[row.path()] = row.number }
    settlement = settle(row, found, index, districts) catch mistake {
      mistakes.push(mistake)
      continue
    }

    match earlier {
      none => settlements.push(settlement)
      some(first) => mistakes.push(row.mistake("{row.path()} is already ruled on in row {first}"))
    }
  }

  if sheet.damage is some(mistake) { mistakes.push(mistake) }
  if not mistakes.is_empty() { fail RefusedSheet { mistakes } }
  settlements
}

// The visit at this index is as it was found, but for a ruling from the sheet, saved or not.
pub spec fn is_amended(now: Visit, found: Visit, at: Int, settlements: [Settlement]) -> Bool {
  now.place == found.place
    and now.name == found.name
    and now.record() == found.record()
    and (now == found
      or now.contents is :record(_, :unsaved(_))
      or (now.contents is :record(_, :present(ruling))
        and any one in settlements { one.at == at and one.ruling == ruling }))
}

// Gives the visits the rulings that they will have once these are saved.
pub fn apply(settlements: [Settlement], edit found: [Visit]) {
  claim every at in 0..found.size { is_amended(found[at], (old found)[at], at, settlements) }

  for one in settlements { found[one.at].set_ruling(:present(one.ruling)) }
}

// On the map that it was checked against, a new ruling stands for no village but its row's.
pub proof fn new_ruling_follows_its_row(
  now: Visit,
  found: Visit,
  at: Int,
  place: Place,
  settlements: [Settlement],
  districts: [Region],
) {
  require every one in settlements {
    rulings.has_outline(districts, one.place, one.ruling.outline)
  }

  require is_amended(now, found, at, settlements) and filing.belongs_in(now, place, districts)
  claim now == found or any one in settlements { one.at == at and one.place == place }

  if now.contents is :record(record, :present(ruling)) {
    prove every one in settlements {
      if one.ruling == ruling { one.place == place }
    } by {
      rulings.no_other_has_the_outline(ruling, place, one.place, record.fingerprint(), districts)
    }
  }
}
