// Decides what to do with each visit. Nothing here touches the disk.
import system
import ./copies
import ./flags { Flag }
import ./layout { is_counted, is_ignored, max_name_bytes }
import ./places { Place, Region }
import ./readings { Position }
import ./rulings { Villages }
import ./visits { Record, Visit }

// A flagged visit stays where it is.
pub type Action = keep | move(to: Place, name: Text) | flag(Flag)

// `discarded` counts the visit's wild readings.
pub data Filing { visit: Visit, action: Action, discarded: Int = 0 }

pub fn Filing.final_district(self) -> Str {
  if @action is :move(to, _) { to.district } else { @visit.place.district }
}

// The visit has a ruling that stands for this village. Or it has no ruling at all, and has a
// position, all of whose uncertainty is inside this village and no other.
pub spec fn belongs_in(visit: Visit, place: Place, districts: [Region]) -> Bool {
  match visit.contents {
    :record(record, :present(ruling)) => ruling.stands_for(place, record.fingerprint(), districts)
    :record(record, :absent) => readings.position(record.readings) is some(found)
      and places.is_wholly_in(districts, place, found.circle)
    else => false
  }
}

// A survey looks in any village that a visit can belong in.
pub proof fn home_is_counted(visit: Visit, place: Place, districts: [Region]) {
  require places.are_all_counted(districts) and belongs_in(visit, place, districts)
  claim is_counted(place.district) and is_counted(place.village)

  // A ruling's village is on the map, as a circle's is.
  if visit.contents is :record(record, :present(ruling)) {
    rulings.only_the_ruled_outline(ruling, place, record.fingerprint(), districts)
  }
}

// The visit is kept in or moved to where it belongs, and is only flagged if it belongs nowhere.
spec fn goes_where_it_belongs(filing: Filing, districts: [Region]) -> Bool {
  match filing.action {
    :keep => belongs_in(filing.visit, filing.visit.place, districts)
    :move(to, _) => to != filing.visit.place and belongs_in(filing.visit, to, districts)
    :flag(_) => every place: Place { not belongs_in(filing.visit, place, districts) }
  }
}

// The visit at this index is a copy, and has no ruling.json.
pub spec fn is_unruled_copy(found: [Visit], at: Int) -> Bool {
  copies.is_copy(found, at) and found[at].contents is :record(_, :absent)
}

// Such a copy is flagged wherever it belongs, so no field counts twice without a person having been
// told, or having ruled on it. No other visit is held back for its likeness.
pub spec fn goes_where_it_belongs_unless_a_copy(
  filing: Filing,
  found: [Visit],
  at: Int,
  districts: [Region],
) -> Bool {
  if is_unruled_copy(found, at) {
    filing.action is :flag(:copy_of(path)) and any other in 0..found.size {
      copies.is_first_other(found, at, other) and path == found[other].path()
    }
  } else {
    goes_where_it_belongs(filing, districts) and filing.action is not :flag(:copy_of(_))
  }
}

// A move doesn't give the visit a name that a survey would ignore.
spec fn stays_visible(filing: Filing) -> Bool {
  if filing.action is :move(_, name) { is_ignored(filing.visit.name) or not is_ignored(name) }
}

fn file_in(visit: Visit, place: Place) -> Action {
  if place == visit.place { :keep } else { :move(place, visit.name) }
}

fn action_at(visit: Visit, record: Record, position: Position?, districts: [Region]) -> Action {
  found = position
    else return :flag(if record.readings.is_empty() { :no_readings } else { :readings_disagree })

  circle = found.circle
  match places.locate(districts, circle) {
    :inside(place) => file_in(visit, place)
    :no_district(doubt) => :flag(:no_district(circle, doubt))
    :no_village(district, doubt) => :flag(:no_village(circle, district, doubt))
  }
}

// Decides on the visit at this index. If it's a copy, `first_other` is the first of those like it.
fn decide(
  found: [Visit],
  at: Size,
  first_other: Size?,
  districts: [Region],
  villages: Villages,
) -> Filing {
  proved require at < found.size and copies.is_first_other_or_none(found, at, first_other)
  proved require if found[at].ruling() is not none { rulings.is_index_of(villages, districts) }
  claim result.visit == found[at]
    and goes_where_it_belongs_unless_a_copy(result, found, at, districts)
  claim if result.action is :move(_, name) { name == found[at].name }

  visit = found[at]
  match visit.contents {
    :unreadable(why) => Filing { visit, action: :flag(:unreadable(why)) }
    :record(record, ruling_file) => {
      position = readings.position(record.readings)
      action: Action = match ruling_file {
        :absent => match first_other {
          some(other) => :flag(:copy_of(found[other].path()))
          none => action_at(visit, record, position, districts)
        }
        :present(ruling) => match ruling.village(record.fingerprint(), villages) {
          some(place) => file_in(visit, place)
          none => :flag(:ruling_out_of_date)
        }
        :unreadable(why) => :flag(:unreadable_ruling(why))
        :unsaved(why) => :flag(:ruling_not_saved(why))
      }

      // Wild readings are counted even where a ruling leaves them no say.
      kept = position?.kept.size else 0
      Filing { visit, action, discarded: record.impossible.size + record.readings.size - kept }
    }
  }
}

// Returns NAME~NUMBER, with as much of the name as fits in a folder's.
fn numbered(name: Str, number: Int) -> Text {
  claim if not is_ignored(name) { not is_ignored(result) }

  var stem: Text = name
  while system.raw_name_bytes("{stem}~{number}").size > max_name_bytes { _ = stem.pop() }

  "{stem}~{number}"
}

// Returns the name, or else the first of NAME~2, NAME~3 and so on that's free in the village.
fn free_name(taken: Set<Text>, place: Place, name: Str) -> Text {
  claim not taken.has("{place.district}/{place.village}/{result}")
  claim result == name or taken.has("{place.district}/{place.village}/{name}")
  claim if not is_ignored(name) { not is_ignored(result) }

  var candidate: Text = name, number = 1
  while taken.has("{place.path()}/{candidate}") {
    number += 1
    candidate = numbered(name, number)
  }

  candidate
}

// Only a ruling needs the villages by their outlines, and fingerprinting every outline on a
// national map is slow. So an archive with no rulings gets none.
fn villages_for_rulings(found: [Visit], districts: [Region]) -> Villages {
  if found.any(visit => visit.ruling() is not none) { rulings.by_outline(districts) } else { Map() }
}

// `taken` has every path in the village folders. The moves have to be made in order, since one may
// use a name that an earlier one gave up.
pub fn plan(found: [Visit], take taken: Set<Text>, districts: [Region]) -> List<Filing> {
  claim result.size == found.size
  claim every at in 0..found.size {
    result[at].visit == found[at]
      and goes_where_it_belongs_unless_a_copy(result[at], found, at, districts)
  }

  claim every filing in result { stays_visible(filing) }

  villages = villages_for_rulings(found, districts)
  first_others = copies.first_others(found)

  var filings = List<Filing>()
  for done, visit in found {
    invariant every at in 0..done {
      filings[at].visit == found[at]
        and goes_where_it_belongs_unless_a_copy(filings[at], found, at, districts)
    }

    invariant every filing in filings { stays_visible(filing) }

    var filing = decide(found, done, first_others[done], districts, villages)
    if filing.action is :move(to, wanted) {
      name = free_name(taken, to, wanted)
      _ = taken.add("{to.path()}/{name}")
      _ = taken.swap_remove(visit.path())
      filing.action = :move(to, name)
    }

    filings.push(filing)
  }

  filings
}
