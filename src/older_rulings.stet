// Rulings that an older version of the program saved. Their ruling.json looks like any other, but
// its fingerprint of the readings covers only `lat`, `lon` and `accuracy_m` of an impossible
// reading, where today's covers all of it.
//
// A run never rewrites such a ruling, so they are still in the archives. If one lapsed, a person
// would have to check its visit again. So it has to stand just where it always did, and the older
// fingerprint can't be dropped or changed.
import json { Node }
import ./fingerprints { Fingerprint }
import ./rulings { Ruling }
import ./visits { Record, RulingFile }

// The values are set apart by spaces, so they can't be taken for today's form, which is one value.
fn three_members(entry: Node) -> Text {
  values = ["lat", "lon", "accuracy_m"].map(name => {
    if entry.at(name).as_float() is some(number) { "{number}" } else { entry.at(name).json() }
  })

  values.join(" ")
}

// `record` was read from `document`.
fn older_fingerprint(record: Record, document: Node) -> Fingerprint {
  fingerprints.of_readings(record.readings, visits.impossible_entries(document).map(three_members))
}

// If this is an older ruling on the record's readings, returns it with today's fingerprint of them,
// so that the rest of the program only meets one form. Returns anything else as it is.
pub fn as_if_saved_today(take file: RulingFile, record: Record, document: Node) -> RulingFile {
  // With no impossible reading, the two forms are the same.
  if record.impossible.is_empty() { return file }
  :present(ruling) = file else return file
  if ruling.readings != older_fingerprint(record, document) { return file }
  :present(Frozen.of(Ruling { ..ruling, readings: record.fingerprint() }))
}
