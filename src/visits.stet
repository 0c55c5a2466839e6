// A field visit, and the file in its folder that describes it.
import json { Node }
import system { FsError }
import ./fingerprints { Fingerprint }
import ./places { Place }
import ./readings { Reading }
import ./rulings { Ruling }

pub const record_file = "visit.json"

// One unit is less than half a square metre.
pub type Acres = Decimal(4)

// This is far beyond any field, and keeps a total from overflowing.
pub type FieldArea = Acres where 0 <= it <= 1_000_000

// `impossible` describes the entries that couldn't be real readings, and aren't in `readings`.
pub data Record { area: FieldArea, readings: List<Reading>, impossible: List<Text> = [] }

// Correcting the area doesn't change this.
pub fn Record.fingerprint(self) -> Fingerprint { fingerprints.of_readings(@readings, @impossible) }

pub type Contents = record(Record, RulingFile) | unreadable(Fault)

// Most visits have no ruling, so it's kept behind a pointer. An unsaved one was on this run's
// sheet.
pub type RulingFile = absent | present(Frozen<Ruling>) | unreadable(Fault) | unsaved(why: Text)

// Why a visit's record or ruling couldn't be read.
pub type Fault = from_disk(FsError) | damaged(why: Text)

pub fn Fault.text(self) -> Text {
  match self {
    :from_disk(reason) => "{reason}"
    :damaged(why) => why
  }
}

pub data Visit { place: Place, name: Text, contents: Contents }

pub fn Visit.path(self) -> Text { "{@place.path()}/{@name}" }

// A visit that can't be read adds nothing to a total.
pub fn Visit.area(self) -> FieldArea {
  match @contents {
    :record(record, _) => record.area
    :unreadable(_) => 0
  }
}

pub spec fn Visit.record(self) -> Record? {
  if @contents is :record(record, _) { record } else { none }
}

pub fn Visit.ruling(self) -> Frozen<Ruling>? {
  if @contents is :record(_, :present(ruling)) { ruling } else { none }
}

// A visit whose record can't be read has no use for a ruling.
pub fn Visit.set_ruling(edit self, take ruling: RulingFile) {
  if edit @contents is :record(_, current) { current = ruling }
}

// A record that's damaged or can't be opened is still there.
pub fn Visit.lacks_record(self) -> Bool { @contents is :unreadable(:from_disk(:missing)) }

pub data Totals { visits: Int, area: Acres }

pub fn Totals.of(found: [Visit]) -> Totals {
  Totals { visits: found.size, area: found.sum(visit => visit.area()) }
}

pub fn Totals.text(self) -> Text { "{@visits.with_noun("visit", "visits")} of {@area} acres" }

fn read_area(node: Node) -> FieldArea {
  acres = Acres.from_float(node.float(), :half_even)
  if acres is some(rounded) and FieldArea.of(rounded) is some(area) { return area }
  fail node.error("must be 0 to 1,000,000")
}

fn read_reading(node: Node) -> Reading? {
  Reading.of(
    try node.at("lat").as_float(),
    try node.at("lon").as_float(),
    try node.at("accuracy_m").as_float(),
  )
}

// A receiver that fails may write nulls or nonsense, so a bad reading doesn't spoil the others.
// It's kept whole, in a form that doesn't depend on how the file is laid out.
pub fn read_record(document: Node) -> Record {
  area = read_area(document.at("area_acres"))
  var record = Record { area, readings: [] }
  if not document.at("readings").has_value() { return record }
  for entry in document.at("readings").items() {
    match read_reading(entry) {
      some(reading) => record.readings.push(reading)
      none => record.impossible.push(json.normalize(entry.json()))
    }
  }

  record
}

// The impossible readings as the file has them.
pub fn impossible_entries(document: Node) -> List<Node> {
  entries = document.at("readings").as_list() else return []
  entries.filter(entry => read_reading(entry) is none)
}
