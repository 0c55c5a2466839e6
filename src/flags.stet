// The reasons that a visit is left where it is, and their wording.
import ./geometry { Circle, Degrees }
import ./places { Doubt, Place }
import ./rulings { ruling_file }
import ./visits { Fault, record_file }

// Why a visit needs a person to look at it.
pub type Flag =
  | unreadable(why: Fault)
  | no_readings
  | readings_disagree
  | no_district(Circle, Doubt)
  | no_village(Circle, district: Text, Doubt)
  | copy_of(path: Text)
  | unreadable_ruling(why: Fault)
  | ruling_out_of_date
  | ruling_not_saved(why: Text)
  | changed
  | not_moved(to: Place, why: Text)

fn position_text(circle: Circle) -> Text {
  (lat, lon) = (Degrees.units(circle.centre.lat), Degrees.units(circle.centre.lon))
  "{lat.text()}, {lon.text()} (within {circle.radius.ceil_div(1000)} m)"
}

fn doubt_text(doubt: Doubt, regions: Str) -> Text {
  match doubt {
    :crosses(names) => "may be on either side of the border of {names.join(" and ")}"
    :outside => "is outside every {regions}"
    :overlap(names) => "is in both {names.join(" and ")}, whose outlines overlap"
  }
}

pub fn Flag.text(self) -> Text {
  match self {
    :unreadable(why) => "can't read {record_file}: {why.text()}"
    :no_readings => "it has no usable readings"
    :readings_disagree => "its readings disagree"
    :no_district(circle, doubt) => "{position_text(circle)} {doubt_text(doubt, "district")}"
    :no_village(circle, district, doubt) =>
      "{position_text(circle)} {doubt_text(doubt, "village of {district}")}"
    :copy_of(path) => "it looks like a copy of {path}"
    :unreadable_ruling(why) => "can't read {ruling_file}: {why.text()}"
    :ruling_out_of_date => "its ruling is out of date"
    :ruling_not_saved(why) => "its ruling wasn't saved: {why}"
    :changed => "it changed during the run"
    :not_moved(to, why) => "it belongs in {to.path()}, but wasn't moved: {why}"
  }
}
