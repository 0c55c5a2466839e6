// Short stand-ins for what a person ruled on, so that a later run can tell whether it's still the
// same. They're saved in rulings, so any change in how they're made puts every ruling out of date.
// A fingerprint of readings has two forms, which describe an impossible reading differently.
// visits.stet makes today's, and older_rulings.stet the one that older rulings have.
import json
import sha256
import ./geometry { Outline, Ring }
import ./readings { Reading }

pub type Fingerprint = [u8; 32]

// A latitude and a longitude.
type Corner = (Int, Int)

// Of all the ways to list the ring's corners, from any start and either way round, returns the one
// that sorts first.
fn standard_form(ring: Ring) -> List<Corner> {
  var corners: List<Corner> = ring.corners().map(point => (Int(point.lat), Int(point.lon)))
  corners.dedup()
  if corners.size > 1 and corners.first() == corners.last() { _ = corners.pop() }

  // A ring that touches itself may pass its lowest corner more than once.
  lowest = corners.min()
  var best = copy corners
  for way in [copy corners, corners.reversed()] {
    for start, corner in way {
      if corner != lowest { continue }
      listed = way[start..] + way[..start]
      if listed < best { best = listed }
    }
  }

  best
}

// It makes no difference where a ring starts, which way round it goes, or in what order the pieces
// and their holes are listed.
pub fn of_outline(outline: Outline) -> Fingerprint {
  pieces = outline.polygons.map(
    polygon => (standard_form(polygon.shell), polygon.holes.map(standard_form).sorted())
  )
  sha256.sha256(json.encode(pieces.sorted()))
}

pub fn of_readings(possible: [Reading], impossible: [Text]) -> Fingerprint {
  numbers = possible.map(reading => (reading.point.lat, reading.point.lon, reading.accuracy))
  sha256.sha256(json.encode((numbers, copy impossible)))
}
