// Finds the visits that are in the archive more than once, as when a laptop's sync puts one back
// after its move.
import ./visits { Visit }

// A move may have added ~2 to either name. Two visits with no possible readings can't be told from
// two fields of one size.
pub spec fn are_alike(a: Visit, b: Visit) -> Bool {
  a.name.cut('~').0 == b.name.cut('~').0
    and a.contents is :record(ours, _)
    and b.contents is :record(theirs, _)
    and ours.area == theirs.area
    and ours.readings == theirs.readings
    and ours.readings.size > 0
}

pub spec fn is_copy(found: [Visit], at: Int) -> Bool {
  0 <= at < found.size
    and any other in 0..found.size { other != at and are_alike(found[at], found[other]) }
}
