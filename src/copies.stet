// Finds the visits that are in the archive more than once, as when a laptop's sync puts one back
// after its move.
import ./readings { Reading }
import ./visits { FieldArea, Visit }

// A move may have added ~2 to either name. Two visits with no possible readings can't be told from
// two fields of one size.
pub spec fn are_alike(a: Visit, b: Visit) -> Bool {
  a.name.cut('~').0 == b.name.cut('~').0
    and a.contents is :record(ours, _)
    and b.contents is :record(theirs, _)
    and ours.area == theirs.area
    and ours.readings == theirs.readings
    and ours.readings.size > 0
}

pub spec fn is_copy(found: [Visit], at: Int) -> Bool {
  0 <= at < found.size
    and any other in 0..found.size { other != at and are_alike(found[at], found[other]) }
}

// Of the other visits that are like the one at `at`, this is the first.
pub spec fn is_first_other(found: [Visit], at: Int, other: Int) -> Bool {
  0 <= at < found.size
    and 0 <= other < found.size
    and other != at
    and are_alike(found[at], found[other])
    and every earlier in 0..other { earlier == at or not are_alike(found[at], found[earlier]) }
}

// `other` is that first one, or is none if the visit isn't a copy.
pub spec fn is_first_other_or_none(found: [Visit], at: Int, other: Size?) -> Bool {
  match other {
    some(first) => is_first_other(found, at, first)
    none => not is_copy(found, at)
  }
}

// What a visit and its copies have in common.
data Likeness { stem: Text, area: FieldArea, readings: List<Reading> }

fn likeness(visit: Visit) -> Likeness? {
  :record(record, _) = visit.contents else return none
  if record.readings.is_empty() { return none }
  Likeness { stem: visit.name.cut('~').0, area: record.area, readings: record.readings }
}

// For each visit, returns the index of the first other one that's like it.
pub fn first_others(found: [Visit]) -> List<Size?> {
  claim result.size == found.size
  claim every at in 0..found.size { is_first_other_or_none(found, at, result[at]) }

  var others = List<Size?>(), first_with = Map<Likeness, Size>()
  for at, visit in found {
    invariant others.size == at
    invariant every key, first in first_with {
      first < at
        and likeness(found[first]) == key
        and every earlier in 0..first { likeness(found[earlier]) != key }
    }

    invariant every seen in 0..at {
      if likeness(found[seen]) is some(key) { first_with.has(key) }
    }

    invariant every seen in 0..at {
      match others[seen] {
        some(other) => is_first_other(found, seen, other)
        none => every other in 0..at { other == seen or not are_alike(found[seen], found[other]) }
      }
    }

    others.push(none)
    key = likeness(visit) else continue
    first = first_with.get_or_insert(key, at)
    if first == at { continue }
    others[at] = first
    others[first] = others[first] else at
  }

  others
}
