// Adds up how the surveyed area moved between districts.
import ./filing { Filing }
import ./visits { Acres }

// The visits that a run found in one district and left in another, or in the same one.
pub data Flow { from: Text, to: Text, visits: Int = 0, area: Acres = 0 }

// Returns a flow for each pair of districts that has one, in order of their names.
pub fn flows(filings: [Filing]) -> List<Flow> {
  claim result.sum(flow => flow.visits) == filings.size
  claim result.sum(flow => flow.area) == filings.sum(one => one.visit.area())

  var all = List<Flow>()
  for one in filings {
    (from, to) = (one.visit.place.district, one.final_district())
    at = all.find_last_where(flow => flow.from == from and flow.to == to) else {
      all.push(Flow { from, to, visits: 1, area: one.visit.area() })
      continue
    }

    all[at].visits += 1
    all[at].area += one.visit.area()
  }

  all.sort_by(flow => (flow.from[..], flow.to[..]))
  all
}

pub data Balance { before: Acres, lost: Acres, gained: Acres, after: Acres }

pub fn balance(all: [Flow], district: Str) -> Balance {
  claim result.before - result.lost + result.gained == result.after

  Balance {
    before: area_of(all, flow => flow.from == district),
    lost: area_of(all, flow => flow.from == district and flow.to != district),
    gained: area_of(all, flow => flow.from != district and flow.to == district),
    after: area_of(all, flow => flow.to == district),
  }
}

fn area_of(all: [Flow], is_counted: fn(Flow) -> Bool) -> Acres {
  all.sum(flow => if is_counted(flow) { flow.area } else { Acres.units(0) })
}

// Returns each district that had visits before the run or has them now, in order.
pub fn districts(all: [Flow]) -> List<Text> {
  Set.of(all.map(flow => flow.from) + all.map(flow => flow.to)).keys().sorted()
}
