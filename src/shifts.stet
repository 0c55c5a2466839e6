// Adds up how the surveyed area moved between districts.
part proofs/shifts

import ./filing { Filing }
import ./visits { Acres }

// The visits that a run found in one district and left in another, or in the same one.
pub data Flow { from: Text, to: Text, visits: Int = 0, area: Acres = 0 }

spec fn starts_in(one: Filing, district: Str) -> Bool { one.visit.place.district == district }

// Only a move changes a visit's district, so one that's flagged counts where it's filed.
spec fn ends_in(one: Filing, district: Str) -> Bool {
  if one.action is :move(to, _) { to.district == district } else { starts_in(one, district) }
}

spec fn goes(one: Filing, from: Str, to: Str) -> Bool { starts_in(one, from) and ends_in(one, to) }

// In the units of Acres.
spec fn area_where(filings: [Filing], is_counted: fn(Filing) -> Bool) -> Int {
  filings.sum(one => if is_counted(one) { one.visit.area().units } else { 0 })
}

// Each flow has just the visits that went that way, and each visit is in one flow.
spec fn are_flows_of(all: [Flow], filings: [Filing]) -> Bool {
  every flow in all {
    flow.visits == filings.count(one => goes(one, flow.from, flow.to))
      and flow.area.units == area_where(filings, one => goes(one, flow.from, flow.to))
  } and every one in filings { all.count(flow => goes(one, flow.from, flow.to)) == 1 }
}

// Returns a flow for each pair of districts that has one, in order of their names.
fn flows(filings: [Filing]) -> List<Flow> {
  claim result.sum(flow => flow.visits) == filings.size
  claim result.sum(flow => flow.area) == filings.sum(one => one.visit.area())
  claim are_flows_of(result, filings)

  var all = List<Flow>()
  for done, one in filings {
    invariant are_flows_of(all, filings[..done])
    invariant every j in 0..all.size {
      every i in 0..j { all[i].from != all[j].from or all[i].to != all[j].to }
    }

    (from, to) = (one.visit.place.district, one.final_district())
    at = all.find_last_where(flow => flow.from == from and flow.to == to) else {
      all.push(Flow { from, to, visits: 1, area: one.visit.area() })
      continue
    }

    all[at].visits += 1
    all[at].area += one.visit.area()
  }

  all.sort_by(flow => (flow.from[..], flow.to[..]))
  all
}

pub data Balance { before: Acres, lost: Acres, gained: Acres, after: Acres }

fn balance(all: [Flow], district: Str) -> Balance {
  claim result.before - result.lost + result.gained == result.after

  Balance {
    before: area_of(all, flow => flow.from == district),
    lost: area_of(all, flow => flow.from == district and flow.to != district),
    gained: area_of(all, flow => flow.from != district and flow.to == district),
    after: area_of(all, flow => flow.to == district),
  }
}

fn area_of(all: [Flow], is_counted: fn(Flow) -> Bool) -> Acres {
  all.sum(flow => if is_counted(flow) { flow.area } else { Acres.units(0) })
}

spec fn has_no_repeats(names: [Text]) -> Bool {
  every j in 0..names.size {
    every i in 0..j { names[i] != names[j] }
  }
}

// Returns each district that had visits before the run or has them now, in order.
fn districts(all: [Flow]) -> List<Text> {
  claim has_no_repeats(result)
  claim every flow in all { result.has(flow.from) and result.has(flow.to) }

  Set.of(all.map(flow => flow.from) + all.map(flow => flow.to)).keys().sorted()
}

pub data Row { district: Text, balance: Balance }

// Every figure about area that the report shows.
pub data Ledger { flows: List<Flow>, rows: List<Row>, total: Balance }

// Each of the row's figures is the area of just the visits that it's about.
spec fn is_credited(row: Row, filings: [Filing]) -> Bool {
  Row { district, balance } = row
  balance.before.units == area_where(filings, one => starts_in(one, district))
    and balance.lost.units
      == area_where(filings, one => starts_in(one, district) and not ends_in(one, district))
    and balance.gained.units
      == area_where(filings, one => ends_in(one, district) and not starts_in(one, district))
    and balance.after.units == area_where(filings, one => ends_in(one, district))
}

// No district is left out, or listed twice.
spec fn lists_each_district(rows: [Row], filings: [Filing]) -> Bool {
  every one in filings {
    rows.count(row => starts_in(one, row.district)) == 1
      and rows.count(row => ends_in(one, row.district)) == 1
  }
}

pub fn ledger(filings: [Filing]) -> Ledger {
  claim are_flows_of(result.flows, filings)
  claim every row in result.rows { is_credited(row, filings) }
  claim lists_each_district(result.rows, filings)

  // What some districts lose, others gain.
  claim result.total.lost == result.total.gained
  claim result.total.lost == result.rows.sum(row => row.balance.lost)
  claim result.total.gained == result.rows.sum(row => row.balance.gained)
  claim result.total.before == filings.sum(one => one.visit.area())
  claim result.total.after == result.total.before

  all = flows(filings)
  rows = districts(all).map(district => Row { district, balance: balance(all, district) })
  prove every row in rows { is_credited(row, filings) } by { row_is_credited(all, filings, row) }
  proof rows_list_each_district(all, rows, filings)
  proof columns_add_up(rows, filings)

  total = Balance {
    before: rows.sum(row => row.balance.before),
    lost: rows.sum(row => row.balance.lost),
    gained: rows.sum(row => row.balance.gained),
    after: rows.sum(row => row.balance.after),
  }

  Ledger { flows: all, rows, total }
}
