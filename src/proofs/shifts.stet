// Lemmas for the ledger's claims. Visits are added up by flow and then by district, and neither
// grouping changes a sum.
part of shifts

// If each item is in exactly one group, the groups' subtotals add up to the items' total.
proof fn subtotals_add_up<T: Exact, G: Exact>(
  items: [T],
  groups: [G],
  is_in: fn(T, G) -> Bool,
  amount: fn(T) -> Int,
  subtotal: fn(G) -> Int,
) {
  require every item in items { groups.count(group => is_in(item, group)) == 1 }
  require every group in groups {
    subtotal(group) == items.sum(item => if is_in(item, group) { amount(item) } else { 0 })
  }

  claim groups.sum(subtotal) == items.sum(amount)

  sum_by_rows_or_columns(
    groups,
    items,
    (group, item) => if is_in(item, group) { amount(item) } else { 0 },
    subtotal,
    amount,
  )
}

spec fn end_of(one: Filing) -> Str {
  if one.action is :move(to, _) { to.district } else { one.visit.place.district }
}

// Picking flows by their districts gives the same area as picking visits by theirs.
proof fn flows_stand_for_visits(all: [Flow], filings: [Filing], picks: fn(Str, Str) -> Bool) {
  require are_flows_of(all, filings)
  claim all.sum(flow => if picks(flow.from, flow.to) { flow.area.units } else { 0 })
    == area_where(filings, one => picks(one.visit.place.district, end_of(one)))

  subtotals_add_up(
    filings,
    all,
    (one, flow) => goes(one, flow.from, flow.to),
    one => if picks(one.visit.place.district, end_of(one)) { one.visit.area().units } else { 0 },
    flow => if picks(flow.from, flow.to) { flow.area.units } else { 0 },
  )
}

proof fn row_is_credited(all: [Flow], filings: [Filing], row: Row) {
  require are_flows_of(all, filings) and row.balance == balance(all, row.district)
  claim is_credited(row, filings)

  flows_stand_for_visits(all, filings, (from, _) => from == row.district)
  flows_stand_for_visits(all, filings, (from, to) => from == row.district and to != row.district)
  flows_stand_for_visits(all, filings, (from, to) => from != row.district and to == row.district)
  flows_stand_for_visits(all, filings, (_, to) => to == row.district)
}

proof fn rows_list_each_district(all: [Flow], rows: [Row], filings: [Filing]) {
  spec names = rows.map(row => row.district)

  require are_flows_of(all, filings) and has_no_repeats(names)
  require every flow in all { names.has(flow.from) and names.has(flow.to) }

  claim lists_each_district(rows, filings)

  prove every one in filings {
    rows.count(row => starts_in(one, row.district)) == 1
      and rows.count(row => ends_in(one, row.district)) == 1
  } by {
    count_range(all, flow => goes(one, flow.from, flow.to))
  }
}

// Both the losses and the gains add up to the area of the visits that changed district.
proof fn columns_add_up(rows: [Row], filings: [Filing]) {
  require every row in rows { is_credited(row, filings) }
  require lists_each_district(rows, filings)

  spec whole = filings.sum(one => one.visit.area().units)
  spec shifted = filings.sum(one => shifted_area(one))
  claim rows.sum(row => row.balance.before.units) == whole
  claim rows.sum(row => row.balance.after.units) == whole
  claim rows.sum(row => row.balance.lost.units) == shifted
  claim rows.sum(row => row.balance.gained.units) == shifted

  subtotals_add_up(
    filings,
    rows,
    (one, row) => starts_in(one, row.district),
    one => one.visit.area().units,
    row => row.balance.before.units,
  )
  subtotals_add_up(
    filings,
    rows,
    (one, row) => ends_in(one, row.district),
    one => one.visit.area().units,
    row => row.balance.after.units,
  )
  subtotals_add_up(
    filings,
    rows,
    (one, row) => starts_in(one, row.district),
    one => shifted_area(one),
    row => row.balance.lost.units,
  )
  subtotals_add_up(
    filings,
    rows,
    (one, row) => ends_in(one, row.district),
    one => shifted_area(one),
    row => row.balance.gained.units,
  )
}

spec fn shifted_area(one: Filing) -> Int {
  if end_of(one) != one.visit.place.district { one.visit.area().units } else { 0 }
}
