// The lemma for the claims about where a run moves a visit.
part of runs

// `filings` is a plan for the surveyed visits, with whichever of the sheet's rulings were saved.
// Each of its moves is to a village on the map, and goes by what was found or by the visit's row.
proof fn moves_are_justified(
  filings: [Filing],
  planned_for: [Visit],
  surveyed: [Visit],
  settlements: [Settlement],
  districts: [Region],
) {
  require places.are_all_counted(districts)
  require every one in settlements {
    rulings.has_outline(districts, one.place, one.ruling.outline)
  }

  require filings.size == surveyed.size and planned_for.size == surveyed.size
  require every at in 0..surveyed.size {
    filings[at].visit == planned_for[at]
      and settling.is_amended(planned_for[at], surveyed[at], at, settlements)
      and filing.goes_where_it_belongs_unless_a_copy(filings[at], planned_for, at, districts)
  }

  claim every one in filings {
    if one.action is :move(to, _) { is_counted(to.district) and is_counted(to.village) }
  } by {
    // A visit only ever belongs in a village on the map.
    if one.action is :move(to, _) { filing.home_is_counted(one.visit, to, districts) }
  }

  claim every at, planned in filings {
    if planned.action is :move(to, _) {
      (planned.visit == surveyed[at] and not filing.is_unruled_copy(surveyed, at))
        or any one in settlements { one.at == at and one.place == to }
    }
  } by {
    if planned.action is :move(to, _) {
      settling.new_ruling_follows_its_row(
        planned.visit,
        surveyed[at],
        at,
        to,
        settlements,
        districts,
      )
    }
  }
}
