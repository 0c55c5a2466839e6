import ./places { Place }
import ./visits { FieldArea, Record, Visit }

type District = a | b | c
data Drawn { from: District, to: District?, area: FieldArea }

fn Drawn.filing(self) -> Filing {
  Filing {
    visit: Visit {
      place: Place { district: @from.name, village: "old" },
      name: "v",
      contents: :record(Record { area: @area, readings: [] }, :absent),
    },
    action: if @to is some(to) {
      :move(Place { district: to.name, village: "new" }, "v")
    } else {
      :keep
    },
  }
}

test "the ledger matches adding up the visits one by one" (drawn: List<Drawn>) {
  filings = drawn.map(one => one.filing())
  var expected_rows = List<Row>()
  for district in District.all {
    var expected = Balance { before: 0, lost: 0, gained: 0, after: 0 }
    for one in drawn {
      to = one.to else one.from
      if one.from == district { expected.before += one.area }
      if to == district { expected.after += one.area }
      if to != one.from and one.from == district { expected.lost += one.area }
      if to != one.from and to == district { expected.gained += one.area }
    }

    expect balance(flows(filings), district.name) == expected
    if drawn.any(one => one.from == district or one.to == district) {
      expected_rows.push(Row { district: district.name, balance: expected })
    }
  }

  expect ledger(filings).rows == expected_rows
}
