// Words what a run did, for the person who started it.
import printf
import unicode
import ./filing { Filing }
import ./runs { Outcome }
import ./shifts { Balance, Flow, Ledger }
import ./visits { Totals }

// Other people chose the folders' names, so one mustn't be able to pass for a line of the report.
fn line(text: Str) -> Text { "{printf.replace_control_chars(text)}\n" }

fn balance_row(name: Str, balance: Balance) -> List<Text> {
  [name, "{balance.before}", "{balance.lost}", "{balance.gained}", "{balance.after}"]
}

fn area_table(ledger: Ledger) -> Text {
  var rows: List<List<Text>> = [["District", "Acres before", "Lost", "Gained", "Acres after"]]
  for row in ledger.rows { rows.push(balance_row(row.district, row.balance)) }
  rows.push(balance_row("Total", ledger.total))
  unicode.format_table(rows, [:left, :right, :right, :right, :right])
}

fn shift_lines(flows: [Flow]) -> Text {
  var out = ""
  for flow in flows {
    if flow.from == flow.to { continue }
    out.add(
      line("{flow.from} -> {flow.to}: {Totals { visits: flow.visits, area: flow.area }.text()}")
    )
  }

  out
}

fn summary(filings: [Filing]) -> Text {
  moved = filings.count(one => one.action is :move(_, _))
  flagged = filings.count(one => one.action is :flag(_))
  discarded = filings.sum(one => one.discarded).with_noun("wild reading", "wild readings")
  "{filings.size.with_noun("visit", "visits")}: {moved} moved, {flagged} flagged, {filings.size - moved - flagged} already in place; {discarded} discarded\n"
}

fn event_lines(outcome: Outcome) -> Text {
  filings = outcome.filings
  var out = if outcome.is_dry_run {
    "This is a dry run, so nothing has really changed.\n"
  } else {
    ""
  }

  for one in outcome.settled {
    out.add(line("settled {one.path} in {one.place.path()}, checked by {one.ruling.checked_by}"))
  }

  for one in filings {
    :move(to, name) = one.action else continue
    credit = if one.visit.ruling() is some(ruling) {
      " (checked by {ruling.checked_by})"
    } else {
      ""
    }

    out.add(line("moved {one.visit.path()} -> {to.path()}/{name}{credit}"))
  }

  for one in filings {
    if one.action is :flag(flag) { out.add(line("flagged {one.visit.path()}: {flag.text()}")) }
  }

  for item in outcome.skipped { out.add(line("skipped {item.path}: {item.why.message}")) }
  for folder in outcome.removed { out.add(line("removed {folder}")) }
  out
}

pub fn text(outcome: Outcome) -> Text {
  ledger = shifts.ledger(outcome.filings)
  sections = [
    event_lines(outcome),
    shift_lines(ledger.flows),
    area_table(ledger),
    summary(outcome.filings),
  ]
  sections.filter(section => not section.is_empty()).join("\n")
}
