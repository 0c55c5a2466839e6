// What a run prints, and what a dry run foretells.
import server/scenarios { read_file }
import ../main { add_visit, filed, has_line, no_visits, refile, with_tool, without_removals }
import ../samples { on_grid }
import ./models { Drawn }

test "each flag says why" with scenarios {
  with_tool(() => {
    add_visit("D/a/border", "1", [on_grid(99, 10)])
    add_visit("D/a/empty", "1", [])
    add_visit("D/a/far", "1", [on_grid(900, 5)])
    add_visit("D/a/negative", "-1", [on_grid(50, 5)])
    add_visit("D/a/split", "1", [on_grid(50, 5), on_grid(350, 5)])
    result = refile()
    expect result.exit_code == 1
    expect result.stdout.lines().filter(line => line.starts_with("flagged")).join("\n") == """
      flagged D/a/border: 30.0050000, 71.0099000 (within 10 m) may be on either side of the border of Alipur and Basti
      flagged D/a/empty: it has no usable readings
      flagged D/a/far: 30.0050000, 71.0900000 (within 5 m) is outside every district
      flagged D/a/negative: can't read visit.json: "area_acres": must be 0 to 1,000,000
      flagged D/a/split: its readings disagree
      """
  })
}

test "a folder's name can't forge a line of the report" with scenarios {
  with_tool(() => {
    add_visit("D/a/x\nmoved y", "1", [])
    expect has_line(refile(), "flagged D/a/x\u{fffd}moved y: it has no usable readings")
  })
}

test "a dry run changes nothing" with scenarios {
  with_tool(() => {
    add_visit("D/a/v", "1", [on_grid(50, 5)])
    expect has_line(refile("--dry-run"), "moved D/a/v -> Multan/Alipur/v")
    expect filed() == "D/a/v" and read_file("root/flagged.csv") is none
  })
}

test "a dry run foretells the real one, but for the folders that it removes" (drawn: List<Drawn>)
    with scenarios {
  set_time_limit(120s)
  with_tool(() => {
    add_visit("stray", "1", [])

    // There are only two names, so that many are taken.
    for index, one in drawn {
      add_visit("{one.filed_under.path}/{index % 2}", "{one.acres}", [
        on_grid(one.spot.x, one.fix.metres),
      ])
    }

    foretold = refile("--dry-run")
    real = refile()
    if drawn.is_empty() {
      expect real == no_visits() and foretold == real
      return
    }

    expect foretold.exit_code == real.exit_code
    expect foretold.stdout.lines()[1..] == without_removals(real.stdout)
  })
}
