// Command lines that are refused, such as one with two sheets.
import server/scenarios { CommandResult, run_command, write_file }
import ../main { changes_tried, expect_refusal, with_tool, with_two_sheets }
import ../samples

// An option, and the visit whose ruling it asks for.
table Argument | text: Str            | visit: Str? {
  asma         | "--settle asma.csv"  | "x"
  bilal        | "--settle bilal.csv" | "y"
  bilal_joined | "--settle=bilal.csv" | "y"
  dry_run      | "--dry-run"          | none
  short        | "-n"                 | none
}

type Arguments = List<Argument> where it.size <= 2

test "a run that can't start says why" with scenarios {
  with_tool(() => {
    write_file("bad", samples.collection([samples.village("A", "x", 0, 5)]))
    expect run_command("root bad") == CommandResult {
      exit_code: 2,
      stderr: "refile: bad: \"features[0].properties.district\": has no outline\n",
    }

    expect run_command("nowhere map")
      == CommandResult { exit_code: 2, stderr: "refile: \"nowhere\": no such file or folder\n" }
    expect run_command("root").exit_code == 2
    expect run_command("--help").stdout.contains("usage")
  })
}

test "a run that's given two sheets is refused" with scenarios {
  with_two_sheets(() => {
    expect_refusal(
      "--settle asma.csv --settle bilal.csv root map",
      "--settle takes one sheet at a time",
    )
  })
}

test "each sheet that's named is followed, or else the run is refused for having several" (
  before: Arguments,
  after: Arguments,
) with scenarios {
  set_time_limit(120s)
  words = before.map(one => one.text) + ["root map"] + after.map(one => one.text)
  ruled = (before + after).filter_map(one => one.visit)
  with_two_sheets(() => {
    changes = changes_tried()
    result = run_command(words.join(" "))
    if result.exit_code == 2 {
      expect result.stdout == "" and result.stderr.contains("one sheet")
      expect changes_tried() == changes
    } else {
      for visit in ruled {
        expect result.stdout.contains("settled Multan/Alipur/{visit} in")
      }
    }

    expect (result.exit_code == 2) == (ruled.size > 1)
  })
}
