// Which of a visit's readings place it, and which are discarded as wild.
import server/scenarios { CommandResult, write_file }
import ../main { add_visit, example_map, refile, with_tool }
import ../samples { in_degrees }

// Files one visit on the example map, where Alipur ends and Basti Nau begins at longitude 71.72.
// Each reading is a longitude and an accuracy in metres. `events` are the report's first lines, and
// `summary` is its last.
fn expect_report(path: Str, readings: [(F64, F64)], exit_code: u8, events: [Str], summary: Str) {
  areas = """
    District  Acres before    Lost  Gained  Acres after
    Multan          8.0000  0.0000  0.0000       8.0000
    Total           8.0000  0.0000  0.0000       8.0000
    """
  opening = if events.is_empty() { "" } else { "{events.join("\n")}\n\n" }
  with_tool(() => {
    write_file("map", example_map)
    add_visit(path, "8", readings.map(((lon, metres)) => in_degrees(30.01, lon, metres)))
    expect refile() == CommandResult { exit_code, stdout: "{opening}{areas}\n\n{summary}\n" }
  })
}

test "a phone mast doesn't outvote two good readings" with scenarios {
  expect_report(
    "Multan/Alipur/mast",
    List.filled(3, (71.73, 600.0)) + [(71.71, 4.0), (71.71002, 4.0)],
    exit_code: 0,
    events: [],
    summary: "1 visit: 0 moved, 0 flagged, 1 already in place; 3 wild readings discarded",
  )
}

test "a phone mast doesn't back a stray" with scenarios {
  expect_report(
    "Multan/Basti Nau/mast-and-stray",
    List.filled(3, (71.73, 800.0))
      + [(71.729, 5.0), (71.71, 4.0), (71.71002, 4.0), (71.71001, 4.0)],
    exit_code: 0,
    events: [
      "moved Multan/Basti Nau/mast-and-stray -> Multan/Alipur/mast-and-stray",
      "removed Multan/Basti Nau",
    ],
    summary: "1 visit: 1 moved, 0 flagged, 0 already in place; 4 wild readings discarded",
  )
}

test "a visit whose only fine reading is outvoted is flagged" with scenarios {
  expect_report(
    "Multan/Alipur/one-fix",
    List.filled(3, (71.73, 600.0)) + [(71.71, 4.0)],
    exit_code: 1,
    events: ["flagged Multan/Alipur/one-fix: its readings disagree"],
    summary: "1 visit: 0 moved, 1 flagged, 0 already in place; 4 wild readings discarded",
  )
}

test "a reading of 100 m is fine, and a worse one is coarse" with scenarios {
  expect_report(
    "Multan/Alipur/limit",
    List.filled(3, (71.73, each(100.5, 100.0001))) + [(71.71, 100.0), (71.7101, 100.0)],
    exit_code: 0,
    events: [],
    summary: "1 visit: 0 moved, 0 flagged, 1 already in place; 3 wild readings discarded",
  )
}

test "one sharp reading that jumped doesn't beat five that agree" with scenarios {
  expect_report(
    "Multan/Alipur/jump",
    List.filled(5, (71.7194, 20.0)) + [(71.7206, 3.0)],
    exit_code: 1,
    events: [
      "flagged Multan/Alipur/jump: 30.0100000, 71.7196000 (within 100 m) may be on either side of the border of Alipur and Basti Nau",
    ],
    summary: "1 visit: 0 moved, 1 flagged, 0 already in place; 0 wild readings discarded",
  )
}

test "a receiver that warms up is placed by its sharp reading" with scenarios {
  expect_report(
    "Multan/Alipur/warm-up",
    [(71.7198, 65.0), (71.72, 40.0), (71.7203, 3.0)],
    exit_code: 0,
    events: ["moved Multan/Alipur/warm-up -> Multan/Basti Nau/warm-up", "removed Multan/Alipur"],
    summary: "1 visit: 1 moved, 0 flagged, 0 already in place; 2 wild readings discarded",
  )
}

test "a walk across a border is flagged" with scenarios {
  expect_report(
    "Multan/Alipur/walk",
    [(71.7193, 5.0), (71.7202, 5.0), (71.7211, 5.0)],
    exit_code: 1,
    events: [
      "flagged Multan/Alipur/walk: 30.0100000, 71.7202000 (within 92 m) may be on either side of the border of Alipur and Basti Nau",
    ],
    summary: "1 visit: 0 moved, 1 flagged, 0 already in place; 0 wild readings discarded",
  )
}

test "a walk inside one village loses only its stray" with scenarios {
  expect_report(
    "Multan/Alipur/walk-and-stray",
    [(71.7293, 5.0), (71.7302, 5.0), (71.7311, 5.0), (71.75, 2.0)],
    exit_code: 0,
    events: [
      "moved Multan/Alipur/walk-and-stray -> Multan/Basti Nau/walk-and-stray",
      "removed Multan/Alipur",
    ],
    summary: "1 visit: 1 moved, 0 flagged, 0 already in place; 1 wild reading discarded",
  )
}
