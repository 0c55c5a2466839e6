// Surveyors, checkers and other runs act while a run is going.
import sim
import server/scenarios { check_concurrent, read_file, remove_file, start_command, write_file }
import ../main {
  add_ruled_visit, add_visit, add_visits_to_settle, filed, has_folder, refile, sheet_header,
  start_slowly, with_tool,
}
import ../samples { on_grid }

test "a visit that a surveyor files during a run is never lost" with scenarios {
  with_tool(() => {
    add_visit("D/a/v", "1", [on_grid(50, 5)])
    operation = each(1..=150)
    path = each("D/a/late", "Multan/Alipur/v")
    (result, arrival) = sim.pause_at_file_operation(
      operation,
      1m,
      () => refile(),
      _ => {
        is_free = not has_folder(path)
        if is_free { add_visit(path, "2", [on_grid(50, 5)]) }
        is_free
      },
    )

    if operation == 150 { expect arrival is none }  // So no operation was left out.
    expect filed().count(",") == if arrival == true { 1 } else { 0 }
    expect result.exit_code == 0
      or result.stderr.contains(
        "changed during the run, from 1 visit of 1.0000 acres to 2 visits of 3.0000"
      )
  })
}

test "a visit that's corrected during a run isn't moved by its old readings" with scenarios {
  with_tool(() => {
    for name in ["1", "2", "3"] { add_visit("Multan/Alipur/{name}", "1", [on_grid(350, 5)]) }
    process = start_slowly("root map", until: () => has_folder("Vehari/Dera/1"))
    add_visit("Multan/Alipur/3", "1", [on_grid(50, 5)])
    exit_code = process.wait_for_exit(1m)
    expect filed() == "Multan/Alipur/3, Vehari/Dera/1, Vehari/Dera/2"
    expect exit_code == 3
    expect process.stdout().contains("flagged Multan/Alipur/3: it changed during the run\n")
    scenarios.set_disk_fault(:ok)
    expect refile().exit_code == 0
  })
}

test "a visit stays if an impossible reading is edited during a run, but not if it's laid out again"
    with scenarios {
  (later, is_edit) =
    each((`{"lat":{"d":30,"m":1},"at":2}`, true), (`{"at":1, "lat":{"m":1,"d":30}}`, false))
  with_tool(() => {
    for name in ["1", "2"] { add_visit("D/a/{name}", "1", [on_grid(50, 5)]) }
    add_visit("D/a/3", "1", [on_grid(50, 5), `{"lat":{"d":30,"m":1},"at":1}`])
    process = start_slowly("root map", until: () => has_folder("Multan/Alipur/1"))
    add_visit("D/a/3", "1", [on_grid(50, 5), later])
    expect process.wait_for_exit(1m) == if is_edit { 3 } else { 0 }
    expect has_folder("D/a/3") == is_edit
  })
}

test "a visit whose ruling is added, replaced, spoiled or withdrawn during a run stays"
    with scenarios {
  file = "root/D/a/3/ruling.json"
  for_dera = samples.ruling([on_grid(50, 5)], 300, 400)
  (was_ruled, later, flag): (Bool, Text?, Str) = each(
    (false, some(for_dera), "it changed during the run"),
    (true, some(for_dera), "it changed during the run"),
    (true, some(`{}`), `can't read ruling.json: "checked_by": is needed`),
    (true, none, "it changed during the run"),
  )

  with_tool(() => {
    for name in ["1", "2", "3"] { add_visit("D/a/{name}", "1", [on_grid(50, 5)]) }
    if was_ruled { add_ruled_visit("D/a/3", [on_grid(50, 5)]) }
    process = start_slowly("root map", until: () => has_folder("Multan/Alipur/1"))
    match later {
      some(text) => write_file(file, text)
      none => remove_file(file)
    }

    expect process.wait_for_exit(1m) == 3
    expect process.stdout().contains("flagged D/a/3: {flag}\n")
    expect filed() == "D/a/3, Multan/Alipur/1, Multan/Alipur/2"
  })
}

test "the recount notices a change in the area alone, or in the number alone" with scenarios {
  (path, acres, after) = each(
    ("Vehari/Dera/w", "3", "2 visits of 4.0000"),
    ("Vehari/Dera/late", "0", "3 visits of 3.0000"),
  )

  with_tool(() => {
    add_visit("D/a/v", "1", [on_grid(50, 5)])
    add_visit("Vehari/Dera/w", "2", [on_grid(350, 5)])
    process = start_slowly("root map", until: () => has_folder("Multan/Alipur/v"))
    add_visit(path, acres, [on_grid(350, 5)])
    expect process.wait_for_exit(1m) == 3
    expect process.stderr()
      == "refile: the archive changed during the run, from 2 visits of 3.0000 acres to {after} acres\n"
  })
}

test "two runs at once act as if one ran after the other" with scenarios {
  with_tool(() => {
    write_file("redrawn", samples.two_districts(border: 150))
    add_visit("D/a/v", "1", [on_grid(170, 5)])
    add_visit("D/b/v", "2", [on_grid(170, 5)])
    check_concurrent("root map", each("root redrawn", "root redrawn --dry-run"))
  })
}

test "a run that waited for its turn doesn't undo a redrawing" with scenarios {
  with_tool(() => {
    redrawn = samples.two_districts(border: 150)
    write_file("redrawn", redrawn)
    add_visit("Multan/Basti/v", "1", [on_grid(170, 5)])
    first = start_slowly("root redrawn", until: () => has_folder("Vehari"))
    waiting = start_command("root map")
    scenarios.wait_for(1m, () => read_file("root/flagged.csv") is not none)
    write_file("map", redrawn)
    expect first.wait_for_exit(1m) == 0 and waiting.wait_for_exit(1m) == 0
    expect filed() == "Vehari/Chak 9/v"
  })
}

test "two sheets at once act as if one was used after the other" with scenarios {
  with_tool(() => {
    add_visits_to_settle(["Multan/Alipur/v"])
    write_file("other.csv", sheet_header + "Multan,Alipur,v,Multan,Alipur,Asma\n")
    check_concurrent("--settle sheet.csv root map", each("--settle other.csv root map", "root map"))
  })
}
