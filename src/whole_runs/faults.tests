// Moves and saves that fail, signals and power cuts.
import unix { SignalKind }
import server/scenarios { main_host, write_file }
import ../main {
  add_folder, add_visit, add_visits_to_settle, add_whole_visit, events, filed, has_folder, has_line,
  refile, ruling_of, start_slowly, whole_visits, with_tool,
}
import ../rulings
import ../samples { on_grid }
import ./models { Village, expect_areas }

test "a move that fails is flagged, and the others go ahead" with scenarios {
  with_tool(() => {
    add_visit("D/a/blocked", "1", [on_grid(350, 5)])
    add_visit("D/a/free", "1", [on_grid(50, 5)])
    write_file("root/Vehari", "a file is in the way")
    result = refile()
    expect result.exit_code == 3
    expect result.stdout.contains(
      "flagged D/a/blocked: it belongs in Vehari/Dera, but wasn't moved"
    )
    expect filed() == "D/a/blocked, Multan/Alipur/free"
  })
}

test "when a sync fails, the report credits each visit to where it really is" with scenarios {
  with_tool(() => {
    add_visit("Multan/Alipur/one", "1", [on_grid(350, 5)])
    add_visit("Multan/Alipur/two", "2", [on_grid(250, 5)])
    syncs = each(0..=20)
    scenarios.set_disk_fault(:error_after(syncs), optional: true)
    result = refile()
    scenarios.set_disk_fault(:ok)
    if syncs == 0 { expect result.exit_code == 3 }
    if syncs == 20 { expect result.exit_code == 0 }  // So no sync was left out.

    var shifts = List<(Village, Village, Int)>()
    for (name, home, acres) in [("one", Village.dera, 1), ("two", Village.chak, 2)] {
      has_moved = has_folder("{home.path}/{name}")
      expect has_folder("Multan/Alipur/{name}") != has_moved
      expect has_line(result, "moved Multan/Alipur/{name} -> {home.path}/{name}") == has_moved
      expect result.stdout.contains("flagged Multan/Alipur/{name}:") != has_moved
      shifts.push((:alipur, if has_moved { home } else { :alipur }, acres))
    }

    expect_areas(result.stdout, shifts)
  })
}

test "whichever two changes fail, a power cut after the run loses no visit" with scenarios {
  set_time_limit(120s)
  failing: List<Int> = [each(0..=20), each(0..=20)]
  with_tool(() => {
    add_whole_visit("D/a/v", 1, 50)
    main_host().edit_disk(disk => disk.failing_changes = failing)
    result = refile()
    if failing[0] == 20 { expect result.exit_code == 0 }  // So no change was left out.
    scenarios.power_loss()
    expect filed() is "D/a/v" | "Multan/Alipur/v"
    expect whole_visits() == "1=1"
  })
}

test "whatever fails, every visit is whole and in one place, and the next run finishes"
    with scenarios {
  set_time_limit(120s)
  with_tool(() => {
    for index, (path, x) in [
      ("D/a/v", 50),
      ("D/b/v", 50),
      ("Multan/Basti/w", 350),
      ("E/a/edge", 100),
    ] {
      add_whole_visit(path, index, x)
    }

    finished = "E/a/edge, Multan/Alipur/v, Multan/Alipur/v~2, Vehari/Dera/w"
    result = simulate(() => refile())
    expect whole_visits() == "0=0 1=1 2=2 3=3"

    // What a run reports as moved is still there after a power cut, unless it reported trouble.
    scenarios.power_loss()
    expect whole_visits() == "0=0 1=1 2=2 3=3"
    if result.exit_code == 1 {
      for line in result.stdout.lines().filter(line => line.starts_with("moved")) {
        expect has_folder(line.cut_text(" -> ").1 else panic("a move has a destination"))
      }
    }

    expect refile().exit_code == 1
    expect filed() == finished and not has_folder("D") and not has_folder("Multan/Basti")
    scenarios.power_loss()
    expect whole_visits() == "0=0 1=1 2=2 3=3"
  })
}

test "a signal stops the moves, and those that were made are reported" with scenarios {
  with_tool(() => {
    for name in ["1", "2", "3"] { add_visit("D/a/{name}", "1", [on_grid(50, 5)]) }
    process = start_slowly("root map", until: () => has_folder("Multan/Alipur/1"))
    (signal, exit_code) = each((SignalKind.hup, 129), (:int, 130), (:term, 143))
    process.signal(signal)
    expect process.wait_for_exit(1m) == exit_code
    expect process.stdout().contains("moved D/a/1 -> Multan/Alipur/1\n")
    expect process.stdout()
      .contains("D/a/3: it belongs in Multan/Alipur, but wasn't moved: the run was stopped")
    expect filed() == "D/a/2, D/a/3, Multan/Alipur/1"
  })
}

test "a visit whose ruling can't be saved stays and keeps its name, and the others go ahead"
    with scenarios {
  with_tool(() => {
    add_visits_to_settle(["Multan/Alipur/v", "D/a/w"])
    add_folder("Multan/Alipur/v/ruling.json")
    add_visit("Vehari/Dera/v", "1", [on_grid(50, 5)])
    result = refile("--settle sheet.csv")
    expect result.exit_code == 3 and events(result) == """
      settled D/a/w in Multan/Basti, checked by Bilal
      moved D/a/w -> Multan/Basti/w (checked by Bilal)
      moved Vehari/Dera/v -> Multan/Alipur/v~2
      flagged Multan/Alipur/v: its ruling wasn't saved: it's a folder
      removed D/a
      removed D
      removed Vehari/Dera
      removed Vehari
      """
  })
}

test "if a new ruling can't be saved, neither the old one nor the readings move the visit"
    with scenarios {
  with_tool(() => {
    add_visits_to_settle(["D/a/v"])
    earlier = each(none, some(samples.ruling([on_grid(95, 5)], 300, 400)))
    if earlier is some(text) { write_file("root/D/a/v/ruling.json", text) }
    main_host().edit_disk(disk => disk.failing_changes = [0])
    result = refile("--settle sheet.csv")
    expect result.exit_code == 3 and filed() == "D/a/v" and ruling_of("D/a/v") == earlier
    expect events(result).starts_with("flagged D/a/v: its ruling wasn't saved: ")
  })
}

test "whatever fails, each ruling is whole, and a visit has only moved by its new one"
    with scenarios {
  set_time_limit(120s)
  with_tool(() => {
    add_visits_to_settle(["D/a/v", "D/a/w"])
    earlier = samples.ruling([on_grid(95, 5)], 300, 400)
    write_file("root/D/a/w/ruling.json", earlier)
    result = simulate(() => refile("--settle sheet.csv"))
    scenarios.power_loss()
    expect whole_visits() == "0=0 1=1"
    for name, before in Map.of_pairs([("v", none), ("w", some(earlier))]) {
      has_moved = has_folder("Multan/Basti/{name}")
      expect has_folder("D/a/{name}") != has_moved
      now = ruling_of(if has_moved { "Multan/Basti/{name}" } else { "D/a/{name}" })
      is_new = now is some(text) and rulings.parse(text).checked_by == "Bilal"
      expect is_new or now == before
      if has_moved or result.stdout.contains("settled D/a/{name}") { expect is_new }
    }
  })
}

test "a signal stops the saves, and those that were made are reported" with scenarios {
  with_tool(() => {
    add_visits_to_settle(["D/a/1", "D/a/2"])
    process =
      start_slowly("--settle sheet.csv root map", until: () => ruling_of("D/a/1") is not none)
    process.signal(:int)
    expect process.wait_for_exit(1m) == 130
    expect process.stdout().starts_with("""
      settled D/a/1 in Multan/Basti, checked by Bilal
      flagged D/a/1: it belongs in Multan/Basti, but wasn't moved: the run was stopped
      flagged D/a/2: its ruling wasn't saved: the run was stopped
      """)
    expect filed() == "D/a/1, D/a/2" and ruling_of("D/a/2") is none
  })
}
