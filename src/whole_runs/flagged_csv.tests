// What flagged.csv lists, and when a run may replace it.
import server/scenarios { CommandResult, read_file, run_command, write_file }
import ../main {
  add_folder, add_link, add_visit, expect_refusal, filed, forbid, has_folder, has_line, refile,
  sheet_header, start_slowly, with_tool, with_two_sheets,
}
import ../samples { on_grid }

const filled_in =
  "flagged.csv looks filled in, and a run would replace it, so settle from it or move it away"

const bilals_flags = "\u{feff}district,village,visit,reason,right_district,right_village,checked_by\r\nMultan,Alipur,y,near the border,Multan,Basti Nau,Bilal\r\n"

// What flagged.csv may hold, and whether its first line has right_village in it.
fn each_flags_file() -> (List<u8>, Bool) {
  each(
    (copy bilals_flags.bytes, true),
    (copy "right_village".bytes, true),
    (copy "visit;\"the right_village?\"\n".bytes, true),
    (concat([",".repeat(100_000), "right_village\n"]), true),
    (concat([[0xe9], bilals_flags, [0xe9]]), true),
    (concat([[0xff, 0xfe], sheet_header.bytes.flat_map(byte => [byte, 0])]), true),
    ([], false),
    (copy "district,village,visit,reason,right_district,Right_Village\r\n".bytes, false),
    (copy "district,village,visit,reason\r\nD,a,right_village,x\r\n".bytes, false),
    (copy "\n{sheet_header}".bytes, false),
  )
}

test "a flag is saved until its cause is gone" with scenarios {
  with_tool(() => {
    header = "\u{feff}district,village,visit,reason\r\n"
    add_visit("D/a/=v,1", "1", [])
    expect refile().exit_code == 1
    expect read_file("root/flagged.csv")
      == header + `"D","a","'=v,1","it has no usable readings"` + "\r\n"

    add_visit("D/a/=v,1", "1", [on_grid(50, 5)])
    expect refile().exit_code == 0
    expect read_file("root/flagged.csv") == header
  })
}

test "flagged.csv can be filled in, whatever the visit is called" with scenarios {
  name = each("=v,1", "'=v", "-a", "'a", "007", "x\ny", "ملتان")
  with_tool(() => {
    add_visit("@D/+a/{name}", "1", [on_grid(99, 10)])
    expect refile().exit_code == 1
    (header, some(row)) =
      (read_file("root/flagged.csv") else "").cut_text("\r\n") else panic("a visit was flagged")
    write_file(
      "sheet.csv",
      "{header},right_district,right_village,checked_by\r\n{row.trim_end()},Multan,Basti,\"A\nB\"",
    )
    result = refile("--settle sheet.csv")
    expect result.exit_code == 0 and filed() == "Multan/Basti/{name}"
    expect result.stdout.count("checked by A\u{fffd}B") == 2
  })
}

test "rulings that are typed into flagged.csv refuse every run but the one that settles them"
    with scenarios {
  with_two_sheets(() => {
    write_file("root/flagged.csv", bilals_flags)
    expect_refusal("{each("--settle asma.csv", "")} root map", "root: {filled_in}")
    expect run_command("--settle root/flagged.csv root map") == CommandResult {
      exit_code: 0,
      stdout: """
        settled Multan/Alipur/y in Multan/Basti Nau, checked by Bilal
        moved Multan/Alipur/x -> Multan/Basti Nau/x
        moved Multan/Alipur/y -> Multan/Basti Nau/y (checked by Bilal)
        removed Multan/Alipur

        District  Acres before    Lost  Gained  Acres after
        Multan          5.0000  0.0000  0.0000       5.0000
        Total           5.0000  0.0000  0.0000       5.0000

        2 visits: 2 moved, 0 flagged, 0 already in place; 0 wild readings discarded

        """,
    }

    expect refile().exit_code == 0
  })
}

test "whatever flagged.csv holds, it's replaced just if its first line has no right_village"
    with scenarios {
  (held, is_filled_in) = each_flags_file()
  options = each("", "--settle asma.csv")
  with_two_sheets(() => {
    write_file("root/flagged.csv", held)
    if is_filled_in {
      expect_refusal("root map {options} {each("", "--dry-run")}", "root: {filled_in}")
    } else {
      expect refile("{options} --dry-run").exit_code == 1 and refile(options).exit_code == 1
      expect (read_file("root/flagged.csv") else "").contains("\nMultan,Alipur,y,")
    }
  })
}

test "a sheet only stands in for a filled-in flagged.csv if it has the very same bytes"
    with scenarios {
  sheet: Text = each(
    bilals_flags,
    bilals_flags.trim_prefix("\u{feff}"),
    bilals_flags.replace("\r\n", "\n"),
    bilals_flags.replace("near", "Near"),
    bilals_flags.cut('\n').0 + "\n",
    bilals_flags + "\r\n",
  )

  arguments = "--settle copy.csv root map {each("", "--dry-run")}"
  with_two_sheets(() => {
    write_file("root/flagged.csv", bilals_flags)
    write_file("copy.csv", sheet)
    if sheet == bilals_flags {
      expect run_command(arguments).exit_code == 0
    } else {
      expect_refusal(arguments, "root: {filled_in}")
    }
  })
}

test "a flagged.csv that isn't a readable ordinary file refuses nothing" with scenarios {
  with_two_sheets(() => {
    match each(0..3) {
      0 => add_folder("flagged.csv")
      1 => {
        write_file("root/flagged.csv", bilals_flags)
        forbid("flagged.csv")
      }
      else => {
        write_file("root/typed.csv", bilals_flags)
        add_link("flagged.csv", to: "typed.csv")
      }
    }

    expect has_line(refile(each("", "--dry-run")), "moved Multan/Alipur/x -> Multan/Basti Nau/x")
  })
}

test "rulings that are typed into flagged.csv during a run are kept" with scenarios {
  with_tool(() => {
    for name in ["1", "2", "3"] { add_visit("D/a/{name}", "1", [on_grid(50, 5)]) }
    write_file("root/flagged.csv", sheet_header)
    process =
      start_slowly("--settle root/flagged.csv root map", until: () => has_folder("Multan/Alipur/1"))
    write_file("root/flagged.csv", bilals_flags)
    exit_code = process.wait_for_exit(1m)
    expect read_file("root/flagged.csv") == bilals_flags
    expect exit_code == 3 and process.stderr() == "refile: while saving the flags: {filled_in}\n"
    expect filed() == "Multan/Alipur/1, Multan/Alipur/2, Multan/Alipur/3"
  })
}
