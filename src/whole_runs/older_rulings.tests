// An older ruling notices fewer edits to an impossible reading than one that's saved today.
import json
import server/scenarios { CommandResult, write_file }
import ../main { add_visit, events, example_map, refile, ruling_of, sheet_header, with_tool }

// The program saved this before a ruling covered the whole of an impossible reading.
const older_ruling = `{"checked_by":"Bilal","village_then":"Multan/Alipur","outline":"PpQ0WFY79cL0CtMtMO+JXogniEus8UILmh/uJ/edBU8=","readings":"ZfV28oJm6vzz1zJynkxYPCw5rDnYdLc2D6O27Hin7Mc="}`

const older_readings = `{"lat": 30.01, "lon": 71.7203, "accuracy_m": 5}, {"lat": null, "lon": null, "accuracy_m": 5, "time": "09:15"}, {"lat": 0, "lon": 0, "accuracy_m": 5}, [30.01, 71.72, 5]`

test "a ruling lapses when an impossible reading of any form is edited, and an older one stands"
    with scenarios {
  totals = """
    District  Acres before    Lost  Gained  Acres after
    Multan         15.0000  0.0000  0.0000      15.0000
    Total          15.0000  0.0000  0.0000      15.0000

    """
  with_tool(() => {
    write_file("map", example_map)
    add_visit("Multan/Alipur/earlier", "5", [older_readings])
    write_file("root/Multan/Alipur/earlier/ruling.json", older_ruling)
    add_visit("Multan/Alipur/list", "1", ["[30.01, 71.73, 5]"])
    add_visit("Multan/Alipur/named", "2", [
      `{"latitude": 30.01, "longitude": 71.71, "accuracy_m": 5}`,
    ])
    add_visit("Multan/Alipur/respaced", "3", [
      `{"latitude": 30.01, "longitude": 71.71}`,
      "[30.01, 71.71]",
    ])
    add_visit("Multan/Alipur/text", "4", [`"30.01,71.71,5"`])
    rows =
      ["list", "named", "respaced", "text"].map(name => "Multan,Alipur,{name},Multan,Alipur,Asma\n")
    write_file("sheet.csv", sheet_header + rows.join(""))
    expect refile("--settle sheet.csv") == CommandResult {
      exit_code: 0,
      stdout: """
        settled Multan/Alipur/list in Multan/Alipur, checked by Asma
        settled Multan/Alipur/named in Multan/Alipur, checked by Asma
        settled Multan/Alipur/respaced in Multan/Alipur, checked by Asma
        settled Multan/Alipur/text in Multan/Alipur, checked by Asma

        {totals}
        5 visits: 0 moved, 0 flagged, 5 already in place; 8 wild readings discarded

        """,
    }

    add_visit("Multan/Alipur/list", "1", ["[31.5, 74.3, 5]"])
    add_visit("Multan/Alipur/named", "2", [
      `{"latitude": 30.01, "longitude": 71.75, "accuracy_m": 5}`,
    ])
    add_visit("Multan/Alipur/respaced", "3", [
      "\{\n \"longitude\": 71.71,\n \"latitude\": 30.01\n}",
      "\n[\n 30.01,\n 71.71\n]",
    ])
    add_visit("Multan/Alipur/text", "4", [`"30.01,71.75,5"`])
    expect refile() == CommandResult {
      exit_code: 1,
      stdout: """
        flagged Multan/Alipur/list: its ruling is out of date
        flagged Multan/Alipur/named: its ruling is out of date
        flagged Multan/Alipur/text: its ruling is out of date

        {totals}
        5 visits: 0 moved, 3 flagged, 2 already in place; 8 wild readings discarded

        """,
    }
  })
}

test "an older ruling stands where it did, and lapses where it did" with scenarios {
  (part, replacement, stands) = each(
    (`"lat": 0, "lon": 0`, `"lon":0.0,"lat":0`, true),
    (`"lat": 30.01`, `"by": "Asma", "lat": 30.010`, true),
    ("09:15", "09:16", true),
    ("[30.01, 71.72, 5]", "[31.5, 74.3, 5]", true),
    ("71.7203", "71.7204", false),
    (`"lat": null`, `"lat": 91`, false),
    (", [30.01, 71.72, 5]", "", false),
  )

  with_tool(() => {
    write_file("map", example_map)
    add_visit("Multan/Alipur/v", "5", [older_readings.replace(part, replacement)])
    write_file("root/Multan/Alipur/v/ruling.json", older_ruling)
    expect events(refile())
      == if stands { "" } else { "flagged Multan/Alipur/v: its ruling is out of date" }

    // It also moves the visit, and is never rewritten.
    write_file("map", json.parse(example_map).json().replace("Alipur", "Renamed"))
    expect refile().exit_code == if stands { 0 } else { 1 }
    expect ruling_of(if stands { "Multan/Renamed/v" } else { "Multan/Alipur/v" }) == older_ruling
  })
}

test "an older ruling follows a renamed village after an edit to a time, but not to a latitude"
    with scenarios {
  with_tool(() => {
    write_file("map", json.parse(example_map).json().replace("Alipur", "Ali Abad"))
    add_visit("Multan/Alipur/new-lat", "1", [older_readings.replace(`"lat": null`, `"lat": 91`)])
    add_visit("Multan/Alipur/new-time", "2", [older_readings.replace("09:15", "09:16")])
    for name in ["new-lat", "new-time"] {
      write_file("root/Multan/Alipur/{name}/ruling.json", older_ruling)
    }

    expect refile() == CommandResult {
      exit_code: 1,
      stdout: """
        moved Multan/Alipur/new-time -> Multan/Ali Abad/new-time (checked by Bilal)
        flagged Multan/Alipur/new-lat: its ruling is out of date

        District  Acres before    Lost  Gained  Acres after
        Multan          3.0000  0.0000  0.0000       3.0000
        Total           3.0000  0.0000  0.0000       3.0000

        2 visits: 1 moved, 1 flagged, 0 already in place; 6 wild readings discarded

        """,
    }
  })
}
