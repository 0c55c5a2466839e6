import system
import ./boundaries
import ./samples { visit }

fn planned(found: [Visit]) -> List<Filing> {
  plan(found, Set.of(found.map(one => one.path())), boundaries.parse(samples.two_districts()))
}

fn destinations(found: [Visit]) -> Text {
  planned(found)
    .map(filing => if filing.action is :move(to, name) { "{to.path()}/{name}" } else { "-" })
    .join(", ")
}

test "a visit in the right village is kept" {
  expect planned([visit("Multan/Alipur/v", [(50, 5)])])[0].action == :keep
}

test "a visit is moved by its good readings" {
  filing = planned([visit("Multan/Alipur/v", [(50, 1), (350, 5), (351, 5), (300, 900)])])[0]
  expect filing.action == :move(Place { district: "Vehari", village: "Dera" }, "v")
  expect filing.discarded == 2
}

test "an impossible reading counts as a wild one" {
  expect planned([visit("D/a/v", [(50, 5), (350, -1)])])[0].discarded == 1
}

test "the right village under the wrong district is still wrong" {
  expect destinations([visit("Vehari/Alipur/v", [(50, 5)])]) == "Multan/Alipur/v"
}

test "a visit near a border is flagged, wherever it's filed" {
  path = each("Multan/Alipur/v", "Multan/Basti/v", "Vehari/Dera/v")
  expect planned([visit(path, [(99, 10)])])[0].action is :flag(:no_village(_, _, :crosses(_)))
  expect planned([visit(path, [(98, 1), (103, 1), (103, 1)])])[0].action is :flag(_)
}

test "a visit with no position is flagged" {
  expect planned([visit("D/a/v", [])])[0].action == :flag(:no_readings)
  expect planned([visit("D/a/v", [(50, 5), (350, 5)])])[0].action == :flag(:readings_disagree)
}

test "a name that's taken gets a number" {
  paths = ["D/a/v", "D/b/v", "Multan/Alipur/v", "Multan/Alipur/v~3"]
  found = List.filled_by(4, at => visit(paths[at], [(50, 5)], acres: at))
  expect destinations(found) == "Multan/Alipur/v~2, Multan/Alipur/v~4, -, -"
}

test "visits that share a name of any length get ones that differ, fit and lose no more than they must" {
  letter = each("x", "م", "€", "🌾", system.decode_file_name([0xe9]))
  width = system.raw_name_bytes(letter).size
  letters = each(4, 100, each(248..=255)) / width
  filings = planned(
    List.filled_by(11, at => visit("D/{at}/{letter.repeat(letters)}", [(50, 5)], acres: at))
  )
  for at, filing in filings {
    suffix = if at == 0 { "" } else { "~{at + 1}" }
    expect filing.action is :move(_, name)
      and name == letter.repeat(min(letters, (255 - suffix.size) / width)) + suffix
  }
}

test "two visits with one name can change places" {
  expect destinations([visit("Multan/Alipur/v", [(150, 5)]), visit("Multan/Basti/v", [(50, 5)])])
    == "Multan/Basti/v~2, Multan/Alipur/v"
}

type NearBorder = Int where 85 <= it <= 115
type Tenths = Int where -10 <= it <= 10
type Metres = Int where 0 <= it <= 120

test "a walk loses no reading, and is flagged if it's on both sides of a border" (
  midway: NearBorder,
  metres: Metres,
  strides: List<Tenths>,
) {
  // A reading this many steps away still agrees.
  reach = (100 + 2 * metres) * 100 / 963
  walk = strides.map(tenths => midway + tenths * reach / 10) + [midway]
  filing = planned([visit("Multan/Alipur/v", walk.map(x => (x, metres)))])[0]
  expect filing.discarded == 0
  if walk.any(x => x < 100) and walk.any(x => x >= 100) {
    // The district's own edge is 555.975 m to the north, and is looked at first.
    if filing.action is :flag(:no_district(circle, doubt)) {
      expect circle.radius > 555_975 and doubt is :crosses(_)
    } else {
      expect filing.action is :flag(:no_village(_, _, :crosses(_)))
    }
  }
}

test "a walk that's wide enough is flagged for its district's border" {
  walk = [112, 102, 51, 102, 119, 108, 85].map(x => (x, 114))
  expect planned([visit("Multan/Alipur/v", walk)])[0].action
    is :flag(:no_district(_, :crosses(["Multan"])))
}
