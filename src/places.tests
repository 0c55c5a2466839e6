import ./geometry { Polygon, Ring }
import ./samples { at }

// A region that reaches from `west` to `east`, and from 0 to 100 north.
fn strip(name: Str, west: Int, east: Int, parts: [Region] = []) -> Region {
  shell = Ring([at(west, 0), at(east, 0), at(east, 100), at(west, 100)])
  Region { name, folder: name, outline: Outline { polygons: [Polygon { shell }] }, parts }
}

fn two_districts() -> List<Region> {
  [
    strip("West", 0, 20, [strip("a", 0, 10), strip("b", 10, 20)]),
    strip("East", 20, 40, [strip("c", 20, 30), strip("a", 30, 40)]),
  ]
}

fn around(x: Int, metres: Int) -> Circle { Circle { centre: at(x, 50), radius: metres * 1000 } }

fn inside(district: Str, village: Str) -> Location { :inside(Place { district, village }) }

test "a circle that's clear of every border is in a village" {
  expect locate(two_districts(), around(9, 9)) == inside("West", "a")
  expect locate(two_districts(), around(35, 9)) == inside("East", "a")
}

test "a circle that crosses a border is in none" {
  expect locate(two_districts(), around(9, 10)) == :no_village("West", :crosses(["a", "b"]))
  expect locate(two_districts(), around(21, 10)) == :no_district(:crosses(["West", "East"]))
  expect locate(two_districts(), around(each(-1, 1), 10)) == :no_district(:crosses(["West"]))
}

test "an exact point on a shared border is in one village" {
  expect locate(two_districts(), around(10, 0)) == inside("West", "b")
  expect locate(two_districts(), around(20, 0)) == inside("East", "c")
}

test "gaps and overlaps in the outlines aren't guessed at" {
  districts = [strip("West", 0, 40, [strip("a", 0, 20), strip("b", 10, 30)]), strip("East", 36, 50)]
  expect locate(districts, around(15, 1)) == :no_village("West", :overlap(["a", "b"]))
  expect locate(districts, around(33, 1)) == :no_village("West", :outside)
  expect locate(districts, around(38, 1)) == :no_district(:overlap(["West", "East"]))
  expect locate(districts, around(60, 1)) == :no_district(:outside)
}

test "a village ends at its district's border" {
  districts = [
    strip("West", 0, 20, [strip("a", 0, 25)]),
    strip("East", 20, 40, [strip("c", 20, 40)]),
  ]
  expect locate(districts, around(23, 1)) == inside("East", "c")
}
