// Finds the district and the village that a position is in.
import ./geometry { Circle, Outline, Point }
import ./layout { is_counted }

// The names of a village's folder, and of the district's folder that it's in.
pub data Place { district: Text, village: Text }

pub fn Place.path(self) -> Text { "{@district}/{@village}" }

// A district, whose parts are its villages, or a village, which has none. `name` is spelled as the
// map has it, and may have slashes, so paths are made from `folder`.
pub data Region { name: Text, folder: Text, outline: Outline, parts: List<Region> = [] }

// A survey would look in the folder of each district and village.
pub spec fn are_all_counted(districts: [Region]) -> Bool {
  every district in districts {
    is_counted(district.folder) and every village in district.parts { is_counted(village.folder) }
  }
}

// A district's folder has its name, and a village's has a hyphen in place of each slash.
pub spec fn are_folders_named_right(districts: [Region]) -> Bool {
  every district in districts {
    district.folder == district.name
      and every village in district.parts { village.folder == village.name.replace("/", "-") }
  }
}

pub spec fn have_own_folders(regions: [Region]) -> Bool {
  every j in 0..regions.size {
    every i in 0..j { regions[i].folder != regions[j].folder }
  }
}

// Whether the path, from the archive's top, is that of one of these districts or their villages.
pub fn is_on_map(districts: [Region], path: Str) -> Bool {
  (first, rest) = path.cut('/')
  district = districts.first_where(region => region.folder == first) else return false
  name = rest else return true
  district.parts.any(village => village.folder == name)
}

// The village may be spelled as the map has it, or as its folder does.
pub fn find_village(districts: [Region], district: Str, village: Str) -> read Region? {
  within = try districts.first_where(region => region.folder == district)
  within.parts.first_where(region => region.name == village or region.folder == village)
}

// Why a position can't be given to one of some regions. The lists hold the regions' names.
pub type Doubt = crosses(List<Text>) | outside | overlap(List<Text>)

pub type Location = inside(Place) | no_district(Doubt) | no_village(district: Text, Doubt)

// No border of any of the regions cuts the circle, and its centre is in this one alone.
spec fn holds_alone(regions: [Region], at: Int, circle: Circle) -> Bool {
  0 <= at < regions.size and every other in 0..regions.size {
    not regions[other].outline.cuts(circle)
      and regions[other].outline.contains(circle.centre) == (other == at)
  }
}

pub spec fn is_wholly_in(districts: [Region], place: Place, circle: Circle) -> Bool {
  any d in 0..districts.size {
    districts[d].folder == place.district
      and holds_alone(districts, d, circle)
      and any v in 0..districts[d].parts.size {
        districts[d].parts[v].folder == place.village and holds_alone(districts[d].parts, v, circle)
      }
  }
}

// Returns the index of the one region that holds the whole circle.
fn sole_holder(regions: [Region], circle: Circle) -> Size {
  claim if succeeds { holds_alone(regions, result, circle) }
  claim every at in 0..regions.size {
    if holds_alone(regions, at, circle) { succeeds and result == at }
  }

  crossed =
    regions.filter_map(region => if region.outline.cuts(circle) { some(region.name) } else { none })
  if not crossed.is_empty() { fail Doubt.crosses(crossed) }

  at = regions.find_where(region => region.outline.contains(circle.centre)) else fail Doubt.outside
  for other in regions[at + 1..] {
    if other.outline.contains(circle.centre) { fail Doubt.overlap([regions[at].name, other.name]) }
  }

  at
}

// The district is found first, so any part of a village that's outside its district doesn't count.
pub fn locate(districts: [Region], circle: Circle) -> Location {
  claim if result is :inside(place) { is_wholly_in(districts, place, circle) }
  claim every place: Place {
    if is_wholly_in(districts, place, circle) { result == :inside(place) }
  }

  district_at = sole_holder(districts, circle) catch doubt { return :no_district(doubt) }
  district = districts[district_at]
  village_at = sole_holder(district.parts, circle) catch doubt {
    return :no_village(district.name, doubt)
  }

  :inside(Place { district: district.folder, village: district.parts[village_at].folder })
}

// A visit isn't given to a village if, for all that its circle says, it may have been somewhere
// else. An exact reading from anywhere in the circle would be in that same village.
pub proof fn whole_circle_is_in_its_village(
  districts: [Region],
  place: Place,
  circle: Circle,
  point: Point,
) {
  require is_wholly_in(districts, place, circle) and circle.surrounds(point)

  spec exact = Circle { centre: point, radius: 0 }
  claim is_wholly_in(districts, place, exact)

  prove every d in 0..districts.size {
    if holds_alone(districts, d, circle) { holds_alone(districts, d, exact) }
  } by {
    holds_each_point(districts, d, circle, point)
  }
}

proof fn holds_each_point(regions: [Region], at: Int, circle: Circle, point: Point) {
  require holds_alone(regions, at, circle) and circle.surrounds(point)
  claim holds_alone(regions, at, Circle { centre: point, radius: 0 })

  prove every region in regions {
    region.outline.contains(point) == region.outline.contains(circle.centre)
  } by {
    geometry.uncut_circle_is_on_one_side(region.outline, circle, point)
  }
}
