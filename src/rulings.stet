// A person's word on where a visit belongs, and the village that it stands for on today's map.
import json { Json }
import ./fingerprints { Fingerprint }
import ./places { Place, Region }

// This is in the visit's folder, so it moves with the visit.
pub const ruling_file = "ruling.json"

// The village is known by its outline. `village_then` is only for a person who opens the file.
pub data Ruling {
  checked_by: Text,
  village_then: Text,
  outline: Fingerprint,
  readings: Fingerprint,
}

pub Ruling is Json { is_saved = true }

pub fn parse(source: [u8]) -> Ruling { json.decode_saved<Ruling>(source) }

pub fn Ruling.file_text(self) -> Text { "{json.pretty(json.encode(self))}\n" }

pub data Village { place: Place, outline: Fingerprint }

// A map's villages, by their outlines.
pub type Villages = Map<Fingerprint, List<Village>>

spec fn every_village(districts: [Region]) -> [Village] {
  districts.flat_map(district => district.parts.map(village => Village {
    place: Place { district: district.folder, village: village.folder },
    outline: fingerprints.of_outline(village.outline),
  }))
}

spec fn villages_with(districts: [Region], outline: Fingerprint) -> [Village] {
  every_village(districts).filter(village => village.outline == outline)
}

pub spec fn is_index_of(villages: Villages, districts: [Region]) -> Bool {
  every outline: Fingerprint {
    (villages.get(outline) else []) == villages_with(districts, outline)
  }
}

// The map has a village in this folder, with this outline.
pub spec fn has_outline(districts: [Region], place: Place, outline: Fingerprint) -> Bool {
  any district in districts {
    district.folder == place.district and any village in district.parts {
      village.folder == place.village and fingerprints.of_outline(village.outline) == outline
    }
  }
}

// The readings are those that were ruled on, and this is the one village with the ruled outline.
pub spec fn Ruling.stands_for(
  self,
  place: Place,
  readings: Fingerprint,
  districts: [Region],
) -> Bool {
  readings == @readings and villages_with(districts, @outline) is [only] and only.place == place
}

// Whatever it's called now, a ruling only stands for a village with the outline that was ruled on.
pub proof fn only_the_ruled_outline(
  ruling: Ruling,
  place: Place,
  readings: Fingerprint,
  districts: [Region],
) {
  require ruling.stands_for(place, readings, districts)
  claim has_outline(districts, place, ruling.outline)
}

// It never stands for one village while another has that outline.
pub proof fn no_other_has_the_outline(
  ruling: Ruling,
  place: Place,
  other: Place,
  readings: Fingerprint,
  districts: [Region],
) {
  require ruling.stands_for(place, readings, districts)
    and has_outline(districts, other, ruling.outline)
  claim other == place

  prove every_village(districts).has(Village { place: other, outline: ruling.outline })
}

pub fn by_outline(districts: [Region]) -> Villages {
  claim is_index_of(result, districts)

  villages = districts.flat_map(district => district.parts.map(village => Village {
    place: Place { district: district.folder, village: village.folder },
    outline: fingerprints.of_outline(village.outline),
  }))

  villages.group_by(village => village.outline)
}

// Returns the village that the visit belongs in, or none if the ruling is out of date.
pub fn Ruling.village(self, readings: Fingerprint, villages: Villages) -> Place? {
  if readings != @readings { return none }
  [only] = try villages.get(@outline) else return none
  only.place
}
