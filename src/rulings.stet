// A person's word on where a visit belongs, and the village that it stands for on today's map.
import json { Json }
import ./fingerprints { Fingerprint }
import ./places { Place, Region }

// This is in the visit's folder, so it moves with the visit.
pub const ruling_file = "ruling.json"

// The village is known by its outline. `village_then` is only for a person who opens the file.
pub data Ruling {
  checked_by: Text,
  village_then: Text,
  outline: Fingerprint,
  readings: Fingerprint,
}

pub Ruling is Json { is_saved = true }

pub fn parse(source: [u8]) -> Ruling { json.decode_saved<Ruling>(source) }

pub fn Ruling.file_text(self) -> Text { "{json.pretty(json.encode(self))}\n" }

pub data Village { place: Place, outline: Fingerprint }

// A map's villages, by their outlines.
pub type Villages = Map<Fingerprint, List<Village>>

pub fn by_outline(districts: [Region]) -> Villages {
  villages = districts.flat_map(district => district.parts.map(village => Village {
    place: Place { district: district.name, village: village.name },
    outline: fingerprints.of_outline(village.outline),
  }))

  villages.group_by(village => village.outline)
}

// Returns the village that the visit belongs in, or none if the ruling is out of date.
pub fn Ruling.village(self, readings: Fingerprint, villages: Villages) -> Place? {
  if readings != @readings { return none }
  [only] = try villages.get(@outline) else return none
  only.place
}
