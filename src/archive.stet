// The tree of visits on disk, which is laid out as DISTRICT/VILLAGE/VISIT. Surveyors fill it, so no
// link in it is followed.
import io
import json
import system
import ./layout { is_counted, is_ignored }
import ./older_rulings
import ./places { Place, Region }
import ./rulings { ruling_file }
import ./visits { Contents, RulingFile, Visit, record_file }

// Every path in a survey starts below the archive's top.
pub data Survey {
  visits: List<Visit> = [],
  // The district and village folders, with each district after its villages.
  place_folders: List<Text> = [],
  // Every name in the village folders, whether or not it's a visit.
  taken: Set<Text> = Set(),
  // Things that look as if they hold a visit, but aren't treated as one.
  skipped: List<Skipped> = [],
}

pub data Skipped { path: Text, why: Oddity }

pub table Oddity | message: Str {
  link           | "links aren't followed"
  misplaced      | "a visit has to be in DISTRICT/VILLAGE/VISIT"
  not_entered    | "it looks like one visit, so the folders in it aren't counted or moved"
}

// What was found in a folder that isn't taken for an archive.
pub type WrongFolder = no_visits | few_records(lacking: Int, found: Int)

WrongFolder is Shown {
  fn text(self) -> LogLine {
    why: LogLine = match self {
      :no_visits => "no visits were found"
      :few_records(lacking, found) => {
        share = "{lacking.with_commas()} of the {found.with_noun("visit", "visits")}"
        "visit.json is missing from {system.unquoted_line(share)} found"
      }
    }

    "this doesn't look like an archive, since {why}. Visits belong in DISTRICT/VILLAGE/VISIT"
  }
}

fn join(folder: Str, name: Str) -> Text {
  if folder.is_empty() { name } else { "{folder}/{name}" }
}

// Returns the names of the folders among the entries, and notes any oddities.
fn Survey.folders_among(edit self, folder: Str, entries: [io.Entry]) -> List<Text> {
  claim every entry in entries {
    if entry.stat.kind is :folder and is_counted(entry.name) { result.has(entry.name) }
  }

  claim every name in result { not is_ignored(name) }

  var names = List<Text>()
  for entry in entries {
    if is_ignored(entry.name) { continue }
    if entry.stat.kind is :folder {
      names.push(entry.name)
    } else if entry.stat.kind is :link {
      @skipped.push(Skipped { path: join(folder, entry.name), why: :link })
    } else if entry.name == record_file {
      @skipped.push(Skipped { path: join(folder, entry.name), why: :misplaced })
    }
  }

  names
}

// Returns the names of the folders in a district's or a village's folder, or none if it's really a
// visit at the wrong depth. Only the map can tell such a visit from a place with a loose record.
fn Survey.folders_in_place(
  edit self,
  path: Str,
  entries: [io.Entry],
  districts: [Region],
) -> List<Text>? {
  claim if places.is_on_map(districts, path) { result is not none }
  claim if result is some(names) {
    every name in names { not is_ignored(name) }
  }

  names = @folders_among(path, entries)
  if not holds_record(entries) or places.is_on_map(districts, path) { return names }
  if not names.is_empty() { @skipped.push(Skipped { path, why: :not_entered }) }
  none
}

fn holds_record(entries: [io.Entry]) -> Bool {
  entries.any(entry => entry.name == record_file and entry.stat.kind is not :folder)
}

fn read_ruling(above: io.Folder, visit: Str) -> RulingFile {
  source = above.read("{visit}/{ruling_file}", max_bytes: json.max_size) catch e {
    return if e.reason is :missing { :absent } else { :unreadable(:from_disk(e.reason)) }
  }

  ruling = rulings.parse(source) catch e { return :unreadable(:damaged("{e}")) }
  :present(Frozen.of(ruling))
}

// `visit` is the path of the visit's folder, from `above`.
pub fn read_contents(above: io.Folder, visit: Str) -> Contents {
  source = above.read("{visit}/{record_file}", max_bytes: json.max_size) catch e {
    return :unreadable(:from_disk(e.reason))
  }

  document = json.parse(source) catch e { return :unreadable(:damaged("{e}")) }
  record = visits.read_record(document.root()) catch e { return :unreadable(:damaged("{e}")) }
  ruling = older_rulings.as_if_saved_today(read_ruling(above, visit), record, document.root())
  :record(record, ruling)
}

fn Survey.add_village(edit self, root: io.Folder, place: Place, districts: [Region]) {
  path = place.path()
  village = root.subfolder(path)
  entries = village.list()
  names = @folders_in_place(path, entries, districts) else return
  for entry in entries { @taken.add(join(path, entry.name)) }
  for name in names {
    @visits.push(Visit { place, name, contents: read_contents(village, name) })
  }

  @place_folders.push(path)
}

// The visit isn't in an ignored folder at any level, and isn't one itself.
spec fn is_in_view(visit: Visit) -> Bool {
  not is_ignored(visit.place.district)
    and not is_ignored(visit.place.village)
    and not is_ignored(visit.name)
}

// Fails if a district or a village can't be listed, since its visits couldn't be counted.
pub fn survey(root: io.Folder, districts: [Region]) -> Survey {
  claim if succeeds {
    every visit in result.visits { is_in_view(visit) }
  }

  var found = Survey {}
  top = root.list()
  for district in found.folders_among("", top) {
    villages = found.folders_in_place(district, root.list(district), districts) else continue
    for village in villages {
      found.add_village(root, Place { district, village }, districts)
    }

    found.place_folders.push(district)
  }

  // If the archive itself is a visit, its folders only look like places, and aren't ours to remove.
  if holds_record(top) { found.place_folders.clear() }
  found
}

// Surveys the folder that a run was given, and fails if it doesn't look like an archive. An empty
// one doesn't, since that's how an unmounted disk looks.
pub fn checked_survey(root: io.Folder, districts: [Region]) -> Survey {
  found = survey(root, districts)
  if found.visits.is_empty() { fail WrongFolder.no_visits }
  lacking = found.visits.count(visit => visit.lacks_record())
  if 2 * lacking > found.visits.size { fail WrongFolder.few_records(lacking, found.visits.size) }
  found
}
