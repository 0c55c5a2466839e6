import file_details
import system { FakeDisk }

with Fs, Disk, FileInfo, FileControl = FakeDisk.new()

fn put(path: Str, contents: Str = `{"area_acres":2}`) { Fs.write_file("root/{path}", contents) }

fn surveyed() -> Survey { survey(io.Folder.open_to_read("root"), []) }

test "every folder in a village is a visit, even if it can't be read" {
  put("D/a/good/visit.json")
  put("D/a/good/photos/visit.json")
  put("D/a/torn/visit.json", `{"area_ac`)
  put("E/b/bare/photo.jpg")
  found = surveyed()
  expect found.visits.map(visit => "{visit.path()} {visit.area()}").join(", ")
    == "D/a/good 2.0000, D/a/torn 0.0000, E/b/bare 0.0000"
  expect found.visits[2].contents == :unreadable(:from_disk(:missing))
  expect found.place_folders.join(" ") == "D/a D E/b E"
}

test "loose files and hidden folders aren't visits, but their names are taken" {
  for path in [
    "notes", "D/notes", "D/a/notes", "D/a/.new/visit.json", ".git/a/b/c", "lost+found/a/b/c",
  ] {
    put(path)
  }

  found = surveyed()
  expect found.visits.is_empty() and found.skipped.is_empty()
  expect found.taken.keys().join(" ") == "D/a/.new D/a/notes"
}

test "links and visits at the wrong depth are reported" {
  put("D/a/real/visit.json")
  put("D/shallow/visit.json")
  file_details.make_symlink("real", "root/D/a/alias")
  file_details.make_symlink("D", "root/E")
  found = surveyed()
  expect found.visits.size == 1
  expect found.skipped.map(item => "{item.path} {item.why}").join(", ")
    == "E link, D/a/alias link, D/shallow/visit.json misplaced"
}

test "the folders inside a misplaced visit aren't taken for places, which could be removed" {
  put(each("visit.json", "stray/visit.json"))
  Fs.folders["root/stray/photos"] = true
  expect surveyed().place_folders.is_empty()
}

test "a village that can't be listed fails the survey" {
  put("D/a/one/visit.json")
  Fs.denied = ["root/D/a"]
  expect surveyed() fails io.Error { reason: :denied, .. }
}

test "a refusal writes its two numbers alike" {
  expect "{WrongFolder.few_records(1500, 2000)}".contains("from 1,500 of the 2,000 visits found")
}
