// The names that an archive may use. The map's reader and the survey share these rules, so that no
// visit is moved to where a later run wouldn't look.

// This is at the archive's top, beside the districts.
pub const flags_file = "flagged.csv"

// The longest name that Linux allows a folder.
pub const max_name_bytes = 255

// Such folders belong to other programs, or to the file system.
pub fn is_ignored(name: Str) -> Bool {
  name.starts_with(".")
    or name is "lost+found" | "$RECYCLE.BIN" | "System Volume Information" | "@eaDir"
}

// The name is one level of a path, and a survey looks in a folder that has it.
pub spec fn is_counted(name: Str) -> Bool {
  name.size > 0 and not name.has('/') and not is_ignored(name)
}

// Canal colony villages have official names such as Chak 90/9/L.
pub fn village_folder(name: Str) -> Text { name.replace("/", "-") }

// Whether a district's or a village's folder may have this name.
pub fn is_place_name(name: Str) -> Bool {
  claim if result { is_counted(name) }

  0 < name.size <= max_name_bytes
    and not is_ignored(name)
    and not name.has('/')
    and not name.chars.any(c => c.is_unsafe_to_print())
}
