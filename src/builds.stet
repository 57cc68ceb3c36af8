// A build is a list of paths, and the piece that's at each one.
import ./pieces { Digest }

pub const max_build_entries = 50_000

pub type EntryCount = Int where 1 <= it <= max_build_entries
pub type BuildName = Text where is_build_name(it)
pub type PiecePath = Text where is_piece_path(it)

pub data Entry { path: PiecePath, digest: Digest, is_withheld: Bool }

// The entries are in the order of their paths, and no path comes twice.
pub data Build { entries: List<Entry> }

pub spec fn Build.has_distinct_paths(self) -> Bool { @entries.all_distinct(entry => entry.path) }

// Whether no file is where another needs a folder. A build that's already saved may break this.
pub spec fn Build.leaves_room_for_folders(self) -> Bool {
  every file in @entries {
    every other in @entries { not other.path.starts_with(file.path.bytes + ['/']) }
  }
}

// Returns none if two entries have the same path, or if one is at a folder of another.
pub fn Build.of(entries: [Entry]) -> Build? {
  claim if result is some(build) {
    is_permutation(build.entries, entries)
      and build.has_distinct_paths()
      and build.leaves_room_for_folders()
  }

  spec given = Build { entries }
  claim if given.has_distinct_paths() and given.leaves_room_for_folders() { result is not none }

  sorted = entries.sorted_by(entry => entry.path[..])
  for at in 1..sorted.size {
    if sorted[at - 1].path == sorted[at].path { return none }
  }

  if sorted.any(entry => has_folder(sorted, entry.path)) { return none }
  Build { entries: sorted }
}

// A folder's files needn't come right after its name, since "a.txt" is between "a" and "a/b".
fn has_folder(sorted: [Entry], folder: Str) -> Bool {
  proved require every later in 0..sorted.size {
    every earlier in 0..later { sorted[earlier].path <= sorted[later].path }
  }

  claim result == sorted.any(entry => entry.path.starts_with(folder.bytes + ['/']))

  prefix = "{folder}/"
  first = sorted.partition_point(entry => entry.path < prefix)
  sorted.get(first) is some(entry) and entry.path.starts_with(prefix)
}

fn is_build_name(text: Str) -> Bool { 1 <= text.size <= 64 and text.bytes.all(c => c is '!'..='~') }

// Phones make files at these paths, so none may lead out of the game's folder.
fn is_piece_path(text: Str) -> Bool {
  text.size <= 255
    and text.chars.all(c => c != '\\' and not c.is_unsafe_to_print() and Int(c) >= 0x20)
    and text.split('/').all(name => name != "" and name != "." and name != "..")
}

expect is_piece_path("maps/dark forest/été.bin")
expect not is_piece_path(each("", "/etc", "a//b", "a/", "../a", "a/./b", "a\\b", "a\tb", "a\rb"))
expect is_piece_path("a".repeat(255)) and not is_piece_path("a".repeat(256))
