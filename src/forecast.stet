// Estimates each piece's chance of surviving the next build, from its own history and its folder's.
part first_version/stubs

import server/store
import ./builds { Build, PiecePath }
import ./pieces { Digest, empty_digest }

const certain = 10_000

pub type Chance = Int where 0 <= it <= certain  // In hundredths of a percent.

// How something has fared from one build to the next. The latest comparison weighs `certain`, and
// each earlier one a tenth less than the one after it, since a game settles as its launch nears.
data Record { survived: Int = 0, compared: Int = 0 } where 0 <= survived <= compared <= 10 * certain

fn Record.after(self, share_survived: Chance) -> Record {
  Record { survived: @survived * 9 / 10 + share_survived, compared: @compared * 9 / 10 + certain }
}

// The share that survived, with `prior` counted as two more comparisons. So a short record says
// about what the prior does, and a long one mostly speaks for itself.
fn Record.estimate(self, prior: Chance) -> Chance {
  (@survived + 2 * prior) * certain / (@compared + 2 * certain)
}

data TrackedFile { digest: Digest, record: Record }

// The records of the latest build's files and folders.
pub type History { files: Map<PiecePath, TrackedFile> = Map(), folders: Map<Text, Record> = Map() }

pub History is store.Row

pub fn History.new() -> History { History {} }

pub spec fn History.has_piece(self, digest: Digest) -> Bool {
  any _, file in @files { file.digest == digest }
}

// Whether the file with these bytes has moved in this build, if only to the path that it had.
spec fn History.has_moved(self, digest: Digest, build: Build) -> Bool {
  digest != empty_digest
    and @files.values().count(file => file.digest == digest) == 1
    and build.entries.count(entry => entry.digest == digest) == 1
}

// Compares the next build with the latest.
pub fn History.after(self, build: Build) -> History {
  proved require build.has_distinct_paths()

  claim every digest: Digest {
    result.has_piece(digest) == build.entries.any(entry => entry.digest == digest)
  }

  // A file that hasn't moved has no history but its path's, whatever else has or had its bytes.
  claim every entry in build.entries {
    if not @has_moved(entry.digest, build) {
      result.files.get(entry.path)?.record == match @files.get(entry.path) {
        some(earlier) if earlier.digest == entry.digest => earlier.record.after(certain)
        some(replaced) => replaced.record.after(0)
        none => Record {}
      }
    }
  }

  // One that has moved keeps its history, and has survived.
  claim every entry in build.entries {
    every _, earlier in @files {
      if earlier.digest == entry.digest and @has_moved(entry.digest, build) {
        result.files.get(entry.path)?.record == earlier.record.after(certain)
      }
    }
  }

  moves = @moves_in(build)
  files = @files_after(build, moves)
  folders = @folders_after(files, moves)
  History { files, folders }
}

// The records of the files that have moved, by their bytes. Bytes that are empty, or that several
// paths share, don't show which file is which.
fn History.moves_in(self, build: Build) -> Map<Digest, Record> {
  claim every digest: Digest { result.has(digest) == @has_moved(digest, build) }
  claim every _, file in @files {
    if @has_moved(file.digest, build) { result.get(file.digest) == file.record }
  }

  earlier = @files.values()
  before = count_by_digest(earlier.map(file => file.digest))
  after = count_by_digest(build.entries.map(entry => entry.digest))
  moved = earlier.filter(it => {
    it.digest != empty_digest and before.get(it.digest) == 1 and after.get(it.digest) == 1
  })

  Map.of(moved, file => (file.digest, file.record))
}

fn count_by_digest(digests: [Digest]) -> Map<Digest, Int> {
  claim every digest: Digest {
    (result.get(digest) else 0) == digests.count(it => it == digest)
  }

  var counts = Map<Digest, Int>()
  for digest in digests { counts.increment(digest) }
  counts
}

fn History.files_after(
  self,
  build: Build,
  moves: Map<Digest, Record>,
) -> Map<PiecePath, TrackedFile> {
  Map.of(build.entries, entry => {
    record = match (@files.get(entry.path), moves.get(entry.digest)) {
      (_, some(moved)) => moved.after(certain)
      (some(earlier), none) if earlier.digest == entry.digest => earlier.record.after(certain)
      (some(replaced), none) => replaced.record.after(0)
      (none, none) => Record {}
    }

    (entry.path, TrackedFile { digest: entry.digest, record })
  })
}

// A folder's files tend to change together, so all of them make one comparison.
fn History.folders_after(
  self,
  next: Map<PiecePath, TrackedFile>,
  moves: Map<Digest, Record>,
) -> Map<Text, Record> {
  var outcomes = Map<Text, List<Bool>>()
  for path, file in @files {
    has_survived = moves.has(file.digest) or next.get(path)?.digest == file.digest
    outcomes.get_or_insert(folder_of(path), []).push(has_survived)
  }

  var folders = Map<Text, Record>()
  for path, _ in next { folders[folder_of(path)] = Record {} }
  for folder, record in @folders {
    if not folders.has(folder) { continue }
    survivals = outcomes.get(folder) else panic("a folder is only tracked while it has files")
    folders[folder] = record.after(survivals.count(it => it) * certain / survivals.size)
  }

  folders
}

fn folder_of(path: Str) -> Str { path[..path.find_last('/') else 0] }

pub data Estimate { path: PiecePath, digest: Digest, chance: Chance }

// Has an estimate for each file of the latest build, in the order of their paths.
pub fn History.estimates(self) -> List<Estimate> {
  claim every digest: Digest {
    @has_piece(digest) == result.any(estimate => estimate.digest == digest)
  }

  @files.map((path, file) => {
    folder = @folders.get(folder_of(path)) else panic("each file's folder is tracked")
    Estimate {
      path,
      digest: file.digest,
      chance: file.record.estimate(folder.estimate(certain / 2)),
    }
  })
}

pub fn percent(chance: Chance) -> Text { "{chance / 100}.{(chance % 100).zero_pad(2)}" }
