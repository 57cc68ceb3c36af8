// Estimates each piece's chance of surviving the next build, from its own history and its folder's.
part first_version/stubs

import server/store
import ./builds { Build, PiecePath }
import ./pieces { Digest, empty_digest }

const certain = 10_000

pub type Chance = Int where 0 <= it <= certain  // In hundredths of a percent.

// How something has fared from one build to the next. The latest comparison weighs `certain`, and
// each earlier one a tenth less than the one after it, since a game settles as its launch nears.
data Record { survived: Int = 0, compared: Int = 0 } where 0 <= survived <= compared <= 10 * certain

fn Record.after(self, share_survived: Chance) -> Record {
  Record { survived: @survived * 9 / 10 + share_survived, compared: @compared * 9 / 10 + certain }
}

// The share that survived, with `prior` counted as two more comparisons. So a short record says
// about what the prior does, and a long one mostly speaks for itself.
fn Record.estimate(self, prior: Chance) -> Chance {
  (@survived + 2 * prior) * certain / (@compared + 2 * certain)
}

data TrackedFile { digest: Digest, record: Record }

// The records of the latest build's files and folders.
pub type History { files: Map<PiecePath, TrackedFile> = Map(), folders: Map<Text, Record> = Map() }

pub History is store.Row

pub fn History.new() -> History { History {} }

pub spec fn History.has_piece(self, digest: Digest) -> Bool {
  any _, file in @files { file.digest == digest }
}

// Whether these bytes single out one file in the latest build and one in the next, so that those
// are the same file, whether or not it has moved. Bytes that are empty, or that several paths
// share, don't show which file is which.
spec fn History.is_traceable(self, digest: Digest, build: Build) -> Bool {
  digest != empty_digest
    and @files.values().count(file => file.digest == digest) == 1
    and build.entries.count(entry => entry.digest == digest) == 1
}

// Compares the next build with the latest.
pub fn History.after(self, build: Build) -> History {
  proved require build.has_distinct_paths()

  claim every digest: Digest {
    result.has_piece(digest) == build.entries.any(entry => entry.digest == digest)
  }

  // A file that can't be traced has no history but its path's, whatever else has or had its bytes.
  claim every entry in build.entries {
    if not @is_traceable(entry.digest, build) {
      result.files.get(entry.path)?.record == match @files.get(entry.path) {
        some(earlier) if earlier.digest == entry.digest => earlier.record.after(certain)
        some(replaced) => replaced.record.after(0)
        none => Record {}
      }
    }
  }

  // One that can be traced keeps its history, wherever it is now, and has survived.
  claim every entry in build.entries {
    every _, earlier in @files {
      if earlier.digest == entry.digest and @is_traceable(entry.digest, build) {
        result.files.get(entry.path)?.record == earlier.record.after(certain)
      }
    }
  }

  traced = @trace(build)
  files = @files_after(build, traced)
  folders = @folders_after(files, traced)
  History { files, folders }
}

// The records of the files that can be traced into the next build, by their bytes.
type Traced = Map<Digest, Record>

fn History.trace(self, build: Build) -> Traced {
  claim every digest: Digest { result.has(digest) == @is_traceable(digest, build) }
  claim every _, file in @files {
    if @is_traceable(file.digest, build) { result.get(file.digest) == file.record }
  }

  earlier = @files.values()
  before = count_by_digest(earlier.map(file => file.digest))
  after = count_by_digest(build.entries.map(entry => entry.digest))
  traceable = earlier.filter(it => {
    it.digest != empty_digest and before.get(it.digest) == 1 and after.get(it.digest) == 1
  })

  Map.of(traceable, file => (file.digest, file.record))
}

fn count_by_digest(digests: [Digest]) -> Map<Digest, Int> {
  claim every digest: Digest {
    (result.get(digest) else 0) == digests.count(it => it == digest)
  }

  var counts = Map<Digest, Int>()
  for digest in digests { counts.increment(digest) }
  counts
}

// Whether a file of either build is also in the other, given what that has at the file's path.
fn survives(digest: Digest, at_same_path: Digest?, traced: Traced) -> Bool {
  traced.has(digest) or at_same_path == digest
}

fn History.files_after(self, build: Build, traced: Traced) -> Map<PiecePath, TrackedFile> {
  Map.of(build.entries, entry => {
    earlier = @files.get(entry.path)
    outcome = if survives(entry.digest, earlier?.digest, traced) { certain } else { 0 }
    past = traced.get(entry.digest) else earlier?.record
    record = past.map(it => it.after(outcome)) else Record {}
    (entry.path, TrackedFile { digest: entry.digest, record })
  })
}

// A folder's files tend to change together, so all of them make one comparison.
fn History.folders_after(
  self,
  next: Map<PiecePath, TrackedFile>,
  traced: Traced,
) -> Map<Text, Record> {
  var outcomes = Map<Text, List<Bool>>()
  for path, file in @files {
    has_survived = survives(file.digest, next.get(path)?.digest, traced)
    outcomes.get_or_insert(folder_of(path), []).push(has_survived)
  }

  var folders = Map<Text, Record>()
  for path, _ in next { folders[folder_of(path)] = Record {} }
  for folder, record in @folders {
    if not folders.has(folder) { continue }
    survivals = outcomes.get(folder) else panic("a folder is only tracked while it has files")
    folders[folder] = record.after(survivals.count(it => it) * certain / survivals.size)
  }

  folders
}

fn folder_of(path: Str) -> Str { path[..path.find_last('/') else 0] }

pub data Estimate { path: PiecePath, digest: Digest, chance: Chance }

// Has an estimate for each file of the latest build, in the order of their paths.
pub fn History.estimates(self) -> List<Estimate> {
  claim every digest: Digest {
    @has_piece(digest) == result.any(estimate => estimate.digest == digest)
  }

  @files.map((path, file) => {
    folder = @folders.get(folder_of(path)) else panic("each file's folder is tracked")
    Estimate {
      path,
      digest: file.digest,
      chance: file.record.estimate(folder.estimate(certain / 2)),
    }
  })
}

pub fn percent(chance: Chance) -> Text { "{chance / 100}.{(chance % 100).zero_pad(2)}" }
