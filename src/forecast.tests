import sha256
import ./builds { Entry }

// Returns each path's chance after these builds. A build's files are written as "path=contents".
fn chances(candidates: [Str]) -> Map<Text, Chance> {
  var history = History()
  for files in candidates {
    entries = files.words().map(file => {
      (path, contents) = file.cut('=')
      Entry { path, digest: sha256.sha256(contents else ""), is_withheld: false }
    })

    history = history.after(Build.of(entries) else panic("a path comes twice"))
  }

  Map.of(history.estimates(), estimate => (Text(estimate.path), estimate.chance))
}

test "with nothing to compare, a piece has an even chance" {
  expect chances(["a=1 maps/b=2"]).values() == [5_000, 5_000]
}

test "one comparison gives the chances that were worked out by hand" {
  // Half of the folder survived, so its chance is (0.5 + 2 * 0.5) / 3.
  found = chances(["f/kept=1 f/edited=2", "f/kept=1 f/edited=3 f/added=4"])
  expect found["f/kept"] == 6_666    // (1 + 2 * 0.5) / 3
  expect found["f/edited"] == 3_333  // (0 + 2 * 0.5) / 3
  expect found["f/added"] == 5_000
}

test "a new piece takes its chance from its folder" {
  found = chances(["art/a=a code/a=1", "art/a=a code/a=2", "art/a=a art/new=n code/a=3 code/new=m"])
  expect found["art/new"] > 7_000 and found["code/new"] < 3_000
}

test "of two pieces that never changed, the one in the calmer folder is steadier" {
  found = chances(["art/a=a art/b=b ui/a=c ui/b=1", "art/a=a art/b=b ui/a=c ui/b=2"])
  expect found["art/a"] > found["ui/a"]
}

test "a deleted file counts against its folder" {
  found = chances(["art/a=a ui/a=b ui/gone=c", "art/a=a ui/a=b"])
  expect found["art/a"] > found["ui/a"]
}

test "a recent change counts for more than an old one" {
  found = chances(["early=1 late=a", "early=2 late=a", "early=2 late=a", "early=2 late=b"])
  expect found["early"] > found["late"]
}

test "a renamed file keeps its history" {
  expect chances(["a=1", "a=1", "b=1"])["b"] == chances(["a=1", "a=1", "a=1"])["a"]
}

test "replacing one copy of a placeholder is a change" {
  found = chances(["a=blank b=blank", "a=blank b=art"])
  expect found["b"] < found["a"]
}

test "empty bytes carry no history from one path to another" {
  found =
    chances(["art/map=m code/main=c1", "art/map=m code/main=", "art/map=m art/new= code/main=c3"])
  expect found.values() == [8_684, 7_435, 1_314]
}

test "files keep their histories through a swap and a rename" {
  found = chances(["f/a=A f/b=1 g/c=C", "f/a=A f/b=2 g/c=C", "f/a=2 f/b=A g/d=C"])
  expect found.values() == [5_785, 8_093, 8_684]
}

test "a copy of a file has the history of a new one" {
  found =
    chances(["art/a=A code/main=c1", "art/a=A code/main=c2", "art/a=A code/copy=A code/main=c3"])
  expect found.values() == [8_684, 2_564, 1_314]
}

test "a file that has a twin loses its history when it moves" {
  expect chances(["f/a=A f/b=A", "f/a=A f/b=A", "f/a=A f/c=A"]).values() == [8_027, 6_153]
}

test "a thousand builds leave no chance at 0 or 100 percent" {
  texts = List.filled_by(1_000, n => "art/a=a code/a={n}")
  found = chances(texts.map(text => text[..]))
  expect 9_800 < found["art/a"] < certain and 0 < found["code/a"] < 200
}

test "surviving a build is always better than changing in it" (record: Record, folder: Chance) {
  expect record.after(certain).estimate(folder) > record.after(0).estimate(folder)
}

expect percent(705) == "7.05"

// ## A plain model, written from README.md

// With so few, files often share their bytes, move and swap.
const few_paths = ["f/a", "f/b", "f/c", "g/a", "g/b"]
const few_contents = ["", "p", "q", "r", "s"]

type Slot = Int where 0 <= it < 5

// What's at each of the paths, if anything.
type Candidate = [Slot?; 5]

fn text_of(candidate: Candidate) -> Text {
  var text = ""
  for at, slot in candidate {
    if slot is some(contents) { text.add("{few_paths[at]}={few_contents[contents]} ") }
  }

  text
}

fn is_traceable(contents: Slot?, before: Candidate, after: Candidate) -> Bool {
  contents is some(it)
    and few_contents[it] != ""
    and [before, after].all(build => build.count(other => other == contents) == 1)
}

// The outcomes of the file at this path of the last build, oldest first.
fn file_outcomes(builds: [Candidate], at: Int) -> List<Int> {
  [before, after] = builds.last_items(2) else return []
  var from = at
  if is_traceable(after[at], before, after) {
    from = before.find(after[at]) else panic("it was there")
  }

  if before[from] is none { return [] }

  outcome = if before[from] == after[at] { 10_000 } else { 0 }
  file_outcomes(builds[..builds.size - 1], from) + [outcome]
}

fn folder_outcomes(builds: [Candidate], folder: Str) -> List<Int> {
  [before, after] = builds.last_items(2) else return []
  files = [0, 1, 2, 3, 4].filter(at => few_paths[at].starts_with(folder) and before[at] is not none)
  if files.is_empty() { return [] }

  survivors = files.count(at => before[at] == after[at] or is_traceable(before[at], before, after))
  folder_outcomes(builds[..builds.size - 1], folder) + [survivors * 10_000 / files.size]
}

fn chance_from(outcomes: [Int], prior: Int) -> Int {
  var survived = 0, compared = 0
  for outcome in outcomes {
    survived = survived * 9 / 10 + outcome
    compared = compared * 9 / 10 + 10_000
  }

  (survived + 2 * prior) * 10_000 / (compared + 20_000)
}

test "each chance comes from what happened to that file and its folder" (builds: [Candidate; 4]) {
  texts = builds.map(build => text_of(build))
  for last, build in builds {
    found = chances(texts[..last + 1].map(text => text[..]))
    for at, path in few_paths {
      if build[at] is none { continue }
      prior = chance_from(folder_outcomes(builds[..last + 1], path[..2]), 5_000)
      expect found[path] == chance_from(file_outcomes(builds[..last + 1], at), prior)
    }
  }
}
