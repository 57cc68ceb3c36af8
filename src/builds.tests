// "a.b" sorts between "a" and "a/b", "a0" just after them, and "A" differs from "a" only in case.
const names = ["a", "a.b", "a0", "A"]

type NameNumber = Int where 0 <= it < 4
data File { folders: [NameNumber?; 2], name: NameNumber, is_withheld: Bool }

fn File.path(self) -> Text {
  (@folders.filter_map(folder => names[try folder]) + [names[@name]]).join("/")
}

// Makes each file in turn, and the folders that it's in, as a phone would.
fn can_install(paths: [Text]) -> Bool {
  var files = Set<Text>(), folders = Set<Text>()
  for path in paths {
    for at, byte in path.bytes {
      if byte != '/' { continue }
      if files.has(path[..at]) { return false }
      folders.add(path[..at])
    }

    if folders.has(path) or not files.add(path) { return false }
  }

  true
}

test "a build is accepted exactly when a phone could install it" (slots: [File?; 6]) {
  files = slots.filter_map(slot => slot)
  entries = files.map(it => Entry { path: it.path(), digest: [0; 32], is_withheld: it.is_withheld })
  expect (Build.of(entries) is not none) == can_install(files.map(it => it.path()))
}
