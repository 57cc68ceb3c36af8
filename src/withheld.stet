// The pieces that mustn't be preloaded. A mark sticks to both the path and the bytes, so it isn't
// lost when a later build edits the file, moves it or forgets to mark it.
import server/store
import ./builds { Build }
import ./pieces { Digest }

data Mark {}

pub type Withheld {
  paths: store.Table<Text, Mark> = store.Table(),
  digests: store.Table<Digest, Mark> = store.Table(),
}

pub Withheld is store.Tables { may edit }

pub fn Withheld.new() -> Withheld { Withheld {} }

pub fn Withheld.has(self, digest: Digest) -> Bool { @digests.has(digest) }

pub fn Withheld.add_marks(edit self, build: Build) {
  // Whatever this build marks is withheld, and so are new bytes at a path that was marked before.
  claim every entry in build.entries {
    if entry.is_withheld or (old @paths).has(entry.path) { @has(entry.digest) }
  }

  claim every entry in build.entries {
    if entry.is_withheld { @paths.has(entry.path) }
  }

  for at, entry in build.entries {
    invariant every path: Text {
      if (old @paths).has(path) { @paths.has(path) }
    }

    invariant every done in build.entries[..at] {
      if done.is_withheld or (old @paths).has(done.path) {
        @paths.has(done.path) and @has(done.digest)
      }
    }

    if entry.is_withheld and not @paths.has(entry.path) { @paths.insert(entry.path, Mark {}) }
    if @paths.has(entry.path) and not @has(entry.digest) { @digests.insert(entry.digest, Mark {}) }
  }
}

pub fn Withheld.keeps_marks_of(self, before: Withheld) -> Bool {
  @paths.all_old_rows(before.paths, _ => false)
    and @digests.all_old_rows(before.digests, _ => false)
}
