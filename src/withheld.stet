// The pieces that mustn't be preloaded. A mark passes from a path to its bytes, and from those
// to every path that has them, so it isn't lost when later builds move the file, edit it or forget
// to mark it. Empty bytes can be withheld too, but they're no secret, so they pass no mark on.
import server/store
import ./builds { Build }
import ./pieces { Digest, empty_digest }

data Mark {}

pub type Withheld {
  paths: store.Table<Text, Mark> = store.Table(),
  digests: store.Table<Digest, Mark> = store.Table(),
}

pub Withheld is store.Tables { may edit }

pub fn Withheld.new() -> Withheld { Withheld {} }

pub fn Withheld.has(self, digest: Digest) -> Bool { @digests.has(digest) }

pub spec fn Withheld.has_path(self, path: Text) -> Bool { @paths.row(path) is not none }

pub fn Withheld.passes_mark(self, digest: Digest) -> Bool {
  digest != empty_digest and @has(digest)
}

pub fn Withheld.add_marks(edit self, build: Build) {
  // Whatever this build marks is withheld, and so are new bytes at a path that was marked before.
  claim every entry in build.entries {
    if entry.is_withheld or (old self).has_path(entry.path) { @has(entry.digest) }
  }

  // A path that the build marks, or that has a secret, is marked, so its next version is withheld.
  claim every entry in build.entries {
    if entry.is_withheld or @passes_mark(entry.digest) { @has_path(entry.path) }
  }

  // No other path is marked, and nothing else is withheld.
  claim every path: Text {
    if @has_path(path) and not (old self).has_path(path) {
      build.entries.any(it => it.path == path and (it.is_withheld or @passes_mark(it.digest)))
    }
  }

  claim every digest: Digest {
    if @has(digest) and not (old self).has(digest) {
      any entry in build.entries {
        entry.digest == digest and (entry.is_withheld or (old self).has_path(entry.path))
      }
    }
  }

  // A path has only one piece in a build, so the second loop leaves the first nothing more to do.
  for entry in build.entries {
    is_marked = entry.is_withheld or @paths.has(entry.path)
    if is_marked and not @has(entry.digest) { @digests.insert(entry.digest, Mark {}) }
  }

  for entry in build.entries {
    if entry.is_withheld or @passes_mark(entry.digest) { @mark_path(entry.path) }
  }
}

pub fn Withheld.mark_path(edit self, path: Text) {
  if not @paths.has(path) { @paths.insert(path, Mark {}) }
}

pub fn Withheld.keeps_marks_of(self, before: Withheld) -> Bool {
  @paths.all_old_rows(before.paths, _ => false)
    and @digests.all_old_rows(before.digests, _ => false)
}
