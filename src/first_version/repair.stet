// Repairs data that the first version saved. That version kept the withheld files in the open
// history, and didn't mark a path that a secret was moved to. Later versions leave nothing withheld
// in that history, so the repair doesn't change their data.
//
// It's made as the next build is accepted, and not at startup, since FORECAST lists the saved files
// until then.
part of catalog

// What a saved catalog will have once it's repaired. Claims use this, so that they hold for any
// version's data.
spec data Repaired { saved: Catalog }

// Each secret's path gets marked, so that a file which replaces it is withheld.
spec fn Repaired.has_mark_at(self, path: Text) -> Bool {
  @saved.withheld.has_path(path) or any file in @saved.open_history().estimates() {
    file.path == path and @saved.is_secret(file.digest)
  }
}

// Withheld stubs are forgotten, so that they open as new files.
spec fn Repaired.open_history(self) -> History {
  history = @saved.open_history()
  if @saved.withheld.has(empty_digest) { history.without_stubs() } else { history }
}

fn Catalog.repair_first_version(edit self) {
  spec repaired = Repaired { saved: old self }
  claim every path: Text { @withheld.has_path(path) == repaired.has_mark_at(path) }
  claim identical(@open_history(), repaired.open_history())

  // Nothing else changes.
  claim every digest: Digest { @withheld.has(digest) == (old @withheld).has(digest) }
  claim identical(self, Catalog { ..old self, withheld: @withheld, history: @history })

  files = @history.read(only_row, history => history.estimates()) else return
  for at, file in files {
    invariant every path: Text {
      @withheld.has_path(path)
        == ((old @withheld).has_path(path)
          or files[..at].any(done => done.path == path and @is_secret(done.digest)))
    }

    if @withheld.passes_mark(file.digest) { @withheld.mark_path(file.path) }
  }

  if @withheld.has(empty_digest) {
    _ = @history.update(only_row, history => { history = history.without_stubs() })
  }
}
