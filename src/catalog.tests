import sha256
import ./builds { PiecePath }

// A build of one file, whose contents are one byte.
fn build_with(path: PiecePath, contents: u8, is_withheld: Bool = false) -> Build {
  Build { entries: [Entry { path, digest: [contents; 32], is_withheld }] }
}

// What's on a disk that has lost none of the build's pieces.
fn Catalog.intact_sizes(self, build: Build) -> FileSizes {
  Map.of(build.entries, it => (it.digest, Int(@uploads.get(it.digest) else panic("not uploaded"))))
}

fn Catalog.publish_intact(edit self, name: BuildName, build: Build) {
  @publish(name, build, @intact_sizes(build))
}

test "a saved build that has a file and a folder of one name can still be read and released" {
  entries = build_with("a", 1).entries + build_with("a/b", 1).entries
  var catalog = Catalog()
  catalog.record_upload([1; 32], 10)
  catalog.builds.insert("rc1", Build { entries })
  catalog.release("rc1", catalog.intact_sizes(Build { entries }))
  expect catalog.final_build().entries == entries
}

// A file has this many bytes. With so few sizes, files are often empty or the same.
type FileSize = Int where 0 <= it <= 3
type PathNumber = Int where 0 <= it < 3
data Candidate { sizes: [FileSize; 3], marked: PathNumber? }

fn digest_of(size: FileSize) -> Digest { sha256.sha256("x".repeat(size)) }

test "a stub costs no file its preloading, and a marked path is never preloaded" (
  candidates: [Candidate; 4],
) {
  var catalog = Catalog(), marked_paths = Set<Text>()
  for size in 0..=3 { catalog.record_upload(digest_of(size), size) }

  // This one gets the same builds, but without the empty files that aren't marked.
  var without_stubs = copy catalog
  for number, candidate in candidates {
    var entries = List<Entry>()
    for at, size in candidate.sizes {
      entries.push(Entry {
        path: "{at}",
        digest: digest_of(size),
        is_withheld: candidate.marked == at,
      })
    }

    catalog.publish_intact("rc{number}", Build { entries })
    without_stubs.publish_intact("rc{number}", Build {
      entries: entries.filter(entry => entry.is_withheld or entry.digest != digest_of(0)),
    })

    for size in 1..=3 {
      expect catalog.wants(digest_of(size)) == without_stubs.wants(digest_of(size))
    }

    for entry in entries {
      if entry.is_withheld { marked_paths.add(entry.path) }
      if marked_paths.has(entry.path) { expect not catalog.wants(entry.digest) }
    }
  }
}
