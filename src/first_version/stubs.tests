import sha256
import ../builds { Entry }

test "forgetting the stubs leaves the other files' chances as they were" {
  stub = Entry { path: "art/stub", digest: sha256.sha256(""), is_withheld: false }
  map = Entry { ..stub, path: "art/map", digest: sha256.sha256("trees") }
  build = Build { entries: [map, stub, Entry { ..stub, path: "ui/stub" }] }
  history = History().after(build).after(build)
  expect history.without_stubs().estimates() == history.estimates()[..1]
  expect history.without_stubs().after(build).estimates()[2].chance == 5_000
}
