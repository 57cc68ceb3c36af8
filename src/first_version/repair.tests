import sha256

test "a withheld file that was moved under the first version stays withheld when it's edited" {
  var catalog = Catalog()
  for contents in [u8(1), 2] { catalog.record_upload([contents; 32], 10) }
  catalog.publish_intact("rc1", build_with("ending", 1, is_withheld: true))

  // That version kept one history, and didn't mark the path that withheld bytes were moved to.
  catalog.history.put(only_row, History().after(build_with("finale", 1)))
  catalog.withheld_history.remove(only_row)

  catalog.publish_intact("rc2", build_with("finale", 2))
  expect not catalog.wants([2; 32])
}

test "a stub that the first version withheld for being empty is a new file once it has bytes" {
  stub = Entry { path: "art/map", digest: sha256.sha256(""), is_withheld: false }
  ending = Entry { ..stub, path: "story/end", is_withheld: true }
  var catalog = Catalog()
  catalog.record_upload(stub.digest, 0)
  catalog.record_upload([1; 32], 10)
  catalog.publish_intact("rc1", Build { entries: [ending] })
  catalog.history.put(only_row, History().after(Build { entries: [stub, ending] }))
  catalog.withheld_history.remove(only_row)

  catalog.publish_intact("rc2", build_with("art/map", 1))
  expect catalog.wants([1; 32])
  expect catalog.estimates().map(estimate => estimate.chance) == [5_000]
}
