// The step of repair.stet that has to see inside a history.
part of forecast

// Forgets the empty files, and any folder that has no others.
pub fn History.without_stubs(self) -> History {
  claim if not @has_piece(empty_digest) { identical(result, self) }

  if not @files.any((_, file) => file.digest == empty_digest) { return self }
  var history = copy self
  history.files.retain((_, file) => file.digest != empty_digest)
  folders = Set.of(history.files.map((path, _) => Text(folder_of(path))))
  history.folders.retain((folder, _) => folders.has(folder))
  history
}
