// What the studio has published.
import server/store
import ./pieces { Digest, PieceSize }

pub type Catalog {
  // The pieces whose files are safely on disk.
  uploads: store.Table<Digest, PieceSize, store.OnDisk> = store.Table(),
}

pub Catalog is store.Tables { may edit }

pub fn Catalog.new() -> Catalog { Catalog {} }

pub fn Catalog.record_upload(edit self, digest: Digest, size: PieceSize) {
  @uploads.put(digest, size)
}
