// The pieces' bytes, each in a file that's named after its digest.
import codec
import io
import sha256 { Sha256 }
import server/listener
import ./builds { Build }
import ./catalog { Catalog }
import ./fleet { Delivery }
import ./pieces { Digest, FileSizes, PieceSize }
import ./refusal { Refusal }
import ./state { database }

const chunk_size = 64 << 10

pub type PieceFiles { folder: Path }

// Call this once the store is open, since that shows that no other server is using the folder.
pub fn PieceFiles.open(folder: Path) -> PieceFiles {
  io.make_folders(folder)

  // A crash during an upload leaves its draft behind, which may be as large as the piece.
  for name in io.list_names(folder) {
    if name.ends_with(".saving~") { io.remove("{folder}/{name}") }
  }

  PieceFiles { folder }
}

fn PieceFiles.path_of(self, digest: Digest) -> Path { "{@folder}/{codec.hex(digest)}" }

// Reads a piece from the connection, and saves it only if its bytes match the digest.
pub fn PieceFiles.receive(
  self,
  edit connection: listener.Connection,
  digest: Digest,
  size: PieceSize,
) {
  // A PUT mends a lost piece, even if the folder went with it.
  if not io.exists(@folder) { io.make_folders(@folder) }

  io.save_with(@path_of(digest), add => {
    var hash = Sha256.new()
    while hash.size() < size {
      chunk = connection.read_some(min(size - hash.size(), chunk_size))
      hash.add(chunk)
      add(chunk)
    }

    if hash.digest() != digest { fail Refusal.mismatch }
  })
}

pub fn PieceFiles.measure(self, build: Build) -> FileSizes {
  var sizes: FileSizes = Map()
  for entry in build.entries {
    if sizes.has(entry.digest) { continue }
    stat = io.stat(@path_of(entry.digest)) else continue
    if stat.kind is :file { sizes[entry.digest] = stat.size }
  }

  sizes
}

// A piece whose file is open, and has the right size.
pub type OpenPiece { digest: Digest, file: io.File }

pub fn PieceFiles.open_piece(self, digest: Digest, size: PieceSize) -> OpenPiece {
  file = io.open(@path_of(digest))
  if file.size() != size { fail file.error(:changed) }
  OpenPiece { digest, file }
}

// Sends "OK", the delivery's length, and then its bytes for as long as phones should have them.
pub fn OpenPiece.send(self, edit connection: listener.Connection, delivery: Delivery) {
  require delivery.digest == @digest

  // A write may wait for the phone, so between one and the next, the catalog is asked again.
  claim before listener.Connection.send(_, _) {
    after listener.Connection.send(_, _) returned _ {
      Catalog.wants(digest: delivery.digest) returned true
    }
  }

  connection.send("OK {delivery.length}\n")

  // From here on, an error line would be taken for part of the piece, so the connection is reset.
  @file.read_with(at: delivery.offset, max_bytes: delivery.length, chunk => {
    if not database.state().catalog.wants(delivery.digest) { fail listener.EndReason.aborted }
    connection.send(chunk)
  }) catch io.Error(e) {
    Log.line("can't read a piece: {e}")
    fail listener.EndReason.aborted
  }
}
