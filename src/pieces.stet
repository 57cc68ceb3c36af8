// A piece is one file of a game, known by the SHA-256 of its bytes.
import codec
import sha256

pub const max_piece_size = 1 << 30

pub type Digest = [u8; 32]
pub type PieceSize = Int where 0 <= it <= max_piece_size
pub type PartSize = Int where 1 <= it <= max_piece_size

pub const empty_digest: Digest = sha256.sha256("")

pub data Piece { digest: Digest, size: PieceSize }

// How large some pieces' files were found to be on the disk. A piece with no file is left out.
pub type FileSizes = Map<Digest, Int>

// Some of a piece's bytes, or all of them.
pub data Part { piece: Piece, offset: PieceSize, length: PieceSize }

// What's left of the piece after its first `count` bytes.
pub fn Piece.after(self, count: PieceSize) -> Part {
  Part { piece: self, offset: count, length: @size - count }
}

pub fn Piece.whole(self) -> Part { @after(0) }

// The bytes of a piece that a phone asks for. They may not all be there.
pub data Span { offset: PieceSize, length: PartSize }

pub fn parse_digest(text: Str) -> Digest? {
  bytes = try codec.from_hex(text)
  if bytes.size != 32 { return none }
  var digest: Digest = [0; 32]
  for at, byte in bytes { digest[at] = byte }
  digest
}
