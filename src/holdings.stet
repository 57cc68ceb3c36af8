// What one phone has of one piece.
import ./pieces { Digest, PieceSize }

pub type PhoneId = distinct Int

pub type Stage =
  | sent       // The server has begun to send it, and the phone hasn't confirmed it.
  | held       // The phone has confirmed it.
  | withdrawn  // The phone is to delete it, and may have done so already.

// A row repeats its key, since the rule on totals is only shown the rows.
pub data Holding {
  phone: PhoneId,
  digest: Digest,
  size: PieceSize,
  stage: Stage,
  is_preload: Bool,  // Whether it was sent before release.
}

pub fn Holding.preloaded_bytes(self) -> PieceSize {
  if @stage is :held and @is_preload { @size } else { 0 }
}
