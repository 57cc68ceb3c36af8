// What one phone has of one piece.
import server/store
import ./pieces { Digest, PieceSize }

pub type PhoneId = distinct Int

pub type Stage =
  | sent       // The server has begun to send it, and the phone hasn't confirmed all of it.
  | held       // The phone has confirmed all of it.
  | withdrawn  // The phone is to delete it, and may have done so already.

// A row repeats its key, since the rule on totals is only shown the rows.
pub data Holding {
  phone: PhoneId,
  digest: Digest,
  size: PieceSize,
  stage: Stage,
  is_preload: Bool,            // Whether the last download began before release.
  sent_end: PieceSize,         // Where that download ends.
  count: PieceSize,            // How many of the first bytes the phone has confirmed.
  preloaded_bytes: PieceSize,  // How many of those are preloads.
} where preloaded_bytes <= count <= sent_end <= size and fits_stage(stage, count, size)

fn fits_stage(stage: Stage, count: Int, size: Int) -> Bool {
  match stage {
    :sent => count < size or size == 0
    :held => count == size
    :withdrawn => count == 0
  }
}

// The holding once the phone has confirmed its first `count` bytes.
pub fn Holding.confirmed_to(self, count: PieceSize) -> Holding {
  require @stage is not :withdrawn and count <= @sent_end

  // A download starts at the count, so any new bytes came in the last one.
  added = max(count - @count, 0)
  Holding {
    ..self,
    stage: if count == @size { :held } else { @stage },
    count: @count + added,
    preloaded_bytes: @preloaded_bytes + if @is_preload { added } else { 0 },
  }
}

// Whether this is the same download, with more of it confirmed.
pub fn Holding.only_confirms_more_of(self, earlier: Holding) -> Bool {
  @count > earlier.count and @sent_end == earlier.sent_end and @is_preload == earlier.is_preload
}

pub fn Holding.withdrawn(self) -> Holding {
  Holding { ..self, stage: :withdrawn, count: 0, preloaded_bytes: 0 }
}

// A row from when pieces were only sent and confirmed whole.
data HoldingV1 { phone: PhoneId, digest: Digest, size: PieceSize, stage: Stage, is_preload: Bool }

pub HoldingV1 is store.Row

pub Holding is store.Row {
  version = 2

  fn upgrade(take old: HoldingV1) -> Holding {
    count = if old.stage is :held { old.size } else { 0 }
    Holding {
      phone: old.phone,
      digest: old.digest,
      size: old.size,
      stage: old.stage,
      is_preload: old.is_preload,
      sent_end: old.size,
      count,
      preloaded_bytes: if old.is_preload { count } else { 0 },
    }
  }
}
