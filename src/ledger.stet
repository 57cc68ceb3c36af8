// Counts preloaded bytes, for one phone or for all of them, and says how many were wasted.

// Millions of phones can together pass what a Size holds.
pub type ByteCount = Int where it >= 0

pub data Ledger {
  confirmed: ByteCount = 0,  // All the preloaded bytes that were ever confirmed.
  discarded: ByteCount = 0,  // Those that have since been withdrawn or dropped.
}

// The preloaded bytes that are still on record, whether their pieces are held or only begun.
pub fn Ledger.kept(self) -> Int { @confirmed - @discarded }

// Records a rise or a fall in the preloaded bytes that are kept.
pub fn Ledger.record(edit self, change: Int) {
  if change >= 0 { @confirmed += change } else { @discarded -= change }
}

// The preloaded bytes of one piece that are kept.
pub data Kept { bytes: ByteCount, is_useful: Bool }

// What a report is made from.
pub data Books { ledger: Ledger, kept: List<Kept> }

pub data Report { confirmed: Int, useful: Int, wasted: Int }

// Wasted bytes are counted, and aren't just what's left over, so an error in the books would show.
pub fn settle(books: Books) -> Report {
  require books.kept.sum(piece => piece.bytes) == books.ledger.kept()

  claim result.useful + result.wasted == result.confirmed
  claim result.confirmed == books.ledger.confirmed and result.useful >= 0 and result.wasted >= 0
  claim result.useful == books.kept.sum(piece => if piece.is_useful { piece.bytes } else { 0 })

  Books { ledger, kept } = books
  var useful = 0, wasted = Int(ledger.discarded)
  for at, piece in kept {
    invariant useful + wasted == ledger.discarded + kept[..at].sum(earlier => earlier.bytes)

    if piece.is_useful { useful += piece.bytes } else { wasted += piece.bytes }
  }

  Report { confirmed: ledger.confirmed, useful, wasted }
}
