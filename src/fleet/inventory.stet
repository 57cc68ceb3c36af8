// Looks up what a phone has, and what it lacks.
part of fleet

pub spec fn Fleet.rows_of(self, id: PhoneId) -> [Holding] {
  @holdings.entries().filter(row => row.0.0 == id).map(row => row.1)
}

pub fn Fleet.holdings_of(self, id: PhoneId) -> List<Holding> {
  claim result == @rows_of(id)
  claim result.sum(holding => holding.preloaded_bytes) == @kept_by(id)

  rows = @holdings.all().under(id).to_list()

  // The walk and this part of the table have the same rows in the same order.
  spec own = @holdings.entries().filter(row => row.0.0 == id)
  prove every row in rows { row.0.0 == id }
  prove every row in rows { @holdings.row(row.0) == row.1 }
  prove every row in rows { @holdings.entries().has(row) }
  prove every row in rows { own.has(row) }
  prove every row in own { @holdings.row(row.0) == row.1 and row.0.0 == id }
  prove every row in own { rows.map(it => it.0).has(row.0) }
  prove every row in own { rows.has(row) }
  prove rows.strictly_sorted((a, b) => a.0 < b.0)
  prove own.strictly_sorted((a, b) => a.0 < b.0)
  proof same_members_sorted(rows, own, (a, b) => a.0 < b.0)
  rows.map(row => row.1)
}

// A piece is held once its last byte has been confirmed.
pub spec fn Fleet.holds(self, id: PhoneId, digest: Digest) -> Bool {
  @holdings.row((id, digest)) is some(holding) and holding.stage is :held
}

pub spec fn Fleet.count_of(self, id: PhoneId, digest: Digest) -> Int {
  @holdings.row((id, digest))?.count else 0
}

// What remains of each of a build's pieces that the phone doesn't hold.
pub fn Fleet.missing(self, id: PhoneId, sizes: Map<Digest, PieceSize>) -> List<Part> {
  claim every part in result {
    Piece { digest, size } = part.piece
    sizes.get(digest) == size
      and not @holds(id, digest)
      and part.offset == @count_of(id, digest)
      and part.offset + part.length == size
  }

  claim every digest, size in sizes {
    @holds(id, digest) or result.any(part => part.piece == Piece { digest, size })
  }

  var missing = List<Part>()
  for digest, size in sizes {
    holding = @holdings.get((id, digest))
    if holding?.stage != :held {
      missing.push(Piece { digest, size }.after(holding?.count else 0))
    }
  }

  missing
}
