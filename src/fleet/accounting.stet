// Keeps the running totals of preloaded bytes, and makes the reports from them.
part of fleet

spec fn Fleet.confirmed_by(self, id: PhoneId) -> Int { @phones.row(id)?.ledger.confirmed else 0 }

// The preloaded bytes that one phone has kept.
spec fn Fleet.kept_by(self, id: PhoneId) -> Int {
  @holdings.entries().sum(row => if row.0.0 == id { row.1.preloaded_bytes } else { 0 })
}

// The preloaded bytes of one piece that have been kept, over all phones.
spec fn Fleet.kept_of(self, digest: Digest) -> Int {
  @holdings.entries().sum(row => if row.0.1 == digest { row.1.preloaded_bytes } else { 0 })
}

// Every change to a holding is made here, so that the totals follow it.
fn Fleet.set_holding(edit self, id: PhoneId, digest: Digest, holding: Holding?) {
  claim @holdings.row((id, digest)) == holding
  claim @holdings.differs_only_at(old @holdings, (id, digest))
  claim @has_same_allowances(old self)
  claim if (old self).is_balanced() { @is_balanced() }
  claim every other: PhoneId {
    other == id or @confirmed_by(other) == (old self).confirmed_by(other)
  }

  spec kept_before = (old @holdings).row((id, digest))?.preloaded_bytes else 0
  claim @confirmed_by(id) - (old self).confirmed_by(id)
    == max((holding?.preloaded_bytes else 0) - kept_before, 0)

  earlier = @holdings.get((id, digest))
  change = (holding?.preloaded_bytes else 0) - (earlier?.preloaded_bytes else 0)
  match holding {
    some(row) => @holdings.put((id, digest), row)
    none => @holdings.remove((id, digest))
  }

  if change == 0 { return }

  var phone = @phone(id)
  phone.ledger.record(change)
  @phones.put(id, phone)
  @ledger.record(change)
  kept = (@kept_by_piece.get(digest) else 0) + change
  if kept == 0 { @kept_by_piece.remove(digest) } else { @kept_by_piece.put(digest, kept) }
}

// Before release, a report says how things would stand if the latest candidate were final. A
// withheld piece is then wasted, like one that was cut, since the next plan withdraws either.
pub fn Fleet.report_on_phone(self, catalog: Catalog, id: PhoneId) -> Report {
  claim result.confirmed == @confirmed_by(id) and result.useful + result.wasted == result.confirmed
  claim result.useful
    == @rows_of(id).sum(it => if catalog.wants(it.digest) { it.preloaded_bytes } else { 0 })

  ledger.settle(@books_of_phone(catalog, id))
}

pub fn Fleet.report_on_all(self, catalog: Catalog) -> Report {
  claim result.confirmed == @ledger.confirmed and result.useful + result.wasted == result.confirmed
  claim result.useful
    == @kept_by_piece.entries().sum(row => if catalog.wants(row.0) { row.1 } else { 0 })

  ledger.settle(@books_of_all(catalog))
}

// These two claims show that the check in `settle` passes. They'd say nothing on the reports
// themselves, which only return once it has.
fn Fleet.books_of_phone(self, catalog: Catalog, id: PhoneId) -> Books {
  claim if @is_balanced() {
    result.kept.sum(piece => piece.bytes) == result.ledger.kept()
  }

  kept = @holdings_of(id)
    .map(it => Kept { bytes: it.preloaded_bytes, is_useful: catalog.wants(it.digest) })
  Books { ledger: @phone(id).ledger, kept }
}

fn Fleet.books_of_all(self, catalog: Catalog) -> Books {
  claim if @is_balanced() {
    result.kept.sum(piece => piece.bytes) == result.ledger.kept()
  }

  rows = @kept_by_piece.all().to_list()
  kept = rows.map(((digest, bytes)) => Kept { bytes, is_useful: catalog.wants(digest) })
  Books { ledger: @ledger, kept }
}
