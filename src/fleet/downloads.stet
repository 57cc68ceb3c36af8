// What happens to a phone's piece: it's sent, confirmed, withdrawn or dropped.
part of fleet

// Permission to send some of a piece, or all of it. Only `start_delivery` makes one.
pub type Delivery {
  pub readonly digest: Digest,
  pub readonly offset: PieceSize,
  pub readonly length: PieceSize,
}

// A span carries on from the phone's count. With none, the whole piece is sent, and the phone
// starts over. Before release, every try is charged to the allowance, since a download that breaks
// off uses the phone's data too.
pub fn Fleet.start_delivery(
  edit self,
  catalog: Catalog,
  id: PhoneId,
  digest: Digest,
  span: Span?,
  now: Moment,
) -> Delivery {
  // What's sent is what was asked for, and is within a piece of the target.
  claim if succeeds {
    result.digest == digest
      and catalog.target().sizes.get(digest) is some(size)
      and result.offset == (span?.offset else 0)
      and result.length == (span?.length else size)
      and result.offset + result.length <= size
  }

  // Before release, a withheld piece is never sent, and any other is charged in full to an
  // allowance that has room for it.
  claim if succeeds and not catalog.is_released() { not catalog.withheld.has(digest) }
  claim if succeeds and not catalog.is_released() {
    (old @phones).row(id) is some(before)
      and @phones.row(id) is some(after)
      and (result.length == 0 or after.allowance.spent_tonight(now) <= before.allowance.per_night)
      and after.allowance.spent_tonight(now) == before.allowance.spent_tonight(now) + result.length
  }

  // A piece that the phone should have, and lacks, is refused only if the span is out of place, or
  // there's no room for it.
  spec count_before = (old self).count_of(id, digest)
  claim if catalog.size_if_wanted(digest) is some(size) and (old @phones).row(id) is some(phone) {
    if (old self).holds(id, digest) {
      fails :held
    } else if span is some(it) and (it.offset != count_before or it.offset + it.length > size) {
      fails :range
    } else if not catalog.is_released() and (span?.length else size) > phone.allowance.left(now) {
      fails :allowance
    } else {
      succeeds
    }
  }

  claim if not catalog.wants(digest) { fails :unavailable }
  claim if fails { identical(self, old self) }

  // Sending bytes doesn't confirm them. The phone can then confirm up to their end, and no further.
  claim if succeeds {
    not @holds(id, digest) and @count_of(id, digest) == result.offset
  }

  claim if succeeds {
    @holdings.row((id, digest)) is some(holding)
      and holding.stage is :sent
      and holding.sent_end == result.offset + result.length
      and holding.is_preload == not catalog.is_released()
  }

  // No other holding changes, and nothing enters the reports.
  claim @holdings.differs_only_at(old @holdings, (id, digest))
  claim every other: PhoneId { @confirmed_by(other) == (old self).confirmed_by(other) }

  // A part wastes none of the preloaded bytes that the phone has, and starting over wastes all.
  spec preloaded_before = (old @holdings).row((id, digest))?.preloaded_bytes else 0
  claim if succeeds {
    @holdings.row((id, digest))?.preloaded_bytes == if span is none { 0 } else { preloaded_before }
  }

  size = catalog.size_if_wanted(digest) else fail Refusal.unavailable
  earlier = @holdings.get((id, digest))
  if earlier?.stage == :held { fail Refusal.held }

  resumed = if span is none { none } else { earlier }
  (offset, length) = (span?.offset else 0, span?.length else size)
  if offset != (resumed?.count else 0) or offset + length > size { fail Refusal.range }

  is_preload = not catalog.is_released()
  if is_preload {
    var phone = @phone(id)
    phone.allowance.spend(length, now)
    @phones.put(id, phone)
  }

  @set_holding(id, digest, Holding {
    phone: id,
    digest,
    size,
    stage: :sent,
    is_preload,
    sent_end: offset + length,
    count: offset,
    preloaded_bytes: resumed?.preloaded_bytes else 0,
  })

  Delivery { digest, offset, length }
}

// The phone has stored the piece's first `count` bytes, or with no count, all of them. Confirming
// bytes again changes nothing.
pub fn Fleet.confirm(edit self, id: PhoneId, digest: Digest, count: PartSize?) {
  // Whatever was sent can be confirmed, and nothing else can.
  spec earlier = (old @holdings).row((id, digest))
  spec stored = count else (earlier?.size else 0)
  claim succeeds == (earlier is some(it) and it.stage is not :withdrawn and stored <= it.sent_end)
  claim if fails { identical(self, old self) }

  // The count never falls, and the piece is held once its last byte has been confirmed.
  spec count_before = (old self).count_of(id, digest)
  claim if succeeds { @count_of(id, digest) == max(count_before, stored) }
  claim if succeeds {
    @holds(id, digest) == (@count_of(id, digest) == earlier?.size)
  }

  // New bytes are counted once, if the last download was a preload.
  claim @confirmed_by(id) - (old self).confirmed_by(id)
    == if earlier?.is_preload == true { @count_of(id, digest) - count_before } else { 0 }
  claim @has_same_allowances(old self)

  holding = @holdings.get((id, digest)) else fail Refusal.unsent
  end = count else holding.size
  if holding.stage is :withdrawn or end > holding.sent_end { fail Refusal.unsent }
  confirmed = holding.confirmed_to(end)
  if confirmed != holding { @set_holding(id, digest, confirmed) }
}

// Stops counting on pieces that are no longer wanted. This is saved before the phone is told, so
// a phone that deletes one and goes silent isn't taken to hold it if a later build restores it.
pub fn Fleet.withdraw(edit self, catalog: Catalog, id: PhoneId, digests: [Digest]) {
  claim @has_same_allowances(old self)
  claim every other: PhoneId { @confirmed_by(other) == (old self).confirmed_by(other) }

  // It withdraws those of the listed pieces that are unwanted, and changes no other holding.
  claim every key: (PhoneId, Digest) {
    is_due = key.0 == id and digests.has(key.1) and not catalog.wants(key.1)
    @holdings.row(key) == withdrawn_if(is_due, (old @holdings).row(key))
  }

  for at, digest in digests {
    invariant every key: (PhoneId, Digest) {
      is_due = key.0 == id and digests[..at].has(key.1) and not catalog.wants(key.1)
      @holdings.row(key) == withdrawn_if(is_due, (old @holdings).row(key))
    }

    holding = @holdings.get((id, digest)) else continue
    if not catalog.wants(digest) { @set_holding(id, digest, holding.withdrawn()) }
  }
}

spec fn withdrawn_if(is_due: Bool, holding: Holding?) -> Holding? {
  if is_due and holding is some(row) {
    Holding { ..row, stage: :withdrawn, count: 0, preloaded_bytes: 0 }
  } else {
    holding
  }
}

// The phone no longer has this piece, because it was withdrawn or because it was lost.
pub fn Fleet.drop(edit self, id: PhoneId, digest: Digest) {
  claim not @holds(id, digest) and @count_of(id, digest) == 0
  claim @has_same_allowances(old self)

  @set_holding(id, digest, none)
}
