// The phones, and what each of them has of each piece.
import sha256
import server/store
import ./allowance { Allowance, NightlyBytes, UtcOffset }
import ./catalog { Catalog }
import ./holdings { Holding, PhoneId }
import ./ledger { Books, ByteCount, Kept, Ledger, Report }
import ./pieces { Digest, Part, PartSize, Piece, PieceSize, Span }
import ./refusal { Refusal }

data Phone { allowance: Allowance, ledger: Ledger = Ledger {} }

pub type Fleet {
  // Only a token's hash is saved, so that a copy of the data lets nobody act as a phone.
  ids_by_token: store.Table<[u8; 32], PhoneId, store.OnDisk> = store.Table(),
  phones: store.Table<PhoneId, Phone, store.OnDisk> = store.Table(),
  holdings: store.Table<(PhoneId, Digest), Holding, store.OnDisk> = store.Table(),

  // These sum up every phone's preloading, so that the studio's report needn't visit the phones.
  ledger: Ledger = Ledger {},
  kept_by_piece: store.Table<Digest, ByteCount, store.OnDisk> = store.Table(),
}

pub Fleet is store.Tables { may edit }

pub fn Fleet.new() -> Fleet { Fleet {} }

// ## Phones

pub fn Fleet.enroll(edit self, token: Str, allowance: Allowance) -> PhoneId {
  id = PhoneId(@phones.size() + 1)
  @ids_by_token.insert(sha256.sha256(token), id)
  @phones.insert(id, Phone { allowance })
  id
}

pub fn Fleet.find(self, token: Str) -> PhoneId? { @ids_by_token.get(sha256.sha256(token)) }

fn Fleet.phone(self, id: PhoneId) -> Phone {
  @phones.get(id) else panic("ids come from enrolling, and no phone is ever removed")
}

pub spec fn Fleet.allowance_of(self, id: PhoneId) -> Allowance? { @phones.row(id)?.allowance }

pub fn Fleet.allowance(self, id: PhoneId) -> Allowance { @phone(id).allowance }

pub fn Fleet.set_allowance(edit self, id: PhoneId, per_night: NightlyBytes) {
  var phone = @phone(id)
  phone.allowance.set(per_night)
  @phones.put(id, phone)
}

pub fn Fleet.set_zone(edit self, id: PhoneId, utc_offset: UtcOffset, now: Moment) {
  claim @allowance_of(id)?.utc_offset == utc_offset
  claim @allowance_of(id)?.per_night == (old self).allowance_of(id)?.per_night
  claim if (old self).allowance_of(id)?.utc_offset == utc_offset { identical(self, old self) }

  // No token, holding or total changes, and nor does any other phone.
  claim identical(self, Fleet { ..old self, phones: @phones })
  claim @phones.differs_only_at(old @phones, id)
  claim @phones.row(id)?.ledger == (old @phones).row(id)?.ledger

  before = @phone(id)
  var phone = before
  phone.allowance.set_zone(utc_offset, now)

  // An app sends its zone each time that it signs in, and then there's usually nothing to save.
  if phone != before { @phones.put(id, phone) }
}

spec fn Fleet.has_same_allowances(self, before: Fleet) -> Bool {
  every id: PhoneId { @allowance_of(id) == before.allowance_of(id) }
}

// Whether every phone is still there, and its allowance has only changed as it may.
pub fn Fleet.keeps_spending_of(self, before: Fleet, now: Moment) -> Bool {
  @phones.all_changes(before.phones, (_, earlier, later) => {
    was = earlier else return true
    later is some(phone) and phone.allowance.keeps_spending_of(was.allowance, now)
  })
}

// ## Pieces

// Permission to send some of a piece, or all of it. Only `start_delivery` makes one.
pub type Delivery {
  pub readonly digest: Digest,
  pub readonly offset: PieceSize,
  pub readonly length: PieceSize,
}

// A span carries on from the phone's count. With none, the whole piece is sent, and the phone
// starts over. Before release, every try is charged to the allowance, since a download that breaks
// off uses the phone's data too.
pub fn Fleet.start_delivery(
  edit self,
  catalog: Catalog,
  id: PhoneId,
  digest: Digest,
  span: Span?,
  now: Moment,
) -> Delivery {
  // What's sent is what was asked for, and is within a piece of the target.
  claim if succeeds {
    result.digest == digest
      and catalog.target().sizes.get(digest) is some(size)
      and result.offset == (span?.offset else 0)
      and result.length == (span?.length else size)
      and result.offset + result.length <= size
  }

  // Before release, a withheld piece is never sent, and any other is charged in full to an
  // allowance that has room for it.
  claim if succeeds and not catalog.is_released() { not catalog.withheld.has(digest) }
  claim if succeeds and not catalog.is_released() {
    (old @phones).row(id) is some(before)
      and @phones.row(id) is some(after)
      and (result.length == 0 or after.allowance.spent_tonight(now) <= before.allowance.per_night)
      and after.allowance.spent_tonight(now) == before.allowance.spent_tonight(now) + result.length
  }

  // A piece that the phone should have, and lacks, is refused only if the span is out of place, or
  // there's no room for it.
  spec count_before = (old self).count_of(id, digest)
  claim if catalog.size_if_wanted(digest) is some(size) and (old @phones).row(id) is some(phone) {
    if (old self).holds(id, digest) {
      fails :held
    } else if span is some(it) and (it.offset != count_before or it.offset + it.length > size) {
      fails :range
    } else if not catalog.is_released() and (span?.length else size) > phone.allowance.left(now) {
      fails :allowance
    } else {
      succeeds
    }
  }

  claim if not catalog.wants(digest) { fails :unavailable }
  claim if fails { identical(self, old self) }

  // Sending bytes doesn't confirm them. The phone can then confirm up to their end, and no further.
  claim if succeeds {
    not @holds(id, digest) and @count_of(id, digest) == result.offset
  }

  claim if succeeds {
    @holdings.row((id, digest)) is some(holding)
      and holding.stage is :sent
      and holding.sent_end == result.offset + result.length
      and holding.is_preload == not catalog.is_released()
  }

  // No other holding changes, and nothing enters the reports.
  claim @holdings.differs_only_at(old @holdings, (id, digest))
  claim every other: PhoneId { @confirmed_by(other) == (old self).confirmed_by(other) }

  // A part wastes none of the preloaded bytes that the phone has, and starting over wastes all.
  spec preloaded_before = (old @holdings).row((id, digest))?.preloaded_bytes else 0
  claim if succeeds {
    @holdings.row((id, digest))?.preloaded_bytes == if span is none { 0 } else { preloaded_before }
  }

  size = catalog.size_if_wanted(digest) else fail Refusal.unavailable
  earlier = @holdings.get((id, digest))
  if earlier?.stage == :held { fail Refusal.held }

  resumed = if span is none { none } else { earlier }
  (offset, length) = (span?.offset else 0, span?.length else size)
  if offset != (resumed?.count else 0) or offset + length > size { fail Refusal.range }

  is_preload = not catalog.is_released()
  if is_preload {
    var phone = @phone(id)
    phone.allowance.spend(length, now)
    @phones.put(id, phone)
  }

  @set_holding(id, digest, Holding {
    phone: id,
    digest,
    size,
    stage: :sent,
    is_preload,
    sent_end: offset + length,
    count: offset,
    preloaded_bytes: resumed?.preloaded_bytes else 0,
  })

  Delivery { digest, offset, length }
}

// The phone has stored the piece's first `count` bytes, or with no count, all of them. Confirming
// bytes again changes nothing.
pub fn Fleet.confirm(edit self, id: PhoneId, digest: Digest, count: PartSize?) {
  // Whatever was sent can be confirmed, and nothing else can.
  spec earlier = (old @holdings).row((id, digest))
  spec stored = count else (earlier?.size else 0)
  claim succeeds == (earlier is some(it) and it.stage is not :withdrawn and stored <= it.sent_end)
  claim if fails { identical(self, old self) }

  // The count never falls, and the piece is held once its last byte has been confirmed.
  spec count_before = (old self).count_of(id, digest)
  claim if succeeds { @count_of(id, digest) == max(count_before, stored) }
  claim if succeeds {
    @holds(id, digest) == (@count_of(id, digest) == earlier?.size)
  }

  // New bytes are counted once, if the last download was a preload.
  claim @confirmed_by(id) - (old self).confirmed_by(id)
    == if earlier?.is_preload == true { @count_of(id, digest) - count_before } else { 0 }
  claim @has_same_allowances(old self)

  holding = @holdings.get((id, digest)) else fail Refusal.unsent
  end = count else holding.size
  if holding.stage is :withdrawn or end > holding.sent_end { fail Refusal.unsent }
  confirmed = holding.confirmed_to(end)
  if confirmed != holding { @set_holding(id, digest, confirmed) }
}

// Stops counting on pieces that are no longer wanted. This is saved before the phone is told, so
// a phone that deletes one and goes silent isn't taken to hold it if a later build restores it.
pub fn Fleet.withdraw(edit self, catalog: Catalog, id: PhoneId, digests: [Digest]) {
  claim @has_same_allowances(old self)
  claim every other: PhoneId { @confirmed_by(other) == (old self).confirmed_by(other) }

  // It withdraws those of the listed pieces that are unwanted, and changes no other holding.
  claim every key: (PhoneId, Digest) {
    is_due = key.0 == id and digests.has(key.1) and not catalog.wants(key.1)
    @holdings.row(key) == withdrawn_if(is_due, (old @holdings).row(key))
  }

  for at, digest in digests {
    invariant every key: (PhoneId, Digest) {
      is_due = key.0 == id and digests[..at].has(key.1) and not catalog.wants(key.1)
      @holdings.row(key) == withdrawn_if(is_due, (old @holdings).row(key))
    }

    holding = @holdings.get((id, digest)) else continue
    if not catalog.wants(digest) { @set_holding(id, digest, holding.withdrawn()) }
  }
}

spec fn withdrawn_if(is_due: Bool, holding: Holding?) -> Holding? {
  if is_due and holding is some(row) {
    Holding { ..row, stage: :withdrawn, count: 0, preloaded_bytes: 0 }
  } else {
    holding
  }
}

// The phone no longer has this piece, because it was withdrawn or because it was lost.
pub fn Fleet.drop(edit self, id: PhoneId, digest: Digest) {
  claim not @holds(id, digest) and @count_of(id, digest) == 0
  claim @has_same_allowances(old self)

  @set_holding(id, digest, none)
}

pub spec fn Fleet.rows_of(self, id: PhoneId) -> [Holding] {
  @holdings.entries().filter(row => row.0.0 == id).map(row => row.1)
}

// state.stet proves that every change keeps this true.
pub spec fn Fleet.rows_repeat_keys(self) -> Bool {
  every key: (PhoneId, Digest) {
    if @holdings.row(key) is some(row) { (row.phone, row.digest) == key }
  }
}

pub fn Fleet.holdings_of(self, id: PhoneId) -> List<Holding> {
  claim result == @rows_of(id)
  claim result.sum(holding => holding.preloaded_bytes) == @kept_by(id)

  rows = @holdings.all().under(id).to_list()

  // The walk and this part of the table have the same rows in the same order.
  spec own = @holdings.entries().filter(row => row.0.0 == id)
  prove every row in rows { row.0.0 == id }
  prove every row in rows { @holdings.row(row.0) == row.1 }
  prove every row in rows { @holdings.entries().has(row) }
  prove every row in rows { own.has(row) }
  prove every row in own { @holdings.row(row.0) == row.1 and row.0.0 == id }
  prove every row in own { rows.map(it => it.0).has(row.0) }
  prove every row in own { rows.has(row) }
  prove rows.strictly_sorted((a, b) => a.0 < b.0)
  prove own.strictly_sorted((a, b) => a.0 < b.0)
  proof same_members_sorted(rows, own, (a, b) => a.0 < b.0)
  rows.map(row => row.1)
}

// A piece is held once its last byte has been confirmed.
pub spec fn Fleet.holds(self, id: PhoneId, digest: Digest) -> Bool {
  @holdings.row((id, digest)) is some(holding) and holding.stage is :held
}

pub spec fn Fleet.count_of(self, id: PhoneId, digest: Digest) -> Int {
  @holdings.row((id, digest))?.count else 0
}

// What remains of each of a build's pieces that the phone doesn't hold.
pub fn Fleet.missing(self, id: PhoneId, sizes: Map<Digest, PieceSize>) -> List<Part> {
  claim every part in result {
    Piece { digest, size } = part.piece
    sizes.get(digest) == size
      and not @holds(id, digest)
      and part.offset == @count_of(id, digest)
      and part.offset + part.length == size
  }

  claim every digest, size in sizes {
    @holds(id, digest) or result.any(part => part.piece == Piece { digest, size })
  }

  var missing = List<Part>()
  for digest, size in sizes {
    holding = @holdings.get((id, digest))
    if holding?.stage != :held {
      missing.push(Piece { digest, size }.after(holding?.count else 0))
    }
  }

  missing
}

// Whether each byte that has been confirmed was sent first, and not withdrawn in between.
pub fn Fleet.confirms_only_what_was_sent(self, before: Fleet) -> Bool {
  @holdings.all_changes(before.holdings, (_, earlier, later) => {
    holding = later else return true
    if holding.count == 0 and holding.stage is not :held { return true }
    was = earlier else return false
    if holding.stage is :held and holding.size != was.size { return false }
    was.stage is not :withdrawn and holding.count <= was.sent_end
  })
}

// Whether each download that has begun was wanted, and before release was charged as a preload.
pub fn Fleet.sends_only_what_is_due(self, before: Fleet, catalog: Catalog, now: Moment) -> Bool {
  @holdings.all_changes(before.holdings, ((id, digest), earlier, later) => {
    holding = later else return true
    if holding.stage is not :sent { return true }
    if earlier is some(was) and holding.only_confirms_more_of(was) { return true }
    if catalog.target().sizes.get(digest) != holding.size { return false }
    if catalog.is_released() { return not holding.is_preload }

    charge = @allowance(id).spent_tonight(now) - before.allowance(id).spent_tonight(now)
    is_paid_for = charge >= holding.sent_end - holding.count
    holding.is_preload and not catalog.withheld.has(digest) and is_paid_for
  })
}

// Whether all that phones can learn of their own records is the same in both.
pub spec fn Fleet.looks_like(self, other: Fleet) -> Bool {
  (every id: PhoneId {
    @allowance_of(id) == other.allowance_of(id) and @confirmed_by(id) == other.confirmed_by(id)
  }) and every key: (PhoneId, Digest) { @holdings.row(key) == other.holdings.row(key) }
}

pub proof fn Fleet.has_same_rows(self, other: Fleet, id: PhoneId) {
  claim if @looks_like(other) { @rows_of(id) == other.rows_of(id) }

  if @looks_like(other) {
    same_members_sorted(@holdings.entries(), other.holdings.entries(), (a, b) => a.0 < b.0)
  }
}

// ## Accounting

// Whether each running total is the sum of what it stands for. state.stet proves that every change
// keeps this true.
pub spec fn Fleet.is_balanced(self) -> Bool {
  (every id: PhoneId { (@phones.row(id)?.ledger.kept() else 0) == @kept_by(id) })
    and (every digest: Digest { (@kept_by_piece.row(digest) else 0) == @kept_of(digest) })
    and @ledger.kept() == @kept_by_piece.entries().sum(row => row.1)
    and @ledger.confirmed == @phones.entries().sum(row => row.1.ledger.confirmed)
}

spec fn Fleet.confirmed_by(self, id: PhoneId) -> Int { @phones.row(id)?.ledger.confirmed else 0 }

// The preloaded bytes that one phone has kept.
spec fn Fleet.kept_by(self, id: PhoneId) -> Int {
  @holdings.entries().sum(row => if row.0.0 == id { row.1.preloaded_bytes } else { 0 })
}

// The preloaded bytes of one piece that have been kept, over all phones.
spec fn Fleet.kept_of(self, digest: Digest) -> Int {
  @holdings.entries().sum(row => if row.0.1 == digest { row.1.preloaded_bytes } else { 0 })
}

// Every change to a holding is made here, so that the totals follow it.
fn Fleet.set_holding(edit self, id: PhoneId, digest: Digest, holding: Holding?) {
  claim @holdings.row((id, digest)) == holding
  claim @holdings.differs_only_at(old @holdings, (id, digest))
  claim @has_same_allowances(old self)
  claim if (old self).is_balanced() { @is_balanced() }
  claim every other: PhoneId {
    other == id or @confirmed_by(other) == (old self).confirmed_by(other)
  }

  spec kept_before = (old @holdings).row((id, digest))?.preloaded_bytes else 0
  claim @confirmed_by(id) - (old self).confirmed_by(id)
    == max((holding?.preloaded_bytes else 0) - kept_before, 0)

  earlier = @holdings.get((id, digest))
  change = (holding?.preloaded_bytes else 0) - (earlier?.preloaded_bytes else 0)
  match holding {
    some(row) => @holdings.put((id, digest), row)
    none => @holdings.remove((id, digest))
  }

  if change == 0 { return }

  var phone = @phone(id)
  phone.ledger.record(change)
  @phones.put(id, phone)
  @ledger.record(change)
  kept = (@kept_by_piece.get(digest) else 0) + change
  if kept == 0 { @kept_by_piece.remove(digest) } else { @kept_by_piece.put(digest, kept) }
}

// Whether each total has moved by as much as the holdings that it sums up.
pub fn Fleet.keeps_totals_of(self, before: Fleet) -> Bool {
  by_phone = @holdings.totals_match(
    before.holdings,
    key: holding => holding.phone,
    amount: holding => holding.preloaded_bytes,
    totals: @phones,
    totals_before: before.phones,
    total: phone => phone.ledger.kept(),
  )
  by_piece = @holdings.totals_match(
    before.holdings,
    key: holding => holding.digest,
    amount: holding => holding.preloaded_bytes,
    totals: @kept_by_piece,
    totals_before: before.kept_by_piece,
    total: bytes => bytes,
  )
  change = @holdings.total_change(before.holdings, holding => holding.preloaded_bytes)
  by_phone and by_piece and change == @ledger.kept() - before.ledger.kept()
}

// Before release, a report says how things would stand if the latest candidate were final. A
// withheld piece is then wasted, like one that was cut, since the next plan withdraws either.
pub fn Fleet.report_on_phone(self, catalog: Catalog, id: PhoneId) -> Report {
  claim result.confirmed == @confirmed_by(id) and result.useful + result.wasted == result.confirmed
  claim result.useful
    == @rows_of(id).sum(it => if catalog.wants(it.digest) { it.preloaded_bytes } else { 0 })

  ledger.settle(@books_of_phone(catalog, id))
}

pub fn Fleet.report_on_all(self, catalog: Catalog) -> Report {
  claim result.confirmed == @ledger.confirmed and result.useful + result.wasted == result.confirmed
  claim result.useful
    == @kept_by_piece.entries().sum(row => if catalog.wants(row.0) { row.1 } else { 0 })

  ledger.settle(@books_of_all(catalog))
}

// These two claims show that the check in `settle` passes. They'd say nothing on the reports
// themselves, which only return once it has.
fn Fleet.books_of_phone(self, catalog: Catalog, id: PhoneId) -> Books {
  claim if @is_balanced() {
    result.kept.sum(piece => piece.bytes) == result.ledger.kept()
  }

  kept = @holdings_of(id)
    .map(it => Kept { bytes: it.preloaded_bytes, is_useful: catalog.wants(it.digest) })
  Books { ledger: @phone(id).ledger, kept }
}

fn Fleet.books_of_all(self, catalog: Catalog) -> Books {
  claim if @is_balanced() {
    result.kept.sum(piece => piece.bytes) == result.ledger.kept()
  }

  rows = @kept_by_piece.all().to_list()
  kept = rows.map(((digest, bytes)) => Kept { bytes, is_useful: catalog.wants(digest) })
  Books { ledger: @ledger, kept }
}
