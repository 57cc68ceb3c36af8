// The store's rules for the fleet, which state.stet applies to every change.
part of fleet

// ## Checked as each change is saved

// Whether every phone is still there, and its allowance has only changed as it may.
pub fn Fleet.keeps_spending_of(self, before: Fleet, now: Moment) -> Bool {
  @phones.all_changes(before.phones, (_, earlier, later) => {
    was = earlier else return true
    later is some(phone) and phone.allowance.keeps_spending_of(was.allowance, now)
  })
}

// Whether each byte that has been confirmed was sent first, and not withdrawn in between.
pub fn Fleet.confirms_only_what_was_sent(self, before: Fleet) -> Bool {
  @holdings.all_changes(before.holdings, (_, earlier, later) => {
    holding = later else return true
    if holding.count == 0 and holding.stage is not :held { return true }
    was = earlier else return false
    if holding.stage is :held and holding.size != was.size { return false }
    was.stage is not :withdrawn and holding.count <= was.sent_end
  })
}

// Whether each download that has begun was wanted, and before release was charged as a preload.
pub fn Fleet.sends_only_what_is_due(self, before: Fleet, catalog: Catalog, now: Moment) -> Bool {
  @holdings.all_changes(before.holdings, ((id, digest), earlier, later) => {
    holding = later else return true
    if holding.stage is not :sent { return true }
    if earlier is some(was) and holding.only_confirms_more_of(was) { return true }
    if catalog.target().sizes.get(digest) != holding.size { return false }
    if catalog.is_released() { return not holding.is_preload }

    charge = @allowance(id).spent_tonight(now) - before.allowance(id).spent_tonight(now)
    is_paid_for = charge >= holding.sent_end - holding.count
    holding.is_preload and not catalog.withheld.has(digest) and is_paid_for
  })
}

// Whether each total has moved by as much as the holdings that it sums up.
pub fn Fleet.keeps_totals_of(self, before: Fleet) -> Bool {
  by_phone = @holdings.totals_match(
    before.holdings,
    key: holding => holding.phone,
    amount: holding => holding.preloaded_bytes,
    totals: @phones,
    totals_before: before.phones,
    total: phone => phone.ledger.kept(),
  )
  by_piece = @holdings.totals_match(
    before.holdings,
    key: holding => holding.digest,
    amount: holding => holding.preloaded_bytes,
    totals: @kept_by_piece,
    totals_before: before.kept_by_piece,
    total: bytes => bytes,
  )
  change = @holdings.total_change(before.holdings, holding => holding.preloaded_bytes)
  by_phone and by_piece and change == @ledger.kept() - before.ledger.kept()
}

// ## Proved to stay true

// Whether each running total is the sum of what it stands for.
pub spec fn Fleet.is_balanced(self) -> Bool {
  (every id: PhoneId { (@phones.row(id)?.ledger.kept() else 0) == @kept_by(id) })
    and (every digest: Digest { (@kept_by_piece.row(digest) else 0) == @kept_of(digest) })
    and @ledger.kept() == @kept_by_piece.entries().sum(row => row.1)
    and @ledger.confirmed == @phones.entries().sum(row => row.1.ledger.confirmed)
}

// Whether each holding names the phone and the piece that it's saved under.
pub spec fn Fleet.rows_repeat_keys(self) -> Bool {
  every key: (PhoneId, Digest) {
    if @holdings.row(key) is some(row) { (row.phone, row.digest) == key }
  }
}
