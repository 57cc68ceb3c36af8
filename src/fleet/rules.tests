import ../builds { Build, Entry }
import ../holdings { Stage }

const trees = [u8(1); 32]

fn catalog_with_trees(is_withheld: Bool) -> Catalog {
  var catalog = Catalog()
  catalog.record_upload(trees, 10)
  build = Build { entries: [Entry { path: "a", digest: trees, is_withheld }] }
  catalog.publish("rc1", build, Map.of_pairs([(trees, 10)]))
  catalog
}

// A row for a piece of this size, all of which has been sent to the first phone.
fn sent_whole(size: PieceSize, is_preload: Bool) -> Holding {
  Holding {
    phone: PhoneId(1),
    digest: trees,
    size,
    stage: :sent,
    is_preload,
    sent_end: size,
    count: 0,
    preloaded_bytes: 0,
  }
}

// Whether the totals still add up after this edit, in a fleet whose one phone has been sent a
// piece.
fn adds_up_after(make_edit: fn(edit Fleet, PhoneId) fails Refusal) -> Bool {
  now = Moment.epoch()
  catalog = catalog_with_trees(is_withheld: false)
  var before = Fleet()
  id = before.enroll("token", Allowance(100, 0, now))
  _ = before.start_delivery(catalog, id, trees, none, now)

  var after = copy before
  make_edit(edit after, id)
  after.keeps_totals_of(before)
}

test "no total can move without the holdings, and no holding without the totals" {
  expect adds_up_after((fleet, id) => fleet.confirm(id, trees, none))
  expect adds_up_after((fleet, id) => fleet.confirm(id, trees, 4))
  expect not adds_up_after((fleet, _) => fleet.ledger.record(10))
  expect not adds_up_after((fleet, _) => fleet.kept_by_piece.put(trees, 10))
  expect not adds_up_after((fleet, id) => {
    _ = fleet.phones.update(id, it => it.ledger.record(10))
  })

  expect not adds_up_after((fleet, id) => {
    _ = fleet.holdings.update((id, trees), holding => { holding = holding.confirmed_to(10) })
  })
}

test "a piece that was withdrawn or never sent can't become held, or begun" {
  (stage, is_allowed) = each<(Stage?, Bool)>((:sent, true), (:withdrawn, false), (none, false))
  key = (PhoneId(1), trees)
  sent = sent_whole(10, is_preload: false)
  var before = Fleet()
  if stage is some(earlier) { before.holdings.put(key, Holding { ..sent, stage: earlier }) }
  var after = copy before
  after.holdings.put(key, sent.confirmed_to(each(4, 10)))
  expect after.confirms_only_what_was_sent(before) == is_allowed
}

test "a phone's count can't pass the end of what it was sent" {
  (count, is_allowed) = each((4, true), (5, false), (10, false))
  sent = sent_whole(10, is_preload: true)
  var before = Fleet()
  before.holdings.put((sent.phone, trees), Holding { ..sent, sent_end: 4 })
  var after = copy before
  after.holdings.put((sent.phone, trees), sent.confirmed_to(count))
  expect after.confirms_only_what_was_sent(before) == is_allowed
}

test "a phone's record can't be reset or removed to get a second allowance" {
  now = Moment.epoch()
  var before = Fleet()
  id = before.enroll("token", Allowance(100, 0, now))
  expect before.keeps_spending_of(Fleet(), now)
  _ = before.phones.update(id, phone => phone.allowance.spend(60, now))

  var after = copy before
  if each(true, false) {
    after.phones.put(id, Phone { allowance: Allowance(100, 0, now) })
  } else {
    after.phones.remove(id)
  }

  expect not after.keeps_spending_of(before, now)
}

test "a piece can't be sent early unless it's open, and is charged in full as a preload" {
  (is_withheld, size, charge, is_preload, is_allowed) = each(
    (false, 10, 10, true, true),
    (true, 10, 10, true, false),
    (false, 10, 9, true, false),
    (false, 9, 9, true, false),
    (false, 10, 10, false, false),
  )
  now = Moment.epoch()
  catalog = catalog_with_trees(is_withheld)
  var before = Fleet()
  id = before.enroll("token", Allowance(100, 0, now))

  var after = copy before
  after.holdings.put((id, trees), sent_whole(size, is_preload))
  _ = after.phones.update(id, phone => phone.allowance.spend(charge, now))
  expect after.sends_only_what_is_due(before, catalog, now) == is_allowed
}

test "a further part has to be charged in full, even if it comes with a confirmation" {
  (count, sent_end, charge, is_allowed) =
    each((3, 4, 0, true), (2, 7, 5, true), (2, 7, 4, false), (4, 7, 0, false))
  now = Moment.epoch()
  catalog = catalog_with_trees(is_withheld: false)
  var before = Fleet()
  id = before.enroll("token", Allowance(100, 0, now))
  _ = before.start_delivery(catalog, id, trees, Span { offset: 0, length: 4 }, now)
  before.confirm(id, trees, 2)

  var after = copy before
  after.holdings.put((id, trees), Holding { ..sent_whole(10, is_preload: true), sent_end, count })
  _ = after.phones.update(id, phone => phone.allowance.spend(charge, now))
  expect after.sends_only_what_is_due(before, catalog, now) == is_allowed
}
