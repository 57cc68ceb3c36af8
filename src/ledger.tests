test "a hundred million phones can each preload ten gigabytes" {
  total = 100_000_000 * 10_000_000_000
  var ledger = Ledger {}
  ledger.record(total)
  ledger.record(-5)
  books = Books { ledger, kept: [Kept { bytes: total - 5, is_useful: true }] }
  report = settle(books)
  expect report == Report { confirmed: total, useful: total - 5, wasted: 5 }
}
