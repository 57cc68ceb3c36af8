import bytes
import time

fn at(text: Str) -> Moment { time.parse(text) else panic("that isn't a time") }

test "an allowance is renewed at noon in the phone's time zone, and not at midnight" {
  (offset, zone) = each((0, "Z"), (-720, "-12:00"), (330, "+05:30"), (840, "+14:00"))
  evening = at("2027-01-09T22:00:00{zone}")
  var allowance = Allowance(100, offset, evening)
  allowance.spend(60, evening)
  expect allowance.spend(41, evening) fails :allowance
  expect allowance.left(at("2027-01-10T11:59:59{zone}")) == 40
  expect allowance.left(at("2027-01-10T12:00:00{zone}")) == 100
}

test "unused nights don't add up" {
  allowance = Allowance(100, 0, at("2027-01-09T22:00:00Z"))
  expect allowance.left(at("2999-01-01T00:00:00Z")) == 100
}

test "a clock that goes back and forth earns nothing" {
  (yesterday, today) = (at("2027-01-08T22:00:00Z"), at("2027-01-09T22:00:00Z"))
  var allowance = Allowance(100, 0, yesterday)
  allowance.spend(60, today)
  allowance.spend(30, yesterday)
  expect allowance.left(yesterday) == 10 and allowance.left(today) == 10
}

test "changing an allowance doesn't forget what was spent" {
  now = at("2027-01-09T22:00:00Z")
  var allowance = Allowance(100, 0, now)
  allowance.spend(60, now)
  allowance.set(10)
  expect allowance.left(now) == 0
  allowance.set(100)
  expect allowance.left(now) == 40
}

test "the rule on spending refuses a refund, an overdraft, and a night that hasn't begun" {
  (today, tomorrow) = (at("2027-01-09T22:00:00Z"), at("2027-01-10T22:00:00Z"))
  before = Allowance { ..Allowance(100, 0, today), spent: 60 }
  (after, now, is_allowed) = each(
    (Allowance { ..before, spent: 100 }, today, true),
    (Allowance { ..before, per_night: 10 }, today, true),
    (Allowance(100, 0, tomorrow), tomorrow, true),
    (Allowance { ..before, spent: 59 }, today, false),
    (Allowance { ..before, spent: 101 }, today, false),
    (Allowance { ..Allowance(100, 0, tomorrow), spent: 101 }, tomorrow, false),
    (Allowance(100, 0, tomorrow), today, false),
    (Allowance(100, 0, today - 24h), today - 24h, false),
    (Allowance { ..before, utc_offset: 840 }, today, true),
    (Allowance(100, 840, today), today, false),
    (Allowance { ..Allowance(100, -540, today), spent: 60 }, today, false),
    (Allowance { ..Allowance(100, 780, today), spent: 60 }, today, false),
    (Allowance(100, 780, tomorrow), tomorrow, false),
  )
  expect after.keeps_spending_of(before, now) == is_allowed
}

// A phone at UTC that has spent 60 of its 100 bytes, in the night that ends at noon on the 10th.
fn partly_spent() -> Allowance {
  Allowance { ..Allowance(100, 0, at("2027-01-09T22:00:00Z")), spent: 60 }
}

test "a change of zone makes tonight run on to the first noon there that doesn't cut it short" {
  (offset, end) = each(
    (-1, "2027-01-10T12:01:00Z"),
    (1, "2027-01-11T11:59:00Z"),
    (780, "2027-01-10T23:00:00Z"),
    (840, "2027-01-10T22:00:00Z"),
    (720, "2027-01-11T00:00:00Z"),
    (-720, "2027-01-11T00:00:00Z"),
  )
  now = at(each("2027-01-09T22:00:00Z", "2027-01-10T11:59:59Z", "2001-01-01T00:00:00Z"))
  var allowance = partly_spent()
  allowance.set_zone(offset, now)
  expect allowance.left(now) == 40 and allowance.left(at(end) - 1s) == 40
  allowance.spend(100, at(end))
  expect allowance.left(at(end) + 24h - 1s) == 0 and allowance.left(at(end) + 24h) == 100
}

test "a night in which nothing has been spent yet keeps its allowance, and runs on too" {
  now = at("2999-01-01T12:00:00Z")
  var allowance = partly_spent()
  allowance.set_zone(-1, now)
  allowance.spend(100, now)
  expect allowance.left(now + 24h) == 0 and allowance.left(now + 24h + 1m) == 100
}

test "changes of zone don't add up, and changing back undoes them" {
  var allowance = partly_spent()
  for offset in -720..=840 { allowance.set_zone(offset, at("2027-01-10T11:00:00Z")) }
  allowance.set_zone(0, at("2027-01-10T11:00:00Z"))
  expect allowance == partly_spent()
}

test "a night that's running on ends at a noon that has passed, unless it had a download since" {
  (last_download, left) = each(("2027-01-10T13:59:59Z", 100), ("2027-01-10T14:00:00Z", 30))
  now = at("2027-01-10T15:00:00Z")
  var allowance = partly_spent()
  allowance.set_zone(780, at("2027-01-09T22:00:00Z"))
  allowance.spend(10, at(last_download))
  allowance.set_zone(-120, now)
  expect allowance.left(now) == left
}

test "an allowance that was saved with a night's number keeps its zone, its night and its spending" {
  (utc_offset, zone) = each((0, "Z"), (-720, "-12:00"), (330, "+05:30"), (840, "+14:00"))
  var saved = List<u8>()
  night = 20_827  // The 9th of January, 2027.
  bytes.write_row(AllowanceV1 { per_night: 100, utc_offset, night, spent: 60 }, edit saved)
  expect bytes.read_row<Allowance>(saved)
    == Allowance { ..Allowance(100, utc_offset, at("2027-01-09T22:00:00{zone}")), spent: 60 }
}

test "a change of zone by a clock that was ahead earns nothing, and delays the next night" {
  (today, ahead) = (at("2027-01-09T22:00:00Z"), at("2027-01-12T22:00:00Z"))
  var allowance = Allowance(100, 60, today)
  allowance.set_zone(0, ahead)
  allowance.spend(100, today)
  expect allowance.left(ahead) == 0 and allowance.left(at("2027-01-13T12:00:00Z")) == 100
}
