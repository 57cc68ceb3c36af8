// How much a phone may be sent each night before release.
import server/store
import ./refusal { Refusal }

const seconds_per_day = 24 * 60 * 60

pub type NightlyBytes = Int where 0 <= it <= 1 << 40
pub type UtcOffset = Int where -12 * 60 <= it <= 14 * 60  // In minutes east of Greenwich.

pub type Allowance {
  pub readonly per_night: NightlyBytes,
  utc_offset: UtcOffset,
  night: Int,  // The night that `spent` belongs to.
  spent: NightlyBytes = 0,
}

pub Allowance is store.Row

pub fn Allowance.new(per_night: NightlyBytes, utc_offset: UtcOffset, now: Moment) -> Allowance {
  Allowance { per_night, utc_offset, night: night_at(now, utc_offset) }
}

// A night runs from noon to noon, so that a download isn't given a second allowance at midnight.
fn night_at(now: Moment, utc_offset: UtcOffset) -> Int {
  // Night n is the 24 hours from noon of day n, by the phone's clock.
  claim 0 <= now.seconds() + utc_offset * 60 - (result * 24 + 12) * 3_600 < 24 * 3_600

  (now.seconds() + utc_offset * 60 - seconds_per_day / 2).floor_div(seconds_per_day)
}

// Only a later night starts afresh, so setting the clock back earns nothing.
pub fn Allowance.spent_tonight(self, now: Moment) -> NightlyBytes {
  if night_at(now, @utc_offset) > @night { 0 } else { @spent }
}

pub fn Allowance.left(self, now: Moment) -> NightlyBytes {
  // All that hasn't been spent is there to use, and a later night has the whole allowance.
  claim result >= @per_night - @spent
  claim if night_at(now, @utc_offset) > @night { result == @per_night }

  // The phone may have lowered its allowance to less than it has already been sent.
  max(@per_night - @spent_tonight(now), 0)
}

pub fn Allowance.set(edit self, per_night: NightlyBytes) {
  claim every now: Moment { @spent_tonight(now) == (old self).spent_tonight(now) }

  @per_night = per_night
}

pub fn Allowance.spend(edit self, bytes: Size, now: Moment) {
  claim succeeds == (bytes <= (old self).left(now))
  claim if succeeds { @spent_tonight(now) == (old self).spent_tonight(now) + bytes }
  claim if succeeds and bytes > 0 { @spent_tonight(now) <= old @per_night }

  if bytes > @left(now) { fail Refusal.allowance }
  @spent = @spent_tonight(now) + bytes
  @night = max(@night, night_at(now, @utc_offset))
}

// Whether nothing that was spent has been forgotten before its night is over, and whatever has been
// spent since was within the allowance.
pub fn Allowance.keeps_spending_of(self, before: Allowance, now: Moment) -> Bool {
  if @utc_offset != before.utc_offset { return false }
  if @night == before.night {
    @spent == before.spent or before.spent < @spent <= before.per_night
  } else {
    before.night < @night and @night == night_at(now, @utc_offset) and @spent <= before.per_night
  }
}
