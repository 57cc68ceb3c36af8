// How much a phone may be sent each night before release.
part roaming

import server/store
import ./refusal { Refusal }

const seconds_per_day = 24 * 60 * 60

pub type NightlyBytes = Int where 0 <= it <= 1 << 40
pub type UtcOffset = Int where -12 * 60 <= it <= 14 * 60  // In minutes east of Greenwich.

pub type Allowance {
  pub readonly per_night: NightlyBytes,
  pub readonly utc_offset: UtcOffset,

  // The night that `spent` belongs to ends at the first noon from this time on, in seconds since
  // 1970. It's a noon itself, unless the zone has changed during that night.
  earliest_end: Int,
  spent: NightlyBytes = 0,
}

pub fn Allowance.new(per_night: NightlyBytes, utc_offset: UtcOffset, now: Moment) -> Allowance {
  Allowance { per_night, utc_offset, earliest_end: last_noon(now, utc_offset) + seconds_per_day }
}

// A night runs from noon to noon, so that a download isn't given a second allowance at midnight.
fn last_noon(now: Moment, utc_offset: UtcOffset) -> Int {
  // It's 12:00 by the phone's clock, and less than 24 hours ago.
  claim (result + utc_offset * 60).floor_mod(24 * 3_600) == 12 * 3_600
  claim 0 <= now.seconds() - result < 24 * 3_600

  now.seconds() - (now.seconds() + utc_offset * 60 - seconds_per_day / 2).floor_mod(seconds_per_day)
}

// Only a later night starts afresh, so setting the clock back earns nothing.
fn Allowance.has_new_night(self, now: Moment) -> Bool {
  last_noon(now, @utc_offset) >= @earliest_end
}

pub fn Allowance.spent_tonight(self, now: Moment) -> NightlyBytes {
  if @has_new_night(now) { 0 } else { @spent }
}

pub fn Allowance.left(self, now: Moment) -> NightlyBytes {
  // All that hasn't been spent is there to use, and a later night has the whole allowance.
  claim result >= @per_night - @spent
  claim if last_noon(now, @utc_offset) >= @earliest_end { result == @per_night }

  // The phone may have lowered its allowance to less than it has already been sent.
  max(@per_night - @spent_tonight(now), 0)
}

pub fn Allowance.set(edit self, per_night: NightlyBytes) {
  claim every now: Moment { @spent_tonight(now) == (old self).spent_tonight(now) }

  @per_night = per_night
}

// Tonight runs on to a noon in the new zone, and is never cut short. Otherwise a phone could have
// one allowance after another, by naming a zone where it's nearly noon.
pub fn Allowance.set_zone(edit self, utc_offset: UtcOffset, now: Moment) {
  claim @utc_offset == utc_offset and @per_night == old @per_night
  claim if utc_offset == old @utc_offset { identical(self, old self) }

  // It takes nothing that's left of tonight's allowance, and forgets nothing that was spent before
  // tonight was due to end.
  claim @left(now) >= (old self).left(now)
  claim every time: Moment {
    if max(now, time).seconds() < old @earliest_end { @spent_tonight(time) == old @spent }
  }

  if utc_offset == @utc_offset { return }
  @catch_up(now)
  @utc_offset = utc_offset
}

pub fn Allowance.spend(edit self, bytes: Size, now: Moment) {
  claim succeeds == (bytes <= (old self).left(now))
  claim if succeeds { @spent_tonight(now) == (old self).spent_tonight(now) + bytes }
  claim if succeeds and bytes > 0 { @spent_tonight(now) <= old @per_night }

  // A new night lasts until the next noon in the phone's zone, and no longer.
  claim if succeeds and (old self).has_new_night(now) {
    every time: Moment {
      @has_new_night(time) == (time.seconds() >= last_noon(now, @utc_offset) + 24 * 3_600)
    }
  }

  if bytes > @left(now) { fail Refusal.allowance }
  @catch_up(now)
  @spent += bytes

  // If tonight is running on, no further change of zone may put these bytes in the next night.
  @earliest_end = max(@earliest_end, now.seconds() + 1)
}

// Moves on to the night that `now` is in.
fn Allowance.catch_up(edit self, now: Moment) {
  if @has_new_night(now) { self = Allowance(@per_night, @utc_offset, now) }
}

// Whether nothing that was spent has been forgotten before its night is over, and whatever has been
// spent since was within the allowance.
pub fn Allowance.keeps_spending_of(self, before: Allowance, now: Moment) -> Bool {
  if @earliest_end == before.earliest_end and @spent == before.spent { return true }
  if before.has_new_night(now) {
    @earliest_end == last_noon(now, before.utc_offset) + seconds_per_day
      and @spent <= before.per_night
  } else {
    @earliest_end == max(before.earliest_end, now.seconds() + 1)
      and (@spent == before.spent or before.spent < @spent <= before.per_night)
  }
}

// From when nights were numbered. Night n was the 24 hours from noon of day n, by the phone's
// clock, and no Moment is as much as 2^23 days from 1970.
data AllowanceV1 {
  per_night: NightlyBytes,
  utc_offset: UtcOffset,
  night: Int,
  spent: NightlyBytes = 0,
} where -(1 << 23) <= night <= 1 << 23

pub AllowanceV1 is store.Row

pub Allowance is store.Row {
  version = 2

  fn upgrade(take old: AllowanceV1) -> Allowance {
    Allowance {
      per_night: old.per_night,
      utc_offset: old.utc_offset,
      earliest_end: (old.night + 1) * seconds_per_day + seconds_per_day / 2 - old.utc_offset * 60,
      spent: old.spent,
    }
  }
}
