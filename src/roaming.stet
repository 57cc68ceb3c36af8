// Proves that changing zones earns a phone nothing, and can't put off its allowance for good.
// Nothing calls this code. It follows a phone through any requests, from when it enrolls.
part of allowance

pub type Action = download(bytes: Size) | change_zone(UtcOffset) | change_allowance(NightlyBytes)
pub data Request { at: Moment, action: Action }

// Returns how many bytes the phone is sent.
fn Allowance.carry_out(edit self, request: Request) -> Size {
  match request.action {
    :download(bytes) => {
      @spend(bytes, request.at) catch _ { return 0 }
      return bytes
    }
    :change_zone(utc_offset) => @set_zone(utc_offset, request.at)
    :change_allowance(per_night) => @set(per_night)
  }

  0
}

// A phone is sent no more than its largest allowance for each night that has begun in the zone
// where it enrolled. The clock may go back and forth.
pub fn roaming_earns_nothing(
  largest: NightlyBytes,
  home: UtcOffset,
  enrolled: Moment,
  until: Moment,
  requests: [Request],
) -> ProofOnly<Bool> fails nothing {
  proved require enrolled <= until and requests.all(it => it.at <= until)
  proved require every it in requests {
    if it.action is :change_allowance(n) { n <= largest }
  }

  claim result

  var allowance = Allowance(largest, home, enrolled)
  spec first_noon = last_noon(enrolled, home)
  spec var sent = 0
  spec var nights_over = 0
  for request in requests {
    invariant allowance.per_night <= largest and allowance.spent <= largest
    invariant sent <= nights_over * largest + allowance.spent
    invariant nights_over >= 0 and first_noon + nights_over * seconds_per_day <= until.seconds()
    invariant allowance.earliest_end >= first_noon + (nights_over + 1) * seconds_per_day

    before = allowance
    bytes = allowance.carry_out(request)
    spec sent += bytes
    spec has_moved_on =
      before.has_new_night(request.at) and allowance.earliest_end != before.earliest_end
    spec nights_over += if has_moved_on { 1 } else { 0 }
  }

  spec nights_at_home = (until.seconds() - first_noon) / (24 * 3_600) + 1
  proof_only(sent <= nights_at_home * largest)
}

// Whatever zones it names, a phone has its whole allowance 48 hours after its last download. That
// needs a clock that doesn't go back, since one that was wrongly ahead delays the next night.
pub fn roaming_starves_nobody(
  per_night: NightlyBytes,
  home: UtcOffset,
  enrolled: Moment,
  last_download: Moment,
  now: Moment,
  requests: [Request],
) -> ProofOnly<Bool> fails nothing {
  proved require every later in 0..requests.size {
    every earlier in 0..later { requests[earlier].at <= requests[later].at }
  }

  proved require enrolled <= last_download and now.seconds() >= last_download.seconds() + 48 * 3_600
  proved require every it in requests {
    if it.action is :download(_) { it.at <= last_download }
  }

  claim result

  var allowance = Allowance(per_night, home, enrolled)
  for done, request in requests {
    invariant allowance.earliest_end <= last_download.seconds() + seconds_per_day
      or (allowance.spent == 0 and every it in requests[done..] { it.at > last_download })

    _ = allowance.carry_out(request)
  }

  proof_only(allowance.left(now) == allowance.per_night)
}
