// Works out what a phone should delete and download next, and whether it's ready.
import ./holdings { PhoneId }
import ./pieces { Digest, Piece }
import ./state { State }

pub data Plan {
  is_released: Bool,
  to_withdraw: List<Digest> = [],  // These have to be withdrawn before the phone is told anything.
  to_drop: List<Digest> = [],
  to_fetch: List<Piece> = [],
}

pub fn make(state: State, id: PhoneId, now: Moment) -> Plan {
  var plan = Plan { is_released: state.catalog.is_released() }, held = Set<Digest>()
  for holding in state.fleet.holdings_of(id) {
    if holding.stage is :withdrawn {
      plan.to_drop.push(holding.digest)
    } else if not state.catalog.wants(holding.digest) {
      plan.to_withdraw.push(holding.digest)
    } else if holding.stage is :held {
      held.add(holding.digest)
    }
  }

  target = state.catalog.target()
  plan.to_fetch = if plan.is_released {
    state.fleet.missing(id, target.sizes)
  } else {
    offers = target.ranking.fill(state.fleet.allowance(id).left(now), held)
    offers.map(offer => Piece { digest: offer.digest, size: offer.size })
  }

  plan
}

pub type Status = preloading(bytes_left_tonight: Int) | incomplete(pieces: Int, bytes: Int) | ready

pub fn status(state: State, id: PhoneId, now: Moment) -> Status {
  // A phone is ready exactly when there's a final build, and it has confirmed every piece of it.
  claim (result is :ready)
    == (state.catalog.is_released()
      and every digest, _ in state.catalog.target().sizes { state.fleet.has_confirmed(id, digest) })

  if not state.catalog.is_released() { return :preloading(state.fleet.allowance(id).left(now)) }
  missing = state.fleet.missing(id, state.catalog.target().sizes)
  if missing.is_empty() { :ready } else { :incomplete(missing.size, missing.sum(it => it.size)) }
}
