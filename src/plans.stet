// Works out what a phone should delete and download next.
import ./holdings { PhoneId }
import ./pieces { Digest }
import ./ranking { Offer }
import ./state { State }

pub data Plan {
  to_withdraw: List<Digest> = [],  // These have to be withdrawn before the phone is told anything.
  to_drop: List<Digest> = [],
  to_fetch: List<Offer> = [],
}

pub fn make(state: State, id: PhoneId, now: Moment) -> Plan {
  var plan = Plan {}, held = Set<Digest>()
  for holding in state.fleet.holdings_of(id) {
    if holding.stage is :withdrawn {
      plan.to_drop.push(holding.digest)
    } else if state.catalog.size_if_wanted(holding.digest) is none {
      plan.to_withdraw.push(holding.digest)
    } else if holding.stage is :held {
      held.add(holding.digest)
    }
  }

  plan.to_fetch = state.catalog.target().ranking.fill(state.fleet.allowance(id).left(now), held)
  plan
}
