// Works out what a phone should delete and download next, and whether it's ready.
import ./holdings { PhoneId }
import ./pieces { Digest, Part, Piece }
import ./state { State }

pub type PlanKind = whole_pieces | parts

pub data Plan {
  is_released: Bool,
  to_withdraw: List<Digest>,  // These have to be withdrawn before the phone is told anything.
  to_drop: List<Digest>,
  to_fetch: List<Part>,
}

pub fn make(state: State, id: PhoneId, kind: PlanKind, now: Moment) -> Plan {
  // Before release, a plan never offers a withheld piece.
  claim if state.catalog.is_valid() and not state.catalog.is_released() {
    every part in result.to_fetch { not state.catalog.withheld.has(part.piece.digest) }
  }

  // It's the ranking's choice for what's left of tonight's allowance, in the ranking's order.
  claim if not state.catalog.is_released() {
    left = state.fleet.allowance_of(id)?.left(now) else 0
    (ranking, holdings) = (state.catalog.target().ranking, state.fleet.rows_of(id))
    result.to_fetch == match kind {
      :whole_pieces => ranking.choose_pieces(left, holdings)
      :parts => ranking.choose_parts(left, holdings)
    }
  }

  // After release, it has every piece of the final build that the phone lacks, or what remains of
  // it.
  claim if state.catalog.is_released() {
    every digest, size in state.catalog.target().sizes {
      offset = if kind is :parts { state.fleet.count_of(id, digest) } else { 0 }
      state.fleet.holds(id, digest)
        or result.to_fetch.any(
          it => it.piece == Piece { digest, size }
            and it.offset == offset
            and it.length == size - offset
        )
    }
  }

  claim if kind is :whole_pieces {
    every part in result.to_fetch { part.offset == 0 and part.length == part.piece.size }
  }

  // A plan in parts never has a byte that the phone has confirmed, and leaves no gap after them.
  claim if kind is :parts and state.fleet.rows_repeat_keys() {
    every part in result.to_fetch {
      not state.fleet.holds(id, part.piece.digest)
        and part.offset == state.fleet.count_of(id, part.piece.digest)
    }
  }

  // Each piece that the phone shouldn't have is withdrawn, and is then listed until it's dropped.
  spec rows = state.fleet.rows_of(id)
  claim result.to_withdraw
    == rows
      .filter(it => it.stage is not :withdrawn and not state.catalog.wants(it.digest))
      .map(it => it.digest)
  claim result.to_drop == rows.filter(it => it.stage is :withdrawn).map(it => it.digest)
  claim result.is_released == state.catalog.is_released()

  holdings = state.fleet.holdings_of(id)
  target = state.catalog.target()
  is_released = state.catalog.is_released()
  unwanted =
    holdings.filter(it => it.stage is not :withdrawn and not state.catalog.wants(it.digest))
  to_fetch = if is_released {
    missing = state.fleet.missing(id, target.sizes)
    match kind {
      :whole_pieces => missing.map(part => part.piece.whole())
      :parts => missing
    }
  } else {
    budget = state.fleet.allowance(id).left(now)
    match kind {
      :whole_pieces => target.ranking.choose_pieces(budget, holdings)
      :parts => target.ranking.choose_parts(budget, holdings)
    }
  }

  Plan {
    is_released,
    to_withdraw: unwanted.map(it => it.digest),
    to_drop: holdings.filter(it => it.stage is :withdrawn).map(it => it.digest),
    to_fetch,
  }
}

pub type Status = preloading(bytes_left_tonight: Int) | incomplete(pieces: Int, bytes: Int) | ready

pub fn status(state: State, id: PhoneId, now: Moment) -> Status {
  // A phone is ready exactly when there's a final build, and it holds every piece of it.
  claim (result is :ready)
    == (state.catalog.is_released()
      and every digest, _ in state.catalog.target().sizes { state.fleet.holds(id, digest) })

  if not state.catalog.is_released() { return :preloading(state.fleet.allowance(id).left(now)) }
  missing = state.fleet.missing(id, state.catalog.target().sizes)
  if missing.is_empty() { :ready } else { :incomplete(missing.size, missing.sum(it => it.length)) }
}
