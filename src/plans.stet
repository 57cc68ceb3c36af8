// Works out what a phone should delete and download next, and whether it's ready.
import ./holdings { Holding, PhoneId }
import ./pieces { Digest, Part, Piece }
import ./ranking { Ranking }
import ./state { State }

pub type PlanKind = whole_pieces | parts

pub data Plan {
  is_released: Bool,
  to_withdraw: List<Digest>,  // These have to be withdrawn before the phone is told anything.
  to_drop: List<Digest>,
  to_fetch: List<Part>,
}

pub fn make(state: State, id: PhoneId, kind: PlanKind, now: Moment) -> Plan {
  // Before release, a plan never offers a withheld piece.
  claim if state.catalog.is_valid() and not state.catalog.is_released() {
    every part in result.to_fetch { not state.catalog.withheld.has(part.piece.digest) }
  }

  // It's the ranking's choice for what's left of tonight's allowance, in the ranking's order.
  claim if not state.catalog.is_released() {
    left = state.fleet.allowance_of(id)?.left(now) else 0
    (ranking, holdings) = (state.catalog.target().ranking, state.fleet.rows_of(id))
    result.to_fetch == match kind {
      :whole_pieces => choose(ranking, left, holdings).map(piece => piece.whole())
      :parts => choose_parts(ranking, left, holdings)
    }
  }

  // After release, it has every piece of the final build that the phone lacks, or what remains of
  // it.
  claim if state.catalog.is_released() {
    every digest, size in state.catalog.target().sizes {
      offset = if kind is :parts { state.fleet.count_of(id, digest) } else { 0 }
      state.fleet.holds(id, digest)
        or result.to_fetch.any(
          it => it.piece == Piece { digest, size }
            and it.offset == offset
            and it.length == size - offset
        )
    }
  }

  claim if kind is :whole_pieces {
    every part in result.to_fetch { part.offset == 0 and part.length == part.piece.size }
  }

  // A plan in parts never has a byte that the phone has confirmed, and leaves no gap after them.
  claim if kind is :parts and state.fleet.rows_repeat_keys() {
    every part in result.to_fetch {
      not state.fleet.holds(id, part.piece.digest)
        and part.offset == state.fleet.count_of(id, part.piece.digest)
    }
  }

  // Each piece that the phone shouldn't have is withdrawn, and is then listed until it's dropped.
  spec rows = state.fleet.rows_of(id)
  claim result.to_withdraw
    == rows
      .filter(it => it.stage is not :withdrawn and not state.catalog.wants(it.digest))
      .map(it => it.digest)
  claim result.to_drop == rows.filter(it => it.stage is :withdrawn).map(it => it.digest)
  claim result.is_released == state.catalog.is_released()

  holdings = state.fleet.holdings_of(id)
  target = state.catalog.target()
  is_released = state.catalog.is_released()
  unwanted =
    holdings.filter(it => it.stage is not :withdrawn and not state.catalog.wants(it.digest))
  to_fetch = if is_released {
    missing = state.fleet.missing(id, target.sizes)
    match kind {
      :whole_pieces => missing.map(part => part.piece.whole())
      :parts => missing
    }
  } else {
    budget = state.fleet.allowance(id).left(now)
    match kind {
      :whole_pieces => choose(target.ranking, budget, holdings).map(piece => piece.whole())
      :parts => choose_parts(target.ranking, budget, holdings)
    }
  }

  Plan {
    is_released,
    to_withdraw: unwanted.map(it => it.digest),
    to_drop: holdings.filter(it => it.stage is :withdrawn).map(it => it.digest),
    to_fetch,
  }
}

fn choose(ranking: Ranking, budget: Size, holdings: [Holding]) -> List<Piece> {
  claim result.sum(piece => piece.size) <= budget
  claim every piece in result {
    ranking.offers.any(offer => offer.digest == piece.digest and offer.size == piece.size)
  }

  // The steadiest pieces come first.
  claim every later in 0..result.size {
    every earlier in 0..later { is_as_steady(ranking, result[earlier], result[later]) }
  }

  // A ranked piece is left out only if the phone holds it, or if the chosen ones that are at least
  // as steady leave it no room.
  claim every offer in ranking.offers {
    piece = Piece { digest: offer.digest, size: offer.size }
    holdings.any(it => it.digest == piece.digest and it.stage is :held)
      or result.has(piece)
      or result.sum(it => if is_as_steady(ranking, it, piece) { it.size } else { 0 }) + piece.size
        > budget
  }

  held = Set.of(holdings.filter(it => it.stage is :held).map(it => it.digest))
  ranking.fill(budget, held).map(offer => Piece { digest: offer.digest, size: offer.size })
}

// Gives each piece in turn its remaining bytes, or as many as are left of the budget.
fn choose_parts(ranking: Ranking, budget: Size, holdings: [Holding]) -> List<Part> {
  claim result.sum(part => part.length) <= budget
  claim every part in result {
    ranking.offers.any(offer => offer.digest == part.piece.digest and offer.size == part.piece.size)
  }

  // A part carries on from what the phone has, and is only empty if nothing remains.
  claim every part in result {
    holdings.any(
      it => it.digest == part.piece.digest and it.stage is not :held and it.count == part.offset
    ) or (part.offset == 0 and holdings.all(it => it.digest != part.piece.digest))
  }

  claim every part in result {
    part.offset + part.length <= part.piece.size
      and (part.length > 0 or part.offset == part.piece.size)
  }

  // The steadiest pieces come first, whether or not they've been begun, and none comes twice.
  claim every later in 0..result.size {
    every earlier in 0..later {
      is_as_steady(ranking, result[earlier].piece, result[later].piece)
    }
  }

  claim if ranking.offers.all_distinct(offer => offer.digest) {
    result.all_distinct(part => part.piece.digest)
  }

  // A ranked piece is left unfinished only if those that are at least as steady take the whole
  // budget. So none is skipped for being too large.
  claim every offer in ranking.offers {
    piece = Piece { digest: offer.digest, size: offer.size }
    holdings.any(it => it.digest == piece.digest and it.stage is :held)
      or result.any(it => it.piece == piece and it.offset + it.length == piece.size)
      or (piece.size > 0
        and result.sum(it => if is_as_steady(ranking, it.piece, piece) { it.length } else { 0 })
          == budget)
  }

  by_digest = Map.of(holdings, it => (it.digest, it))
  var parts = List<Part>(), left = budget
  for at, offer in ranking.offers {
    invariant every part in parts {
      any done in ranking.offers[..at] { done.digest == part.piece.digest }
    }

    invariant every part in parts {
      every next in ranking.offers[at..] {
        is_as_steady(ranking, part.piece, Piece { digest: next.digest, size: next.size })
      }
    }

    invariant every later in 0..parts.size {
      every earlier in 0..later {
        is_as_steady(ranking, parts[earlier].piece, parts[later].piece)
      }
    }

    holding = by_digest.get(offer.digest)
    if holding?.stage == :held { continue }

    rest = Piece { digest: offer.digest, size: offer.size }.after(holding?.count else 0)
    length = min(rest.length, left)
    if length > 0 or rest.length == 0 {
      parts.push(Part { ..rest, length })
      left -= length
    }
  }

  parts
}

spec fn is_as_steady(ranking: Ranking, piece: Piece, other: Piece) -> Bool {
  any first in ranking.offers {
    first.digest == piece.digest
      and ranking.offers.any(
        second => second.digest == other.digest and first.chance >= second.chance
      )
  }
}

pub type Status = preloading(bytes_left_tonight: Int) | incomplete(pieces: Int, bytes: Int) | ready

pub fn status(state: State, id: PhoneId, now: Moment) -> Status {
  // A phone is ready exactly when there's a final build, and it holds every piece of it.
  claim (result is :ready)
    == (state.catalog.is_released()
      and every digest, _ in state.catalog.target().sizes { state.fleet.holds(id, digest) })

  if not state.catalog.is_released() { return :preloading(state.fleet.allowance(id).left(now)) }
  missing = state.fleet.missing(id, state.catalog.target().sizes)
  if missing.is_empty() { :ready } else { :incomplete(missing.size, missing.sum(it => it.length)) }
}
