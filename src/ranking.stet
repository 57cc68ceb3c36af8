// The order in which pieces are preloaded, and which of them fill a night's allowance.
import server/store
import ./forecast { Chance }
import ./holdings { Holding }
import ./pieces { Digest, Part, Piece, PieceSize }

pub data Offer { digest: Digest, size: PieceSize, chance: Chance }

fn Offer.piece(self) -> Piece {
  claim result.digest == @digest and result.size == @size

  Piece { digest: @digest, size: @size }
}

pub type Ranking { pub readonly offers: List<Offer> }
  claim every at in 1..@offers.size { @offers[at - 1].chance >= @offers[at].chance }

pub Ranking is store.Row

// A piece that's at several paths survives if any of them does, so it ranks as the steadiest.
pub fn Ranking.of(offers: [Offer]) -> Ranking {
  claim every ranked in result.offers { offers.has(ranked) }

  // Every piece is ranked, once, and by its best chance.
  claim every offer in offers {
    any ranked in result.offers {
      ranked.digest == offer.digest and ranked.chance >= offer.chance
    }
  }

  claim result.offers.all_distinct(offer => offer.digest)

  var steadiest = Map<Digest, Offer>()
  for at, offer in offers {
    invariant every digest, best in steadiest { best.digest == digest and offers.has(best) }
    invariant every done in offers[..at] {
      steadiest.get(done.digest) is some(best) and best.chance >= done.chance
    }

    if steadiest.get(offer.digest) is some(rival) and rival.chance >= offer.chance { continue }
    steadiest[offer.digest] = offer
  }

  Ranking { offers: steadiest.values().sorted_by(offer => -offer.chance) }
}

// ## Filling a night's allowance

// Gives each piece in turn all of its bytes. One that doesn't fit makes way for smaller ones.
pub fn Ranking.choose_pieces(self, budget: Size, holdings: [Holding]) -> List<Part> {
  claim @is_sound_choice(result, budget)

  // Each is the whole of a piece that the phone doesn't hold.
  claim every part in result {
    part.offset == 0 and part.length == part.piece.size and not is_held(part.piece, holdings)
  }

  // A piece is left out only if those that are at least as steady leave it no room.
  claim every offer in @offers {
    piece = offer.piece()
    is_held(piece, holdings)
      or finishes(result, piece)
      or @bytes_as_steady_as(piece, result) + piece.size > budget
  }

  held = Set.of(holdings.filter(it => it.stage is :held).map(it => it.digest))
  var chosen = List<Part>(), left = budget
  for at, offer in @offers {
    invariant @is_chosen_from_first(at, chosen)

    if held.has(offer.digest) { continue }

    if offer.size <= left {
      chosen.push(offer.piece().whole())
      left -= offer.size
    }
  }

  chosen
}

// Gives each piece in turn its remaining bytes, or as many as are left of the budget.
pub fn Ranking.choose_parts(self, budget: Size, holdings: [Holding]) -> List<Part> {
  claim @is_sound_choice(result, budget)

  // Each carries on from what the phone has, and is only empty if nothing remains.
  claim every part in result {
    holdings.any(
      it => it.digest == part.piece.digest and it.stage is not :held and it.count == part.offset
    ) or (part.offset == 0 and holdings.all(it => it.digest != part.piece.digest))
  }

  claim every part in result {
    part.offset + part.length <= part.piece.size
      and (part.length > 0 or part.offset == part.piece.size)
  }

  // A piece is left unfinished only if those that are at least as steady take the whole budget. So
  // none is skipped for being too large.
  claim every offer in @offers {
    piece = offer.piece()
    is_held(piece, holdings)
      or finishes(result, piece)
      or (piece.size > 0 and @bytes_as_steady_as(piece, result) == budget)
  }

  by_digest = Map.of(holdings, it => (it.digest, it))
  var chosen = List<Part>(), left = budget
  for at, offer in @offers {
    invariant @is_chosen_from_first(at, chosen)

    holding = by_digest.get(offer.digest)
    if holding?.stage == :held { continue }

    rest = offer.piece().after(holding?.count else 0)
    length = min(rest.length, left)
    if length > 0 or rest.length == 0 {
      chosen.push(Part { ..rest, length })
      left -= length
    }
  }

  chosen
}

// What both kinds of choice promise. They fit the budget, and have only ranked pieces, each once.
// The steadiest come first, so those are what a phone has if its night is cut short.
spec fn Ranking.is_sound_choice(self, chosen: [Part], budget: Int) -> Bool {
  chosen.sum(part => part.length) <= budget
    and (every part in chosen { @offers.any(offer => offer.piece() == part.piece) })
    and (if @offers.all_distinct(it => it.digest) { chosen.all_distinct(it => it.piece.digest) })
    and @is_steadiest_first(chosen)
}

// Whether these were chosen, in order, from the first `count` offers.
spec fn Ranking.is_chosen_from_first(self, count: Int, chosen: [Part]) -> Bool {
  0 <= count <= @offers.size and @is_steadiest_first(chosen) and every part in chosen {
    (any done in @offers[..count] { done.digest == part.piece.digest })
      and every next in @offers[count..] { @is_as_steady(part.piece, next.piece()) }
  }
}

spec fn Ranking.is_steadiest_first(self, chosen: [Part]) -> Bool {
  every later in 0..chosen.size {
    every earlier in 0..later { @is_as_steady(chosen[earlier].piece, chosen[later].piece) }
  }
}

// How many of the chosen bytes go to pieces that are at least as steady as this one.
spec fn Ranking.bytes_as_steady_as(self, piece: Piece, chosen: [Part]) -> Int {
  chosen.sum(part => if @is_as_steady(part.piece, piece) { part.length } else { 0 })
}

// Whether a piece is at least as steady as the other.
spec fn Ranking.is_as_steady(self, piece: Piece, other: Piece) -> Bool {
  any first in @offers {
    first.digest == piece.digest
      and @offers.any(second => second.digest == other.digest and first.chance >= second.chance)
  }
}

spec fn is_held(piece: Piece, holdings: [Holding]) -> Bool {
  holdings.any(it => it.digest == piece.digest and it.stage is :held)
}

spec fn finishes(chosen: [Part], piece: Piece) -> Bool {
  chosen.any(part => part.piece == piece and part.offset + part.length == piece.size)
}
