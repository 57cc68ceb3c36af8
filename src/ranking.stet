// The order in which pieces are preloaded, and which of them fill a night's allowance.
import server/store
import ./forecast { Chance }
import ./pieces { Digest, PieceSize }

pub data Offer { digest: Digest, size: PieceSize, chance: Chance }

pub type Ranking { pub readonly offers: List<Offer> }
  claim every at in 1..@offers.size { @offers[at - 1].chance >= @offers[at].chance }

pub Ranking is store.Row

// A piece that's at several paths survives if any of them does, so it ranks as the steadiest.
pub fn Ranking.of(offers: [Offer]) -> Ranking {
  claim every ranked in result.offers { offers.has(ranked) }

  // Every piece is ranked, once, and by its best chance.
  claim every offer in offers {
    any ranked in result.offers {
      ranked.digest == offer.digest and ranked.chance >= offer.chance
    }
  }

  claim result.offers.all_distinct(offer => offer.digest)

  var steadiest = Map<Digest, Offer>()
  for at, offer in offers {
    invariant every digest, best in steadiest { best.digest == digest and offers.has(best) }
    invariant every done in offers[..at] {
      steadiest.get(done.digest) is some(best) and best.chance >= done.chance
    }

    if steadiest.get(offer.digest) is some(rival) and rival.chance >= offer.chance { continue }
    steadiest[offer.digest] = offer
  }

  Ranking { offers: steadiest.values().sorted_by(offer => -offer.chance) }
}

// Chooses tonight's pieces, steadiest first. One that doesn't fit makes way for smaller ones.
pub fn Ranking.fill(self, budget: Size, held: Set<Digest>) -> List<Offer> {
  claim result.sum(offer => offer.size) <= budget
  claim every offer in result { @offers.has(offer) and not held.has(offer.digest) }

  // A phone whose night is cut short has fetched the steadiest, and no piece twice.
  claim every later in 0..result.size {
    every earlier in 0..later { result[earlier].chance >= result[later].chance }
  }

  claim if @offers.all_distinct(offer => offer.digest) {
    result.all_distinct(offer => offer.digest)
  }

  // A piece is left out only if the chosen ones that are at least as steady leave it no room.
  claim every offer in @offers {
    held.has(offer.digest) or result.has(offer) or is_crowded_out(offer, result, budget)
  }

  var chosen = List<Offer>(), left = budget
  for at, offer in @offers {
    invariant at == 0 or every earlier in chosen { earlier.chance >= @offers[at - 1].chance }

    if offer.size <= left and not held.has(offer.digest) {
      chosen.push(offer)
      left -= offer.size
    }
  }

  chosen
}

spec fn is_crowded_out(offer: Offer, chosen: [Offer], budget: Int) -> Bool {
  chosen.sum(other => if other.chance >= offer.chance { other.size } else { 0 }) + offer.size
    > budget
}
