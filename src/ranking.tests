import ./holdings { PhoneId }

fn offer(number: u8, size: PieceSize, chance: Chance) -> Offer {
  Offer { digest: [number; 32], size, chance }
}

fn holding_all_of(offer: Offer) -> Holding {
  Holding {
    phone: PhoneId(1),
    digest: offer.digest,
    size: offer.size,
    stage: :held,
    is_preload: true,
    sent_end: offer.size,
    count: offer.size,
    preloaded_bytes: offer.size,
  }
}

fn chosen(offers: [Offer], budget: Size, held: [u8] = []) -> List<u8> {
  holdings = offers.filter(it => held.has(it.digest[0])).map(it => holding_all_of(it))
  Ranking.of(offers).choose_pieces(budget, holdings).map(it => it.piece.digest[0])
}

test "the steadiest pieces come first, and smaller ones fill the gap" {
  offers = [offer(1, 10, 2_000), offer(2, 60, 9_000), offer(3, 50, 8_000), offer(4, 30, 5_000)]
  expect chosen(offers, 150) == [2, 3, 4, 1]
  expect chosen(offers, 100) == [2, 4, 1]
  expect chosen(offers, 100, held: [2]) == [3, 4, 1]
  expect chosen(offers, 9).is_empty()
}

test "a piece at several paths is chosen once, by its best chance" {
  offers = [offer(1, 10, 1_000), offer(2, 10, 5_000), offer(1, 10, 9_000), offer(1, 10, 2_000)]
  expect chosen(offers, 100) == [1, 2]
}

expect chosen([offer(2, 10, 5_000), offer(1, 10, 5_000)], 10) == [2]
expect chosen([offer(1, 0, 5_000)], 0) == [1]
expect chosen([], 10).is_empty()
