fn offer(number: u8, size: PieceSize, chance: Chance) -> Offer {
  Offer { digest: [number; 32], size, chance }
}

fn chosen(offers: [Offer], budget: Size, held: [u8] = []) -> List<u8> {
  digests = Set.of(held.map(number => [number; 32]))
  Ranking.of(offers).fill(budget, digests).map(it => it.digest[0])
}

test "the steadiest pieces come first, and smaller ones fill the gap" {
  offers = [offer(1, 10, 2_000), offer(2, 60, 9_000), offer(3, 50, 8_000), offer(4, 30, 5_000)]
  expect chosen(offers, 150) == [2, 3, 4, 1]
  expect chosen(offers, 100) == [2, 4, 1]
  expect chosen(offers, 100, held: [2]) == [3, 4, 1]
  expect chosen(offers, 9).is_empty()
}

test "a piece at several paths is chosen once, by its best chance" {
  offers = [offer(1, 10, 1_000), offer(2, 10, 5_000), offer(1, 10, 9_000), offer(1, 10, 2_000)]
  expect chosen(offers, 100) == [1, 2]
}

expect chosen([offer(2, 10, 5_000), offer(1, 10, 5_000)], 10) == [2]
expect chosen([offer(1, 0, 5_000)], 0) == [1]
expect chosen([], 10).is_empty()
