import random

test "the smallest and the largest totals can be split" (seed: Int) {
  var rng = random.new(seed)
  expect split(edit rng, 0, 0, min_price: 1).is_empty()
  expect deal(edit rng, 2, [true, false, true], min_price: 1) == [1, 0, 1]
  expect split(edit rng, Int.max_value(), 1, min_price: 1) == [Int.max_value()]
  expect split(edit rng, Int.max_value(), 5, min_price: 1).sum() == Int.max_value()
}

test "a tenth of the payers spend over a third of the money" {
  var rng = random.new(1)
  shares = split(edit rng, 900_000, 1000, min_price: 1).sorted()
  expect shares[900..].sum() > 300_000
}

test "with nothing to spare, each share is the lowest price" (seed: Int) {
  var rng = random.new(seed)
  most = Int.max_value()
  expect deal(edit rng, 198, [true, false, true], min_price: 99) == [99, 0, 99]
  expect split(edit rng, most, 1, min_price: most) == [most]
  expect split(edit rng, most, 7, min_price: most / 7) == List.filled(7, most / 7)
  expect split(edit rng, 0, 0, min_price: most).is_empty()
}

test "above a lowest price, shares are still uneven, and any number of cents" {
  var rng = random.new(1)
  shares = split(edit rng, 900_000, 1000, min_price: 99).sorted()
  expect shares[0] >= 99 and shares[900..].sum() > 300_000
  expect Set.of(shares.map(share => share % 99)).size == 99
}
