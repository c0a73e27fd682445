import random

test "the smallest and the largest totals can be split" (seed: Int) {
  var rng = random.new(seed)
  expect split(edit rng, 0, 0).is_empty()
  expect deal(edit rng, 2, [true, false, true]) == [1, 0, 1]
  expect split(edit rng, Int.max_value(), 1) == [Int.max_value()]
  expect split(edit rng, Int.max_value(), 5).sum() == Int.max_value()
}

test "a tenth of the payers spend over a third of the money" {
  var rng = random.new(1)
  shares = split(edit rng, 900_000, 1000).sorted()
  expect shares[900..].sum() > 300_000
}
