import random

test "keen players are chosen more often, but not always" {
  var rng = random.new(1)
  chosen = choose(edit rng, List.filled(3000, true), 300)
  thirds = chosen.chunks(1000).map(third => headcount(third))
  expect thirds[0] > thirds[1] > thirds[2] > 0
}

test "all of the candidates can be chosen, or none" (candidates: List<Bool>, seed: Int) {
  var rng = random.new(seed)
  expect choose(edit rng, candidates, headcount(candidates)) == candidates
  expect choose(edit rng, candidates, 0) == List.filled(candidates.size, false)
}
