// Divides money unevenly, as players spend it, without losing a cent.
import random { Rng }
import ./groups { headcount }
import ./targets { Cents }

// The largest share is at most about this many times the smallest.
const spread = 50

// Splits the total into `count` shares of at least a cent each.
pub fn split(edit rng: Rng, total: Cents, count: Size) -> List<Cents> {
  proved require count <= total and (count > 0 or total == 0)
  claim result.size == count and result.sum() == total
  claim every share in result { share >= 1 }

  weights = List.filled_by(count, _ => draw_weight(edit rng))
  var shares = List<Cents>(), spare = total - count, weight_left = weights.sum()
  for i, weight in weights {
    invariant shares.size == i and shares.sum() + spare + (count - i) == total
    invariant spare >= 0 and (i < count or spare == 0)
    invariant weight_left == weights[i..].sum() and every share in shares { share >= 1 }

    extra = spare.mul_div(weight, weight_left, :down) else panic("a part is less than the whole")
    shares.push(1 + extra)
    spare -= extra
    weight_left -= weight
  }

  shares
}

type Weight = Int where it >= 1

// Most weights are small, and a few are large.
fn draw_weight(edit rng: Rng) -> Weight { 1_000_000 / rng.between(100, 100 * spread) }

// Returns what each player spends, when the payers spend the total between them.
pub fn deal(edit rng: Rng, total: Cents, payers: [Bool]) -> List<Cents> {
  proved require headcount(payers) <= total and (headcount(payers) > 0 or total == 0)
  claim result.size == payers.size and result.sum() == total
  claim every i in 0..payers.size { (result[i] > 0) == payers[i] }

  shares = split(edit rng, total, headcount(payers))
  var spent = List<Cents>(), dealt = 0
  for i, pays in payers {
    invariant dealt + headcount(payers[i..]) == shares.size and 0 <= dealt <= shares.size
    invariant spent.size == i and spent.sum() == shares[..dealt].sum()

    spent.push(if pays { shares[dealt] } else { 0 })
    if pays { dealt += 1 }
  }

  spent
}
