// Divides money unevenly, as players spend it, without losing a cent.
import random { Rng }
import ./groups { headcount }
import ./targets { Cents, Price }

// The largest share is at most about this many times the smallest.
const spread = 50

// Splits the total into `count` shares of at least `min_price` each. What's left over is
// shared by weight.
pub fn split(edit rng: Rng, total: Cents, count: Size, min_price: Price) -> List<Cents> {
  proved require count * min_price <= total and (count > 0 or total == 0)
  claim result.size == count and result.sum() == total
  claim every share in result { share >= min_price }

  weights = List.filled_by(count, _ => draw_weight(edit rng))
  var shares = List<Cents>(), spare = total - count * min_price, weight_left = weights.sum()
  for i, weight in weights {
    invariant shares.size == i and shares.sum() + spare + (count - i) * min_price == total
    invariant spare >= 0 and (i < count or spare == 0)
    invariant weight_left == weights[i..].sum() and every share in shares { share >= min_price }

    extra = spare.mul_div(weight, weight_left, :down) else panic("a part is less than the whole")
    shares.push(min_price + extra)
    spare -= extra
    weight_left -= weight
  }

  shares
}

type Weight = Int where it >= 1

// Most weights are small, and a few are large.
fn draw_weight(edit rng: Rng) -> Weight { 1_000_000 / rng.between(100, 100 * spread) }

// A player spends nothing in a day, or enough for a purchase.
pub spec fn can_be_spent(cents: Int, min_price: Int) -> Bool { cents == 0 or cents >= min_price }

// Returns what each player spends, when the payers spend the total between them.
pub fn deal(edit rng: Rng, total: Cents, payers: [Bool], min_price: Price) -> List<Cents> {
  proved require headcount(payers) * min_price <= total and (headcount(payers) > 0 or total == 0)
  claim result.size == payers.size and result.sum() == total
  claim every i in 0..payers.size { (result[i] > 0) == payers[i] }
  claim every cents in result { can_be_spent(cents, min_price) }

  shares = split(edit rng, total, headcount(payers), min_price)
  var spent = List<Cents>(), dealt = 0
  for i, pays in payers {
    invariant dealt + headcount(payers[i..]) == shares.size and 0 <= dealt <= shares.size
    invariant spent.size == i and spent.sum() == shares[..dealt].sum()

    spent.push(if pays { shares[dealt] } else { 0 })
    if pays { dealt += 1 }
  }

  spent
}
