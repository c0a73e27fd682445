// Groups of a cohort's players. A group has a Bool for each player, from the keenest to the least
// keen, which says whether that player is in it.
import random { Rng }

// The keenest player is this many times likelier than average to be chosen. So those who finish the
// tutorial, those who return and those who pay tend to be the same people.
const keenness = 3

pub fn headcount(group: [Bool]) -> Int { group.count(is_in => is_in) }

pub spec fn is_within(part: [Bool], whole: [Bool]) -> Bool {
  part.size == whole.size and every i in 0..part.size { whole[i] or not part[i] }
}

// Chooses exactly `count` of the candidates at random.
pub fn choose(edit rng: Rng, candidates: [Bool], count: Int) -> List<Bool> {
  proved require 0 <= count <= headcount(candidates)
  claim is_within(result, candidates) and headcount(result) == count

  var chosen = List<Bool>(), needed = count, left = headcount(candidates)
  for i, is_candidate in candidates {
    invariant left == headcount(candidates[i..]) and 0 <= needed <= left
    invariant is_within(chosen, candidates[..i]) and headcount(chosen) + needed == count

    // This is certain once everyone who's left is needed, and impossible once nobody is.
    is_chosen = is_candidate and rng.below(left) < keenness * needed
    chosen.push(is_chosen)
    if is_chosen { needed -= 1 }
    if is_candidate { left -= 1 }
  }

  chosen
}

pub fn everyone_but(group: [Bool]) -> List<Bool> {
  claim result.size == group.size and every i in 0..group.size { result[i] != group[i] }
  claim headcount(result) == group.size - headcount(group)

  group.map(is_in => not is_in)
}

// Joins two groups that have nobody in common.
pub fn join(a: [Bool], b: [Bool]) -> List<Bool> {
  proved require a.size == b.size and every i in 0..a.size { not (a[i] and b[i]) }
  claim result.size == a.size and every i in 0..a.size { result[i] == (a[i] or b[i]) }
  claim headcount(result) == headcount(a) + headcount(b)

  var joined = List<Bool>()
  for i in 0..a.size { joined.push(a[i] or b[i]) }

  joined
}
