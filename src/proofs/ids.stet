// SplitMix64 folds a number onto itself three times, and multiplies it by an odd number in between.
// Each of those can be undone, so no two numbers are mixed into the same one.
part of ids

const first_factor: u64 = 0xbf58_476d_1ce4_e5b9
const first_inverse: u64 = 0x96de_1b17_3f11_9089
const second_factor: u64 = 0x94d0_49bb_1331_11eb
const second_inverse: u64 = 0x3196_42b2_d24d_8ec3

spec fn unmix(n: u64) -> u64 {
  second = (n ^ (n >> 31) ^ (n >> 62)) *% second_inverse
  first = (second ^ (second >> 27) ^ (second >> 54)) *% first_inverse
  first ^ (first >> 30) ^ (first >> 60)
}

proof fn mixing_is_undone(n: u64) {
  claim unmix(splitmix.mix(n)) == n

  first = (n ^ (n >> 30)) *% first_factor
  second = (first ^ (first >> 27)) *% second_factor

  // These are the five stages of `mix`, in order.
  folding_is_undone(n)
  multiplying_is_undone(n ^ (n >> 30), first_factor, first_inverse)
  folding_is_undone(first)
  multiplying_is_undone(first ^ (first >> 27), second_factor, second_inverse)
  folding_is_undone(second)
}

proof fn folding_is_undone(n: u64) {
  spec by_27 = n ^ (n >> 27)
  spec by_30 = n ^ (n >> 30)
  spec by_31 = n ^ (n >> 31)
  claim by_27 ^ (by_27 >> 27) ^ (by_27 >> 54) == n
  claim by_30 ^ (by_30 >> 30) ^ (by_30 >> 60) == n
  claim by_31 ^ (by_31 >> 31) ^ (by_31 >> 62) == n
}

proof fn multiplying_is_undone(n: u64, factor: u64, inverse: u64) {
  require Int(factor) * inverse % (1 << 64) == 1
  claim (n *% factor) *% inverse == n
}
