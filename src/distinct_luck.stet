// Proves that two draws never share their luck, if they differ in just the seed, the household, or
// one of the things that it's narrowed to. None of this runs.

part of luck

pub proof fn seeds_have_their_own_luck(first: u64, second: u64, household: HouseholdId) {
  require first != second
  claim Luck.new(first, household) != Luck.new(second, household)

  mixing_loses_nothing(first, second)
  narrowing_keeps_luck_apart(
    Luck { key: splitmix.mix(first) },
    Luck { key: splitmix.mix(second) },
    household,
  )
}

pub proof fn households_have_their_own_luck(seed: u64, first: HouseholdId, second: HouseholdId) {
  require first != second
  claim Luck.new(seed, first) != Luck.new(seed, second)

  luck_never_repeats(Luck { key: splitmix.mix(seed) }, first, second)
}

// No week, errand or shop has the luck of another, however long a study runs.
pub proof fn luck_never_repeats(luck: Luck, first: Size, second: Size) {
  require first != second
  claim luck.of(first) != luck.of(second)

  spec base = luck.key +% splitmix.increment
  mixing_loses_nothing(base ^ u64.wrap(first), base ^ u64.wrap(second))
}

pub proof fn narrowing_keeps_luck_apart(first: Luck, second: Luck, number: Size) {
  require first != second
  claim first.of(number) != second.of(number)

  spec first_base = first.key +% splitmix.increment
  spec second_base = second.key +% splitmix.increment
  mixing_loses_nothing(first_base ^ u64.wrap(number), second_base ^ u64.wrap(number))
}

proof fn mixing_loses_nothing(first: u64, second: u64) {
  require first != second
  claim splitmix.mix(first) != splitmix.mix(second)

  mixing_can_be_undone(first)
  mixing_can_be_undone(second)
}

// SplitMix64's two multipliers, and their inverses modulo 2^64.
const first_factor: u64 = 0xbf58_476d_1ce4_e5b9
const first_inverse: u64 = 0x96de_1b17_3f11_9089
const second_factor: u64 = 0x94d0_49bb_1331_11eb
const second_inverse: u64 = 0x3196_42b2_d24d_8ec3

spec fn unmixed(mixed: u64) -> u64 {
  c = (mixed ^ (mixed >> 31) ^ (mixed >> 62)) *% second_inverse
  b = (c ^ (c >> 27) ^ (c >> 54)) *% first_inverse
  b ^ (b >> 30) ^ (b >> 60)
}

proof fn mixing_can_be_undone(a: u64) {
  claim unmixed(splitmix.mix(a)) == a

  spec b = a ^ (a >> 30)
  spec c = (b *% first_factor) ^ ((b *% first_factor) >> 27)

  // These are the five steps of `mix`, in order.
  shifts_can_be_undone(a)
  products_can_be_undone(b)
  shifts_can_be_undone(b *% first_factor)
  products_can_be_undone(c)
  shifts_can_be_undone(c *% second_factor)
}

proof fn shifts_can_be_undone(n: u64) {
  spec a = n ^ (n >> 30)
  spec b = n ^ (n >> 27)
  spec c = n ^ (n >> 31)
  claim (a ^ (a >> 30) ^ (a >> 60)) == n by bits
  claim (b ^ (b >> 27) ^ (b >> 54)) == n by bits
  claim (c ^ (c >> 31) ^ (c >> 62)) == n by bits
}

proof fn products_can_be_undone(n: u64) {
  claim (n *% first_factor) *% first_inverse == n
  claim (n *% second_factor) *% second_inverse == n

  spec modulus = 1 << 64
  prove n *% first_factor == Int(n) * first_factor % modulus
  prove (Int(n) * first_factor % modulus) * first_inverse % modulus == n
  prove n *% second_factor == Int(n) * second_factor % modulus
  prove (Int(n) * second_factor % modulus) * second_inverse % modulus == n
}
