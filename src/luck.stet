// Every draw is a hash of who it's for, and of when and what it decides, and not the next number in
// a sequence. So two proposals with one seed meet the same luck, and a household that a proposal
// doesn't touch behaves exactly as it would have without it.

part distinct_luck

import splitmix
import ./town { HouseholdId, PerMille, Seconds }

pub type Luck { key: u64 }

// What a draw decides. A new topic goes last, since moving one would change every seed's results.
pub type Topic = first_errand | whim | outcome | passing | on_foot | mail | talk | neighbor

pub fn Luck.new(seed: u64, household: HouseholdId) -> Luck {
  Luck { key: splitmix.mix(seed) }.of(household)
}

// Narrows the luck to one topic.
pub fn Luck.about(self, topic: Topic) -> Luck { @of(Int(topic)) }

// Narrows the luck to one week, errand or shop.
pub fn Luck.of(self, number: Int) -> Luck {
  Luck { key: splitmix.mix((@key +% splitmix.increment) ^ u64.wrap(number)) }
}

// Returns a number from 0 to `limit - 1`.
pub fn Luck.below(self, limit: Size) -> Int {
  require limit > 0
  claim 0 <= result < limit

  Int(@key % u64(limit))
}

pub fn Luck.happens(self, chance: PerMille) -> Bool {
  claim if chance == 0 { not result }
  claim if chance == 1000 { result }

  @below(1000) < chance
}

// A draw from the Gumbel distribution, times `scale`. Adding one to each shop's score and taking
// the best gives the logit model of choice that transport planners use.
pub fn Luck.whim(self, scale: Seconds) -> Int {
  @find_whim(scale) else panic("a whim is under 40 scales")
}

pub fn Luck.find_whim(self, scale: Seconds) -> Int? {
  // This is strictly between 0 and 1, so both logarithms are finite.
  uniform = (F64(@key >> 12) + 0.5) / F64(1 << 52)
  (-(-uniform.ln()).ln() * F64(scale)).round().to_int()
}

// Whether a chance comes up in any of several tries.
pub fn Luck.happens_in(self, tries: Int, chance: PerMille) -> Bool {
  claim result == @comes_up(tries, chance)

  for number in 0..tries {
    if @of(number).happens(chance) { return true }
  }

  false
}

pub spec fn Luck.comes_up(self, tries: Int, chance: PerMille) -> Bool {
  any number: Int { 0 <= number < tries and @of(number).happens(chance) }
}
