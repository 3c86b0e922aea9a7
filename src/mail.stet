// What the caller sends to households, to tell them of a shop.

import ./backlog { WeekNumber }
import ./luck { Luck }
import ./town { HouseholdId, PerMille, Seconds, ShopId }

pub type Weeks = Size where it >= 1

// The terms of a mailing's voucher.
pub data Offer {
  // How much extra travel it's worth, as appeal is.
  worth_seconds: Seconds,
  // How long it's valid, beginning with the week after it arrives.
  weeks: Weeks,
}

pub data Mailing {
  // It may be closed, as it is when an opening is announced.
  shop: ShopId,
  // A household that's listed twice gets one copy.
  households: List<HouseholdId>,
  // The chance that each household reads it.
  read_chance: PerMille,
  // Every reader receives it, even one that knew the shop.
  voucher: Offer? = none,
}

// One household's copy of a mailing.
pub data Letter { shop: ShopId, voucher: Offer? }

// The draw leaves out the shop, so that a week's mailings at one chance are read as one leaflet.
pub fn Mailing.is_read(self, week: WeekNumber, luck: Luck) -> Bool {
  claim result == reads_mail(luck, week, @read_chance)

  luck.about(:mail).of(week).happens(@read_chance)
}

// A household's luck is its seed and its id, so nothing else has a say in this.
pub spec fn reads_mail(luck: Luck, week: WeekNumber, chance: PerMille) -> Bool {
  luck.about(:mail).of(week).below(1000) < chance
}

// Whatever the two mailings' shops, lists and vouchers are.
pub proof fn a_higher_chance_loses_no_reader(
  lower: Mailing,
  higher: Mailing,
  week: WeekNumber,
  luck: Luck,
) {
  require lower.read_chance <= higher.read_chance
  claim if lower.is_read(week, luck) { higher.is_read(week, luck) }
}
