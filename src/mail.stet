// What the caller sends to households, to tell them of a shop.

import ./backlog { WeekNumber }
import ./luck { Luck }
import ./town { HouseholdId, PerMille, ShopId }

pub data Mailing {
  // It may be closed, as it is when an opening is announced.
  shop: ShopId,
  // A household that's listed twice gets one copy.
  households: List<HouseholdId>,
  // The chance that each household reads it.
  read_chance: PerMille,
}

// One household's copy of a mailing.
pub data Letter { shop: ShopId }

// The draw leaves out the shop, so that a week's mailings at one chance are read as one leaflet.
pub fn Mailing.is_read(self, week: WeekNumber, luck: Luck) -> Bool {
  luck.about(:mail).of(week).happens(@read_chance)
}
