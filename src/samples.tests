// A town that's small enough to work out by hand.

import ./town { Center, Habit, Household, Road, Shop, ShopType, Town }

// Junctions, which lie along one street with these minutes between them:
//
//     west -5- home -10- east -10- office
pub const west_end = 10
pub const home = 20
pub const east_end = 30
pub const office = 40

// Centers.
pub const west = 0
pub const east = 1

// Shop types.
pub const groceries = 0
pub const medicine = 1
pub const coffee = 2

// Shops.
pub const west_grocer = 0
pub const west_pharmacy = 1
pub const east_grocer = 2
pub const east_pharmacy = 3
pub const east_cafe = 4

pub const minute = 60

// It has one household, which has these errands each week, and knows these shops without preferring
// any. Every shop is open, and no visit is wasted.
pub fn street(errands_per_week: [u16], known: [Size]) -> Town {
  Town {
    roads: [
      Road { from: west_end, to: home, seconds: 5 * minute },
      Road { from: home, to: east_end, seconds: 10 * minute },
      Road { from: east_end, to: office, seconds: 10 * minute },
    ],
    centers: [center_at(west_end), center_at(east_end)],
    shop_types: [
      ShopType { visit_seconds: 30 * minute, pull: 9, patience_weeks: 0 },
      ShopType { visit_seconds: 10 * minute, pull: 5, patience_weeks: 0 },
      ShopType { visit_seconds: 5 * minute, pull: 0, patience_weeks: 0 },
    ],
    shops: [
      shop_in(west, groceries),
      shop_in(west, medicine),
      shop_in(east, groceries),
      shop_in(east, medicine),
      shop_in(east, coffee),
    ],
    households: [
      Household {
        home,
        commute: none,
        allowance_seconds: 600 * minute,
        errands_per_year: errands_per_week.map(count => count * 52),
        habits: known.map(id => Habit { shop: id, strength: 0 }),
      },
    ],
  }
}

// It takes 2 minutes to park at, and nobody notices its shops in passing.
pub fn center_at(junction: Int) -> Center {
  Center { junction, parking_seconds: 2 * minute, sight_seconds: 0, notice_passing: 0 }
}

// It's open and always good, and has no appeal.
pub fn shop_in(center: Size, shop_type: Size) -> Shop {
  Shop { center, shop_type, appeal_seconds: 0, reliability: 1000, is_open: true }
}
