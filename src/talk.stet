// How a household learns of shops from its neighbors, who are the others at its home junction.

import ./backlog { WeekNumber }
import ./luck { Luck }
import ./town { Junction, PerMille, ShopId }
import ./trips { Trip }

// The households at one junction, and how many of them made a good visit to each shop this week.
data Neighborhood { households: Size = 0, customers: Map<ShopId, Size> = Map() }

// What there is to talk about in one week.
pub type Talk { neighborhoods: Map<Junction, Neighborhood> }

pub fn Talk.new() -> Talk { Talk { neighborhoods: Map() } }

// Counts one household, with its week's trips.
pub fn Talk.add(edit self, home: Junction, trips: [Trip]) {
  edit neighborhood = @neighborhoods.get_or_insert(home, Neighborhood {})
  neighborhood.households += 1
  for shop in good_shops(trips) { neighborhood.customers.get_or_insert(shop, 0) += 1 }
}

fn good_shops(trips: [Trip]) -> Set<ShopId> {
  var shops = Set<ShopId>()
  for trip in trips {
    for visit in trip.visits {
      if visit.outcome is :good { shops.add(visit.shop) }
    }
  }

  shops
}

// Whether a household hears of a shop that it doesn't know, and so isn't a customer of itself.
pub fn Talk.reaches(
  self,
  home: Junction,
  shop: ShopId,
  chance: PerMille,
  week: WeekNumber,
  luck: Luck,
) -> Bool {
  neighborhood = @neighborhoods.get(home) else return false
  customers = neighborhood.customers.get(shop) else return false
  neighbors = neighborhood.households - 1

  // It may talk, and then it's to one neighbor at random. Two draws give the product of the chance
  // and the share, where one in thousandths would round a small share away.
  neighbors > 0
    and luck.about(:talk).of(week).of(shop).happens(chance)
    and luck.about(:neighbor).of(week).of(shop).below(neighbors) < customers
}
