// How a household learns of shops from its neighbors, who are the others at its home junction.

part talk_terms

import ./backlog { WeekNumber }
import ./luck { Luck }
import ./resident { Resident, World }
import ./rules { is_customer }
import ./town { Behavior, HouseholdId, Junction, PerMille, ShopId }
import ./trips { Trip }

// The households at one junction, and how many of them made a good visit to each shop this week.
data Neighborhood { households: Size = 0, customers: Map<ShopId, Size> = Map() }

// What there is to talk about in one week.
pub type Talk { neighborhoods: Map<Junction, Neighborhood> }

// What these households have to talk about, after their latest trips.
pub fn talk_among(residents: [Resident], behavior: Behavior) -> Talk {
  claim behavior.talk_chance == 0 or counts(result, residents)

  var talk = Talk.new()
  if behavior.talk_chance == 0 { return talk }
  for at, resident in residents {
    invariant counts(talk, residents[..at])

    talk.add(resident.household.home, resident.trips)
  }

  talk
}

fn Talk.new() -> Talk { Talk { neighborhoods: Map() } }

// Counts one household, with its week's trips.
fn Talk.add(edit self, home: Junction, trips: [Trip]) {
  claim every at: Junction {
    @households_at(at) == (old self).households_at(at) + Int(at == home)
  }

  claim every at: Junction {
    every shop: ShopId {
      @customers_at(at, shop)
        == (old self).customers_at(at, shop) + Int(at == home and is_customer(trips, shop))
    }
  }

  edit neighborhood = @neighborhoods.get_or_insert(home, Neighborhood {})
  neighborhood.households += 1
  neighborhood.add_customer(good_shops(trips))
}

fn Neighborhood.add_customer(edit self, shops: Set<ShopId>) {
  claim every shop: ShopId {
    (@customers.get(shop) else 0) == ((old @customers).get(shop) else 0) + Int(shops.has(shop))
  }

  for shop in shops { @customers.get_or_insert(shop, 0) += 1 }
}

fn good_shops(trips: [Trip]) -> Set<ShopId> {
  claim every shop: ShopId { result.has(shop) == is_customer(trips, shop) }

  var shops = Set<ShopId>()
  for trip in trips {
    for visit in trip.visits {
      if visit.outcome is :good { shops.add(visit.shop) }
    }
  }

  shops
}

// Whether a household hears of a shop that it doesn't know, and so isn't a customer of itself.
pub fn Talk.reaches(
  self,
  home: Junction,
  shop: ShopId,
  chance: PerMille,
  week: WeekNumber,
  luck: Luck,
) -> Bool {
  claim result
    == word_spreads(@households_at(home) - 1, @customers_at(home, shop), shop, chance, week, luck)

  neighborhood = @neighborhoods.get(home) else return false
  customers = neighborhood.customers.get(shop) else return false
  neighbors = neighborhood.households - 1

  // It may talk, and then it's to one neighbor at random. Two draws give the product of the chance
  // and the share, where one in thousandths would round a small share away.
  neighbors > 0
    and luck.about(:talk).of(week).of(shop).happens(chance)
    and luck.about(:neighbor).of(week).of(shop).below(neighbors) < customers
}
