// Adds up a week for the caller.

import ./backlog { WeekNumber }
import ./resident { Resident }
import ./town { ShopId }
import ./trips { Reason, Trip, Visit }

// One shop's week.
pub data ShopWeek {
  // Every visit, good or wasted. It's the sum of the next three.
  visits: Int = 0,
  // Trips that were made for this shop.
  main_visits: Int = 0,
  // Side stops by households that would have picked this shop anyway.
  own_choice_visits: Int = 0,
  // Side stops that it gained only because another shop drew the trip.
  drawn_visits: Int = 0,
  // The drawn visits, by the shop that drew the trip.
  drawn_by: Map<ShopId, Int> = Map(),
  // The visits that left their errand waiting.
  wasted_visits: Int = 0,
  // The households that know about it at the end of the week.
  known_by: Int = 0,
}

pub data Week {
  number: WeekNumber,
  // One for each of the town's shops, in the same order.
  shops: List<ShopWeek>,
  trips: Int,
  // The errands that are still unmet at the end of the week.
  waiting_errands: Int,
}

spec fn visits_to(visits: [Visit], shop: Int, reason: Reason) -> Int {
  visits.count(visit => visit.shop == shop and visit.reason == reason)
}

spec fn household_visits(trips: [Trip], shop: Int, reason: Reason) -> Int {
  trips.sum(trip => visits_to(trip.visits, shop, reason))
}

spec fn town_visits(residents: [Resident], shop: Int, reason: Reason) -> Int {
  residents.sum(resident => household_visits(resident.trips, shop, reason))
}

spec fn ShopWeek.counted(self, reason: Reason) -> Int {
  match reason {
    :main_purpose => @main_visits
    :own_choice => @own_choice_visits
    :drawn => @drawn_visits
  }
}

spec fn ShopWeek.adds_up(self) -> Bool {
  @visits == @main_visits + @own_choice_visits + @drawn_visits
    and @drawn_by.values().sum() == @drawn_visits
}

// Each shop has exactly the visits that the households made to it, for each reason.
pub spec fn counts_visits(shops: [ShopWeek], residents: [Resident]) -> Bool {
  every id, shop in shops {
    shop.adds_up()
      and every reason: Reason { shop.counted(reason) == town_visits(residents, id, reason) }
  }
}

pub fn sum_up(number: WeekNumber, shop_count: Size, residents: [Resident]) -> Week {
  claim result.shops.size == shop_count and counts_visits(result.shops, residents)

  var shops = List.filled(shop_count, ShopWeek {})
  for at, resident in residents {
    invariant shops.size == shop_count and counts_visits(shops, residents[..at])

    for done, trip in resident.trips {
      invariant every id, shop in shops {
        shop.adds_up() and every reason: Reason {
          shop.counted(reason)
            == town_visits(residents[..at], id, reason)
              + household_visits(resident.trips[..done], id, reason)
        }
      }

      count_visits(edit shops, trip)
    }

    for shop, _ in resident.habits.strengths { shops[shop].known_by += 1 }
  }

  Week {
    number,
    shops,
    trips: residents.sum(resident => resident.trips.size),
    waiting_errands: residents.sum(resident => resident.backlog.waiting.size),
  }
}

fn count_visits(edit shops: [ShopWeek], trip: Trip) {
  claim adds_visits(old shops, trip.visits, shops)

  main_shop = trip.main_visit().shop
  for at, visit in trip.visits {
    invariant adds_visits(old shops, trip.visits[..at], shops)

    shops[visit.shop].count(visit, main_shop)
  }
}

spec fn adds_visits(before: [ShopWeek], visits: [Visit], after: [ShopWeek]) -> Bool {
  after.size == before.size and every id, shop in after {
    (if before[id].adds_up() { shop.adds_up() }) and every reason: Reason {
      shop.counted(reason) == before[id].counted(reason) + visits_to(visits, id, reason)
    }
  }
}

fn ShopWeek.count(edit self, visit: Visit, main_shop: ShopId) {
  claim if (old self).adds_up() { @adds_up() }
  claim every reason: Reason {
    @counted(reason) == (old self).counted(reason) + Int(reason == visit.reason)
  }

  @visits += 1
  if visit.outcome is :wasted { @wasted_visits += 1 }
  match visit.reason {
    :main_purpose => @main_visits += 1
    :own_choice => @own_choice_visits += 1
    :drawn => {
      @drawn_visits += 1
      @drawn_by[main_shop] = (@drawn_by.get(main_shop) else 0) + 1
    }
  }
}
