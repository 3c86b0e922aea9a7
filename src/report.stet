// Adds up a week for the caller.

import ./backlog { WeekNumber }
import ./resident { Resident }
import ./town { ShopId }
import ./trips { Trip }

// One shop's week.
pub data ShopWeek {
  // Every visit, good or wasted. It's the sum of the next three.
  visits: Int = 0,
  // Trips that were made for this shop.
  main_visits: Int = 0,
  // Side stops by households that would have picked this shop anyway.
  own_choice_visits: Int = 0,
  // Side stops that it gained only because another shop drew the trip.
  drawn_visits: Int = 0,
  // The drawn visits, by the shop that drew the trip.
  drawn_by: Map<ShopId, Int> = Map(),
  // The visits that left their errand waiting.
  wasted_visits: Int = 0,
  // The households that know about it at the end of the week.
  known_by: Int = 0,
}

pub data Week {
  number: WeekNumber,
  // One for each of the town's shops, in the same order.
  shops: List<ShopWeek>,
  trips: Int,
  // The errands that are still unmet at the end of the week.
  waiting_errands: Int,
}

pub fn sum_up(number: WeekNumber, shop_count: Size, residents: [Resident]) -> Week {
  var shops = List.filled(shop_count, ShopWeek {})
  for resident in residents {
    for trip in resident.trips { count_visits(edit shops, trip) }
    for shop, _ in resident.habits.strengths { shops[shop].known_by += 1 }
  }

  Week {
    number,
    shops,
    trips: residents.sum(resident => resident.trips.size),
    waiting_errands: residents.sum(resident => resident.backlog.waiting.size),
  }
}

fn count_visits(edit shops: [ShopWeek], trip: Trip) {
  main_shop = trip.main_visit().shop
  for visit in trip.visits {
    edit shop = shops[visit.shop]
    shop.visits += 1
    if visit.outcome is :wasted { shop.wasted_visits += 1 }
    match visit.reason {
      :main_purpose => shop.main_visits += 1
      :own_choice => shop.own_choice_visits += 1
      :drawn => {
        shop.drawn_visits += 1
        shop.drawn_by.increment(main_shop)
      }
    }
  }
}
