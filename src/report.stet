// Adds up a week for the caller.

import ./backlog { WeekNumber }
import ./resident { Resident }
import ./trips { Trip }

// One shop's week.
pub data ShopWeek {
  // Every visit, good or wasted.
  visits: Int = 0,
  // The visits that left their errand waiting.
  wasted_visits: Int = 0,
}

pub data Week {
  number: WeekNumber,
  // One for each of the town's shops, in the same order.
  shops: List<ShopWeek>,
  trips: Int,
  // The errands that are still unmet at the end of the week.
  waiting_errands: Int,
}

pub fn sum_up(number: WeekNumber, shop_count: Size, residents: [Resident]) -> Week {
  var shops = List.filled(shop_count, ShopWeek {})
  for resident in residents {
    for trip in resident.trips { count_visits(edit shops, trip) }
  }

  Week {
    number,
    shops,
    trips: residents.sum(resident => resident.trips.size),
    waiting_errands: residents.sum(resident => resident.backlog.waiting.size),
  }
}

fn count_visits(edit shops: [ShopWeek], trip: Trip) {
  for visit in trip.visits {
    edit shop = shops[visit.shop]
    shop.visits += 1
    if visit.outcome is :wasted { shop.wasted_visits += 1 }
  }
}
