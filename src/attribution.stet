// Finds the side stops that depend on the shop that drew their trip.
//
// The planner has already marked those that the household wouldn't make for their own sake. That
// misses many: without its usual grocer, a household buys its groceries at another center, and its
// bread there too, though for bread alone it would have kept to its usual baker.

import ./backlog { Errand }
import ./planner { Planner }
import ./rules { differs_only_in_credit }
import ./town { ShopId }
import ./trips { Trip, Visit, same_shops }

// Where each errand is taken in some week, by its id.
type Destinations = Map<Size, ShopId>

// Plans the week again without each trip's main shop, and marks the side stops that are then lost.
pub fn mark_drawn_visits(edit trips: List<Trip>, planner: Planner, waiting: [Errand]) {
  claim trips.size == (old trips).size
  claim every at, trip in trips { differs_only_in_credit((old trips)[at], trip) }
  claim every at, trip in trips {
    if (old trips)[at].is_timed(planner.town, planner.around) {
      trip.is_timed(planner.town, planner.around)
    }
  } by {
    same_shops(planner.town, planner.around, trip.origin(), (old trips)[at].visits, trip.visits)
  }

  var weeks_without = Map<ShopId, Destinations>()
  for edit trip in trips {
    if not trip.visits.any(visit => visit.reason is :own_choice) { continue }

    main_shop = trip.main_visit().shop
    instead =
      weeks_without.get_or_insert_by(main_shop, () => week_without(main_shop, planner, waiting))
    for edit visit in trip.visits {
      if visit.reason is :own_choice and is_lost(visit, instead, planner) { visit.reason = :drawn }
    }
  }
}

fn week_without(shop: ShopId, planner: Planner, waiting: [Errand]) -> Destinations {
  var destinations = Destinations()
  for trip in (Planner { ..planner, avoided: shop }).make_trips(waiting) {
    for visit in trip.visits { destinations[visit.errand.id] = visit.shop }
  }

  destinations
}

// An errand that would only be put off until it's due isn't lost.
fn is_lost(visit: Visit, instead: Destinations, planner: Planner) -> Bool {
  if instead.get(visit.errand.id) is some(shop) { return shop != visit.shop }
  planner.is_due(visit.errand)
}
