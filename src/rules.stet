// The terms in which the library's claims state its rules. None of this runs.

import ./backlog { Backlog, Errand }
import ./habits { Habits }
import ./town { Behavior, Town }
import ./trips { Trip, Visit }

// Each visit is to a shop that's open, that the household knows, and that's right for the errand.
pub spec fn is_to_open_known_shops(trip: Trip, town: Town, habits: Habits) -> Bool {
  every visit in trip.visits {
    visit.shop < town.shops.size
      and town.shops[visit.shop].is_open
      and town.shops[visit.shop].shop_type == visit.errand.shop_type
      and habits.strengths.has(visit.shop)
  }
}

pub spec fn has_one_main_purpose(trip: Trip) -> Bool {
  trip.visits.count(visit => visit.reason is :main_purpose) == 1
}

pub spec fn total_seconds(trips: [Trip]) -> Int { trips.sum(trip => trip.seconds) }

pub spec fn visits_for(trip: Trip, errand_id: Int) -> Int {
  trip.visits.count(visit => visit.errand.id == errand_id)
}

// How many visits these trips make for one errand.
pub spec fn tries(trips: [Trip], errand_id: Int) -> Int {
  trips.sum(trip => visits_for(trip, errand_id))
}

pub spec fn good_visits_for(trip: Trip, errand_id: Int) -> Int {
  trip.visits.count(visit => visit.errand.id == errand_id and visit.outcome is :good)
}

// How many of those visits are good.
pub spec fn successes(trips: [Trip], errand_id: Int) -> Int {
  trips.sum(trip => good_visits_for(trip, errand_id))
}

// An errand gets a second visit in a week only if the behavior allows it, and only on the same
// trip.
pub spec fn tries_again_only_next_door(trips: [Trip], town: Town, behavior: Behavior) -> Bool {
  opaque

  (every id: Size {
    tries(trips, id) <= (if behavior.tries_next_door { 2 } else { 1 })
      and trips.count(trip => visits_for(trip, id) > 0) <= 1
  }) and every trip in trips { repeats_only_next_door(trip.visits, town) }
}

// Of two visits for one errand, the second is straight after the first, which was wasted. It's at
// another shop of that type in the same center, and counts as drawn.
pub spec fn repeats_only_next_door(visits: [Visit], town: Town) -> Bool {
  opaque

  every at, second in visits {
    every earlier in 0..at {
      first = visits[earlier]
      if first.errand.id == second.errand.id {
        at == earlier + 1
          and first.outcome is :wasted
          and second.reason is :drawn
          and second.shop != first.shop
          and town.shops.get(second.shop)?.shop_type == first.errand.shop_type
          and town.shops.get(second.shop)?.center == town.shops.get(first.shop)?.center
      }
    }
  }
}

// Over a week with these trips, no errand is satisfied twice, or satisfied after it's over. One
// that's satisfied is over, and stays so.
pub spec fn satisfies_errands_once(before: Backlog, trips: [Trip], after: Backlog) -> Bool {
  (every id: Size { successes(trips, id) <= 1 })
    and (every id: Int {
      if before.is_over(id) { after.is_over(id) }
    })
    and every trip in trips {
      every visit in trip.visits {
        not before.is_over(visit.errand.id)
          and if visit.outcome is :good { after.is_over(visit.errand.id) }
      }
    }
}

// The trips were for errands in `planned_for`, and just those that they didn't satisfy are left.
pub spec fn leaves_the_rest_waiting(planned_for: Backlog, trips: [Trip], after: Backlog) -> Bool {
  after.waiting == planned_for.waiting.filter(errand => not is_satisfied(errand, trips))
    and after.next_id == planned_for.next_id
    and after.held_back == planned_for.held_back
    and every trip in trips {
      every visit in trip.visits { planned_for.waiting.has(visit.errand) }
    }
}

pub spec fn is_satisfied(errand: Errand, trips: [Trip]) -> Bool {
  any trip in trips {
    any visit in trip.visits { visit.errand == errand and visit.outcome is :good }
  }
}

pub spec fn is_customer(trips: [Trip], shop: Int) -> Bool {
  any trip in trips {
    any visit in trip.visits { visit.shop == shop and visit.outcome is :good }
  }
}

pub spec fn differs_only_in_credit(before: Trip, after: Trip) -> Bool {
  after.start == before.start
    and after.seconds == before.seconds
    and after.visits.size == before.visits.size
    and every at, visit in before.visits {
      after.visits[at] == visit
        or (visit.reason is :own_choice and after.visits[at] == Visit { ..visit, reason: :drawn })
    }
}
