// Proves that a week's errands add up. None of this runs.

import ./backlog { Backlog, Errand }
import ./rules
import ./trips { Trip, Visit }

pub spec fn good_visits(trips: [Trip], shop_type: Int) -> Int {
  trips.sum(trip => trip.visits.count(visit => is_good_for(visit, shop_type)))
}

spec fn is_good_for(visit: Visit, shop_type: Int) -> Bool {
  visit.outcome is :good and visit.errand.shop_type == shop_type
}

// Each good visit leaves exactly one errand fewer of its type waiting.
pub proof fn good_visits_settle_errands(before: Backlog, trips: [Trip], after: Backlog) {
  require rules.leaves_the_rest_waiting(before, trips, after)
  require every id: Size { rules.successes(trips, id) <= 1 }
  claim every shop_type: Size {
    before.waiting_for(shop_type) - after.waiting_for(shop_type) == good_visits(trips, shop_type)
  } by {
    spec visits = all_visits(trips)
    each_settles_one(before, visits, shop_type)
    prove every errand: Errand { rules.is_satisfied(errand, trips) == meets(visits, errand) }
  }
}

spec fn all_visits(trips: [Trip]) -> [Visit] {
  claim every id: Size {
    result.count(visit => satisfies(visit, id)) == rules.successes(trips, id)
  }

  claim every shop_type: Size {
    result.count(visit => is_good_for(visit, shop_type)) == good_visits(trips, shop_type)
  }

  claim every visit in result {
    any trip in trips { trip.visits.has(visit) }
  }

  claim every trip in trips {
    every visit in trip.visits { result.has(visit) }
  }

  last = trips.last() else return []
  all_visits(trips[..trips.size - 1]) + last.visits
}

spec fn satisfies(visit: Visit, errand_id: Int) -> Bool {
  visit.errand.id == errand_id and visit.outcome is :good
}

spec fn meets(visits: [Visit], errand: Errand) -> Bool {
  any visit in visits { visit.errand == errand and visit.outcome is :good }
}

proof fn each_settles_one(backlog: Backlog, visits: [Visit], shop_type: Size) {
  require every visit in visits { backlog.waiting.has(visit.errand) }
  require every id: Size { visits.count(visit => satisfies(visit, id)) <= 1 }
  claim backlog.waiting.count(errand => errand.shop_type == shop_type and not meets(visits, errand))
    == backlog.waiting_for(shop_type) - visits.count(visit => is_good_for(visit, shop_type))

  if visits.last() is some(last) and backlog.waiting.find(last.errand) is some(at) {
    spec earlier = visits[..visits.size - 1]
    each_settles_one(backlog, earlier, shop_type)
    if last.outcome is :good {
      prove earlier.count(visit => satisfies(visit, last.errand.id)) == 0
      prove not meets(earlier, last.errand)
    }
  }
}
