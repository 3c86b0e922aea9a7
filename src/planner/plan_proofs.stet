// Proves that a good plan stays good as it grows, and as its stops are marked. None of this runs.

part of planner

// One more trip doesn't change what was true of the week before it.
proof fn one_more_trip(planner: Planner, trips: [Trip], trip: Trip) {
  claim if planner.leads_well(trips)
      and planner.is_well_led(trip, trips.size, planner.left_after(trips)) {
    planner.leads_well(trips + [trip])
  }

  claim every errand: Errand {
    if planner.is_seen_to(errand, trips) { planner.is_seen_to(errand, trips + [trip]) }
  }
}

// Nor does a side stop that's added to one of them later, within the allowance.
proof fn one_longer_trip(planner: Planner, before: [Trip], after: [Trip], longer: Size) {
  require longer < before.size == after.size
  require every at, trip in after { at == longer or trip == before[at] }
  require after[longer].start == before[longer].start,
    after[longer].seconds >= before[longer].seconds
  require every visit in after[longer].visits {
    if visit.reason is :main_purpose { before[longer].visits.has(visit) }
  }

  require every id: Size { rules.tries(after, id) >= rules.tries(before, id) }
  require planner.left_after(after) >= 0
  claim if planner.leads_well(before) { planner.leads_well(after) }
  claim every errand: Errand {
    if planner.is_seen_to(errand, before) { planner.is_seen_to(errand, after) }
  }

  prove every at in 0..=before.size {
    planner.left_after(after[..at]) <= planner.left_after(before[..at])
  }
}

// The best shop is still the best with less time to spare, so long as it fits.
proof fn still_best(
  planner: Planner,
  errand: Errand,
  shop: ShopId,
  number: Int,
  more: Int,
  less: Int,
) {
  about planner.is_best_alone(errand, shop, number, more),
    planner.is_best_alone(errand, shop, number, less)
  claim if less <= more
      and planner.is_best_alone(errand, shop, number, more)
      and planner.allows(planner.search_alone(errand, number, less), shop, 0) {
    planner.is_best_alone(errand, shop, number, less)
  }
}

// Marking a side stop as drawn leaves a good plan good.
pub proof fn credit_changes_no_plan(
  planner: Planner,
  waiting: [Errand],
  before: [Trip],
  after: [Trip],
) {
  require after.size == before.size,
    every at, trip in after { rules.differs_only_in_credit(before[at], trip) }
  claim if planner.leads_well(before) { planner.leads_well(after) }
  claim every errand: Errand {
    if planner.is_seen_to(errand, before) { planner.is_seen_to(errand, after) }
  }

  claim if planner.misses_no_stop(waiting, before) { planner.misses_no_stop(waiting, after) }

  prove every at in 0..=before.size {
    planner.left_after(after[..at]) == planner.left_after(before[..at])
  }

  prove every id: Size { rules.tries(after, id) == rules.tries(before, id) }
}
