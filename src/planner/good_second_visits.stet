// The terms in which claims say which second visits a week has. None of this runs.

part of planner

// The week's trips are the planned ones, with just the second visits that they call for and that
// there's time for.
pub spec fn Planner.follows_plan(self, planned: [Trip], made: [Trip], missed: Missed) -> Bool {
  opaque

  if not @behavior.tries_next_door { return made == planned and missed.is_empty() }
  @shares_time(planned, missed)
    and made.size == planned.size
    and every at, trip in made { @follows_trip(planned[at], trip, missed) }
}

// The week's wasted visits take turns at the time that its plan leaves.
spec fn Planner.shares_time(self, planned: [Trip], missed: Missed) -> Bool {
  opaque

  any turns: List<Visit> {
    @is_in_turn(turns, planned) and @take_turns(turns, @left_after(planned), missed)
  }
}

// These are just the week's wasted visits, with most pull first, and then the earliest.
spec fn Planner.is_in_turn(self, turns: [Visit], planned: [Trip]) -> Bool {
  opaque

  wasted = wasted_in(planned)
  is_permutation(turns, wasted)
    and turns.sorted((a, b) => @pull_of(a.errand) > @pull_of(b.errand))
    and keeps_ties(turns, wasted, (a, b) => @pull_of(a.errand) > @pull_of(b.errand))
}

spec fn wasted_in(trips: [Trip]) -> [Visit] {
  trips.flat_map(trip => trip.visits).filter(visit => visit.outcome is :wasted)
}

// A second visit is missed just if it doesn't fit in the time that those before its turn leave. It
// would have been to the best shop next door.
spec fn Planner.take_turns(self, turns: [Visit], spare_seconds: Int, missed: Missed) -> Bool {
  (every id, _ in missed {
    any first in turns { first.errand.id == id }
  })
    and (every first in turns {
      if missed.get(first.errand.id) is some(shop) { @is_best_next_door(shop, first) }
    })
    and every at, first in turns {
      missed.has(first.errand.id)
        == (@calls_for_a_second(first)
          and @time_inside(first.errand) > spare_seconds - @time_next_door(turns[..at], missed))
    }
}

// It was wasted, and there's a shop to try next door.
spec fn Planner.calls_for_a_second(self, first: Visit) -> Bool {
  opaque

  first.outcome is :wasted and any id: ShopId { @is_next_door(id, first) }
}

spec fn Planner.goes_next_door(self, first: Visit, missed: Missed) -> Bool {
  @calls_for_a_second(first) and not missed.has(first.errand.id)
}

// A wasted visit has a shop in `made` just if it goes next door, and that's the best one there.
spec fn Planner.has_right_rival(
  self,
  first: Visit,
  made: Map<Size, ShopId>,
  missed: Missed,
) -> Bool {
  if first.outcome is :wasted {
    made.has(first.errand.id) == @goes_next_door(first, missed)
      and if made.get(first.errand.id) is some(shop) { @is_best_next_door(shop, first) }
  }
}

// The time of the second visits that are made after these first ones.
spec fn Planner.time_next_door(self, visits: [Visit], missed: Missed) -> Int {
  visits.sum(first => @time_after(first, missed))
}

spec fn Planner.time_after(self, first: Visit, missed: Missed) -> Int {
  if @goes_next_door(first, missed) { @time_inside(first.errand) } else { 0 }
}

spec fn Planner.time_inside(self, errand: Errand) -> Int {
  @town.shop_types.get(errand.shop_type)?.visit_seconds else 0
}

// Its second visits add their time in the shop, and no driving or parking.
spec fn Planner.follows_trip(self, planned: Trip, made: Trip, missed: Missed) -> Bool {
  opaque

  made.start == planned.start
    and made.seconds == planned.seconds + @time_next_door(planned.visits, missed)
    and @follows_visits(planned.visits, made.visits, missed)
}

// Each planned visit is made in its turn, with a second one straight after it if it goes next door.
spec fn Planner.follows_visits(self, planned: [Visit], made: [Visit], missed: Missed) -> Bool {
  first = planned.last() else return made.is_empty()
  last = made.last() else return false
  earlier = planned[..planned.size - 1]
  if @goes_next_door(first, missed) {
    made.size >= 2
      and made[made.size - 2] == first
      and @is_second_visit(first, last)
      and @follows_visits(earlier, made[..made.size - 2], missed)
  } else {
    last == first and @follows_visits(earlier, made[..made.size - 1], missed)
  }
}

spec fn Planner.is_second_visit(self, first: Visit, second: Visit) -> Bool {
  first.outcome is :wasted
    and second.errand == first.errand
    and second.reason is :drawn
    and @is_best_next_door(second.shop, first)
}

spec fn Planner.is_best_next_door(self, id: ShopId, first: Visit) -> Bool {
  @is_next_door(id, first) and every other: ShopId { @is_no_worse_next_door(id, other, first) }
}

// It's another open, known shop for this visit's errand, in the same center.
spec fn Planner.is_next_door(self, id: ShopId, first: Visit) -> Bool {
  @can_serve(id, first.errand)
    and id != first.shop
    and @town.shops.get(id)?.center == @town.shops.get(first.shop)?.center
}

// If this shop is next door, then one was found that's at least as good.
spec fn Planner.is_no_worse_next_door(self, best: ShopId?, id: ShopId, first: Visit) -> Bool {
  if @is_next_door(id, first) {
    best is some(shop) and @worth(shop, first.errand) >= @worth(id, first.errand)
  }
}

proof fn every_wasted_visit_has_a_turn(planner: Planner, planned: [Trip], turns: [Visit]) {
  require planner.is_in_turn(turns, planned)
  claim every trip in planned {
    every visit in trip.visits {
      if visit.outcome is :wasted { turns.has(visit) }
    }
  }
}

proof fn each_has_one_turn(planner: Planner, planned: [Trip], turns: [Visit]) {
  require planner.is_in_turn(turns, planned), every id: Size { rules.tries(planned, id) <= 1 }
  claim every at, visit in turns {
    every earlier in 0..at { turns[earlier].errand.id != visit.errand.id }
  }

  prove every id: Size { turns.count(visit => visit.errand.id == id) <= 1 } by {
    few_are_wasted(planned, id)
  }
}

proof fn few_are_wasted(trips: [Trip], id: Size) {
  claim wasted_in(trips).count(visit => visit.errand.id == id) <= rules.tries(trips, id)

  if trips.size > 0 { few_are_wasted(trips[..trips.size - 1], id) }
}

// Missing one second visit changes nothing for the turns before it.
proof fn same_time(planner: Planner, turns: [Visit], before: Missed, after: Missed) {
  require every first in turns { after.has(first.errand.id) == before.has(first.errand.id) }
  claim planner.time_next_door(turns, after) == planner.time_next_door(turns, before)
  claim every at in 0..turns.size {
    planner.time_next_door(turns[..at], after) == planner.time_next_door(turns[..at], before)
  }
}

proof fn same_time_in_turn(planner: Planner, planned: [Trip], turns: [Visit], missed: Missed) {
  require planner.is_in_turn(turns, planned)
  claim planner.time_next_door(turns, missed) == planner.time_next_door(wasted_in(planned), missed)
}

proof fn same_time_by_trip(planner: Planner, trips: [Trip], missed: Missed) {
  claim planner.time_next_door(wasted_in(trips), missed)
    == trips.sum(trip => planner.time_next_door(trip.visits, missed))

  if trips.size > 0 { same_time_by_trip(planner, trips[..trips.size - 1], missed) }
}

// Second visits break none of the rules that their plan kept.
pub proof fn second_visits_keep_rules(
  planner: Planner,
  waiting: [Errand],
  planned: [Trip],
  made: [Trip],
  missed: Missed,
) {
  require planner.follows_plan(planned, made, missed)
  require every trip in planned { planner.is_lawful(trip, waiting) }
  require every id: Size { rules.tries(planned, id) <= 1 }
  claim every trip in made { planner.is_lawful(trip, waiting) }
  claim every id: Size { rules.successes(made, id) <= 1 }
  claim rules.tries_again_only_next_door(made, planner.town, planner.behavior)

  prove every trip in planned {
    every id: Size { rules.visits_for(trip, id) <= 1 }
  }

  prove every at, trip in made {
    planner.is_lawful(trip, waiting)
      and rules.repeats_only_next_door(trip.visits, planner.town)
      and at_most_doubles(planned[at], trip)
  } by {
    if planner.behavior.tries_next_door {
      only_adds_second_visits(planner, planned[at].visits, trip.visits, missed)
    } else {
      nothing_repeats(trip.visits, planner.town)
    }
  }

  prove every id: Size {
    rules.successes(made, id) <= 1
      and rules.tries(made, id) <= 2
      and made.count(trip => rules.visits_for(trip, id) > 0) <= 1
  } by {
    tries_add_up(planned, made, id)
  }
}

// Each planned visit becomes two at most, and no more than one of them is good.
spec fn at_most_doubles(planned: Trip, made: Trip) -> Bool {
  every id: Size {
    was = rules.visits_for(planned, id)
    rules.visits_for(made, id) <= 2 * was and rules.good_visits_for(made, id) <= was
  }
}

proof fn tries_add_up(planned: [Trip], made: [Trip], id: Size) {
  require made.size == planned.size, every at, trip in made { at_most_doubles(planned[at], trip) }
  claim rules.successes(made, id) <= rules.tries(planned, id)
  claim rules.tries(made, id) <= 2 * rules.tries(planned, id)
  claim made.count(trip => rules.visits_for(trip, id) > 0) <= rules.tries(planned, id)

  if made.size > 0 {
    tries_add_up(planned[..made.size - 1], made[..made.size - 1], id)
  }
}

proof fn nothing_repeats(visits: [Visit], town: Town) {
  require every id: Size { visits.count(visit => visit.errand.id == id) <= 1 }
  claim rules.repeats_only_next_door(visits, town)

  if visits.last() is some(last) {
    spec earlier = visits[..visits.size - 1]

    // The last visit is the only one for its errand.
    prove earlier.count(visit => visit.errand.id == last.errand.id) == 0
    nothing_repeats(earlier, town)
  }
}

spec fn Planner.is_lawful(self, trip: Trip, waiting: [Errand]) -> Bool {
  rules.is_to_open_known_shops(trip, @town, @habits)
    and rules.has_one_main_purpose(trip)
    and every visit in trip.visits { waiting.has(visit.errand) }
}

proof fn only_adds_second_visits(
  planner: Planner,
  planned: [Visit],
  made: [Visit],
  missed: Missed,
) {
  require planner.follows_visits(planned, made, missed)
  require every id: Size { planned.count(visit => visit.errand.id == id) <= 1 }
  decreases planned.size
  claim every visit in made {
    any first in planned { visit == first or planner.is_second_visit(first, visit) }
  }

  claim made.count(visit => visit.reason is :main_purpose)
    == planned.count(visit => visit.reason is :main_purpose)
  claim every id: Size {
    was = planned.count(visit => visit.errand.id == id)
    made.count(visit => visit.errand.id == id) <= 2 * was
      and made.count(visit => visit.errand.id == id and visit.outcome is :good) <= was
  }

  claim rules.repeats_only_next_door(made, planner.town)

  if planned.last() is some(first) {
    spec earlier = planned[..planned.size - 1]
    prove earlier.count(visit => visit.errand.id == first.errand.id) == 0
    if planner.goes_next_door(first, missed) {
      only_adds_second_visits(planner, earlier, made[..made.size - 2], missed)
    } else {
      only_adds_second_visits(planner, earlier, made[..made.size - 1], missed)
    }
  }
}
