// The terms in which claims say which second visits a week has. None of this runs.

part of planner

// The week's trips are the planned ones, with just the second visits that they call for and that
// there's time for.
pub spec fn Planner.follows_plan(self, planned: [Trip], made: [Trip], missed: Missed) -> Bool {
  opaque

  if not @behavior.tries_next_door { return made == planned and missed.is_empty() }
  @shares_time(planned, missed)
    and made.size == planned.size
    and every at, trip in made { @follows_trip(planned[at], trip, missed) }
}

// The week's wasted visits take turns at the time that its plan leaves.
spec fn Planner.shares_time(self, planned: [Trip], missed: Missed) -> Bool {
  opaque

  any turns: List<Visit> {
    @is_in_turn(turns, planned) and @take_turns(turns, @left_after(planned), missed)
  }
}

// These are just the week's wasted visits, with most pull first, and then the earliest.
spec fn Planner.is_in_turn(self, turns: [Visit], planned: [Trip]) -> Bool {
  opaque

  wasted = wasted_in(planned)
  is_permutation(turns, wasted)
    and turns.sorted((a, b) => @pull_of(a.errand) > @pull_of(b.errand))
    and keeps_ties(turns, wasted, (a, b) => @pull_of(a.errand) > @pull_of(b.errand))
}

spec fn wasted_in(trips: [Trip]) -> [Visit] {
  trips.flat_map(trip => trip.visits).filter(visit => visit.outcome is :wasted)
}

// A second visit is missed just if it doesn't fit in the time that those before its turn leave. It
// would have been to the best shop next door.
spec fn Planner.take_turns(self, turns: [Visit], spare_seconds: Int, missed: Missed) -> Bool {
  (every id, _ in missed {
    any first in turns { first.errand.id == id }
  })
    and (every first in turns {
      if missed.get(first.errand.id) is some(shop) { @is_best_next_door(shop, first) }
    })
    and every at, first in turns {
      missed.has(first.errand.id)
        == (@calls_for_a_second(first)
          and @time_inside(first.errand) > spare_seconds - @time_next_door(turns[..at], missed))
    }
}

// It was wasted, and there's a shop to try next door.
spec fn Planner.calls_for_a_second(self, first: Visit) -> Bool {
  opaque

  first.outcome is :wasted and any id: ShopId { @is_next_door(id, first) }
}

spec fn Planner.goes_next_door(self, first: Visit, missed: Missed) -> Bool {
  @calls_for_a_second(first) and not missed.has(first.errand.id)
}

// A wasted visit has a shop in `made` just if it goes next door, and that's the best one there.
spec fn Planner.has_right_rival(
  self,
  first: Visit,
  made: Map<Size, ShopId>,
  missed: Missed,
) -> Bool {
  if first.outcome is :wasted {
    made.has(first.errand.id) == @goes_next_door(first, missed)
      and if made.get(first.errand.id) is some(shop) { @is_best_next_door(shop, first) }
  }
}

// The time of the second visits that are made after these first ones.
spec fn Planner.time_next_door(self, visits: [Visit], missed: Missed) -> Int {
  visits.sum(first => @time_after(first, missed))
}

spec fn Planner.time_after(self, first: Visit, missed: Missed) -> Int {
  if @goes_next_door(first, missed) { @time_inside(first.errand) } else { 0 }
}

spec fn Planner.time_inside(self, errand: Errand) -> Int {
  @town.shop_types.get(errand.shop_type)?.visit_seconds else 0
}

// Its second visits add their time in the shop, and no driving or parking.
spec fn Planner.follows_trip(self, planned: Trip, made: Trip, missed: Missed) -> Bool {
  opaque

  made.start == planned.start
    and made.seconds == planned.seconds + @time_next_door(planned.visits, missed)
    and @follows_visits(planned.visits, made.visits, missed)
}

// Each planned visit is made in its turn, with a second one straight after it if it goes next door.
spec fn Planner.follows_visits(self, planned: [Visit], made: [Visit], missed: Missed) -> Bool {
  first = planned.last() else return made.is_empty()
  last = made.last() else return false
  earlier = planned[..planned.size - 1]
  if @goes_next_door(first, missed) {
    made.size >= 2
      and made[made.size - 2] == first
      and @is_second_visit(first, last)
      and @follows_visits(earlier, made[..made.size - 2], missed)
  } else {
    last == first and @follows_visits(earlier, made[..made.size - 1], missed)
  }
}

spec fn Planner.is_second_visit(self, first: Visit, second: Visit) -> Bool {
  first.outcome is :wasted
    and second.errand == first.errand
    and second.reason is :drawn
    and @is_best_next_door(second.shop, first)
}

spec fn Planner.is_best_next_door(self, id: ShopId, first: Visit) -> Bool {
  @is_next_door(id, first) and every other: ShopId { @is_no_worse_next_door(id, other, first) }
}

// It's another open, known shop for this visit's errand, in the same center.
spec fn Planner.is_next_door(self, id: ShopId, first: Visit) -> Bool {
  @can_serve(id, first.errand)
    and id != first.shop
    and @town.shops.get(id)?.center == @town.shops.get(first.shop)?.center
}

// If this shop is next door, then one was found that's at least as good.
spec fn Planner.is_no_worse_next_door(self, best: ShopId?, id: ShopId, first: Visit) -> Bool {
  if @is_next_door(id, first) {
    best is some(shop) and @worth(shop, first.errand) >= @worth(id, first.errand)
  }
}

// The rules that a trip keeps, with or without its second visits.
spec fn Planner.is_lawful(self, trip: Trip, waiting: [Errand]) -> Bool {
  rules.is_to_open_known_shops(trip, @town, @habits)
    and rules.has_one_main_purpose(trip)
    and every visit in trip.visits { waiting.has(visit.errand) }
}

// Each planned visit becomes two at most, and no more than one of them is good.
spec fn at_most_doubles(planned: Trip, made: Trip) -> Bool {
  every id: Size {
    was = rules.visits_for(planned, id)
    rules.visits_for(made, id) <= 2 * was and rules.good_visits_for(made, id) <= was
  }
}
