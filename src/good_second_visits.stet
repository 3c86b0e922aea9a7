// The terms in which claims say which second visits a week has. None of this runs.

part of planner

// The week's trips are the planned ones, with just the second visits that they call for.
pub spec fn Planner.follows_plan(self, planned: [Trip], made: [Trip]) -> Bool {
  opaque

  if not @behavior.tries_next_door { return made == planned }
  made.size == planned.size and every at, trip in made {
    @follows_trip(planned[at], trip, @left_once_made(planned, made, at + 1))
  }
}

// The time that the plan leaves, once this many of its trips have had their second visits.
spec fn Planner.left_once_made(self, planned: [Trip], made: [Trip], count: Int) -> Int {
  @left_after(planned)
    + rules.total_seconds(planned.first_items(count))
    - rules.total_seconds(made.first_items(count))
}

// Its second visits add their time in the shop, and no driving or parking.
spec fn Planner.follows_trip(self, planned: Trip, made: Trip, seconds_left: Int) -> Bool {
  opaque

  made.start == planned.start
    and made.seconds - planned.seconds == @shopping(made.visits) - @shopping(planned.visits)
    and @follows_visits(planned.visits, made.visits, seconds_left)
}

spec fn Planner.shopping(self, visits: [Visit]) -> Int {
  visits.sum(visit => seconds_inside(@town, visit.shop))
}

// Each planned visit is made in its turn, and has a second one after it unless it goes no further.
// `seconds_left` is the time that's spare after them all.
spec fn Planner.follows_visits(self, planned: [Visit], made: [Visit], seconds_left: Int) -> Bool {
  first = planned.last() else return made.is_empty()
  last = made.last() else return false
  earlier = planned[..planned.size - 1]
  if last == first {
    @goes_no_further(first, seconds_left)
      and @follows_visits(earlier, made[..made.size - 1], seconds_left)
  } else {
    made.size >= 2
      and made[made.size - 2] == first
      and @is_second_visit(first, last)
      and @follows_visits(
        earlier,
        made[..made.size - 2],
        seconds_left + seconds_inside(@town, last.shop),
      )
  }
}

spec fn Planner.goes_no_further(self, first: Visit, seconds_left: Int) -> Bool {
  first.outcome is :good or every id: ShopId {
    if @is_next_door(id, first) { seconds_inside(@town, id) > seconds_left }
  }
}

spec fn Planner.is_second_visit(self, first: Visit, second: Visit) -> Bool {
  first.outcome is :wasted
    and second.errand == first.errand
    and second.reason is :drawn
    and @is_next_door(second.shop, first)
    and every other: ShopId { @is_no_worse_next_door(second.shop, other, first) }
}

// It's another open, known shop for this visit's errand, in the same center.
spec fn Planner.is_next_door(self, id: ShopId, first: Visit) -> Bool {
  @can_serve(id, first.errand)
    and id != first.shop
    and @town.shops.get(id)?.center == @town.shops.get(first.shop)?.center
}

// If this shop is next door, then one was found that's at least as good.
spec fn Planner.is_no_worse_next_door(self, best: ShopId?, id: ShopId, first: Visit) -> Bool {
  if @is_next_door(id, first) {
    best is some(shop) and @worth(shop, first.errand) >= @worth(id, first.errand)
  }
}

// Second visits break none of the rules that their plan kept.
pub proof fn second_visits_keep_rules(
  planner: Planner,
  waiting: [Errand],
  planned: [Trip],
  made: [Trip],
) {
  require planner.follows_plan(planned, made)
  require every trip in planned { planner.is_lawful(trip, waiting) }
  require every id: Size { rules.tries(planned, id) <= 1 }
  claim every trip in made { planner.is_lawful(trip, waiting) }
  claim every id: Size { rules.successes(made, id) <= 1 }
  claim rules.tries_again_only_next_door(made, planner.town, planner.behavior)

  prove every trip in planned {
    every id: Size { rules.visits_for(trip, id) <= 1 }
  }

  prove every at, trip in made {
    planner.is_lawful(trip, waiting)
      and rules.repeats_only_next_door(trip.visits, planner.town)
      and at_most_doubles(planned[at], trip)
  } by {
    if planner.behavior.tries_next_door {
      spec left = planner.left_once_made(planned, made, at + 1)
      only_adds_second_visits(planner, planned[at].visits, trip.visits, left)
    } else {
      nothing_repeats(trip.visits, planner.town)
    }
  }

  prove every id: Size {
    rules.successes(made, id) <= 1
      and rules.tries(made, id) <= 2
      and made.count(trip => rules.visits_for(trip, id) > 0) <= 1
  } by {
    tries_add_up(planned, made, id)
  }
}

// Each planned visit becomes two at most, and no more than one of them is good.
spec fn at_most_doubles(planned: Trip, made: Trip) -> Bool {
  every id: Size {
    was = rules.visits_for(planned, id)
    rules.visits_for(made, id) <= 2 * was and rules.good_visits_for(made, id) <= was
  }
}

proof fn tries_add_up(planned: [Trip], made: [Trip], id: Size) {
  require made.size == planned.size, every at, trip in made { at_most_doubles(planned[at], trip) }
  claim rules.successes(made, id) <= rules.tries(planned, id)
  claim rules.tries(made, id) <= 2 * rules.tries(planned, id)
  claim made.count(trip => rules.visits_for(trip, id) > 0) <= rules.tries(planned, id)

  if made.size > 0 {
    tries_add_up(planned[..made.size - 1], made[..made.size - 1], id)
  }
}

proof fn nothing_repeats(visits: [Visit], town: Town) {
  require every id: Size { visits.count(visit => visit.errand.id == id) <= 1 }
  claim rules.repeats_only_next_door(visits, town)

  if visits.last() is some(last) {
    spec earlier = visits[..visits.size - 1]

    // The last visit is the only one for its errand.
    prove earlier.count(visit => visit.errand.id == last.errand.id) == 0
    nothing_repeats(earlier, town)
  }
}

spec fn Planner.is_lawful(self, trip: Trip, waiting: [Errand]) -> Bool {
  rules.is_to_open_known_shops(trip, @town, @habits)
    and rules.has_one_main_purpose(trip)
    and every visit in trip.visits { waiting.has(visit.errand) }
}

proof fn only_adds_second_visits(planner: Planner, planned: [Visit], made: [Visit], left: Int) {
  require planner.follows_visits(planned, made, left)
  require every id: Size { planned.count(visit => visit.errand.id == id) <= 1 }
  decreases planned.size
  claim every visit in made {
    any first in planned { visit == first or planner.is_second_visit(first, visit) }
  }

  claim made.count(visit => visit.reason is :main_purpose)
    == planned.count(visit => visit.reason is :main_purpose)
  claim every id: Size {
    was = planned.count(visit => visit.errand.id == id)
    made.count(visit => visit.errand.id == id) <= 2 * was
      and made.count(visit => visit.errand.id == id and visit.outcome is :good) <= was
  }

  claim rules.repeats_only_next_door(made, planner.town)

  if planned.last() is some(first) and made.last() is some(last) {
    spec earlier = planned[..planned.size - 1]
    prove earlier.count(visit => visit.errand.id == first.errand.id) == 0
    if last == first {
      only_adds_second_visits(planner, earlier, made[..made.size - 1], left)
    } else {
      spec was_left = left + seconds_inside(planner.town, last.shop)
      only_adds_second_visits(planner, earlier, made[..made.size - 2], was_left)
    }
  }
}
