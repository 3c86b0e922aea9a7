// The terms in which the planner's claims say that it chooses well. None of this runs.

part of planner

// Each trip is made for an errand that's due, to the best shop that there was still time for.
pub spec fn Planner.leads_well(self, trips: [Trip]) -> Bool {
  opaque

  every at, trip in trips { @is_well_led(trip, at, @left_after(trips[..at])) }
}

spec fn Planner.is_well_led(self, trip: Trip, number: Int, seconds_left: Int) -> Bool {
  trip.start == @start_of_trip(number) and trip.seconds >= 0 and every visit in trip.visits {
    if visit.reason is :main_purpose {
      @calls_for_a_trip(visit.errand)
        and @allows(@search_alone(visit.errand, number, trip.seconds), visit.shop, 0)
        and @is_best_alone(visit.errand, visit.shop, number, seconds_left)
    }
  }
}

// An errand that's due is tried, unless at some point no open, known shop fit in the time left.
pub spec fn Planner.tries_due_errands(self, waiting: [Errand], trips: [Trip]) -> Bool {
  every errand in waiting { @is_seen_to(errand, trips) }
}

spec fn Planner.is_seen_to(self, errand: Errand, trips: [Trip]) -> Bool {
  opaque

  not @calls_for_a_trip(errand)
    or rules.tries(trips, errand.id) > 0
    or any at in 0..=trips.size { @has_nowhere_to_go(errand, at, @left_after(trips[..at])) }
}

// An errand that's due isn't left untried while one of the week's trips could still take it in.
pub spec fn Planner.misses_no_stop(self, waiting: [Errand], trips: [Trip]) -> Bool {
  opaque

  every errand in waiting {
    if @calls_for_a_trip(errand) and rules.tries(trips, errand.id) == 0 {
      @fits_no_trip(errand, trips, @left_after(trips))
    }
  }
}

// Each trip has an errand of this type already, or no stop for one fits the detour and the time.
spec fn Planner.fits_no_trip(self, errand: Errand, trips: [Trip], seconds_left: Int) -> Bool {
  every trip in trips {
    (any visit in trip.visits { visit.errand.shop_type == errand.shop_type })
      or every shop: ShopId {
        every leg: Size {
          not @allows(@search_beside(trip, errand, seconds_left), shop, leg)
        }
      }
  }
}

// The trip has an errand of this type already, or each stop for one that fits the detour and the
// time has less than this score.
spec fn Planner.has_only_worse_stops(
  self,
  trip: Trip,
  errand: Errand,
  seconds_left: Int,
  score: Int,
) -> Bool {
  search = @search_beside(trip, errand, seconds_left)
  (any visit in trip.visits { visit.errand.shop_type == errand.shop_type }) or every shop: ShopId {
    every leg: Size {
      if @allows(search, shop, leg) { @score(search, shop, leg) < score }
    }
  }
}

// The stop is at an open, known shop, and fits the detour and the time.
spec fn Planner.can_take(self, plan: Plan, stop: SideStop) -> Bool {
  trip = plan.trips.get(stop.trip_number) else return false
  @allows(@search_beside(trip, stop.errand, plan.seconds_left), stop.choice.shop, stop.choice.leg)
}

// It's a consistent plan for some of these errands, and for no others.
spec fn Planner.is_sound(self, errands: [Errand], plan: Plan) -> Bool {
  @is_consistent(plan) and every trip in plan.trips {
    every visit in trip.visits { errands.has(visit.errand) }
  }
}

// What holds of a plan all through its making.
spec fn Planner.is_consistent(self, plan: Plan) -> Bool {
  (every trip in plan.trips {
    rules.is_to_open_known_shops(trip, @town, @habits)
      and rules.has_one_main_purpose(trip)
      and trip.is_timed(@town, @around)
  })
    and (every id: Size { rules.tries(plan.trips, id) == Int(plan.tried.has(id)) })
    and 0 <= plan.seconds_left == @left_after(plan.trips)
    and @leads_well(plan.trips)
}

// The later plan undoes no errand's turn, and its new visits are for these errands.
spec fn Planner.builds_on(self, before: Plan, after: Plan, errands: [Errand]) -> Bool {
  (every id in before.tried { after.tried.has(id) })
    and (every errand: Errand {
      if @is_seen_to(errand, before.trips) { @is_seen_to(errand, after.trips) }
    })
    and every at, trip in after.trips {
      every visit in trip.visits {
        errands.has(visit.errand) or (at < before.trips.size and before.trips[at].visits.has(visit))
      }
    }
}

// A trip from work is timed net of a drive home, so too many of them would stretch the allowance.
spec fn Planner.start_of_trip(self, number: Int) -> Start {
  if number < (@household.commute?.errand_days else 0) { :work } else { :home }
}

spec fn Planner.left_after(self, trips: [Trip]) -> Int {
  @household.allowance_seconds - rules.total_seconds(trips)
}

spec fn Planner.calls_for_a_trip(self, errand: Errand) -> Bool {
  shop_type = @town.shop_types.get(errand.shop_type) else return false
  shop_type.pull > 0 and errand.raised_week + shop_type.patience_weeks <= @week
}

spec fn Planner.is_best_alone(
  self,
  errand: Errand,
  shop: ShopId,
  number: Int,
  seconds_left: Int,
) -> Bool {
  opaque

  search = @search_alone(errand, number, seconds_left)
  @allows(search, shop, 0) and every other: ShopId {
    if @allows(search, other, 0) { @score(search, other, 0) <= @score(search, shop, 0) }
  }
}

spec fn Planner.has_nowhere_to_go(self, errand: Errand, number: Int, seconds_left: Int) -> Bool {
  opaque

  every shop: ShopId {
    not @allows(@search_alone(errand, number, seconds_left), shop, 0)
  }
}

spec fn Planner.search_alone(self, errand: Errand, number: Int, seconds_left: Int) -> Search {
  Search {
    trip: Trip { start: @start_of_trip(number), visits: [], seconds: 0 },
    errand,
    spare_seconds: seconds_left,
    max_detour: seconds_left,
  }
}

spec fn Planner.search_beside(self, trip: Trip, errand: Errand, seconds_left: Int) -> Search {
  Search { trip, errand, spare_seconds: seconds_left, max_detour: @behavior.detour_seconds }
}

// An errand that's to be added to a trip, and the limits on the time that it may add.
spec data Search { trip: Trip, errand: Errand, spare_seconds: Int, max_detour: Int }

spec fn Planner.can_serve(self, id: Int, errand: Errand) -> Bool {
  shop = @town.shops.get(id) else return false
  shop.is_open
    and id != @avoided
    and shop.shop_type == errand.shop_type
    and @habits.strengths.has(id)
}

spec fn Planner.can_be_served(self, errand: Errand) -> Bool {
  any id: ShopId { @can_serve(id, errand) }
}

spec fn Planner.allows(self, search: Search, id: Int, leg: Int) -> Bool {
  @can_serve(id, search.errand)
    and 0 <= leg <= search.trip.visits.size
    and search.trip.added_travel(@town, @around, leg, id) <= search.max_detour
    and search.trip.added_seconds(@town, @around, leg, id) <= search.spare_seconds
}

// The shop's worth, less the travel that the stop adds. A trip of the errand's own gets nothing for
// a voucher that will have lapsed.
spec fn Planner.score(self, search: Search, id: ShopId, leg: Int) -> Int {
  is_too_late = search.trip.visits.is_empty() and not @is_due_in_time(id, search.errand)
  @worth(id, search.errand)
    - (if is_too_late { @voucher_seconds(id, search.errand) } else { 0 })
    - search.trip.added_travel(@town, @around, leg, id)
}

// The errand is due by the last week of the household's voucher for this shop.
spec fn Planner.is_due_in_time(self, id: ShopId, errand: Errand) -> Bool {
  voucher = @wallet.held.get(id) else return false
  shop_type = @town.shop_types.get(errand.shop_type) else return false
  errand.raised_week + shop_type.patience_weeks <= voucher.last_week
}

// Appeal, any voucher, habit and a whim that's drawn for this very week.
spec fn Planner.worth(self, id: ShopId, errand: Errand) -> Int {
  luck = @luck.about(:whim).of(@week).of(errand.id).of(id)
  whim = luck.find_whim(@behavior.whim_seconds) else 0
  (@town.shops.get(id)?.appeal_seconds else 0)
    + @voucher_seconds(id, errand)
    + @habits.toward(id) * @behavior.habit_seconds / 1000
    + whim
}

spec fn Planner.voucher_seconds(self, id: ShopId, errand: Errand) -> Int {
  if @backlog.has_none_before(errand) { @wallet.held.get(id)?.worth_seconds else 0 } else { 0 }
}

spec fn Planner.is_option_or_none(self, search: Search, best: Choice?) -> Bool {
  choice = best else return true
  @allows(search, choice.shop, choice.leg)
    and choice.score == @score(search, choice.shop, choice.leg)
}

// If this shop and leg are an option, then something was found that's at least as good.
spec fn Planner.is_no_worse(self, search: Search, best: Choice?, id: ShopId, leg: Int) -> Bool {
  if @allows(search, id, leg) {
    best is some(choice) and choice.score >= @score(search, id, leg)
  }
}
