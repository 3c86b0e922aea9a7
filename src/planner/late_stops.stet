// Gives the time that's left to the due errands that got no trip, as side stops. Such an errand may
// have passed up a stop, for a trip of its own whose time then went to others.

part of planner

fn Planner.add_late_stops(self, edit plan: Plan, agenda: [Errand]) {
  proved require @is_sound(agenda, plan), @tries_due_errands(agenda, plan.trips)
  claim @is_sound(agenda, plan), @tries_due_errands(agenda, plan.trips)
  claim @misses_no_stop(agenda, plan.trips)
  claim every id in old plan.tried { plan.tried.has(id) }

  loop {
    stop = @find_late_stop(plan, agenda) else return
    @add_side_stop(edit plan, stop)
  }
}

// The first untried errand that's due and that some trip can take in, and the first such trip.
fn Planner.find_late_stop(self, plan: Plan, agenda: [Errand]) -> SideStop? {
  proved require @is_consistent(plan)
  claim if result is some(stop) {
    agenda.has(stop.errand) and not plan.tried.has(stop.errand.id) and @can_take(plan, stop)
  }

  claim if result is none {
    every errand in agenda {
      if @calls_for_a_trip(errand) and not plan.tried.has(errand.id) {
        @fits_no_trip(errand, plan.trips, plan.seconds_left)
      }
    }
  }

  var offered_types = List<ShopTypeId>()
  for errand in agenda {
    invariant every other: Errand {
      if offered_types.has(other.shop_type) { @fits_no_trip(other, plan.trips, plan.seconds_left) }
    }

    if offered_types.has(errand.shop_type) or plan.tried.has(errand.id) or not @is_due(errand) {
      continue
    }

    offered_types.push(errand.shop_type)
    if @find_any_stop(plan, errand) is some(stop) { return stop }
  }

  none
}

// The errand's best stop on the first trip that can take it in.
fn Planner.find_any_stop(self, plan: Plan, errand: Errand) -> SideStop? {
  proved require @is_consistent(plan)
  claim if result is some(stop) { stop.errand == errand and @can_take(plan, stop) }
  claim if result is none { @fits_no_trip(errand, plan.trips, plan.seconds_left) }

  for trip_number, trip in plan.trips {
    if has_errand_of_type(trip, errand.shop_type) { continue }
    choice = @choose_side_stop(trip, errand, plan.seconds_left) else continue
    return SideStop { errand, trip_number, choice }
  }

  none
}
