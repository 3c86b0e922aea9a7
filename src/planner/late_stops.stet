// Finds a stop for an errand on the trips that are already planned.

part of planner

// Gives the time that's left to the due errands that got no trip, as side stops. Such an errand may
// have passed up a stop, for a trip of its own whose time then went to others.
fn Planner.add_late_stops(self, edit plan: Plan, agenda: [Errand]) {
  proved require @is_sound(agenda, plan), @tries_due_errands(agenda, plan.trips)
  claim @is_sound(agenda, plan), @tries_due_errands(agenda, plan.trips)
  claim @misses_no_stop(agenda, plan.trips)
  claim every id in old plan.tried { plan.tried.has(id) }

  loop {
    stop = @find_late_stop(plan.trips, agenda, plan.tried, plan.seconds_left) else return
    @add_late_stop(edit plan, agenda, stop)
  }
}

// A side stop that's added to a trip which is already planned.
data LateStop { errand: Errand, trip_number: Size, choice: Choice }

fn Planner.add_late_stop(self, edit plan: Plan, agenda: [Errand], stop: LateStop) {
  proved require @is_sound(agenda, plan), @can_take(plan.trips, stop, plan.seconds_left)
  proved require agenda.has(stop.errand), not plan.tried.has(stop.errand.id)
  claim @is_sound(agenda, plan), @is_seen_to(stop.errand, plan.trips)
  claim every errand: Errand {
    if @is_seen_to(errand, old plan.trips) { @is_seen_to(errand, plan.trips) }
  }

  claim every id in old plan.tried { plan.tried.has(id) }

  edit trip = plan.trips[stop.trip_number]
  slot = Slot { number: stop.trip_number, seconds_left: plan.seconds_left + trip.seconds }
  @add_side_stop(edit trip, stop.errand, stop.choice, slot)
  plan.tried.add(stop.errand.id)
  plan.seconds_left = slot.seconds_left - trip.seconds
  proof one_longer_trip(self, old plan.trips, plan.trips, stop.trip_number)
}

// The first untried errand that's due and that some trip can take in, and the first such trip.
fn Planner.find_late_stop(
  self,
  trips: [Trip],
  agenda: [Errand],
  tried: Set<Size>,
  seconds_left: Int,
) -> LateStop? {
  claim if result is some(stop) {
    agenda.has(stop.errand)
      and not tried.has(stop.errand.id)
      and @can_take(trips, stop, seconds_left)
  }

  claim if result is none {
    every errand in agenda {
      if @calls_for_a_trip(errand) and not tried.has(errand.id) {
        @fits_no_trip(errand, trips, seconds_left)
      }
    }
  }

  var offered_types = List<ShopTypeId>()
  for errand in agenda {
    invariant every other: Errand {
      if offered_types.has(other.shop_type) { @fits_no_trip(other, trips, seconds_left) }
    }

    if offered_types.has(errand.shop_type) or tried.has(errand.id) or not @is_due(errand) {
      continue
    }

    offered_types.push(errand.shop_type)
    if @find_stop(trips, errand, seconds_left, none) is some(stop) { return stop }
  }

  none
}

// The errand's best stop on the first trip that can take it in. If it could make a trip of its own,
// the stop has to score at least as much.
fn Planner.find_stop(
  self,
  trips: [Trip],
  errand: Errand,
  seconds_left: Int,
  own_score: Int?,
) -> LateStop? {
  claim if result is some(stop) {
    stop.errand == errand and @can_take(trips, stop, seconds_left)
  }

  claim if result is none and own_score is none { @fits_no_trip(errand, trips, seconds_left) }
  claim if result is none and own_score is some(score) {
    every trip in trips { @has_only_worse_stops(trip, errand, seconds_left, score) }
  }

  for trip_number, trip in trips {
    if trip.visits.any(visit => visit.errand.shop_type == errand.shop_type) { continue }
    choice = @choose(trip, errand, seconds_left, @behavior.detour_seconds) else continue
    if own_score is some(score) and score > choice.score { continue }
    return LateStop { errand, trip_number, choice }
  }

  none
}
