// Lets other errands join a trip.

part of planner

// A stop for an errand, and the trip of the plan that it would join.
data SideStop { errand: Errand, trip_number: Size, choice: Choice }

// A trip takes no more than one errand of a type.
fn has_errand_of_type(trip: Trip, shop_type: ShopTypeId) -> Bool {
  trip.visits.any(visit => visit.errand.shop_type == shop_type)
}

// Offers a trip to the oldest untried errand of each other type, whether or not it's due.
fn Planner.offer_trip(self, edit plan: Plan, trip_number: Size, agenda: [Errand]) {
  proved require @is_consistent(plan)
  claim @is_consistent(plan), @builds_on(old plan, plan, agenda)
  claim plan.trips.size == (old plan.trips).size

  for same_type in agenda.chunks_by(errand => errand.shop_type) {
    invariant @is_consistent(plan) and @builds_on(old plan, plan, agenda)

    trip = plan.trips[trip_number]
    if has_errand_of_type(trip, same_type[0].shop_type) { continue }
    errand = same_type.first_where(each => not plan.tried.has(each.id)) else continue
    choice = @choose_side_stop(trip, errand, plan.seconds_left) else continue
    stop = SideStop { errand, trip_number, choice }
    if not @passes_up(plan, stop) { @add_side_stop(edit plan, stop) }
  }
}

// Whether the household would rather make its next trip for the errand, as it may to stay with its
// usual shop.
fn Planner.passes_up(self, plan: Plan, stop: SideStop) -> Bool {
  @choose_own_trip(stop.errand, stop.trip_number + 1, plan.seconds_left) is some(next_trip)
    and next_trip.score > stop.choice.score
}

fn Planner.add_side_stop(self, edit plan: Plan, stop: SideStop) {
  proved require @is_consistent(plan), @can_take(plan, stop), not plan.tried.has(stop.errand.id)
  claim @is_consistent(plan), @builds_on(old plan, plan, [stop.errand])
  claim @is_seen_to(stop.errand, plan.trips), plan.trips.size == (old plan.trips).size

  visit = @visit(stop.choice.shop, stop.errand, @reason_for(plan, stop))
  edit trip = plan.trips[stop.trip_number]
  seconds_before = trip.seconds
  trip.add(@town, @around, stop.choice.leg, visit)
  plan.seconds_left -= trip.seconds - seconds_before
  plan.tried.add(stop.errand.id)
  proof one_longer_trip(self, old plan.trips, plan.trips, stop.trip_number)
}

// Asks where the household would have gone, had this errand taken the place of the whole trip.
fn Planner.reason_for(self, plan: Plan, stop: SideStop) -> Reason {
  seconds_without_trip = plan.seconds_left + plan.trips[stop.trip_number].seconds
  alone = @choose_own_trip(stop.errand, stop.trip_number, seconds_without_trip)
  if alone?.shop == stop.choice.shop { :own_choice } else { :drawn }
}
