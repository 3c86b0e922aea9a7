// Lets other errands join a trip.

part of planner

// Offers the trip to the oldest untried errand of each other type, whether or not it's due.
fn Planner.add_side_stops(
  self,
  edit trip: Trip,
  edit tried: Set<Size>,
  agenda: [Errand],
  slot: Slot,
) {
  proved require rules.is_to_open_known_shops(trip, @town, @habits),
    rules.has_one_main_purpose(trip)
  proved require trip.is_timed(@town, @around), trip.seconds <= slot.seconds_left
  claim rules.is_to_open_known_shops(trip, @town, @habits), rules.has_one_main_purpose(trip)
  claim trip.is_timed(@town, @around), trip.seconds <= slot.seconds_left
  claim every visit in trip.visits { (old trip).visits.has(visit) or agenda.has(visit.errand) }
  claim every visit in trip.visits {
    if visit.reason is :main_purpose { (old trip).visits.has(visit) }
  }

  claim trip.start == old trip.start, trip.seconds >= old trip.seconds
  claim every id in old tried { tried.has(id) }
  claim every id: Size {
    rules.visits_for(trip, id) - rules.visits_for(old trip, id)
      == Int(tried.has(id)) - Int((old tried).has(id))
  }

  var offered_types = trip.visits.map(visit => visit.errand.shop_type)
  for errand in agenda {
    if offered_types.has(errand.shop_type) or tried.has(errand.id) { continue }
    offered_types.push(errand.shop_type)

    choice = @choose_side_stop(trip, errand, slot) else continue
    @add_side_stop(edit trip, errand, choice, slot)
    tried.add(errand.id)
  }
}

fn Planner.add_side_stop(self, edit trip: Trip, errand: Errand, choice: Choice, slot: Slot) {
  spec was = old trip
  claim if rules.is_to_open_known_shops(was, @town, @habits) and @can_serve(choice.shop, errand) {
    rules.is_to_open_known_shops(trip, @town, @habits)
  }

  claim if rules.has_one_main_purpose(was) { rules.has_one_main_purpose(trip) }
  claim if was.is_timed(@town, @around) { trip.is_timed(@town, @around) }
  claim trip.start == was.start, trip.seconds >= was.seconds
  claim trip.seconds == was.seconds + was.added_seconds(@town, @around, choice.leg, choice.shop)
  claim every visit in trip.visits {
    was.visits.has(visit) or (visit.errand == errand and visit.reason is not :main_purpose)
  }

  claim every id: Size {
    rules.visits_for(trip, id) == rules.visits_for(was, id) + Int(id == errand.id)
  }

  reason = @reason_for_side_stop(choice.shop, errand, slot)
  trip.add(@town, @around, choice.leg, @visit(choice.shop, errand, reason))
}

// The best side stop for an errand, unless the household would rather make another trip for it, as
// it may to stay with its usual shop.
fn Planner.choose_side_stop(self, trip: Trip, errand: Errand, slot: Slot) -> Choice? {
  next_slot = Slot { number: slot.number + 1, seconds_left: slot.seconds_left - trip.seconds }
  choice = try @choose(trip, errand, next_slot.seconds_left, @behavior.detour_seconds)
  if @choose_alone(errand, next_slot) is some(later) and later.score > choice.score { return none }
  choice
}

// Asks where the household would have gone, had this errand taken the place of the whole trip.
fn Planner.reason_for_side_stop(self, shop: ShopId, errand: Errand, slot: Slot) -> Reason {
  if @choose_alone(errand, slot) is some(alone) and alone.shop == shop {
    :own_choice
  } else {
    :drawn
  }
}
