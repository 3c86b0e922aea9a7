// Scores the shops that a household knows, and picks the best for an errand.

part of planner

// A shop to add to a trip, and the leg to add it in.
data Choice { shop: ShopId, leg: Size, score: Int }

// A tie goes to what was found first: the shop that's been known longest, and its earliest leg.
fn beats(score: Int, best: Choice?) -> Bool {
  other = best else return true
  score > other.score
}

// The best shop for a trip that's made for this errand alone, if it's ever worth one.
fn Planner.choose_own_trip(self, errand: Errand, trip_number: Size, spare_seconds: Int) -> Choice? {
  spec search = @search_alone(errand, trip_number, spare_seconds)
  claim if result is some(choice) {
    @is_best_alone(errand, choice.shop, trip_number, spare_seconds)
      and @is_option_or_none(search, choice)
  }

  claim if result is none and @calls_for_a_trip(errand) {
    @has_nowhere_to_go(errand, trip_number, spare_seconds)
  }

  if @type_of(errand).pull == 0 { return none }

  trip = Trip.empty(@start_of(trip_number))
  var best: Choice? = none
  for id, strength in @habits.strengths {
    invariant @is_option_or_none(search, best)
    invariant every done: ShopId { _rest.has(done) or @is_no_worse(search, best, done, 0) }

    if not @is_open_for(id, errand) { continue }
    travel = trip.detour(@town, @around, 0, id)
    if travel + visit_seconds(@town, id) > spare_seconds { continue }

    score = @trip_worth(id, strength, errand) - travel
    if beats(score, best) { best = Choice { shop: id, leg: 0, score } }
  }

  best
}

// Going on the way home from work is never slower, so the week's first trips do.
fn Planner.start_of(self, trip_number: Size) -> Start {
  if @household.commute is some(commute) and trip_number < commute.errand_days {
    :work
  } else {
    :home
  }
}

// The best way to add an errand to another's trip, within the detour limit and `spare_seconds`.
fn Planner.choose_side_stop(self, trip: Trip, errand: Errand, spare_seconds: Int) -> Choice? {
  spec search = @search_beside(trip, errand, spare_seconds)
  proved require not trip.visits.is_empty()
  claim @is_option_or_none(search, result)
  claim every id: ShopId {
    every leg: Size { @is_no_worse(search, result, id, leg) }
  }

  var best: Choice? = none
  for id, strength in @habits.strengths {
    invariant @is_option_or_none(search, best)
    invariant every done: ShopId {
      every leg: Size { _rest.has(done) or @is_no_worse(search, best, done, leg) }
    }

    if not @is_open_for(id, errand) { continue }

    spec earlier = best
    for leg in 0..trip.visits.size + 1 {
      invariant @is_option_or_none(search, best)
      invariant if earlier is some(first) { best is some(choice) and choice.score >= first.score }
      invariant every done in 0..leg { @is_no_worse(search, best, id, done) }

      detour = trip.detour(@town, @around, leg, id)
      if detour > @behavior.detour_seconds { continue }
      if detour + visit_seconds(@town, id) > spare_seconds { continue }

      score = @stop_worth(id, strength, errand) - detour
      if beats(score, best) { best = Choice { shop: id, leg, score } }
    }
  }

  best
}

// How much travel a shop is worth as a stop on one of this week's trips.
fn Planner.stop_worth(self, shop: ShopId, strength: Strength, errand: Errand) -> Int {
  usual = @attraction(shop, strength, errand)
  voucher = @wallet.held.get(shop) else return usual
  usual + @voucher_worth(voucher, errand)
}

// How much it's worth for a trip of the errand's own. That has to wait until the errand is due, and
// a voucher may have lapsed by then.
fn Planner.trip_worth(self, shop: ShopId, strength: Strength, errand: Errand) -> Int {
  usual = @attraction(shop, strength, errand)
  voucher = @wallet.held.get(shop) else return usual
  if errand.due_week(@type_of(errand)) > voucher.last_week { return usual }
  usual + @voucher_worth(voucher, errand)
}

// What a shop is worth without a voucher: its appeal, the household's habit and this week's whim.
fn Planner.attraction(self, shop: ShopId, strength: Strength, errand: Errand) -> Int {
  whim = @luck.about(:whim).of(@week).of(errand.id).of(shop).whim(@behavior.whim_seconds)
  @town.shops[shop].appeal_seconds + strength * @behavior.habit_seconds / 1000 + whim
}

// A voucher counts for just one errand in a week, the oldest of its type.
fn Planner.voucher_worth(self, voucher: Voucher, errand: Errand) -> Int {
  if @backlog.is_oldest(errand) { voucher.worth_seconds } else { 0 }
}
