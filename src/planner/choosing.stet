// Scores the shops that a household knows, and picks the best for an errand.

part of planner

// The best shop for a trip that's made for this errand alone, if it's ever worth one.
fn Planner.choose_own_trip(self, errand: Errand, trip_number: Size, spare_seconds: Int) -> Choice? {
  claim if result is some(choice) {
    @is_best_alone(errand, choice.shop, trip_number, spare_seconds)
      and choice.score == @score(@search_alone(errand, trip_number, spare_seconds), choice.shop, 0)
  }

  claim if result is none and @calls_for_a_trip(errand) {
    @has_nowhere_to_go(errand, trip_number, spare_seconds)
  }

  if @type_of(errand).pull == 0 { return none }
  @choose(Trip.empty(@start_of(trip_number)), errand, spare_seconds, spare_seconds)
}

fn Planner.choose_side_stop(self, trip: Trip, errand: Errand, spare_seconds: Int) -> Choice? {
  @choose(trip, errand, spare_seconds, @behavior.detour_seconds)
}

// Going on the way home from work is never slower, so the week's first trips do.
fn Planner.start_of(self, trip_number: Size) -> Start {
  if @household.commute is some(commute) and trip_number < commute.errand_days {
    :work
  } else {
    :home
  }
}

// A shop to add to a trip, and the leg to add it in.
data Choice { shop: ShopId, leg: Size, score: Int }

// The best way to add an errand to a trip, in no more than `spare_seconds`. A tie goes to the shop
// that the household has known the longest, and then to the earliest leg.
fn Planner.choose(
  self,
  trip: Trip,
  errand: Errand,
  spare_seconds: Int,
  max_detour: Int,
) -> Choice? {
  spec search = Search { trip, errand, spare_seconds, max_detour }
  claim @is_option_or_none(search, result)
  claim every id: ShopId {
    every leg: Size { @is_no_worse(search, result, id, leg) }
  }

  is_own_trip = trip.visits.is_empty()
  var best: Choice? = none
  for id, strength in @habits.strengths {
    invariant @is_option_or_none(search, best)
    invariant every done: ShopId {
      every leg: Size { _rest.has(done) or @is_no_worse(search, best, done, leg) }
    }

    if not @is_open_for(id, errand) { continue }

    spec earlier = best
    for leg in 0..trip.visits.size + 1 {
      invariant @is_option_or_none(search, best)
      invariant if earlier is some(first) { best is some(choice) and choice.score >= first.score }
      invariant every done in 0..leg { @is_no_worse(search, best, id, done) }

      detour = trip.detour(@town, @around, leg, id)
      if detour > max_detour or detour + visit_seconds(@town, id) > spare_seconds { continue }

      score = @attraction(id, strength, errand, is_own_trip) - detour
      if best is some(other) and other.score >= score { continue }
      best = Choice { shop: id, leg, score }
    }
  }

  best
}

// How much travel this shop is worth for this errand, this week.
fn Planner.attraction(
  self,
  shop: ShopId,
  strength: Strength,
  errand: Errand,
  is_own_trip: Bool,
) -> Int {
  whim = @luck.about(:whim).of(@week).of(errand.id).of(shop).whim(@behavior.whim_seconds)
  @appeal(shop, errand, is_own_trip) + strength * @behavior.habit_seconds / 1000 + whim
}

// A voucher adds to its shop's appeal for just one errand in a week. A trip of that errand's own
// has to wait until it's due, and the voucher may have lapsed by then.
fn Planner.appeal(self, shop: ShopId, errand: Errand, is_own_trip: Bool) -> Int {
  usual = @town.shops[shop].appeal_seconds
  voucher = @wallet.held.get(shop) else return usual
  due_week = errand.raised_week + @type_of(errand).patience_weeks
  if is_own_trip and due_week > voucher.last_week { return usual }
  if @backlog.is_oldest(errand) { usual + voucher.worth_seconds } else { usual }
}
