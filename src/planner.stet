// Turns one household's waiting errands into a week's trips.

import ./backlog { Errand, WeekNumber }
import ./habits { Habits }
import ./luck { Luck }
import ./roads { Surroundings }
import ./town { Behavior, Household, ShopId, Strength, Town }
import ./trips { Reason, Start, Trip, Visit, visit_seconds }

// What a household goes by as it plans a week.
pub data Planner {
  town: read Town,
  behavior: Behavior,
  household: read Household,
  around: Surroundings,
  habits: read Habits,
  week: WeekNumber,
  luck: Luck,
}

// Each errand that's due leads a trip, if there's a shop for it and time to go.
pub fn Planner.make_trips(self, waiting: [Errand]) -> List<Trip> {
  agenda = waiting.sorted_by(errand => -Int(@town.shop_types[errand.shop_type].pull))
  var trips = List<Trip>(), seconds_left: Int = @household.allowance_seconds
  for errand in agenda {
    if not errand.is_due(@town.shop_types[errand.shop_type], @week) { continue }

    var trip = Trip.empty(@start_of(trips.size))
    choice = @choose(trip, errand, seconds_left) else continue
    trip.add(@town, @around, choice.leg, @visit(choice.shop, errand, :main_purpose))

    seconds_left -= trip.seconds
    trips.push(trip)
  }

  trips
}

// Going on the way home from work is never slower, so the week's first trips do.
fn Planner.start_of(self, trip_number: Size) -> Start {
  if @household.commute is some(commute) and trip_number < commute.errand_days {
    :work
  } else {
    :home
  }
}

// A shop to add to a trip, and the leg to add it in.
data Choice { shop: ShopId, leg: Size, score: Int }

// The best way to add an errand to a trip, in no more than `spare_seconds`. A tie goes to the shop
// that the household has known the longest, and then to the earliest leg.
fn Planner.choose(self, trip: Trip, errand: Errand, spare_seconds: Int) -> Choice? {
  var best: Choice? = none
  for id, strength in @habits.strengths {
    shop = @town.shops[id]
    if shop.shop_type != errand.shop_type or not shop.is_open { continue }

    for leg in 0..=trip.visits.size {
      detour = trip.detour(@town, @around, leg, id)
      if detour + visit_seconds(@town, id) > spare_seconds { continue }

      score = @attraction(id, strength, errand) - detour
      if best is some(other) and other.score >= score { continue }
      best = Choice { shop: id, leg, score }
    }
  }

  best
}

// How much travel this shop is worth for this errand, this week.
fn Planner.attraction(self, shop: ShopId, strength: Strength, errand: Errand) -> Int {
  whim = @luck.about(:whim).of(@week).of(errand.id).of(shop).whim(@behavior.whim_seconds)
  @town.shops[shop].appeal_seconds + strength * @behavior.habit_seconds / 1000 + whim
}

// The outcome is drawn here, but no choice this week looks at it.
fn Planner.visit(self, shop: ShopId, errand: Errand, reason: Reason) -> Visit {
  luck = @luck.about(:outcome).of(@week).of(errand.id).of(shop)
  is_good = luck.happens(@town.shops[shop].reliability)
  Visit { shop, errand, reason, outcome: if is_good { :good } else { :wasted } }
}
