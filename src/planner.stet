// Turns one household's waiting errands into a week's trips.

// The code that runs.
part planner/by_pull, planner/building, planner/side_stops, planner/late_stops, planner/choosing
part planner/next_door

// The terms of its claims.
part planner/plan_terms, planner/second_visit_terms

// Their proofs.
part planner/plan_proofs, planner/second_visit_proofs, planner/most_pull_first

import ./backlog { Backlog, Errand, WeekNumber }
import ./habits { Habits }
import ./luck { Luck }
import ./roads { Surroundings }
import ./rules
import ./town { Behavior, Household, ShopId, ShopType, ShopTypeId, Strength, Town }
import ./trips { Reason, Start, Trip, Visit, seconds_inside, visit_seconds }
import ./vouchers { Voucher, Wallet }

// What a household goes by as it plans a week.
pub data Planner {
  town: read Town,
  behavior: Behavior,
  household: read Household,
  around: Surroundings,
  habits: read Habits,
  wallet: read Wallet,
  // All that's waiting this week, even while only some of it is being planned.
  backlog: read Backlog,
  week: WeekNumber,
  luck: Luck,
  // A shop to plan without, as if it were closed.
  avoided: ShopId? = none,
}

// Each errand that's due leads a trip, if there's a shop for it and time to go, and others join it.
// An errand gets one try in a week, and one that's due never loses it to errands with less pull.
pub fn Planner.make_trips(self, waiting: [Errand]) -> List<Trip> {
  claim every trip in result { rules.is_to_open_known_shops(trip, @town, @habits) }
  claim every trip in result { rules.has_one_main_purpose(trip) }
  claim every trip in result {
    every visit in trip.visits { waiting.has(visit.errand) }
  }

  claim every trip in result { trip.is_timed(@town, @around) }
  claim rules.total_seconds(result) <= @household.allowance_seconds
  claim every id: Size { rules.tries(result, id) <= 1 }
  claim @leads_well(result), @tries_due_errands(waiting, result)
  claim @misses_no_stop(waiting, result)

  errands = @with_a_shop(waiting)
  plan = @plan(errands)
  prove every errand in waiting {
    if not errands.has(errand) { @is_seen_to(errand, plan.trips) }
  } by {
    prove @has_nowhere_to_go(errand, 0, @left_after(plan.trips[..0]))
  }

  plan.trips
}

fn Planner.type_of(self, errand: Errand) -> ShopType { @town.shop_types[errand.shop_type] }

pub fn Planner.is_due(self, errand: Errand) -> Bool { errand.is_due(@type_of(errand), @week) }

// The errands for which the household knows an open shop, however far away.
fn Planner.with_a_shop(self, errands: [Errand]) -> List<Errand> {
  claim result == errands.filter(errand => @can_be_served(errand))

  errands.filter(errand => @has_a_shop(errand))
}

fn Planner.has_a_shop(self, errand: Errand) -> Bool {
  claim result == @can_be_served(errand)

  @habits.strengths.any((id, _) => @is_open_for(id, errand))
}

fn Planner.is_open_for(self, id: ShopId, errand: Errand) -> Bool {
  shop = @town.shops[id]
  shop.shop_type == errand.shop_type and shop.is_open and id != @avoided
}

// The outcome is drawn here, but nothing looks at it until the whole week is planned.
fn Planner.visit(self, shop: ShopId, errand: Errand, reason: Reason) -> Visit {
  luck = @luck.about(:outcome).of(@week).of(errand.id).of(shop)
  is_good = luck.happens(@town.shops[shop].reliability)
  Visit { shop, errand, reason, outcome: if is_good { :good } else { :wasted } }
}
