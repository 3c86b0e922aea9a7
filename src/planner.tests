import ./roads { DriveTimes }
import ./samples {
  east, east_cafe, east_grocer, east_pharmacy, home, minute, office, street, west_grocer,
  west_pharmacy,
}
import ./town { Center, Commute, Habit, Road }

// The trips of the town's first household, in its first week.
fn first_week(
  town: Town,
  behavior: Behavior = Behavior { whim_seconds: 0 },
  seed: u64 = 0,
) -> List<Trip> {
  household = town.households[0]
  times = DriveTimes.new(town)
  habits = Habits.new(household.habits)
  wallet = Wallet.new()
  luck = Luck.new(seed, 0)
  var backlog = Backlog.new()
  backlog.build_up(town.shop_types, household.errands_per_year, 0, luck)
  planner = Planner {
    town,
    behavior,
    household,
    around: times.around(household),
    habits,
    wallet,
    backlog,
    week: 0,
    luck,
  }

  planner.make_trips(backlog.waiting)
}

fn shops_visited(town: Town) -> List<List<ShopId>> {
  first_week(town).map(trip => trip.visits.map(visit => visit.shop))
}

test "a household goes to the nearest shop that's open and known" {
  var town = street([1, 0, 0], [east_grocer, west_grocer])
  expect shops_visited(town) == [[west_grocer]]
  town.shops[west_grocer].is_open = false
  expect shops_visited(town) == [[east_grocer]]
  expect shops_visited(street([1, 0, 0], [east_grocer])) == [[east_grocer]]
  expect shops_visited(street([1, 0, 0], [west_pharmacy])).is_empty()
}

test "habit and appeal together can outweigh a longer drive" {
  var town = street([1, 0, 0], [west_grocer, east_grocer])
  town.households[0].habits[1].strength = 500
  town.shops[east_grocer].appeal_seconds = 5 * minute
  expect shops_visited(town) == [[west_grocer]]  // It's a tie.
  town.shops[east_grocer].appeal_seconds += 1
  expect shops_visited(town) == [[east_grocer]]
}

test "a trip may use the very last second of the allowance" {
  var town = street([2, 0, 0], [west_grocer])
  town.households[0].allowance_seconds = 2 * 42 * minute
  expect first_week(town).map(trip => trip.seconds) == [42 * minute, 42 * minute]
  town.households[0].allowance_seconds -= 1
  expect first_week(town).size == 1
}

test "a household that's short of time settles for a nearer shop" {
  var town = street([1, 0, 0], [west_grocer, east_grocer])
  town.shops[east_grocer].appeal_seconds = 60 * minute
  town.households[0].allowance_seconds = 45 * minute
  expect shops_visited(town) == [[west_grocer]]
}

test "the errand with the most pull gets the time" {
  var town = street([1, 1, 0], [west_grocer, east_pharmacy])
  town.households[0].allowance_seconds = 45 * minute
  expect shops_visited(town) == [[west_grocer]]
  town.shop_types[1].pull = 10
  expect shops_visited(town) == [[east_pharmacy]]
}

test "an errand with no pull, or with patience left, leads no trip" {
  var town = street([0, 1, 1], [west_pharmacy, east_cafe])
  town.shop_types[1].patience_weeks = 1
  expect first_week(town).is_empty()
}

test "a commuter shops on the way home, on as many days as it can" {
  var town = street([3, 0, 0], [west_grocer, east_grocer])
  town.households[0].commute = Commute { workplace: office, days: 5, errand_days: 2 }
  expect shops_visited(town) == [[east_grocer], [east_grocer], [west_grocer]]
  expect first_week(town).map(trip => trip.start) == [:work, :work, :home]
}

test "a shop that's better by one whim is picked 73% of the time" {
  town = street([1, 0, 0], [west_grocer, east_grocer])
  var nearer = 0
  for seed in 0..5000 {
    trips = first_week(town, Behavior { whim_seconds: 10 * minute }, u64(seed))
    nearer += Int(trips[0].visits[0].shop == west_grocer)
  }

  expect 71 * 50 < nearer < 75 * 50
}

test "visits are wasted as often as a shop is unreliable" {
  var town = street([1, 0, 0], [west_grocer]), wasted = 0
  town.shops[west_grocer].reliability = 800
  for seed in 0..5000 {
    wasted += Int(first_week(town, seed: u64(seed))[0].visits[0].outcome is :wasted)
  }

  expect 18 * 50 < wasted < 22 * 50
}

// Each trip's visits, as shops and reasons.
fn reasons(town: Town) -> List<List<(ShopId, Reason)>> {
  first_week(town).map(trip => trip.visits.map(visit => (visit.shop, visit.reason)))
}

test "errands at one center share a trip, even one that isn't due" {
  var town = street([1, 1, 0], [west_grocer, west_pharmacy])
  town.shop_types[1].patience_weeks = 3
  expect reasons(town) == [[(west_pharmacy, :own_choice), (west_grocer, :main_purpose)]]
  expect first_week(town)[0].seconds == (5 + 2 + 10 + 30 + 5) * minute
}

test "a stop is drawn if the household would have gone elsewhere for it" {
  town = street([1, 1, 0], [east_grocer, west_pharmacy, east_pharmacy])
  expect reasons(town) == [[(east_pharmacy, :drawn), (east_grocer, :main_purpose)]]
  expect reasons(street([0, 1, 0], [west_pharmacy, east_pharmacy]))
    == [[(west_pharmacy, :main_purpose)]]
}

test "a stop is drawn if it's never worth a trip" {
  town = street([1, 0, 1], [east_grocer, east_cafe])
  expect reasons(town) == [[(east_cafe, :drawn), (east_grocer, :main_purpose)]]
}

test "a stop isn't drawn just because this trip used up the time for another" {
  var town = street([1, 1, 0], [west_grocer, west_pharmacy])
  town.households[0].allowance_seconds = 52 * minute
  expect reasons(town) == [[(west_pharmacy, :own_choice), (west_grocer, :main_purpose)]]
  town.households[0].allowance_seconds -= 1
  expect reasons(town) == [[(west_grocer, :main_purpose)]]
}

test "a loyal household makes a second trip to its usual shop, if it has the time" {
  var town = street([1, 1, 0], [east_grocer, west_pharmacy, east_pharmacy])
  town.households[0].habits[1].strength = 1000
  town.shops[west_pharmacy].appeal_seconds = 3 * minute
  expect shops_visited(town) == [[east_grocer], [west_pharmacy]]
  town.households[0].allowance_seconds = 70 * minute
  expect reasons(town) == [[(east_pharmacy, :drawn), (east_grocer, :main_purpose)]]
}

test "a trip takes in another center, if the detour is short enough" {
  var town = street([1, 0, 1], [west_grocer, east_cafe])
  expect shops_visited(town) == [[west_grocer]]
  trips = first_week(town, Behavior { whim_seconds: 0, detour_seconds: 22 * minute })
  expect trips[0].visits.size == 2 and trips[0].seconds == (42 + 22 + 5) * minute
}

test "a side stop goes where the route passes it" {
  var town = street([1, 0, 1], [west_grocer, east_cafe])
  town.households[0].commute = Commute { workplace: office, days: 5, errand_days: 1 }
  expect shops_visited(town) == [[east_cafe, west_grocer]]

  town = street([1, 1, 0], [east_grocer, west_pharmacy])
  town.households[0].commute = Commute { workplace: office, days: 5, errand_days: 1 }
  trips = first_week(town, Behavior { whim_seconds: 0, detour_seconds: 12 * minute })
  expect trips.map(trip => trip.visits.map(visit => visit.shop)) == [[east_grocer, west_pharmacy]]
}

test "a trip has one errand of a type, and an errand is tried once even if that's wasted" {
  var town = street([3, 0, 2], [east_grocer, east_cafe])
  town.shops[east_cafe].reliability = 0
  expect shops_visited(town) == [[east_cafe, east_grocer], [east_cafe, east_grocer], [east_grocer]]
}

test "a loyal household takes the stop that it passed up, if the time for a second trip runs out" {
  var town = street([1, 1, 1], [east_grocer, west_pharmacy, east_pharmacy, east_cafe])
  town.shops[west_pharmacy].appeal_seconds = 15 * minute

  // Groceries take 52 minutes and the second trip 22, but then coffee takes 5 more.
  town.households[0].allowance_seconds = each(67..79) * minute
  expect shops_visited(town).map(shops => shops.sorted())
    == [[east_grocer, east_pharmacy, east_cafe]]
  town.households[0].allowance_seconds = 79 * minute
  expect shops_visited(town) == [[east_cafe, east_grocer], [west_pharmacy]]
}

test "an errand takes a stop that an older one passed up, if there's time for only one more trip" {
  var town = street([1, 2, 0], [east_grocer, west_pharmacy, east_pharmacy])
  town.shops[west_pharmacy].appeal_seconds = 15 * minute
  town.households[0].allowance_seconds = (52 + 22 + 10) * minute
  expect reasons(town)
    == [[(east_pharmacy, :drawn), (east_grocer, :main_purpose)], [(west_pharmacy, :main_purpose)]]
  town.households[0].allowance_seconds -= 1
  expect shops_visited(town) == [[east_grocer], [west_pharmacy]]
}

test "an errand takes a stop that only came within reach after its turn" {
  // The east center is 22 minutes out of the way, and the office is 20 more.
  var town = street([1, 1, 1], [west_grocer, east_pharmacy, east_cafe])
  town.centers.push(Center { ..town.centers[east], junction: office })
  town.shops[east_pharmacy].center = 2
  town.households[0].allowance_seconds = (42 + 27 + 32) * minute
  trips = first_week(town, Behavior { whim_seconds: 0, detour_seconds: 22 * minute })
  expect trips.map(trip => trip.visits.map(visit => visit.shop).sorted())
    == [[west_grocer, east_pharmacy, east_cafe]]
}

test "a stop that's added late is drawn unless that trip would have gone there for it alone" {
  // The first trip is from work and passes the office pharmacy. The second only reaches it by way
  // of the cafe.
  var town = street([2, 2, 2], [west_grocer, east_pharmacy, east_cafe])
  town.households[0].commute = Commute { workplace: office, days: 5, errand_days: 1 }
  town.centers.push(Center { ..town.centers[east], junction: office })
  town.shops[east_pharmacy].center = 2
  town.households[0].allowance_seconds = (61 + 42 + 27 + 32) * minute
  expect reasons_to_visit(town, east_pharmacy) == [:own_choice, :own_choice]

  // This one is nearer from home, but not from work.
  town.roads.push(Road { from: home, to: 0, seconds: 19 * minute })
  town.centers.push(Center { ..town.centers[east], junction: 0 })
  town.shops[west_pharmacy].center = 3
  town.households[0].habits.push(Habit { shop: west_pharmacy, strength: 0 })
  expect reasons_to_visit(town, east_pharmacy) == [:own_choice, :drawn]
}

fn reasons_to_visit(town: Town, shop: ShopId) -> List<Reason> {
  trips = first_week(town, Behavior { whim_seconds: 0, detour_seconds: 22 * minute })
  trips.flat_map(trip => trip.visits).filter(visit => visit.shop == shop).map(visit => visit.reason)
}

test "a stop that isn't due doesn't take the time of a trip with more pull" {
  var town = street([2, 1, 0], [west_grocer, west_pharmacy])
  town.shop_types[1].patience_weeks = 3
  town.households[0].allowance_seconds = 2 * 42 * minute
  expect shops_visited(town) == [[west_grocer], [west_grocer]]
}

test "the time that's left after the errands with more pull goes to side stops" {
  // There's time for both grocery trips and one coffee, or for one trip with everything on it.
  var town = street([2, 2, 2], [east_grocer, east_pharmacy, east_cafe])
  town.households[0].allowance_seconds = (2 * 52 + 5) * minute
  expect shops_visited(town) == [[east_cafe, east_grocer], [east_grocer]]
  town.households[0].allowance_seconds += 10 * minute
  expect reasons(town) == [
    [(east_cafe, :drawn), (east_pharmacy, :own_choice), (east_grocer, :main_purpose)],
    [(east_grocer, :main_purpose)],
  ]
}

test "a week whose first plan tries every due errand keeps that plan" {
  // Planned without coffee, medicine would get a trip of its own, and use up the time.
  var town = street([1, 1, 1], [east_grocer, west_pharmacy, east_pharmacy, east_cafe])
  town.shops[west_pharmacy].appeal_seconds = 15 * minute
  town.households[0].allowance_seconds = 74 * minute
  expect shops_visited(town) == [[east_pharmacy, east_cafe, east_grocer]]
}
