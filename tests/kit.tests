// What the worked examples share: a way to put a small town together, to run it, and to read what
// happened.

import /errands { Simulation }
import /src/report { Week }
import /src/samples { center_at, home, minute, shop_in }
import /src/town { Behavior, Habit, Household, Road, ShopType, Town }

pub const grocers = ShopType { visit_seconds: 30 * minute, pull: 9, patience_weeks: 0 }
pub const barbers = ShopType { visit_seconds: 30 * minute, pull: 6, patience_weeks: 0 }
pub const pharmacies = ShopType { visit_seconds: 10 * minute, pull: 5, patience_weeks: 0 }
pub const bakeries = ShopType { visit_seconds: 8 * minute, pull: 2, patience_weeks: 0 }
pub const cafes = ShopType { visit_seconds: 10 * minute, pull: 0, patience_weeks: 0 }

// A separate road leads from home to each center, and takes these minutes. There are no shops yet.
// The one household has 10 hours and no commute.
pub fn town_with_centers(minutes_away: [Int]) -> Town {
  Town {
    roads: List.filled_by(minutes_away.size, at => Road {
      from: home,
      to: at,
      seconds: minutes_away[at] * minute,
    }),
    centers: List.filled_by(minutes_away.size, at => center_at(at)),
    shop_types: [],
    shops: [],
    households: [
      Household {
        home,
        commute: none,
        allowance_seconds: 600 * minute,
        errands_per_year: [],
        habits: [],
      },
    ],
  }
}

// Adds a shop type, with a shop in each of these centers. The household knows them, with no habit.
pub fn add_shops(
  edit town: Town,
  shop_type: ShopType,
  centers: [Size],
  errands_per_year: u16 = 52,
) {
  for center in centers {
    town.households[0].habits.push(Habit { shop: town.shops.size, strength: 0 })
    town.shops.push(shop_in(center, town.shop_types.size))
  }

  town.shop_types.push(shop_type)
  town.households[0].errands_per_year.push(errands_per_year)
}

// Sets how many errands the household has in a year for shops of this one's type.
pub fn set_errands(edit town: Town, shop: Size, per_year: u16) {
  town.households[0].errands_per_year[town.shops[shop].shop_type] = per_year
}

// The town with this many copies of its household.
pub fn with_households(take town: Town, count: Size) -> Town {
  town.households = List.filled(count, town.households[0])
  town
}

// Households always take the best shop.
pub const no_whims = Behavior { whim_seconds: 0 }

// Nor do they notice the other shops in a center where they stop.
pub const unobservant = Behavior { ..no_whims, notice_on_foot: 0 }

pub fn start(town: Town, behavior: Behavior = no_whims) -> Simulation {
  Simulation.new(town, behavior, 1)
}

pub fn run(edit simulation: Simulation, weeks: Size) -> List<Week> {
  List.filled_by(weeks, _ => simulation.run_week())
}

pub fn first_year(take simulation: Simulation) -> List<Week> { run(edit simulation, 52) }

// Each shop's visits in these weeks, in the town's order.
pub fn visits(weeks: [Week]) -> List<Int> {
  List.filled_by(weeks[0].shops.size, id => weeks.sum(week => week.shops[id].visits))
}

// A trip's minutes, and its shops in the order that they're visited.
pub type Route = (Int, List<Size>)

// The first household's latest trips.
pub fn routes(simulation: Simulation) -> List<Route> {
  simulation.trips(0).map(trip => {
    expect trip.seconds % minute == 0
    (trip.seconds / minute, trip.visits.map(visit => visit.shop))
  })
}

pub fn first_routes(town: Town, behavior: Behavior = no_whims) -> List<Route> {
  var simulation = start(town, behavior)
  _ = simulation.run_week()
  routes(simulation)
}

pub fn knows(simulation: Simulation, household: Size, shop: Size) -> Bool {
  simulation.habits(household).any(habit => habit.shop == shop)
}

// The first household's habits, in the order that it learned of the shops.
pub fn strengths(simulation: Simulation) -> List<Int> {
  simulation.habits(0).map(habit => Int(habit.strength))
}
