// A pharmacy beside the grocer and a rival across town, in towns that can be worked out by hand.

import /errands { Simulation }
import /src/mail { Mailing, Offer }
import /src/report { Week }
import /src/samples { minute }
import /src/town { Behavior, Center, Commute, Habit, Household, Road, Shop, ShopType, Town }

// The grocer and pharmacies P and Q come first in every town, and then any other shops.
const grocer = 0
const p = 1
const q = 2
const barber = 3
const cafe = 3
const bakery = 4

const home = 0
const work = 9

// A road leads from home to each center, and takes these minutes. The first center has the grocer
// and P, and the second has Q. The household needs groceries and medicine once a week.
fn two_pharmacies(minutes_away: [Int]) -> Town {
  var town = Town {
    roads: List.filled_by(minutes_away.size, at => Road {
      from: home,
      to: at + 1,
      seconds: minutes_away[at] * minute,
    }),
    centers: List.filled_by(minutes_away.size, at => Center {
      junction: at + 1,
      parking_seconds: 2 * minute,
      sight_seconds: 0,
      notice_passing: 0,
    }),
    shop_types: [],
    shops: [],
    households: [
      Household {
        home,
        commute: none,
        allowance_seconds: 600 * minute,
        errands_per_year: [],
        habits: [],
      },
    ],
  }

  add_errand(edit town, minutes: 30, pull: 9, centers: [0])
  add_errand(edit town, minutes: 10, pull: 5, centers: [0, 1])
  town
}

// Adds a weekly errand of a new type, and a known shop for it in each of these centers.
fn add_errand(edit town: Town, minutes: Int, pull: u8, centers: [Size]) {
  shop_type = town.shop_types.size
  town.shop_types.push(ShopType { visit_seconds: minutes * minute, pull, patience_weeks: 0 })
  town.households[0].errands_per_year.push(52)
  for center in centers {
    town.households[0].habits.push(Habit { shop: town.shops.size, strength: 0 })
    town.shops.push(Shop { center, shop_type, appeal_seconds: 0, reliability: 1000, is_open: true })
  }
}

fn start(town: Town) -> Simulation { Simulation.new(town, Behavior { whim_seconds: 0 }, 1) }

// The minutes and the shops of each of the latest trips.
fn routes(simulation: Simulation) -> List<(Int, List<Size>)> {
  simulation.trips(0).map(trip => {
    expect trip.seconds % minute == 0
    (trip.seconds / minute, trip.visits.map(visit => visit.shop).sorted())
  })
}

// The first year's reports. Each of its weeks has to have these routes.
fn year_with(town: Town, expected: [(Int, List<Size>)]) -> List<Week> {
  var simulation = start(town)
  List.filled_by(52, _ => {
    week = simulation.run_week()
    expect routes(simulation) == expected
    week
  })
}

// A shop's main visits, its side stops of the household's own choice, and those the grocer drew.
fn visits(weeks: [Week], id: Size) -> (Int, Int, Int) {
  shops = weeks.map(week => week.shops[id])
  expect shops.all(shop => shop.drawn_visits == (shop.drawn_by.get(grocer) else 0))
  (
    shops.sum(shop => shop.main_visits),
    shops.sum(shop => shop.own_choice_visits),
    shops.sum(shop => shop.drawn_visits),
  )
}

// Three roads of 25 minutes join home and work, with a center on each. The third has a barber.
fn commuter(errand_days: Int) -> Town {
  var town = two_pharmacies([5, 20, 5])
  for road in copy town.roads {
    town.roads.push(Road { from: road.to, to: work, seconds: 25 * minute - road.seconds })
  }

  add_errand(edit town, minutes: 30, pull: 6, centers: [2])
  town.shops[q].appeal_seconds = 15 * minute
  town.households[0].commute = Commute { workplace: work, days: 5, errand_days }
  town
}

test "an errand takes the stop that it passed up, once the errand days have gone to others" {
  weeks = year_with(commuter(2), [(42, [grocer, p]), (32, [barber])])
  expect visits(weeks, p) == (0, 0, 52) and visits(weeks, q) == (0, 0, 0)
}

test "with an errand day to spare, it makes the trip that suits it better" {
  weeks = year_with(commuter(3), [(32, [grocer]), (32, [barber]), (12, [q])])
  expect visits(weeks, p) == (0, 0, 0) and visits(weeks, q) == (52, 0, 0)
}

// There's a cafe beside the grocer, and a bakery in a third center. Q is worth its longer drive.
fn busy_household(allowance_minutes: Int, bread_per_year: u16) -> Town {
  var town = two_pharmacies([5, 10, 5])
  add_errand(edit town, minutes: 10, pull: 0, centers: [0])
  add_errand(edit town, minutes: 8, pull: 2, centers: [2])
  town.shops[q].appeal_seconds = 40 * minute
  town.households[0].allowance_seconds = allowance_minutes * minute
  town.households[0].errands_per_year[town.shops[bakery].shop_type] = bread_per_year
  town
}

test "a drive back to a shop that was passed up doesn't take the time for bread" {
  weeks = year_with(busy_household(82, 52), [(62, [grocer, p, cafe]), (20, [bakery])])
  expect visits(weeks, p) == (0, 0, 52) and visits(weeks, q) == (0, 0, 0)
  expect visits(weeks, bakery) == (52, 0, 0)
}

test "an errand takes the stop that it passed up, unless there's still time for the better shop" {
  short = year_with(busy_household(each(74, 83), 0), [(62, [grocer, p, cafe])])
  expect visits(short, p) == (0, 0, 52)

  enough = year_with(busy_household(84, 0), [(52, [grocer, cafe]), (32, [q])])
  expect visits(enough, p) == (0, 0, 0) and visits(enough, q) == (52, 0, 0)
}

fn first_routes(town: Town) -> List<(Int, List<Size>)> {
  var simulation = start(town)
  _ = simulation.run_week()
  routes(simulation)
}

test "a tie between a trip and a stop on an earlier one goes to the stop" {
  // From home, Q is 42 minutes of travel.
  var town = commuter(2)
  town.shops[q].appeal_seconds = 42 * minute
  expect first_routes(town) == [(42, [grocer, p]), (32, [barber])]
  town.shops[q].appeal_seconds += 1
  expect first_routes(town) == [(32, [grocer]), (32, [barber]), (52, [q])]
}

test "an errand joins the first trip whose stop is as good as its own trip, and not the best" {
  // A third pharmacy is beside the barber. Both stops are passed up for Q, but then coffee takes
  // some of the time for that, and leaves enough for a trip to the third.
  var town = two_pharmacies([5, 10, 5])
  add_errand(edit town, minutes: 30, pull: 6, centers: [2])
  add_errand(edit town, minutes: 10, pull: 0, centers: [2])
  (barbers_cafe, third) = (4, 5)
  town.shops.push(Shop { ..town.shops[p], center: 2, appeal_seconds: 12 * minute })
  town.shops[q].appeal_seconds = 40 * minute
  town.households[0].habits.push(Habit { shop: third, strength: 0 })
  town.households[0].allowance_seconds = (42 + 52 + 22) * minute
  expect first_routes(town) == [(52, [grocer, p]), (52, [barber, barbers_cafe])]
  town.shops[third].appeal_seconds += 1
  expect first_routes(town) == [(42, [grocer]), (62, [barber, barbers_cafe, third])]
}

// Both centers are 5 minutes away. The voucher for Q is valid in weeks 1 to 4.
fn with_voucher(patience_weeks: u8, q_center: Size = 1) -> Simulation {
  var town = two_pharmacies([5, 5])
  town.shop_types[town.shops[p].shop_type].patience_weeks = patience_weeks
  town.shops[q].center = q_center
  var simulation = start(town)
  voucher = Offer { worth_seconds: 30 * minute, weeks: 4 }
  simulation.send_mailing(Mailing { shop: q, households: [0], read_chance: 1000, voucher })
  simulation
}

fn first_year(take simulation: Simulation) -> List<Week> {
  List.filled_by(52, _ => simulation.run_week())
}

test "a voucher that lapses before its errand is due costs a rival nothing" {
  weeks = first_year(with_voucher(patience_weeks: each(4, 8)))
  expect weeks.all(week => week.shops[p].visits == 1)
  expect visits(weeks, p) == (0, 52, 0) and visits(weeks, q) == (0, 0, 0)
  expect weeks[4].shops[q].vouchers_lapsed == 1
}

test "a voucher wins a trip if its errand is due in its last week" {
  weeks = first_year(with_voucher(patience_weeks: 3))
  expect weeks[4].shops[q].main_visits == 1 and weeks[4].shops[q].vouchers_used == 1
  expect weeks.sum(week => week.shops[p].visits) == 48 and visits(weeks, q) == (1, 0, 0)
}

test "a voucher still wins a side stop, which is drawn if it would lapse before the errand's trip" {
  lapsing = first_year(with_voucher(patience_weeks: each(4, 8), q_center: 0))[1..2]
  expect visits(lapsing, q) == (0, 0, 1) and lapsing[0].shops[q].vouchers_used == 1

  lasting = first_year(with_voucher(patience_weeks: 3, q_center: 0))[1..2]
  expect visits(lasting, q) == (0, 1, 0) and lasting[0].shops[q].vouchers_used == 1
}
