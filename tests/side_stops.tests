// A pharmacy beside the grocer and a rival across town, in towns that can be worked out by hand.

import /errands { Simulation }
import /src/mail { Mailing, Offer }
import /src/report { Week }
import /src/samples { minute, office }
import /src/town { Commute, Habit, Road, Shop, Town }
import ./kit {
  Route, add_shops, bakeries, barbers, cafes, first_routes, first_year, grocers, pharmacies, routes,
  set_errands, start, town_with_centers,
}

const grocer = 0
const p = 1
const q = 2
const barber = 3
const cafe = 4
const bakery = 5

// Three centers are these minutes from home. The first has the grocer, pharmacy P and the cafe, the
// second has pharmacy Q, and the third has the barber and the bakery. The household needs groceries
// and medicine once a week, and so far nothing else.
fn two_pharmacies(minutes_away: [Int]) -> Town {
  var town = town_with_centers(minutes_away)
  add_shops(edit town, grocers, [0])
  add_shops(edit town, pharmacies, [0, 1])
  add_shops(edit town, barbers, [2], errands_per_year: 0)
  add_shops(edit town, cafes, [0], errands_per_year: 0)
  add_shops(edit town, bakeries, [2], errands_per_year: 0)
  town
}

// The first year's reports. Each of its weeks has to have these routes.
fn year_with(town: Town, expected: [Route]) -> List<Week> {
  var simulation = start(town)
  List.filled_by(52, _ => {
    week = simulation.run_week()
    expect routes(simulation) == expected
    week
  })
}

// A shop's main visits, its side stops of the household's own choice, and those the grocer drew.
fn visits_by_reason(weeks: [Week], id: Size) -> (Int, Int, Int) {
  shops = weeks.map(week => week.shops[id])
  expect shops.all(shop => shop.drawn_visits == (shop.drawn_by.get(grocer) else 0))
  (
    shops.sum(shop => shop.main_visits),
    shops.sum(shop => shop.own_choice_visits),
    shops.sum(shop => shop.drawn_visits),
  )
}

// Three roads of 25 minutes join home and work, with a center on each. The household also needs the
// barber once a week.
fn commuter(errand_days: Int) -> Town {
  var town = two_pharmacies([5, 20, 5])
  for road in copy town.roads {
    town.roads.push(Road { from: road.to, to: office, seconds: 25 * minute - road.seconds })
  }

  set_errands(edit town, barber, per_year: 52)
  town.shops[q].appeal_seconds = 15 * minute
  town.households[0].commute = Commute { workplace: office, days: 5, errand_days }
  town
}

test "an errand takes the stop that it passed up, once the errand days have gone to others" {
  weeks = year_with(commuter(2), [(42, [p, grocer]), (32, [barber])])
  expect visits_by_reason(weeks, p) == (0, 0, 52) and visits_by_reason(weeks, q) == (0, 0, 0)
}

test "with an errand day to spare, it makes the trip that suits it better" {
  weeks = year_with(commuter(3), [(32, [grocer]), (32, [barber]), (12, [q])])
  expect visits_by_reason(weeks, p) == (0, 0, 0) and visits_by_reason(weeks, q) == (52, 0, 0)
}

// The household also wants coffee once a week, and maybe bread. Q is worth its longer drive.
fn busy_household(allowance_minutes: Int, bread_per_year: u16) -> Town {
  var town = two_pharmacies([5, 10, 5])
  set_errands(edit town, cafe, per_year: 52)
  set_errands(edit town, bakery, per_year: bread_per_year)
  town.shops[q].appeal_seconds = 40 * minute
  town.households[0].allowance_seconds = allowance_minutes * minute
  town
}

test "a drive back to a shop that was passed up doesn't take the time for bread" {
  weeks = year_with(busy_household(82, 52), [(62, [p, cafe, grocer]), (20, [bakery])])
  expect visits_by_reason(weeks, p) == (0, 0, 52) and visits_by_reason(weeks, q) == (0, 0, 0)
  expect visits_by_reason(weeks, bakery) == (52, 0, 0)
}

test "an errand takes the stop that it passed up, unless there's still time for the better shop" {
  short = year_with(busy_household(each(74, 83), 0), [(62, [p, cafe, grocer])])
  expect visits_by_reason(short, p) == (0, 0, 52)

  enough = year_with(busy_household(84, 0), [(52, [cafe, grocer]), (32, [q])])
  expect visits_by_reason(enough, p) == (0, 0, 0) and visits_by_reason(enough, q) == (52, 0, 0)
}

test "a tie between a trip and a stop on an earlier one goes to the stop" {
  // From home, Q is 42 minutes of travel.
  var town = commuter(2)
  town.shops[q].appeal_seconds = 42 * minute
  expect first_routes(town) == [(42, [p, grocer]), (32, [barber])]
  town.shops[q].appeal_seconds += 1
  expect first_routes(town) == [(32, [grocer]), (32, [barber]), (52, [q])]
}

test "an errand joins the first trip whose stop is as good as its own trip, and not the best" {
  // The cafe and a third pharmacy are beside the barber. Both stops for medicine are passed up for
  // Q, but then coffee takes some of the time for that, and leaves enough for a trip to the third.
  var town = two_pharmacies([5, 10, 5])
  set_errands(edit town, barber, per_year: 52)
  set_errands(edit town, cafe, per_year: 52)
  town.shops[cafe].center = 2
  third = town.shops.size
  town.shops.push(Shop { ..town.shops[p], center: 2, appeal_seconds: 12 * minute })
  town.shops[q].appeal_seconds = 40 * minute
  town.households[0].habits.push(Habit { shop: third, strength: 0 })
  town.households[0].allowance_seconds = (42 + 52 + 22) * minute
  expect first_routes(town) == [(52, [p, grocer]), (52, [cafe, barber])]
  town.shops[third].appeal_seconds += 1
  expect first_routes(town) == [(42, [grocer]), (62, [third, cafe, barber])]
}

// Each center is 5 minutes away. The voucher for Q is valid in weeks 1 to 4.
fn with_voucher(patience_weeks: u8, q_center: Size = 1) -> Simulation {
  var town = two_pharmacies([5, 5, 5])
  town.shop_types[town.shops[p].shop_type].patience_weeks = patience_weeks
  town.shops[q].center = q_center
  var simulation = start(town)
  voucher = Offer { worth_seconds: 30 * minute, weeks: 4 }
  simulation.send_mailing(Mailing { shop: q, households: [0], read_chance: 1000, voucher })
  simulation
}

test "a voucher that lapses before its errand is due costs a rival nothing" {
  weeks = first_year(with_voucher(patience_weeks: each(4, 8)))
  expect weeks.all(week => week.shops[p].visits == 1)
  expect visits_by_reason(weeks, p) == (0, 52, 0) and visits_by_reason(weeks, q) == (0, 0, 0)
  expect weeks[4].shops[q].vouchers_lapsed == 1
}

test "a voucher wins a trip if its errand is due in its last week" {
  weeks = first_year(with_voucher(patience_weeks: 3))
  expect weeks[4].shops[q].main_visits == 1 and weeks[4].shops[q].vouchers_used == 1
  expect weeks.sum(week => week.shops[p].visits) == 48 and visits_by_reason(weeks, q) == (1, 0, 0)
}

test "a voucher still wins a side stop, which is drawn if it would lapse before the errand's trip" {
  lapsing = first_year(with_voucher(patience_weeks: each(4, 8), q_center: 0))[1..2]
  expect visits_by_reason(lapsing, q) == (0, 0, 1) and lapsing[0].shops[q].vouchers_used == 1

  lasting = first_year(with_voucher(patience_weeks: 3, q_center: 0))[1..2]
  expect visits_by_reason(lasting, q) == (0, 1, 0) and lasting[0].shops[q].vouchers_used == 1
}
