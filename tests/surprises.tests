// Answers that follow from the rules, but may surprise a site team. README.md warns of most of
// them.

import /src/report { Week }
import /src/samples { groceries, home, minute, office }
import /src/town { Behavior, Commute, Habit, Road, ShopType, Town }
import ./kit {
  add_shops, first_year, grocers, knows, no_whims, pharmacies, routes, run, start, strengths,
  town_with_centers, visits,
}

// Every town here begins with two grocers.
const usual = 0
const rival = 1

// The errands of one type that are left waiting after these weeks, and all that were held back.
fn unmet_in_all(weeks: [Week], shop_type: Size) -> (Int, Int) {
  (
    weeks[weeks.size - 1].shop_types[shop_type].waiting_errands,
    weeks.sum(week => week.shop_types[shop_type].held_back_errands),
  )
}

// The household knows only its usual grocer, 5 minutes away. The rival is at the home junction, and
// is certain to be noticed on a pass.
fn rival_at_home() -> Town {
  var town = town_with_centers([5, 0])
  add_shops(edit town, grocers, [0, 1])
  town.centers[1].junction = home
  town.centers[1].notice_passing = 1000
  town.households[0].habits = [Habit { shop: usual, strength: 0 }]
  town
}

test "a household with no trips and no commute never notices a shop at its own junction" {
  var town = rival_at_home()
  town.shops[usual].is_open = false
  var simulation = start(town)
  weeks = run(edit simulation, 52)
  expect visits(weeks) == [0, 0] and not knows(simulation, 0, rival)
  expect unmet_in_all(weeks, groceries) == (2, 50)
}

test "one week with both shops open is enough for it to follow a move" {
  var simulation = start(rival_at_home())
  _ = simulation.run_week()
  simulation.close_shop(usual)
  weeks = List.filled_by(52, _ => {
    week = simulation.run_week()
    expect routes(simulation) == [(32, [rival])]
    week
  })

  expect visits(weeks) == [0, 52] and unmet_in_all(weeks, groceries) == (0, 0)
}

test "a commute to the household's own junction passes the center there" {
  var town = rival_at_home()
  town.shops[usual].is_open = false
  town.households[0].commute = Commute { workplace: home, days: 5, errand_days: 0 }
  weeks = first_year(start(town))
  expect weeks[0].shops[rival].learned_by_travel == 1
  expect weeks[1].trips == 2 and weeks[1].shops[rival].main_visits == 2
  expect visits(weeks) == [0, 52] and unmet_in_all(weeks, groceries) == (0, 0)
}

// The household has two grocery errands a week. A trip takes 42 minutes to its usual grocer, and 44
// to the rival, which it prefers.
fn appealing_rival(allowance_minutes: Int) -> Town {
  var town = town_with_centers([5, 6])
  add_shops(edit town, grocers, [0, 1], errands_per_year: 104)
  town.shops[rival].appeal_seconds = 3 * minute
  town.households[0].allowance_seconds = allowance_minutes * minute
  town
}

test "a more appealing shop can take the time of a second grocery trip" {
  var without_rival = appealing_rival(84)
  without_rival.shops[rival].is_open = false
  expect visits(first_year(start(without_rival))) == [104, 0]

  weeks = first_year(start(appealing_rival(84)))
  expect visits(weeks) == [0, 52] and unmet_in_all(weeks, groceries) == (3, 49)
  expect visits(first_year(start(appealing_rival(86)))) == [52, 52]
  expect visits(first_year(start(appealing_rival(88)))) == [0, 104]
}

test "a shop with no drawn visits can still lose them all without its neighbor" {
  var town = town_with_centers([5, 10])
  add_shops(edit town, grocers, [0, 1])
  add_shops(edit town, ShopType { ..pharmacies, patience_weeks: 2 }, [0])
  pharmacy = 2
  town.households[0].allowance_seconds = 60 * minute
  beside_grocer = first_year(start(town))
  expect visits(beside_grocer) == [52, 0, 52]
  expect beside_grocer.sum(week => week.shops[pharmacy].own_choice_visits) == 52

  town.shops[usual].is_open = false
  alone = first_year(start(town))
  expect visits(alone) == [0, 52, 0]
  expect unmet_in_all(alone, town.shops[pharmacy].shop_type) == (4, 48)
}

// Two roads of 10 minutes join home and work. Halfway along each is a grocer that's certain to be
// noticed on a pass. The household has no errands, and knows no shops.
fn two_ways_to_work() -> Town {
  var town = town_with_centers([5, 5])
  add_shops(edit town, grocers, [0, 1], errands_per_year: 0)
  for edit center in town.centers { center.notice_passing = 1000 }
  town.roads += town.centers.map(center => Road {
    from: center.junction,
    to: office,
    seconds: 5 * minute,
  })

  town.households[0].commute = Commute { workplace: office, days: 5, errand_days: 0 }
  town.households[0].habits = []
  town
}

test "a commute passes the centers on every quickest route, and on none that's a second slower" {
  var town = two_ways_to_work()
  var simulation = start(town)
  expect simulation.run_week().shops.map(shop => shop.known_by) == [1, 1]

  town.roads[0].seconds += 1
  expect first_year(start(town)).all(week => week.shops.map(shop => shop.known_by) == [0, 1])
}

test "rounding moves a habit by a whole thousandth, however small its share of the way" {
  var town = town_with_centers([5])
  add_shops(edit town, grocers, [0, 0])
  town.shops[rival].appeal_seconds = 60 * minute
  town.households[0].habits = [
    Habit { shop: rival, strength: 0 },
    Habit { shop: usual, strength: 300 },
  ]
  var simulation = start(town, Behavior { ..no_whims, good_visit_gain: 1 })
  expect visits(run(edit simulation, 52)) == [0, 52] and strengths(simulation) == [52, 248]
}
