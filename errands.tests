import ./src/report { ShopTypeWeek }
import ./src/samples {
  east, office, east_cafe, east_grocer, east_pharmacy, street, west_pharmacy, west_grocer,
}
import ./src/town { Commute }
import ./tests/kit { no_whims, run, start, strengths, unobservant, visits }

test "visits are counted by shop, over all households" {
  var town = street([2, 0, 0], [west_grocer])
  town.households += street([1, 0, 0], [east_grocer]).households
  town.households += street([3, 1, 0], [west_grocer]).households
  var simulation = start(town, unobservant)
  for number in 0..2 {
    week = simulation.run_week()
    expect week.number == number and visits([week]) == [5, 0, 1, 0, 0]
    expect week.trips == 6 and week.waiting_errands == number + 1
  }
}

test "a wasted visit counts, and leaves its errand waiting" {
  var town = street([1, 0, 0], [west_grocer])
  town.shops[west_grocer].reliability = 0
  var simulation = start(town, unobservant)
  shop = simulation.run_week().shops[west_grocer]
  expect shop.visits == 1 and shop.wasted_visits == 1
  expect simulation.waiting_errands(0) == [simulation.trips(0)[0].visits[0].errand]
}

test "closing a shop leaves its errands waiting, until another shop can meet them" {
  var town = street([1, 0, 0], [west_grocer, east_grocer])
  town.shops[east_grocer].is_open = false
  var simulation = start(town, unobservant)
  expect visits(run(edit simulation, 1)) == [1, 0, 0, 0, 0]

  simulation.close_shop(west_grocer)
  for _ in 0..20 { expect simulation.run_week().trips == 0 }
  waiting = simulation.waiting_errands(0)
  expect waiting.map(errand => errand.raised_week) == [1, 2]

  simulation.open_shop(east_grocer)
  expect visits(run(edit simulation, 1)) == [0, 0, 2, 0, 0]
  expect simulation.trips(0).map(trip => trip.visits[0].errand) == waiting
  expect simulation.waiting_errands(0).is_empty()
}

test "unmet errands are counted over all households, for every type, even one with no shop" {
  var town = street([1, 0, 2], [west_grocer])
  town.households += street([3, 0, 1], []).households
  town.shops.truncate(east_cafe)
  var simulation = start(town, unobservant)
  week = run(edit simulation, 3)[2]
  expect week.shop_types.map(each => (each.waiting_errands, each.held_back_errands))
    == [(6, 3), (0, 0), (6, 3)]
  expect week.waiting_errands == 12

  town.households = []
  simulation = start(town, unobservant)
  expect simulation.run_week().shop_types == List.filled(3, ShopTypeWeek {})
}

test "a bad town is refused, and an empty one has quiet weeks" {
  expect start(street([1, 1, 1], [9]), unobservant) fails :unknown_shop(0, 9)
  var empty =
    start(Town { roads: [], centers: [], shop_types: [], shops: [], households: [] }, unobservant)
  expect empty.run_week()
    == Week { number: 0, shops: [], shop_types: [], trips: 0, waiting_errands: 0 }
}

test "a drawn visit is credited to the shop that drew the trip" {
  var town = street([2, 0, 2], [east_grocer, east_cafe])
  town.households += street([0, 1, 1], [east_pharmacy, east_cafe]).households
  town.households += street([1, 1, 0], [east_grocer, east_pharmacy]).households
  town.households += street([1, 1, 0], [east_grocer, east_pharmacy, west_pharmacy]).households
  var simulation = start(town, unobservant)
  shops = simulation.run_week().shops
  expect shops[east_grocer].main_visits == 4 and shops[east_grocer].drawn_by.is_empty()
  expect shops[east_cafe].drawn_by == Map.of_pairs([(east_grocer, 2), (east_pharmacy, 1)])

  pharmacy = shops[east_pharmacy]
  expect (pharmacy.main_visits, pharmacy.own_choice_visits, pharmacy.drawn_visits) == (1, 1, 1)
  expect pharmacy.visits == 3 and pharmacy.drawn_by == Map.of_pairs([(east_grocer, 1)])
}

test "a shop loses just its drawn visits when the shop that drew them closes" {
  var town = street([1, 1, 1], [east_grocer, east_pharmacy, west_pharmacy, east_cafe])
  town.households += street([1, 1, 0], [east_grocer, east_pharmacy]).households
  var with_grocer = start(town, unobservant), without_grocer = start(town, unobservant)
  without_grocer.close_shop(east_grocer)
  week = with_grocer.run_week()
  expect visits([week]) == [0, 0, 2, 2, 1]
  expect week.shops.map(shop => shop.drawn_visits) == [0, 0, 0, 1, 1]
  expect visits(run(edit without_grocer, 1)) == [0, 1, 0, 1, 0]
}

test "wasted visits break a habit, and good ones elsewhere make a new one" {
  var town = street([1, 0, 0], [west_grocer, east_grocer])
  town.households[0].habits[0].strength = 1000
  town.shops[west_grocer].reliability = 0
  town.shops[east_grocer].appeal_seconds = 600  // This makes up for the longer drive.
  var simulation = start(town, unobservant)
  expect visits(run(edit simulation, 1)) == [1, 0, 0, 0, 0]
  expect simulation.habits(0)[0] == Habit { shop: west_grocer, strength: 700 }

  for _ in 0..2 { expect visits(run(edit simulation, 1)) == [2, 0, 0, 0, 0] }
  for _ in 0..70 { expect simulation.run_week().shops[west_grocer].visits == 0 }
  expect strengths(simulation) == [0, 1000]
}

test "a shop that was closed for long has to win its customers back" {
  var town = street([1, 0, 0], [west_grocer, east_grocer])
  town.shops[east_grocer].appeal_seconds = 500  // This nearly makes up for the longer drive.
  var simulation = start(town, unobservant)
  for _ in 0..20 { expect visits(run(edit simulation, 1)) == [1, 0, 0, 0, 0] }
  simulation.close_shop(west_grocer)
  for _ in 0..20 { expect visits(run(edit simulation, 1)) == [0, 0, 1, 0, 0] }
  simulation.open_shop(west_grocer)
  expect visits(run(edit simulation, 1)) == [0, 0, 1, 0, 0]
}

test "a commuter who passes a new shop can visit it from the next week, and others never hear" {
  var town = street([1, 0, 0], [west_grocer])
  town.households += street([1, 0, 0], [west_grocer]).households
  town.households[1].commute = Commute { workplace: office, days: 5, errand_days: 1 }
  town.centers[east].notice_passing = 1000
  town.shops[east_grocer].is_open = false
  var simulation = start(town, unobservant)
  expect simulation.run_week().shops[east_grocer].known_by == 0

  simulation.open_shop(east_grocer)
  shop = simulation.run_week().shops[east_grocer]
  expect shop.known_by == 1 and shop.visits == 0
  for _ in 0..20 { expect visits(run(edit simulation, 1)) == [1, 0, 1, 0, 0] }
  expect simulation.habits(0).map(habit => habit.shop) == [west_grocer]
}

test "a household notices the neighbors of a shop that it visits" {
  behavior = Behavior { ..no_whims, notice_on_foot: 1000 }
  var simulation = start(street([1, 0, 1], [east_grocer]), behavior)
  week = simulation.run_week()
  expect visits([week]) == [0, 0, 1, 0, 0]
    and week.shops.map(shop => shop.known_by) == [0, 0, 1, 1, 1]
  expect strengths(simulation) == [100, 0, 0]
  expect visits(run(edit simulation, 1)) == [0, 0, 1, 0, 1]
}

fn chancy_street() -> Town {
  var town = street([2, 1, 3], [west_grocer, west_pharmacy, east_grocer, east_pharmacy])
  for edit shop in town.shops { shop.reliability = 700 }
  town.shops[east_cafe].is_open = false
  town
}

test "a seed repeats its weeks, and another seed doesn't" (seed: u64) {
  var first = Simulation.new(chancy_street(), Behavior {}, seed)
  var same = Simulation.new(chancy_street(), Behavior {}, seed)
  var other = Simulation.new(chancy_street(), Behavior {}, seed +% 1)
  weeks = run(edit first, 30)
  expect run(edit same, 30) == weeks and run(edit other, 30) != weeks
}

test "a fork has the same future, and changing it leaves the original alone" {
  var original = start(chancy_street(), Behavior {})
  _ = run(edit original, 5)
  var same = original.fork(), changed = original.fork()
  changed.close_shop(west_grocer)
  changed_weeks = run(edit changed, 10)
  weeks = run(edit original, 10)
  expect run(edit same, 10) == weeks and changed_weeks != weeks
}

test "closing a shop and opening it again within a week changes nothing" {
  var town = chancy_street()
  for edit shop in town.shops { shop.appeal_seconds = 200 }
  var original = start(town, Behavior { whim_seconds: 600 })
  _ = run(edit original, 5)
  var reopened = original.fork()
  shop = each(west_grocer, west_pharmacy, east_grocer, east_pharmacy)
  reopened.close_shop(shop)
  reopened.open_shop(shop)
  expect run(edit reopened, 30) == run(edit original, 30)
}

test "a proposal makes no difference to a household that hasn't heard of it" {
  var town = chancy_street()
  town.households += chancy_street().households
  town.households[0].habits.push(Habit { shop: east_cafe, strength: 0 })
  var without = start(town, Behavior { whim_seconds: 900, notice_on_foot: 0 })
  var opened = without.fork(), cafe_visits = 0
  opened.open_shop(east_cafe)
  for _ in 0..30 {
    _ = without.run_week()
    cafe_visits += opened.run_week().shops[east_cafe].visits
    expect opened.trips(1) == without.trips(1)
  }

  expect cafe_visits > 0
}

test "a stop at the nearest shop is drawn, if it would follow the main errand elsewhere" {
  var simulation =
    start(street([1, 1, 0], [west_grocer, west_pharmacy, east_grocer, east_pharmacy]), unobservant)
  var without_grocer = simulation.fork()
  without_grocer.close_shop(west_grocer)
  expect simulation.run_week().shops[west_pharmacy].drawn_by == Map.of_pairs([(west_grocer, 1)])
  expect visits(run(edit without_grocer, 1)) == [0, 0, 1, 1, 0]
}

test "a stop is drawn if a longer main trip would leave no time for it, unless it could wait" {
  var town = street([1, 1, 0], [west_grocer, west_pharmacy, east_grocer])
  town.households[0].allowance_seconds = 60 * 60
  var simulation = start(town, unobservant)
  expect simulation.run_week().shops[west_pharmacy].drawn_visits == 1

  town.shop_types[1].patience_weeks = 1
  simulation = start(town, unobservant)
  expect simulation.run_week().shops[west_pharmacy].own_choice_visits == 1
}

test "in the week without the main shop, coffee doesn't take a pharmacy trip's time either" {
  // Without the west grocer, groceries take 52 minutes, medicine 22 and coffee 5.
  var town = street([1, 1, 1], [west_grocer, west_pharmacy, east_grocer, east_cafe])
  town.households[0].allowance_seconds = 74 * 60
  var simulation = start(town, unobservant)
  expect simulation.run_week().shops[west_pharmacy].own_choice_visits == 1

  town.households[0].allowance_seconds -= 1
  simulation = start(town, unobservant)
  expect simulation.run_week().shops[west_pharmacy].drawn_visits == 1
}
