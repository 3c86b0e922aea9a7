// Years in the life of one household, in a town that's small enough to work out by hand.

import /errands { Simulation }
import /src/report { Week }
import /src/samples { minute }
import /src/town { Behavior, Center, Habit, Household, Road, Shop, ShopType, Town }

// There's one shop of each type, so these are the ids of both.
const grocer = 0
const bakery = 1
const cafe = 2

// Home is 5 minutes from a center with a grocer and a cafe, and from another with a bakery. A trip
// takes 42 minutes for groceries and 20 for bread, and coffee adds 10 to one for groceries.
fn two_centers(allowance_seconds: Int, errands_per_year: [u16]) -> Town {
  Town {
    roads: [1, 2].map(to => Road { from: 0, to, seconds: 5 * minute }),
    centers: [1, 2].map(junction => Center {
      junction,
      parking_seconds: 2 * minute,
      sight_seconds: 0,
      notice_passing: 0,
    }),
    shop_types: [
      ShopType { visit_seconds: 30 * minute, pull: 9, patience_weeks: 0 },
      ShopType { visit_seconds: 8 * minute, pull: 2, patience_weeks: 0 },
      ShopType { visit_seconds: 10 * minute, pull: 0, patience_weeks: 0 },
    ],
    shops: [shop(0, grocer), shop(1, bakery), shop(0, cafe)],
    households: [
      Household {
        home: 0,
        commute: none,
        allowance_seconds,
        errands_per_year,
        habits: [grocer, bakery, cafe].map(id => Habit { shop: id, strength: 0 }),
      },
    ],
  }
}

fn shop(center: Size, shop_type: Size) -> Shop {
  Shop { center, shop_type, appeal_seconds: 0, reliability: 1000, is_open: true }
}

fn start(town: Town) -> Simulation { Simulation.new(town, Behavior { whim_seconds: 0 }, 1) }

// The household has two grocery errands a week, and one for coffee.
fn first_year(allowance_seconds: Int, bread_per_year: u16 = 0) -> List<Week> {
  var simulation = start(two_centers(allowance_seconds, [104, bread_per_year, 52]))
  List.filled_by(52, _ => simulation.run_week())
}

// The visits to the grocer, the bakery and the cafe.
fn visits(weeks: [Week]) -> List<Int> {
  [grocer, bakery, cafe].map(id => weeks.sum(week => week.shops[id].visits))
}

test "coffee doesn't take the time of a second grocery trip" {
  expect visits(first_year(each(84 * minute, 94 * minute - 1))) == [104, 0, 0]
}

test "with time for it all, the grocer draws the cafe's visits" {
  weeks = first_year(94 * minute)
  expect visits(weeks) == [104, 0, 52]
  expect weeks.all(week => week.shops[cafe].drawn_by == Map.of_pairs([(grocer, 1)]))
}

test "coffee gets the time that's too short for a second grocery trip" {
  expect visits(first_year(83 * minute)) == [52, 0, 52]
}

test "groceries come before bread, and bread before coffee" {
  expect visits(first_year(84 * minute, bread_per_year: 52)) == [104, 0, 0]
  expect visits(first_year(104 * minute, bread_per_year: 52)) == [104, 52, 0]
  expect visits(first_year(114 * minute, bread_per_year: 52)) == [104, 52, 52]
}

// Each week's errands of one type: those that are waiting, and those that were held back.
fn unmet(weeks: [Week], id: Size) -> List<(Int, Int)> {
  weeks.map(week => (week.shop_types[id].waiting_errands, week.shop_types[id].held_back_errands))
}

test "the coffee that there's no time for is held back, once two errands are waiting" {
  weeks = first_year(each(84 * minute, 94 * minute - 1))
  expect unmet(weeks, cafe) == [(1, 0), (2, 0)] + List.filled(50, (2, 1))
  expect unmet(weeks, each(grocer, bakery)) == List.filled(52, (0, 0))
}

test "ten weeks without a grocer leave two errands waiting, and hold back the rest" {
  var simulation = start(two_centers(600 * minute, [52, 0, 0]))
  simulation.close_shop(grocer)
  closed = List.filled_by(10, _ => simulation.run_week())
  expect unmet(closed, grocer) == [(1, 0), (2, 0)] + List.filled(8, (2, 1))

  simulation.open_shop(grocer)
  open = List.filled_by(2, _ => simulation.run_week())
  expect unmet(open, grocer) == [(0, 1), (0, 0)]
  expect open.map(week => week.shops[grocer].visits) == [2, 1]
}
