// Which errands get a busy household's time, and how many of the others are held back.

import /src/report { Week }
import /src/samples { minute }
import /src/town { Town }
import ./kit {
  add_shops, bakeries, cafes, first_year, grocers, run, start, town_with_centers, visits,
}

// There's one shop of each type, so these are the ids of both.
const grocer = 0
const bakery = 1
const cafe = 2

// Home is 5 minutes from a center with a grocer and a cafe, and from another with a bakery. A trip
// takes 42 minutes for groceries and 20 for bread, and coffee adds 10 to one for groceries.
fn two_centers(errands_per_year: [u16]) -> Town {
  var town = town_with_centers([5, 5])
  add_shops(edit town, grocers, [0], errands_per_year[grocer])
  add_shops(edit town, bakeries, [1], errands_per_year[bakery])
  add_shops(edit town, cafes, [0], errands_per_year[cafe])
  town
}

// The household has two grocery errands a week, and one for coffee.
fn busy_year(allowance_seconds: Int, bread_per_year: u16 = 0) -> List<Week> {
  var town = two_centers([104, bread_per_year, 52])
  town.households[0].allowance_seconds = allowance_seconds
  first_year(start(town))
}

test "coffee doesn't take the time of a second grocery trip" {
  expect visits(busy_year(each(84 * minute, 94 * minute - 1))) == [104, 0, 0]
}

test "with time for it all, the grocer draws the cafe's visits" {
  weeks = busy_year(94 * minute)
  expect visits(weeks) == [104, 0, 52]
  expect weeks.all(week => week.shops[cafe].drawn_by == Map.of_pairs([(grocer, 1)]))
}

test "coffee gets the time that's too short for a second grocery trip" {
  expect visits(busy_year(83 * minute)) == [52, 0, 52]
}

test "groceries come before bread, and bread before coffee" {
  expect visits(busy_year(84 * minute, bread_per_year: 52)) == [104, 0, 0]
  expect visits(busy_year(104 * minute, bread_per_year: 52)) == [104, 52, 0]
  expect visits(busy_year(114 * minute, bread_per_year: 52)) == [104, 52, 52]
}

// Each week's errands of one type: those that are waiting, and those that were held back.
fn unmet(weeks: [Week], id: Size) -> List<(Int, Int)> {
  weeks.map(week => (week.shop_types[id].waiting_errands, week.shop_types[id].held_back_errands))
}

test "the coffee that there's no time for is held back, once two errands are waiting" {
  weeks = busy_year(each(84 * minute, 94 * minute - 1))
  expect unmet(weeks, cafe) == [(1, 0), (2, 0)] + List.filled(50, (2, 1))
  expect unmet(weeks, each(grocer, bakery)) == List.filled(52, (0, 0))
}

test "ten weeks without a grocer leave two errands waiting, and hold back the rest" {
  var simulation = start(two_centers([52, 0, 0]))
  simulation.close_shop(grocer)
  closed = run(edit simulation, 10)
  expect unmet(closed, grocer) == [(1, 0), (2, 0)] + List.filled(8, (2, 1))

  simulation.open_shop(grocer)
  open = run(edit simulation, 2)
  expect unmet(open, grocer) == [(0, 1), (0, 0)]
  expect open.map(week => week.shops[grocer].visits) == [2, 1]
}
