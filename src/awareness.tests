import ./backlog { Errand }
import ./roads { DriveTimes }
import ./samples {
  east, east_cafe, east_grocer, minute, office, street, west, west_grocer, west_pharmacy,
}
import ./trips { Start, Visit }

const five_days = Commute { workplace: office, days: 5, errand_days: 5 }

// The passes and stops at the west center and the east one, in a week with these trips.
fn exposures(take town: Town, commute: Commute?, trips: [(Start, List<Size>)]) -> List<(Int, Int)> {
  town.households[0].commute = commute
  times = DriveTimes.new(town)
  made = trips.map(((start, shops)) => Trip { start, visits: shops.map(visit_to), seconds: 0 })
  travels = Travels.new(town, times.around(town.households[0]), commute, made)
  travels.centers.map(center => (center.passes, center.stops))
}

fn visit_to(shop: Size) -> Visit {
  errand = Errand { id: 0, shop_type: 0, raised_week: 0 }
  Visit { shop, errand, reason: :main_purpose, outcome: :good }
}

test "a commuter passes the centers on the way, twice a day" {
  expect exposures(street([], []), five_days, []) == [(0, 0), (10, 0)]
  expect exposures(street([], []), none, []) == [(0, 0), (0, 0)]
}

test "a center off the route is seen if it's within sight" {
  var town = street([], [])
  town.centers[west].sight_seconds = 10 * minute - 1
  expect exposures(town, five_days, []) == [(0, 0), (10, 0)]
  town.centers[west].sight_seconds += 1
  expect exposures(town, five_days, []) == [(10, 0), (10, 0)]
}

test "a trip from work takes the place of a drive home" {
  expect exposures(street([], []), five_days, [(:work, [east_grocer])]) == [(0, 0), (9, 1)]
  expect exposures(street([], []), five_days, [(:work, [west_grocer])]) == [(0, 1), (10, 0)]
}

test "two shops in one center are one stop, and a trip passes what's on its way" {
  var town = street([], [])
  town.centers[east].junction = town.households[0].home
  expect exposures(town, none, [(:home, [west_grocer, west_pharmacy])]) == [(0, 1), (2, 0)]
}

fn noticed_by_1000(passes: Int, stops: Int, is_open: Bool) -> Int {
  var town = street([], []), noticed = 0
  town.centers[east].notice_passing = 100
  town.shops[east_cafe].is_open = is_open
  travels = Travels { centers: [Exposure { passes: 99, stops: 99 }, Exposure { passes, stops }] }
  for household in 0..1000 {
    luck = Luck.new(1, household)
    noticed += Int(travels.notices(town, Behavior { notice_on_foot: 500 }, east_cafe, 0, luck))
  }

  noticed
}

test "each pass and each stop is one more chance to notice an open shop" {
  expect noticed_by_1000(0, 0, true) == 0 and noticed_by_1000(99, 99, false) == 0
  expect 70 < noticed_by_1000(1, 0, true) < 130
  expect 600 < noticed_by_1000(10, 0, true) < 700  // 1 - 0.9^10 is 65%.
  expect 500 < noticed_by_1000(1, 1, true) < 600   // 1 - 0.9 * 0.5 is 55%.
}
