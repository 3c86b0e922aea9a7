import ./roads { DriveTimes }
import ./samples { east_cafe, east_grocer, minute, office, street, west_grocer, west_pharmacy }
import ./town { Commute }

// Adds each shop during its leg, and returns the trip's time.
fn minutes(start: Start, stops: [(Size, ShopId)]) -> Int {
  var town = street([1, 1, 1], [])
  town.households[0].commute = Commute { workplace: office, days: 5, errand_days: 5 }
  times = DriveTimes.new(town)
  var trip = Trip.empty(start)
  for (leg, shop) in stops {
    errand = Errand { id: 0, shop_type: town.shops[shop].shop_type, raised_week: 0 }
    visit = Visit { shop, errand, reason: :main_purpose, outcome: :good }
    trip.add(town, times.around(town.households[0]), leg, visit)
  }

  trip.seconds / minute
}

test "a trip is the drive out, parking, the visit and the drive home" {
  expect minutes(:home, [(0, west_grocer)]) == 5 + 2 + 30 + 5
}

test "two shops in one center share the drive and the parking" {
  expect minutes(:home, [(0, west_grocer), (1, west_pharmacy)]) == 5 + 2 + 30 + 10 + 5
}

test "leaving a center and coming back means parking again" {
  expect minutes(:home, [(0, west_grocer), (1, west_pharmacy), (1, east_cafe)])
    == 5 + 2 + 30 + 15 + 2 + 5 + 15 + 2 + 10 + 5
}

test "from work, only the time beyond the commute counts" {
  expect minutes(:work, [(0, east_grocer)]) == 2 + 30
  expect minutes(:work, [(0, west_grocer)]) == 5 + 2 + 30 + 5
}
