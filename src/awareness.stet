// How a household learns of shops: by driving past their center, or by stopping there.

import ./backlog { WeekNumber }
import ./luck { Luck }
import ./roads { Place, Surroundings }
import ./town { Behavior, Commute, ShopId, Town }
import ./trips { Trip }

// How often a household came by one center in a week.
data Exposure { passes: Int = 0, stops: Int = 0 }

// A household's week on the roads, with an entry for each center.
pub type Travels { centers: List<Exposure> }

pub fn Travels.new(town: Town, around: Surroundings, commute: Commute?, trips: [Trip]) -> Travels {
  var travels = Travels { centers: List.filled(town.centers.size, Exposure {}) }

  // A trip from work takes the place of that day's drive home.
  if commute?.days is some(days) {
    travels.drive(town, around, :home, :work, days)
    travels.drive(town, around, :work, :home, days - trips.count(trip => trip.start is :work))
  }

  for trip in trips {
    for leg in 0..=trip.visits.size {
      (from, to) = trip.leg(town, leg)
      if from != to { travels.drive(town, around, from, to, 1) }
    }
  }

  travels
}

fn Travels.drive(edit self, town: Town, around: Surroundings, from: Place, to: Place, times: Int) {
  direct = around.drive(from, to)
  for id, center in town.centers {
    place: Place = :center(id)
    if place == from { continue }
    if place == to {
      @centers[id].stops += times
    } else if around.drive(from, place) + around.drive(place, to) - direct <= center.sight_seconds {
      @centers[id].passes += times
    }
  }
}

// Whether these travels bring a shop to the household's notice. Each pass and each stop is a chance
// of its own.
pub fn Travels.notices(
  self,
  town: Town,
  behavior: Behavior,
  id: ShopId,
  week: WeekNumber,
  luck: Luck,
) -> Bool {
  shop = town.shops[id]
  exposure = @centers[shop.center]
  if not shop.is_open or exposure == Exposure {} { return false }

  passing = luck.about(:passing).of(week).of(id)
  on_foot = luck.about(:on_foot).of(week).of(id)
  passing.happens_in(exposure.passes, town.centers[shop.center].notice_passing)
    or on_foot.happens_in(exposure.stops, behavior.notice_on_foot)
}
