// How a household learns of shops: by driving past their center, or by stopping there.

import ./backlog { WeekNumber }
import ./contacts { Contact, Lookout }
import ./luck { Luck }
import ./roads { Place, Surroundings }
import ./town { Behavior, Commute, ShopId, Town }
import ./trips { Trip }

// The ways to learn of a shop. If several apply in one week, the first gets the credit.
pub type Source = travel | neighbors | mail

// How often a household came by one center in a week.
data Exposure { passes: Int = 0, stops: Int = 0 }

spec fn Exposure.count(self, contact: Contact) -> Int {
  if contact is :pass { @passes } else { @stops }
}

// A household's week on the roads, with an entry for each center.
pub type Travels { centers: List<Exposure> }

// Every pass and every stop of the week's commute and trips is here, and no others.
pub spec fn Travels.records(
  self,
  town: Town,
  around: Surroundings,
  commute: Commute?,
  trips: [Trip],
) -> Bool {
  @centers.size == town.centers.size and every center, exposure in @centers {
    every contact: Contact {
      exposure.count(contact) == (Lookout { town, around, center, contact }).in_week(commute, trips)
    }
  }
}

pub fn Travels.new(town: Town, around: Surroundings, commute: Commute?, trips: [Trip]) -> Travels {
  claim result.records(town, around, commute, trips)

  var travels = Travels { centers: List.filled(town.centers.size, Exposure {}) }

  // A trip from work takes the place of that day's drive home.
  if commute?.days is some(days) {
    travels.drive(town, around, :home, :work, days)
    travels.drive(town, around, :work, :home, days - trips.count(trip => trip.start is :work))
  }

  for at, trip in trips {
    invariant travels.centers.size == town.centers.size
      and every center, exposure in travels.centers {
        every contact: Contact {
          lookout = Lookout { town, around, center, contact }
          exposure.count(contact)
            == lookout.on_commute(commute, trips) + trips[..at].sum(done => lookout.on_trip(done))
        }
      }

    travels.make_trip(town, around, trip)
  }

  travels
}

fn Travels.make_trip(edit self, town: Town, around: Surroundings, trip: Trip) {
  proved require @centers.size == town.centers.size
  claim adds_legs(old self, self, town, around, trip, trip.visits.size + 1)

  for leg in 0..trip.visits.size + 1 {
    invariant adds_legs(old self, self, town, around, trip, leg)

    (from, to) = trip.leg(town, leg)
    if from != to { @drive(town, around, from, to, 1) }
  }
}

spec fn adds_legs(
  before: Travels,
  after: Travels,
  town: Town,
  around: Surroundings,
  trip: Trip,
  legs: Int,
) -> Bool {
  after.centers.size == before.centers.size and every center, exposure in after.centers {
    every contact: Contact {
      added = (Lookout { town, around, center, contact }).on_first_legs(trip, legs)
      exposure.count(contact) == before.centers[center].count(contact) + added
    }
  }
}

fn Travels.drive(edit self, town: Town, around: Surroundings, from: Place, to: Place, times: Int) {
  proved require @centers.size == town.centers.size
  claim @centers.size == town.centers.size and every center, exposure in @centers {
    every contact: Contact {
      added = if (Lookout { town, around, center, contact }).sees(from, to) { times } else { 0 }
      exposure.count(contact) == (old @centers)[center].count(contact) + added
    }
  }

  direct = around.drive(from, to)
  for id, center in town.centers {
    place: Place = :center(id)
    if place == from { continue }
    if place == to {
      @centers[id].stops += times
    } else if around.drive(from, place) + around.drive(place, to) - direct <= center.sight_seconds {
      @centers[id].passes += times
    }
  }
}

// Whether these travels bring a shop to the household's notice. Each pass and each stop is a chance
// of its own.
pub fn Travels.notices(
  self,
  town: Town,
  behavior: Behavior,
  id: ShopId,
  week: WeekNumber,
  luck: Luck,
) -> Bool {
  shop = town.shops[id]
  exposure = @centers[shop.center]
  if not shop.is_open or exposure == Exposure {} { return false }

  passing = luck.about(:passing).of(week).of(id)
  on_foot = luck.about(:on_foot).of(week).of(id)
  passing.happens_in(exposure.passes, town.centers[shop.center].notice_passing)
    or on_foot.happens_in(exposure.stops, behavior.notice_on_foot)
}
