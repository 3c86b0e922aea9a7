// The terms in which claims say how a household may come to know a shop. None of this runs.

import ./roads { Place, Surroundings }
import ./town { Commute, Town }
import ./trips { Trip }

// The two ways to come by a center.
pub spec type Contact = pass | stop

// Watches one center for one household's passes, or for its stops.
pub spec data Lookout { town: Town, around: Surroundings, center: Int, contact: Contact }

// A drive stops at the center where it ends, and passes any other that's in sight of its route.
pub spec fn Lookout.sees(self, from: Place, to: Place) -> Bool {
  center = @town.centers.get(@center) else return false
  place: Place = :center(@center)
  by_way_of = @drive(from, place) + @drive(place, to)
  from != place and match @contact {
    :stop => to == place
    :pass => to != place and by_way_of <= @drive(from, to) + center.sight_seconds
  }
}

spec fn Lookout.drive(self, from: Place, to: Place) -> Int { @around.find_drive(from, to) else 0 }

// A walk between the shops of one center isn't a drive.
spec fn Lookout.sees_leg(self, trip: Trip, leg: Int) -> Bool {
  from = trip.place_before(@town, leg)
  to = trip.place_after(@town, leg)
  from != to and @sees(from, to)
}

pub spec fn Lookout.on_first_legs(self, trip: Trip, legs: Int) -> Int {
  range_list(0, legs).count(leg => @sees_leg(trip, leg))
}

pub spec fn Lookout.on_trip(self, trip: Trip) -> Int { @on_first_legs(trip, trip.visits.size + 1) }

pub spec fn Lookout.on_commute(self, commute: Commute?, trips: [Trip]) -> Int {
  days = commute?.days else return 0
  straight_home = days - trips.count(trip => trip.start is :work)
  (if @sees(:home, :work) { days } else { 0 }) + if @sees(:work, :home) { straight_home } else { 0 }
}

pub spec fn Lookout.in_week(self, commute: Commute?, trips: [Trip]) -> Int {
  @on_commute(commute, trips) + trips.sum(trip => @on_trip(trip))
}
