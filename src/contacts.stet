// The terms in which claims say how a household may come to know a shop. None of this runs.

import ./backlog { WeekNumber }
import ./luck { Luck }
import ./roads { Place, Surroundings }
import ./town { Behavior, Commute, ShopId, Town }
import ./trips { Trip }

// The two ways to come by a center.
pub spec type Contact = pass | stop

// Watches one center for one household's passes, or for its stops.
pub spec data Lookout { town: Town, around: Surroundings, center: Int, contact: Contact }

// A drive stops at the center where it ends, and passes any other that's in sight of its route.
pub spec fn Lookout.sees(self, from: Place, to: Place) -> Bool {
  center = @town.centers.get(@center) else return false
  place: Place = :center(@center)
  by_way_of = @drive(from, place) + @drive(place, to)
  from != place and match @contact {
    :stop => to == place
    :pass => to != place and by_way_of <= @drive(from, to) + center.sight_seconds
  }
}

spec fn Lookout.drive(self, from: Place, to: Place) -> Int { @around.find_drive(from, to) else 0 }

// A walk between the shops of one center isn't a drive.
spec fn Lookout.sees_leg(self, trip: Trip, leg: Int) -> Bool {
  from = trip.place_before(@town, leg)
  to = trip.place_after(@town, leg)
  from != to and @sees(from, to)
}

pub spec fn Lookout.on_first_legs(self, trip: Trip, legs: Int) -> Int {
  range_list(0, legs).count(leg => @sees_leg(trip, leg))
}

pub spec fn Lookout.on_trip(self, trip: Trip) -> Int { @on_first_legs(trip, trip.visits.size + 1) }

pub spec fn Lookout.on_commute(self, commute: Commute?, trips: [Trip]) -> Int {
  days = commute?.days else return 0
  straight_home = days - trips.count(trip => trip.start is :work)
  (if @sees(:home, :work) { days } else { 0 }) + if @sees(:work, :home) { straight_home } else { 0 }
}

pub spec fn Lookout.in_week(self, commute: Commute?, trips: [Trip]) -> Int {
  @on_commute(commute, trips) + trips.sum(trip => @on_trip(trip))
}

// One household's week on the roads.
pub spec data Outings { town: Town, around: Surroundings, commute: Commute?, trips: List<Trip> }

spec fn Outings.count(self, center: Int, contact: Contact) -> Int {
  (Lookout { town: @town, around: @around, center, contact }).in_week(@commute, @trips)
}

// An open shop is noticed if one of this week's draws for it comes up. There's one for each pass of
// its center, and one for each stop there.
pub spec fn Outings.show_shop(
  self,
  id: ShopId,
  behavior: Behavior,
  week: WeekNumber,
  luck: Luck,
) -> Bool {
  shop = @town.shops.get(id) else return false
  center = @town.centers.get(shop.center) else return false
  passing = luck.about(:passing).of(week).of(id)
  on_foot = luck.about(:on_foot).of(week).of(id)
  shop.is_open
    and (passing.comes_up(@count(shop.center, :pass), center.notice_passing)
      or on_foot.comes_up(@count(shop.center, :stop), behavior.notice_on_foot))
}

// Some drive of the week, on a day at work or on a trip, came by the center in this way.
spec fn Outings.come_by(self, center: Int, contact: Contact) -> Bool {
  lookout = Lookout { town: @town, around: @around, center, contact }
  commutes = @commute is some(commute) and commute.days > 0
  (commutes and (lookout.sees(:home, :work) or lookout.sees(:work, :home))) or any trip in @trips {
    any leg in 0..=trip.visits.size { lookout.sees_leg(trip, leg) }
  }
}

// Whatever its luck, nobody hears of a shop that's closed, or whose center it never came by.
pub proof fn nobody_hears_from_afar(
  outings: Outings,
  id: ShopId,
  behavior: Behavior,
  week: WeekNumber,
  luck: Luck,
) {
  require outings.show_shop(id, behavior, week, luck)
  claim outings.town.shops.get(id) is some(shop)
    and shop.is_open
    and (outings.come_by(shop.center, :pass) or outings.come_by(shop.center, :stop))
}
