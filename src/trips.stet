// A trip, and the time that it takes.

import ./backlog { Errand }
import ./roads { Place, Surroundings }
import ./rules { is_customer }
import ./town { ShopId, Town }

// Where a trip begins. Every trip ends at home.
pub type Start = home | work

// Why a visit was made.
pub type Reason =
  // The trip was made for this visit.
  | main_purpose
  // A side stop that the shop would have had anyway.
  | own_choice
  // A side stop that the shop gained only because another shop drew the trip. Either the household
  // wouldn't have come for this errand alone, or it wouldn't have with the main shop closed.
  // A second visit for an errand, straight after a wasted one, always counts as drawn too.
  | drawn

// A good visit satisfies its errand, and a wasted one doesn't.
pub type Outcome = good | wasted

pub data Visit { shop: ShopId, errand: Errand, reason: Reason, outcome: Outcome }

pub data Trip {
  start: Start,
  // In the order that they're made.
  visits: List<Visit>,
  // Driving, parking and shopping. From work, it's only the time beyond the usual drive home.
  seconds: Int,
}

// A trip that's still to be planned: staying at home, or driving straight home from work.
pub fn Trip.empty(start: Start) -> Trip { Trip { start, visits: [], seconds: 0 } }

// The visit that the trip was made for.
pub fn Trip.main_visit(self) -> Visit {
  claim result.reason is :main_purpose and @visits.has(result)
  claim if @visits.count(visit => visit.reason is :main_purpose) == 1 {
    every visit in @visits {
      if visit.reason is :main_purpose { visit == result }
    }
  }

  @visits.first_where(visit => visit.reason is :main_purpose)
    else panic("a trip has a main purpose")
}

pub fn has_good_visit(trips: [Trip], shop: ShopId) -> Bool {
  claim result == is_customer(trips, shop)

  trips.any(trip => trip.visits.any(visit => visit.shop == shop and visit.outcome is :good))
}

pub fn Start.place(self) -> Place {
  match self {
    :home => :home
    :work => :work
  }
}

// The two ends of a leg. Leg 0 leads to the first visit, and the last leg leads home.
pub fn Trip.leg(self, town: Town, leg: Size) -> (Place, Place) {
  require leg <= @visits.size

  from = if leg == 0 { @start.place() } else { place_of(town, @visits[leg - 1].shop) }
  to: Place = if leg == @visits.size { :home } else { place_of(town, @visits[leg].shop) }
  (from, to)
}

fn place_of(town: Town, shop: ShopId) -> Place { :center(town.shops[shop].center) }

// The driving and parking that it adds, to stop at this shop during this leg.
pub fn Trip.detour(self, town: Town, around: Surroundings, leg: Size, shop: ShopId) -> Int {
  claim result == @added_travel(town, around, leg, shop)

  (from, to) = @leg(town, leg)
  stop = place_of(town, shop)
  travel(town, around, from, stop) + travel(town, around, stop, to) - travel(town, around, from, to)
}

// A household walks between the shops of one center, so it only parks on arriving from elsewhere.
fn travel(town: Town, around: Surroundings, from: Place, to: Place) -> Int {
  if from == to { return 0 }
  parking = if to is :center(center) { town.centers[center].parking_seconds } else { 0 }
  around.drive(from, to) + parking
}

// The time spent inside this shop.
pub fn visit_seconds(town: Town, shop: ShopId) -> Int {
  town.shop_types[town.shops[shop].shop_type].visit_seconds
}

// Adds a visit during this leg, along with its time.
pub fn Trip.add(edit self, town: Town, around: Surroundings, leg: Size, visit: Visit) {
  require leg <= @visits.size
  claim if (old self).is_timed(town, around) { @is_timed(town, around) }
  claim @seconds >= old @seconds

  proof adding_a_visit(town, around, @origin(), @visits, leg, visit)

  // Every drive is the quickest, so a stop on the way never saves time.
  added: Size = @detour(town, around, leg, visit.shop) + visit_seconds(town, visit.shop)
  @seconds += added
  @visits.insert(leg, visit)
}

// The trip's time is that of its whole route, less the drive home that it takes the place of.
pub spec fn Trip.is_timed(self, town: Town, around: Surroundings) -> Bool {
  start = @origin()
  @seconds == route_seconds(town, around, start, @visits) - leg_seconds(town, around, start, :home)
}

// The time from a place, through these visits, to home. An id that the town lacks counts for
// nothing here, since the code would panic.
spec fn route_seconds(town: Town, around: Surroundings, from: Place, visits: [Visit]) -> Int {
  visit = visits.first() else return leg_seconds(town, around, from, :home)
  stop = stop_of(town, visit.shop)
  leg_seconds(town, around, from, stop)
    + seconds_inside(town, visit.shop)
    + route_seconds(town, around, stop, visits[1..])
}

// All the time that it adds, to stop at this shop during this leg.
pub spec fn Trip.added_seconds(self, town: Town, around: Surroundings, leg: Int, shop: Int) -> Int {
  @added_travel(town, around, leg, shop) + seconds_inside(town, shop)
}

pub spec fn Trip.added_travel(self, town: Town, around: Surroundings, leg: Int, shop: Int) -> Int {
  from = @place_before(town, leg)
  to = @place_after(town, leg)
  stop = stop_of(town, shop)
  leg_seconds(town, around, from, stop)
    + leg_seconds(town, around, stop, to)
    - leg_seconds(town, around, from, to)
}

pub spec fn Trip.place_before(self, town: Town, leg: Int) -> Place {
  if @visits.get(leg - 1) is some(visit) { stop_of(town, visit.shop) } else { @origin() }
}

pub spec fn Trip.place_after(self, town: Town, leg: Int) -> Place {
  if @visits.get(leg) is some(visit) { stop_of(town, visit.shop) } else { :home }
}

pub spec fn Trip.origin(self) -> Place {
  if @start is :work { :work } else { :home }
}

spec fn stop_of(town: Town, shop: Int) -> Place { :center(town.shops.get(shop)?.center else 0) }

pub spec fn seconds_inside(town: Town, id: Int) -> Int {
  shop = town.shops.get(id) else return 0
  town.shop_types.get(shop.shop_type)?.visit_seconds else 0
}

spec fn leg_seconds(town: Town, around: Surroundings, from: Place, to: Place) -> Int {
  drive = around.find_drive(from, to) else 0
  match to {
    _ if to == from => 0
    :center(center) => drive + (town.centers.get(center)?.parking_seconds else 0)
    :home | :work => drive
  }
}

// A new visit only changes the leg that it's put in.
proof fn adding_a_visit(
  town: Town,
  around: Surroundings,
  start: Place,
  visits: [Visit],
  leg: Int,
  visit: Visit,
) {
  require 0 <= leg <= visits.size

  spec from = if leg == 0 { start } else { stop_of(town, visits[leg - 1].shop) }
  spec to = if leg == visits.size { Place.home } else { stop_of(town, visits[leg].shop) }
  spec stop = stop_of(town, visit.shop)
  claim route_seconds(town, around, start, visits[..leg] + [visit] + visits[leg..])
    == route_seconds(town, around, start, visits)
      + seconds_inside(town, visit.shop)
      + leg_seconds(town, around, from, stop)
      + leg_seconds(town, around, stop, to)
      - leg_seconds(town, around, from, to)

  if leg > 0 {
    adding_a_visit(town, around, stop_of(town, visits[0].shop), visits[1..], leg - 1, visit)
  }
}

// A route's time depends only on its shops.
pub proof fn same_shops(
  town: Town,
  around: Surroundings,
  from: Place,
  first: [Visit],
  second: [Visit],
) {
  require first.size == second.size, every at, visit in first { second[at].shop == visit.shop }
  claim route_seconds(town, around, from, first) == route_seconds(town, around, from, second)

  if first.first() is some(visit) {
    same_shops(town, around, stop_of(town, visit.shop), first[1..], second[1..])
  }
}
