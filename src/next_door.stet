// Sends a household on to a rival in the same center, when a visit is wasted.

part of planner

// Adds the second visits to a week that's already planned and marked, so that they change nothing
// else in it. They get the time that it leaves, in the order that they're made.
pub fn Planner.try_next_door(self, edit trips: List<Trip>) {
  proved require @left_after(trips) >= 0
  claim @follows_plan(old trips, trips), @left_after(trips) >= 0
  claim every at, trip in trips {
    if (old trips)[at].is_timed(@town, @around) { trip.is_timed(@town, @around) }
  }

  if not @behavior.tries_next_door { return }

  var seconds_left = @household.allowance_seconds - trips.sum(trip => trip.seconds)
  for number in 0..trips.size {
    invariant trips.size == (old trips).size and trips[number..] == (old trips)[number..]
    invariant 0 <= seconds_left == @left_once_made(old trips, trips, number)
    invariant every at in 0..number {
      @follows_trip((old trips)[at], trips[at], @left_once_made(old trips, trips, at + 1))
        and if (old trips)[at].is_timed(@town, @around) { trips[at].is_timed(@town, @around) }
    }

    @add_second_visits(edit trips[number], edit seconds_left)
  }
}

fn Planner.add_second_visits(self, edit trip: Trip, edit seconds_left: Int) {
  proved require seconds_left >= 0
  claim @follows_trip(old trip, trip, seconds_left)
  claim 0 <= seconds_left == old seconds_left - (trip.seconds - old trip.seconds)
  claim if (old trip).is_timed(@town, @around) { trip.is_timed(@town, @around) }

  planned = copy trip.visits
  var leg = 0
  for at, first in planned {
    invariant 0 <= leg <= trip.visits.size and trip.visits[leg..] == planned[at..]
    invariant @follows_visits(planned[..at], trip.visits[..leg], seconds_left)
    invariant 0 <= seconds_left == old seconds_left - (trip.seconds - old trip.seconds)
    invariant trip.seconds - old trip.seconds == @shopping(trip.visits) - @shopping(planned)

    leg += 1
    second = @second_visit(first, seconds_left) else continue
    trip.add(@town, @around, leg, second)
    seconds_left -= visit_seconds(@town, second.shop)
    leg += 1
  }
}

fn Planner.second_visit(self, first: Visit, seconds_left: Int) -> Visit? {
  claim (result is none) == @goes_no_further(first, seconds_left)
  claim if result is some(second) { @is_second_visit(first, second) }

  if first.outcome is :good or @type_of(first.errand).visit_seconds > seconds_left { return none }
  @visit(try @choose_next_door(first), first.errand, :drawn)
}

// The best other shop for a visit's errand in the same center. A tie goes to the one that the
// household has known the longest.
fn Planner.choose_next_door(self, first: Visit) -> ShopId? {
  claim if result is some(id) { @is_next_door(id, first) }
  claim every other: ShopId { @is_no_worse_next_door(result, other, first) }

  center = @town.shops[first.shop].center
  var best: ShopId? = none, best_score = 0
  for id, strength in @habits.strengths {
    invariant if best is some(shop) {
      @is_next_door(shop, first) and best_score == @worth(shop, first.errand)
    }

    invariant every done: ShopId { _rest.has(done) or @is_no_worse_next_door(best, done, first) }

    if id == first.shop or @town.shops[id].center != center { continue }
    if not @is_open_for(id, first.errand) { continue }

    score = @attraction(id, strength, first.errand, is_own_trip: false)
    if best is not none and best_score >= score { continue }
    best = id
    best_score = score
  }

  best
}
