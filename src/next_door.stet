// Sends a household on to a rival in the same center, when a visit is wasted.

part of planner

// Adds the second visits to a week that's already planned and marked, so that they change nothing
// else in it. They get the time that it leaves, in the order that they're made.
pub fn Planner.try_next_door(self, edit trips: List<Trip>) {
  if not @behavior.tries_next_door { return }

  var seconds_left = @household.allowance_seconds - trips.sum(trip => trip.seconds)
  for edit trip in trips { @add_second_visits(edit trip, edit seconds_left) }
}

fn Planner.add_second_visits(self, edit trip: Trip, edit seconds_left: Int) {
  planned = copy trip.visits
  var leg = 0
  for first in planned {
    leg += 1
    second = @second_visit(first, seconds_left) else continue
    trip.add(@town, @around, leg, second)
    seconds_left -= visit_seconds(@town, second.shop)
    leg += 1
  }
}

fn Planner.second_visit(self, first: Visit, seconds_left: Int) -> Visit? {
  if first.outcome is :good or visit_seconds(@town, first.shop) > seconds_left { return none }
  @visit(try @choose_next_door(first), first.errand, :drawn)
}

// The best other shop for a visit's errand in the same center. A tie goes to the one that the
// household has known the longest.
fn Planner.choose_next_door(self, first: Visit) -> ShopId? {
  center = @town.shops[first.shop].center
  var best: ShopId? = none, best_score = 0
  for id, strength in @habits.strengths {
    if id == first.shop or @town.shops[id].center != center { continue }
    if not @is_open_for(id, first.errand) { continue }

    score = @attraction(id, strength, first.errand)
    if best is not none and best_score >= score { continue }
    best = id
    best_score = score
  }

  best
}
