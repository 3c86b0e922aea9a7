// Sends a household on to a rival in the same center, when a visit is wasted.

part of planner

// The shop of each second visit that there's no time for, by its errand's id.
pub type Missed = Map<Size, ShopId>

// Adds the second visits to a week that's already planned and marked, so that they change nothing
// else in it. They get only the time that it leaves.
pub fn Planner.try_next_door(self, edit trips: List<Trip>) -> Missed {
  proved require @left_after(trips) >= 0, every id: Size { rules.tries(trips, id) <= 1 }
  claim @follows_plan(old trips, trips, result), @left_after(trips) >= 0
  claim every at, trip in trips {
    if (old trips)[at].is_timed(@town, @around) { trip.is_timed(@town, @around) }
  }

  if not @behavior.tries_next_door { return Missed() }

  missed = @find_missed(trips)
  for number in 0..trips.size {
    invariant @left_after(trips)
      == @left_after(old trips)
        - (old trips)[..number].sum(trip => @time_next_door(trip.visits, missed))

    @add_second_visits(edit trips[number], missed)
  }

  missed
}

// Hands out the time that these trips leave, and returns the second visits that get none.
fn Planner.find_missed(self, trips: [Trip]) -> Missed {
  proved require @left_after(trips) >= 0, every id: Size { rules.tries(trips, id) <= 1 }
  claim @shares_time(trips, result)
  claim trips.sum(trip => @time_next_door(trip.visits, result)) <= @left_after(trips)

  var seconds_left = @household.allowance_seconds - trips.sum(trip => trip.seconds)
  var missed = Missed()
  wasted = @wasted_by_pull(trips)
  proof each_has_one_turn(self, trips, wasted)
  for at, first in wasted {
    invariant @take_turns(wasted[..at], @left_after(trips), missed)
    invariant 0 <= seconds_left == @left_after(trips) - @time_next_door(wasted[..at], missed)

    prove first.outcome is :wasted and not missed.has(first.errand.id)
    prove @time_next_door(wasted[..at + 1], missed)
      == @time_next_door(wasted[..at], missed) + @time_after(first, missed)
    shop = @choose_next_door(first) else continue
    seconds = @type_of(first.errand).visit_seconds
    prove @calls_for_a_second(first) and seconds == @time_inside(first.errand)
    if seconds <= seconds_left {
      seconds_left -= seconds
    } else {
      spec before = missed
      missed[first.errand.id] = shop
      proof same_time(self, wasted[..at], before, missed)
      prove @time_next_door(wasted[..at + 1], missed) == @time_next_door(wasted[..at], missed)
    }
  }

  proof same_time_in_turn(self, trips, wasted, missed)
  proof same_time_by_trip(self, trips, missed)
  missed
}

fn Planner.wasted_by_pull(self, trips: [Trip]) -> List<Visit> {
  claim @is_in_turn(result, trips)

  trips
    .flat_map(trip => trip.visits)
    .filter(visit => visit.outcome is :wasted)
    .sorted_by(visit => -Int(@type_of(visit.errand).pull))
}

fn Planner.add_second_visits(self, edit trip: Trip, missed: Missed) {
  claim @follows_trip(old trip, trip, missed)
  claim trip.seconds == old trip.seconds + @time_next_door(old trip.visits, missed)
  claim if (old trip).is_timed(@town, @around) { trip.is_timed(@town, @around) }

  planned = copy trip.visits
  var leg = 0
  for at, first in planned {
    invariant 0 <= leg <= trip.visits.size and trip.visits[leg..] == planned[at..]
    invariant @follows_visits(planned[..at], trip.visits[..leg], missed)
    invariant trip.seconds == old trip.seconds + @time_next_door(planned[..at], missed)

    leg += 1
    second = @second_visit(first, missed) else continue
    trip.add(@town, @around, leg, second)
    leg += 1
  }
}

fn Planner.second_visit(self, first: Visit, missed: Missed) -> Visit? {
  claim (result is not none) == @goes_next_door(first, missed)
  claim if result is some(second) { @is_second_visit(first, second) }

  if first.outcome is :good or missed.has(first.errand.id) { return none }
  @visit(try @choose_next_door(first), first.errand, :drawn)
}

// The best other shop for a visit's errand in the same center. A tie goes to the one that the
// household has known the longest.
fn Planner.choose_next_door(self, first: Visit) -> ShopId? {
  claim if result is some(id) { @is_next_door(id, first) }
  claim every other: ShopId { @is_no_worse_next_door(result, other, first) }

  center = @town.shops[first.shop].center
  var best: ShopId? = none, best_score = 0
  for id, strength in @habits.strengths {
    invariant if best is some(shop) {
      @is_next_door(shop, first) and best_score == @worth(shop, first.errand)
    }

    invariant every done: ShopId { _rest.has(done) or @is_no_worse_next_door(best, done, first) }

    if id == first.shop or @town.shops[id].center != center { continue }
    if not @is_open_for(id, first.errand) { continue }

    score = @stop_worth(id, strength, first.errand)
    if best is not none and best_score >= score { continue }
    best = id
    best_score = score
  }

  best
}
