// Sends a household on to a rival in the same center, when a visit is wasted.

part of planner

// The shop of each second visit that there's no time for, by its errand's id.
pub type Missed = Map<Size, ShopId>

// The shop of each second visit that a week calls for, by its errand's id.
data SecondVisits { made: Map<Size, ShopId>, missed: Missed }

// Adds the second visits to a week that's already planned and marked, so that they change nothing
// else in it. They get only the time that it leaves.
pub fn Planner.try_next_door(self, edit trips: List<Trip>) -> Missed {
  proved require @left_after(trips) >= 0, every id: Size { rules.tries(trips, id) <= 1 }
  claim @follows_plan(old trips, trips, result), @left_after(trips) >= 0
  claim every at, trip in trips {
    if (old trips)[at].is_timed(@town, @around) { trip.is_timed(@town, @around) }
  }

  if not @behavior.tries_next_door { return Missed() }

  second_visits = @hand_out_time(trips)
  for number in 0..trips.size {
    invariant @left_after(trips)
      == @left_after(old trips)
        - (old trips)[..number].sum(trip => @time_next_door(trip.visits, second_visits.missed))

    @add_second_visits(edit trips[number], second_visits)
  }

  second_visits.missed
}

// Gives each wasted visit its turn at the time that these trips leave. Its second visit is to the
// best shop next door, and is made if it fits.
fn Planner.hand_out_time(self, trips: [Trip]) -> SecondVisits {
  proved require @left_after(trips) >= 0, every id: Size { rules.tries(trips, id) <= 1 }
  claim @shares_time(trips, result.missed)
  claim trips.sum(trip => @time_next_door(trip.visits, result.missed)) <= @left_after(trips)
  claim every trip in trips {
    every first in trip.visits { @has_right_rival(first, result.made, result.missed) }
  }

  var seconds_left = @household.allowance_seconds - trips.sum(trip => trip.seconds)
  var made = Map<Size, ShopId>(), missed = Missed()
  wasted = @wasted_by_pull(trips)
  proof no_errand_has_two_turns(self, trips, wasted)
  for at, first in wasted {
    invariant @take_turns(wasted[..at], @left_after(trips), missed)
    invariant 0 <= seconds_left == @left_after(trips) - @time_next_door(wasted[..at], missed)
    invariant every done in wasted[..at] { @has_right_rival(done, made, missed) }
    invariant every later in wasted[at..] { not made.has(later.errand.id) }

    prove first.outcome is :wasted and not missed.has(first.errand.id)
    prove @time_next_door(wasted[..at + 1], missed)
      == @time_next_door(wasted[..at], missed) + @time_after(first, missed)
    shop = @choose_next_door(first) else continue
    seconds = @type_of(first.errand).visit_seconds
    prove @calls_for_a_second(first) and seconds == @time_inside(first.errand)
    if seconds <= seconds_left {
      made[first.errand.id] = shop
      seconds_left -= seconds
    } else {
      spec before = missed
      missed[first.errand.id] = shop
      proof a_miss_changes_no_earlier_turn(self, wasted[..at], before, missed)
      prove @time_next_door(wasted[..at + 1], missed) == @time_next_door(wasted[..at], missed)
    }
  }

  proof order_of_turns_changes_no_total(self, trips, wasted, missed)
  proof time_next_door_adds_up_by_trip(self, trips, missed)
  proof every_wasted_visit_has_a_turn(self, trips, wasted)
  SecondVisits { made, missed }
}

fn Planner.wasted_by_pull(self, trips: [Trip]) -> List<Visit> {
  claim @is_in_turn(result, trips)

  trips
    .flat_map(trip => trip.visits)
    .filter(visit => visit.outcome is :wasted)
    .sorted_by(visit => -Int(@type_of(visit.errand).pull))
}

// Puts each of the trip's second visits straight after its wasted one.
fn Planner.add_second_visits(self, edit trip: Trip, second_visits: SecondVisits) {
  spec missed = second_visits.missed
  proved require every first in trip.visits { @has_right_rival(first, second_visits.made, missed) }
  claim @follows_trip(old trip, trip, missed)
  claim trip.seconds == old trip.seconds + @time_next_door(old trip.visits, missed)
  claim if (old trip).is_timed(@town, @around) { trip.is_timed(@town, @around) }

  planned = copy trip.visits
  var leg = 0
  for at, first in planned {
    invariant 0 <= leg <= trip.visits.size and trip.visits[leg..] == planned[at..]
    invariant @follows_visits(planned[..at], trip.visits[..leg], missed)
    invariant trip.seconds == old trip.seconds + @time_next_door(planned[..at], missed)

    leg += 1
    if first.outcome is :good { continue }
    shop = second_visits.made.get(first.errand.id) else continue
    trip.add(@town, @around, leg, @visit(shop, first.errand, :drawn))
    leg += 1
  }
}

// The best other shop for a visit's errand in the same center. A tie goes to the one that the
// household has known the longest.
fn Planner.choose_next_door(self, first: Visit) -> ShopId? {
  claim if result is some(id) { @is_next_door(id, first) }
  claim every other: ShopId { @is_no_worse_next_door(result, other, first) }

  center = @town.shops[first.shop].center
  var best: ShopId? = none, best_score = 0
  for id, strength in @habits.strengths {
    invariant if best is some(shop) {
      @is_next_door(shop, first) and best_score == @worth(shop, first.errand)
    }

    invariant every done: ShopId { _rest.has(done) or @is_no_worse_next_door(best, done, first) }

    if id == first.shop or @town.shops[id].center != center { continue }
    if not @is_open_for(id, first.errand) { continue }

    score = @stop_worth(id, strength, first.errand)
    if best is not none and best_score >= score { continue }
    best = id
    best_score = score
  }

  best
}
