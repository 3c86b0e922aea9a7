// Builds a plan a trip at a time, as each due errand gets its turn.

part of planner

// A week's trips so far, the ids of the errands that they try, and the time that they all leave.
data Plan { trips: List<Trip>, tried: Set<Size>, seconds_left: Int }

// These errands in the order that they get their turns. Those of a type are together, oldest first.
fn Planner.agenda(self, errands: [Errand]) -> List<Errand> {
  errands.sorted_by(errand => (-Int(@type_of(errand).pull), errand.shop_type))
}

// Adds a trip for each untried errand that's due, while there's time, and then the late stops. An
// errand joins an earlier trip instead if that suits it as well, since the trip that it passed up a
// stop for may have lost its time or its errand day.
fn Planner.add_trips(self, edit plan: Plan, errands: [Errand]) {
  proved require @is_sound(errands, plan)
  claim @is_sound(errands, plan)
  claim @tries_due_errands(errands, plan.trips), @misses_no_stop(errands, plan.trips)
  claim every id in old plan.tried { plan.tried.has(id) }

  agenda = @agenda(errands)
  for at, errand in agenda {
    invariant @is_sound(agenda, plan)
    invariant every id in old plan.tried { plan.tried.has(id) }

    // A later trip or stop never undoes an earlier errand's turn.
    invariant @tries_due_errands(agenda[..at], plan.trips)

    if plan.tried.has(errand.id) or not @is_due(errand) { continue }

    number = plan.trips.size
    own_trip = @choose_own_trip(errand, number, plan.seconds_left) else continue
    if @find_stop_as_good(plan, errand, own_trip.score) is some(stop) {
      @add_side_stop(edit plan, stop)
    } else {
      @start_trip(edit plan, errand, own_trip)

      // The new trip is for an errand on the agenda, as those that join it will be.
      prove @is_sound(agenda, plan)
      @offer_trip(edit plan, number, agenda)
    }
  }

  @add_late_stops(edit plan, agenda)
}

// The errand's best stop on the first trip where that scores at least this much.
fn Planner.find_stop_as_good(self, plan: Plan, errand: Errand, score: Int) -> SideStop? {
  proved require @is_consistent(plan)
  claim if result is some(stop) { stop.errand == errand and @can_take(plan, stop) }
  claim if result is none {
    every trip in plan.trips {
      @has_only_worse_stops(trip, errand, plan.seconds_left, score)
    }
  }

  for trip_number, trip in plan.trips {
    if has_errand_of_type(trip, errand.shop_type) { continue }
    choice = @choose_side_stop(trip, errand, plan.seconds_left) else continue
    if choice.score >= score { return SideStop { errand, trip_number, choice } }
  }

  none
}

// Every trip begins here, so none is made where a side stop would do.
fn Planner.start_trip(self, edit plan: Plan, errand: Errand, choice: Choice) {
  proved require every trip in plan.trips {
    score = @score(@search_alone(errand, plan.trips.size, plan.seconds_left), choice.shop, 0)
    @has_only_worse_stops(trip, errand, plan.seconds_left, score)
  }

  proved require @is_consistent(plan), @calls_for_a_trip(errand), not plan.tried.has(errand.id)
  proved require @is_best_alone(errand, choice.shop, plan.trips.size, plan.seconds_left)
  claim @is_consistent(plan), @builds_on(old plan, plan, [errand]), @is_seen_to(errand, plan.trips)
  claim plan.trips.size == (old plan.trips).size + 1

  var trip = Trip.empty(@start_of(plan.trips.size))
  trip.add(@town, @around, choice.leg, @visit(choice.shop, errand, :main_purpose))

  prove @is_well_led(trip, plan.trips.size, plan.seconds_left)
  prove @is_seen_to(errand, plan.trips + [trip])
  proof one_more_trip(self, plan.trips, trip)
  plan.tried.add(errand.id)
  plan.seconds_left -= trip.seconds
  plan.trips.push(trip)
}
