// Builds a plan a trip at a time, as each due errand gets its turn.

part of planner

// A week's trips so far, the ids of the errands that they try, and the time that they leave.
data Plan { trips: List<Trip>, tried: Set<Size>, seconds_left: Int }

// A trip's place in the week: how many came before it, and the time that they left.
data Slot { number: Size, seconds_left: Int }

// These errands in the order that they get their turns.
fn Planner.agenda(self, errands: [Errand]) -> List<Errand> {
  errands.sorted_by(errand => (-Int(@type_of(errand).pull), errand.shop_type))
}

// Adds a trip for each untried errand that's due, while there's time, and then the late stops. An
// errand joins an earlier trip instead if that suits it as well, since the trip that it passed up a
// stop for may have lost its time or its errand day.
fn Planner.add_trips(self, edit plan: Plan, errands: [Errand]) {
  proved require @is_sound(errands, plan)
  claim @is_sound(errands, plan)
  claim @tries_due_errands(errands, plan.trips), @misses_no_stop(errands, plan.trips)
  claim every id in old plan.tried { plan.tried.has(id) }

  agenda = @agenda(errands)
  for at, errand in agenda {
    invariant @is_sound(agenda, plan)

    // A later trip or stop never undoes an earlier errand's turn.
    invariant @tries_due_errands(agenda[..at], plan.trips)

    if plan.tried.has(errand.id) or not @is_due(errand) { continue }

    slot = Slot { number: plan.trips.size, seconds_left: plan.seconds_left }
    choice = @choose_alone(errand, slot) else continue
    if @find_stop(plan.trips, errand, plan.seconds_left, choice.score) is some(stop) {
      @add_late_stop(edit plan, agenda, stop)
      continue
    }

    var trip = @new_trip(plan, errand, choice)
    plan.tried.add(errand.id)
    @add_side_stops(edit trip, edit plan.tried, agenda, slot)

    prove @is_well_led(trip, plan.trips.size, plan.seconds_left)
    prove @is_seen_to(errand, plan.trips + [trip])
    proof one_more_trip(self, plan.trips, trip)
    plan.seconds_left -= trip.seconds
    plan.trips.push(trip)
  }

  @add_late_stops(edit plan, agenda)
}

// Starts the plan's next trip. Every trip begins here, so none is made where a side stop would do.
fn Planner.new_trip(self, plan: Plan, errand: Errand, choice: Choice) -> Trip {
  spec score = @score(@search_alone(errand, plan.trips.size, plan.seconds_left), choice.shop, 0)
  proved require every trip in plan.trips {
    @has_only_worse_stops(trip, errand, plan.seconds_left, score)
  }

  var trip =
    Trip.empty(@start_of(Slot { number: plan.trips.size, seconds_left: plan.seconds_left }))
  trip.add(@town, @around, choice.leg, @visit(choice.shop, errand, :main_purpose))
  trip
}
