// Plans a week again when errands of less pull have cost a due errand its try.

part of planner

// A first plan that misses a due errand is set against the week without the errands of least pull.
// That goes one call deeper for each different pull, of which there are at most 256.
fn Planner.plan(self, errands: [Errand]) -> Plan {
  claim @is_sound(errands, result)
  claim @tries_due_errands(errands, result.trips), @misses_no_stop(errands, result.trips)

  first = @first_plan(errands)
  if not @misses_one(errands, first) { return first }
  @reconcile(errands, first, @plan(@without_least(errands)))
}

// Plans a trip at a time, each with its side stops.
fn Planner.first_plan(self, errands: [Errand]) -> Plan {
  claim @is_sound(errands, result)
  claim @tries_due_errands(errands, result.trips), @misses_no_stop(errands, result.trips)

  var plan = Plan { trips: [], tried: Set(), seconds_left: @household.allowance_seconds }
  @add_trips(edit plan, errands)
  plan
}

// Whether the plan leaves one of these errands untried though it's due.
fn Planner.misses_one(self, errands: [Errand], plan: Plan) -> Bool {
  claim result != @tries_all_due(errands, plan)

  errands.any(errand => @is_due(errand) and not plan.tried.has(errand.id))
}

// Keeps the first plan, unless it misses a due errand that's tried in the plan without the errands
// of least pull. Then those errands only get the time that the other plan leaves.
fn Planner.reconcile(self, errands: [Errand], take first: Plan, take without: Plan) -> Plan {
  proved require @is_sound(errands, first), @is_sound(errands, without)
  proved require @tries_due_errands(errands, first.trips), @misses_no_stop(errands, first.trips)
  claim @is_sound(errands, result)
  claim @tries_due_errands(errands, result.trips), @misses_no_stop(errands, result.trips)
  claim @keeps_tries(errands, (old without).tried, result)

  if not @misses_one(errands.filter(errand => without.tried.has(errand.id)), first) { return first }

  @offer_trips_to_least(edit without, errands)
  @add_trips(edit without, errands)
  without
}

fn Planner.least_pull(self, errands: [Errand]) -> u8 {
  claim every errand in errands { result <= @pull_of(errand) }
  claim any errand in errands { result == @pull_of(errand) }

  errands.map(errand => @type_of(errand).pull).min() else panic("there are errands")
}

fn Planner.without_least(self, errands: [Errand]) -> List<Errand> {
  claim result == @with_pull_from(@least_pull(errands) + 1, errands)

  least = @least_pull(errands)
  errands.filter(errand => @type_of(errand).pull > least)
}

// Lets the errands of least pull join the trips that were planned without them, as side stops.
fn Planner.offer_trips_to_least(self, edit plan: Plan, errands: [Errand]) {
  proved require @is_sound(errands, plan)
  claim @is_sound(errands, plan)
  claim every id in old plan.tried { plan.tried.has(id) }

  least = @least_pull(errands)
  agenda = @agenda(errands.filter(errand => @type_of(errand).pull == least))
  for number in 0..plan.trips.size {
    invariant @is_sound(errands, plan)

    @offer_trip(edit plan, number, agenda)
  }
}
