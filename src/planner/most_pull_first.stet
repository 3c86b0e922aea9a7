// Proves that a due errand never loses its try to errands with less pull. None of this runs.

part of planner

// Every due errand that would have been tried, had the errands with less than some pull been left
// out of the week, is tried with them in it.
pub proof fn lesser_errands_displace_none(planner: Planner, waiting: [Errand], pull: u8) {
  claim if planner.make_trips(waiting) returns trips
      and planner.make_trips(planner.with_pull_from(pull, waiting)) returns without {
    every trip in without {
      every visit in trip.visits {
        if planner.calls_for_a_trip(visit.errand) { rules.tries(trips, visit.errand.id) > 0 }
      }
    }
  }

  spec errands = planner.with_a_shop(waiting)
  filters_commute(
    waiting,
    errand => planner.pull_of(errand) >= pull,
    errand => planner.can_be_served(errand),
  )
  prove planner.with_a_shop(planner.with_pull_from(pull, waiting))
    == planner.with_pull_from(pull, errands)
  plan_keeps_tries(planner, errands, pull)
  spec stronger = planner.with_pull_from(pull, errands)
  if planner.make_trips(waiting) returns trips
      and planner.make_trips(planner.with_pull_from(pull, waiting)) returns without {
    prove planner.plan(errands).trips == trips
    prove planner.plan(stronger).trips == without
    prove every trip in without {
      every visit in trip.visits { stronger.has(visit.errand) }
    }

    prove every trip in without {
      every visit in trip.visits { rules.tries(without, visit.errand.id) > 0 }
    }
  }
}

proof fn filters_commute(errands: [Errand], first: fn(Errand) -> Bool, second: fn(Errand) -> Bool) {
  claim errands.filter(first).filter(second) == errands.filter(second).filter(first)
}

// A plan keeps the tries of the one without its least pull, which keeps those of the next.
proof fn plan_keeps_tries(planner: Planner, errands: [Errand], pull: u8) {
  decreases errands.size

  spec stronger = planner.with_pull_from(pull, errands)
  claim if planner.plan(errands) returns plan and planner.plan(stronger) returns without {
    planner.keeps_tries(stronger, without.tried, plan)
  }

  if every errand in errands { planner.pull_of(errand) >= pull } {
    prove stronger == errands
  } else if planner.without_least(errands) returns rest {
    spec least = planner.least_pull(errands)
    filters_commute(
      errands,
      errand => planner.pull_of(errand) >= least + 1,
      errand => planner.pull_of(errand) >= pull,
    )
    prove planner.with_pull_from(least + 1, stronger) == stronger
    prove planner.with_pull_from(pull, rest) == stronger
    plan_keeps_tries(planner, rest, pull)
    least_pull_displaces_none(planner, errands)
  }
}

// A plan that misses a due errand was set against the one without its least pull.
proof fn least_pull_displaces_none(planner: Planner, errands: [Errand]) {
  claim if planner.plan(errands) returns plan and not planner.tries_all_due(errands, plan) {
    planner.plan(planner.without_least(errands)) returns _
      and planner.keeps_tries(errands, planner.plan(planner.without_least(errands)).tried, plan)
  }
}

spec fn Planner.tries_all_due(self, errands: [Errand], plan: Plan) -> Bool {
  every errand in errands {
    if @calls_for_a_trip(errand) { plan.tried.has(errand.id) }
  }
}

// The plan tries each of these errands that's due and that another plan tried.
spec fn Planner.keeps_tries(self, errands: [Errand], tried: Set<Size>, plan: Plan) -> Bool {
  opaque

  every errand in errands {
    if @calls_for_a_trip(errand) and tried.has(errand.id) { plan.tried.has(errand.id) }
  }
}

spec fn Planner.with_pull_from(self, least: Int, errands: [Errand]) -> [Errand] {
  errands.filter(errand => @pull_of(errand) >= least)
}

spec fn Planner.pull_of(self, errand: Errand) -> Int {
  @town.shop_types.get(errand.shop_type)?.pull else 0
}
