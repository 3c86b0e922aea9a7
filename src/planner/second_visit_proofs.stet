// Proves that second visits fit in the time that's left, and break no rule. None of this runs.

part of planner

proof fn every_wasted_visit_has_a_turn(planner: Planner, planned: [Trip], turns: [Visit]) {
  require planner.is_in_turn(turns, planned)
  claim every trip in planned {
    every visit in trip.visits {
      if visit.outcome is :wasted { turns.has(visit) }
    }
  }
}

proof fn no_errand_has_two_turns(planner: Planner, planned: [Trip], turns: [Visit]) {
  require planner.is_in_turn(turns, planned), every id: Size { rules.tries(planned, id) <= 1 }
  claim every at, visit in turns {
    every earlier in 0..at { turns[earlier].errand.id != visit.errand.id }
  }

  prove every id: Size { turns.count(visit => visit.errand.id == id) <= 1 } by {
    no_more_are_wasted_than_tried(planned, id)
  }
}

proof fn no_more_are_wasted_than_tried(trips: [Trip], id: Size) {
  claim wasted_in(trips).count(visit => visit.errand.id == id) <= rules.tries(trips, id)

  if trips.size > 0 { no_more_are_wasted_than_tried(trips[..trips.size - 1], id) }
}

proof fn a_miss_changes_no_earlier_turn(
  planner: Planner,
  turns: [Visit],
  before: Missed,
  after: Missed,
) {
  require every first in turns { after.has(first.errand.id) == before.has(first.errand.id) }
  claim planner.time_next_door(turns, after) == planner.time_next_door(turns, before)
  claim every at in 0..turns.size {
    planner.time_next_door(turns[..at], after) == planner.time_next_door(turns[..at], before)
  }
}

proof fn order_of_turns_changes_no_total(
  planner: Planner,
  planned: [Trip],
  turns: [Visit],
  missed: Missed,
) {
  require planner.is_in_turn(turns, planned)
  claim planner.time_next_door(turns, missed) == planner.time_next_door(wasted_in(planned), missed)
}

proof fn time_next_door_adds_up_by_trip(planner: Planner, trips: [Trip], missed: Missed) {
  claim planner.time_next_door(wasted_in(trips), missed)
    == trips.sum(trip => planner.time_next_door(trip.visits, missed))

  if trips.size > 0 {
    time_next_door_adds_up_by_trip(planner, trips[..trips.size - 1], missed)
  }
}

// Second visits break none of the rules that their plan kept.
pub proof fn second_visits_keep_rules(
  planner: Planner,
  waiting: [Errand],
  planned: [Trip],
  made: [Trip],
  missed: Missed,
) {
  require planner.follows_plan(planned, made, missed)
  require every trip in planned { planner.is_lawful(trip, waiting) }
  require every id: Size { rules.tries(planned, id) <= 1 }
  claim every trip in made { planner.is_lawful(trip, waiting) }
  claim every id: Size { rules.successes(made, id) <= 1 }
  claim rules.tries_again_only_next_door(made, planner.town, planner.behavior)

  prove every trip in planned {
    every id: Size { rules.visits_for(trip, id) <= 1 }
  }

  prove every at, trip in made {
    planner.is_lawful(trip, waiting)
      and rules.repeats_only_next_door(trip.visits, planner.town)
      and at_most_doubles(planned[at], trip)
  } by {
    if planner.behavior.tries_next_door {
      only_adds_second_visits(planner, planned[at].visits, trip.visits, missed)
    } else {
      single_visits_never_repeat(trip.visits, planner.town)
    }
  }

  prove every id: Size {
    rules.successes(made, id) <= 1
      and rules.tries(made, id) <= 2
      and made.count(trip => rules.visits_for(trip, id) > 0) <= 1
  } by {
    a_week_at_most_doubles_its_tries(planned, made, id)
  }
}

proof fn a_week_at_most_doubles_its_tries(planned: [Trip], made: [Trip], id: Size) {
  require made.size == planned.size, every at, trip in made { at_most_doubles(planned[at], trip) }
  claim rules.successes(made, id) <= rules.tries(planned, id)
  claim rules.tries(made, id) <= 2 * rules.tries(planned, id)
  claim made.count(trip => rules.visits_for(trip, id) > 0) <= rules.tries(planned, id)

  if made.size > 0 {
    a_week_at_most_doubles_its_tries(planned[..made.size - 1], made[..made.size - 1], id)
  }
}

proof fn single_visits_never_repeat(visits: [Visit], town: Town) {
  require every id: Size { visits.count(visit => visit.errand.id == id) <= 1 }
  claim rules.repeats_only_next_door(visits, town)

  if visits.last() is some(last) {
    spec earlier = visits[..visits.size - 1]

    // The last visit is the only one for its errand.
    prove earlier.count(visit => visit.errand.id == last.errand.id) == 0
    single_visits_never_repeat(earlier, town)
  }
}

proof fn only_adds_second_visits(
  planner: Planner,
  planned: [Visit],
  made: [Visit],
  missed: Missed,
) {
  require planner.follows_visits(planned, made, missed)
  require every id: Size { planned.count(visit => visit.errand.id == id) <= 1 }
  decreases planned.size
  claim every visit in made {
    any first in planned { visit == first or planner.is_second_visit(first, visit) }
  }

  claim made.count(visit => visit.reason is :main_purpose)
    == planned.count(visit => visit.reason is :main_purpose)
  claim every id: Size {
    was = planned.count(visit => visit.errand.id == id)
    made.count(visit => visit.errand.id == id) <= 2 * was
      and made.count(visit => visit.errand.id == id and visit.outcome is :good) <= was
  }

  claim rules.repeats_only_next_door(made, planner.town)

  if planned.last() is some(first) {
    spec earlier = planned[..planned.size - 1]
    prove earlier.count(visit => visit.errand.id == first.errand.id) == 0
    if planner.goes_next_door(first, missed) {
      only_adds_second_visits(planner, earlier, made[..made.size - 2], missed)
    } else {
      only_adds_second_visits(planner, earlier, made[..made.size - 1], missed)
    }
  }
}
